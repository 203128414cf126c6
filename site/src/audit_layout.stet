// The heading and the tabs around each of an audit's screens.
import icons { Icon }
import router
import widgets/tabs
import ../../share/legibility { without_direction_marks }
import ../../share/wording { tonnes }
import ../../src/audits { Summary }
import ./layout { Shell }
import ./terms_dialogs { AllowanceDialog, RenameDialog }

table Section | title: Str {
  work        | "Work list"
  results     | "Results"
  lines       | "All lines"
  team        | "Team"
  history     | "History"
}

fn Section.address(self, audit_id: Str) -> Href {
  if self is :work { "/audits/{audit_id}" } else { "/audits/{audit_id}/{@name}" }
}

pub view AuditLayout(id: Text, children: view()) at "/audits/{id}" in Shell {
  live audit = await Server.audits.one(id)
  live period = without_direction_marks(@audit.subject.period)
  live section = Section.from_name(router.segments().get(2) else "") else :work

  <title>"{@audit.subject.company}: {@section.title}"</title>
  <header>
    <hgroup>
      <h1>{@audit.subject.company}</h1>
      <p>"{@period} · {tonnes(@audit.tally.allowance)} allowed"</p>
    </hgroup>
    if @audit.may_manage { <TermsButtons audit={@audit}/> }
  </header>
  <tabs.Tabs
    id="sections"
    aria-label="Sections"
    items={Section.all}
    selected={@section}
    on.select={router.push(value.address(id))}
  >
    view label(tab) { {tab.title} }
  </tabs.Tabs>
  <tabs.Panel id="sections" class="stack audit-panel">children()</tabs.Panel>
}

view TermsButtons(audit: Summary) {
  var is_renaming = false
  var is_setting_allowance = false

  <div class="row">
    <button class="ghost" on.click={@is_renaming = true}>
      <Icon name={icons.pencil}/>"Rename"
    </button>
    <button on.click={@is_setting_allowance = true}>
      <Icon name={icons.sliders_horizontal}/>"Change allowance"
    </button>
  </div>
  if @is_renaming {
    <RenameDialog audit={audit} on.close={@is_renaming = false}/>
  }
  if @is_setting_allowance {
    <AllowanceDialog audit={audit} on.close={@is_setting_allowance = false}/>
  }
}
