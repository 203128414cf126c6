// Who is on an audit's team. A lead adds and removes people here.
import avatar { Avatar }
import drafts
import editing { Draft }
import text_search
import widgets/combobox
import ../../src/audits
import ../../src/people
import ../../src/team { Teammate }
import ./audit_layout { AuditLayout }

view TeamScreen(id: Text) at "/audits/{id}/team" in AuditLayout {
  live audit = await Server.audits.one(id)
  live teammates = await Server.team.list(id)

  <div class="columns">
    <ul class="list wide" aria-label="Teammates">
      for teammate in @teammates { <TeammateRow audit_id={id} teammate={teammate}/> }
    </ul>
    if @audit.may_manage {
      <div><AddForm audit_id={id} teammates={@teammates}/></div>
    }
  </div>
}

view TeammateRow(audit_id: Text, teammate: Teammate) {
  <li>
    <Avatar name={teammate.name}/>
    <div>
      <strong>{teammate.name}</strong>
      <small>
        "Holds {teammate.held_count.with_noun("line", "lines")}, and has checked {teammate.checked_count}"
      </small>
    </div>
    if teammate.may_remove {
      <button
        class="ghost"
        aria-label="Remove {teammate.name}"
        on.click={await Server.team.remove(audit_id, teammate.id)}
      >
        "Remove"
      </button>
    }
  </li>
}

view AddForm(audit_id: Text, teammates: List<Teammate>) {
  var search = ""
  var draft = Draft<List<Text>>.blank()  // The ids of those who have been picked.
  live everyone = Server.people.list()

  // Anyone can join under any name, so each choice has its confirmed address too.
  live candidates = (@everyone else [])
    .filter(person => not person.is_disabled and not teammates.any(it => it.id == person.id))
    .map(person => combobox.Option { value: person.id, label: "{person.name} ({person.email})" })
  live options = @candidates.filter(option => text_search.contains(option.label, @search))
  live chosen = @draft.flat_map(id => @candidates.filter(option => option.value == id.text()))

  <form
    class="card"
    edits={edit @draft}
    key={audit_id}
    on.submit={
      await Server.team.add(audit_id, @chosen.map(option => option.value))
      form.reset()
    }
  >
    <h2>"Add people"</h2>
    <combobox.MultiSelect
      aria-label="People to add"
      placeholder="Search by name or email"
      chosen={@chosen}
      options={@options}
      on.search={@search = value}
      on.change={@draft.set(value.map(option => option.value))}
    />
    <drafts.Autosave name="people to add"/>
    <p class="muted">
      "They'll see all of this audit. If someone is missing, "
      <a href="/people">"invite them"</a>
      " first."
    </p>
    <button class="primary" disabled={@chosen.is_empty()}>"Add to the team"</button>
  </form>
}
