// The first screen, which lists the audits that someone works on.
import icons { Icon }
import router
import ../../share/wording { tonnes }
import ../../src/account
import ../../src/audits { Summary }
import ./charts { percent }
import ./layout { Field, FormButtons, FormDialog, Shell }
import ./standing { SideTotals, headline }
import ./totals_row { TotalsRow }

view AuditsScreen() at "/" in Shell {
  live summaries = await Server.audits.list()
  live may_start = await Server.account.is_lead()
  var is_starting = false

  <title>"Your audits"</title>
  <header>
    <h1>"Your audits"</h1>
    if @may_start {
      <button class="primary" on.click={@is_starting = true}>
        <Icon name={icons.plus}/>"New audit"
      </button>
    }
  </header>
  if @summaries.is_empty() {
    <p class="empty">
      if @may_start {
        "Start an audit, enter the company's reported lines, and see how few need checking."
      } else {
        "You aren't on an audit yet. Ask a lead auditor to add you to their team."
      }
    </p>
  }
  <ul class="audit-cards">
    for summary in @summaries { <AuditCard summary={summary}/> }
  </ul>
  if @is_starting { <NewAuditDialog on.close={@is_starting = false}/> }
}

view AuditCard(summary: Summary) {
  live totals = summary.tally
  live checked_percent = percent(@totals.reported - @totals.unchecked, @totals.reported)
  live shown_totals = [
    ("Checked", "{@checked_percent.floor().to_fixed(0)}%"),
    ("In doubt", tonnes(@totals.in_doubt())),
    ("Allowance", tonnes(@totals.allowance)),
  ]

  <li class="card stack">
    <hgroup>
      <h2><a href="/audits/{summary.id}">{summary.subject.company}</a></h2>
      <p>{summary.subject.period}</p>
    </hgroup>
    <p class="row">
      <strong
        class.success={@totals.verdict is :complete}
        class.danger={@totals.verdict is :out_of_reach}
      >
        {headline(summary)}
      </strong>
      if summary.my_count > 0 {
        <span class="badge primary end">"You hold {summary.my_count}"</span>
      }
    </p>
    <div class="bar" aria-hidden="true">
      <span class="is-agreed" style.width="{@checked_percent}%"></span>
    </div>
    <TotalsRow class="totals" totals={@shown_totals}/>
    <SideTotals audit={summary}/>
  </li>
}

view NewAuditDialog(on.close) {
  <FormDialog title="Start an audit" on.close={on.close()}>
    <form
      on.submit={
        id = await Server.audits.start(form)
        router.push("/audits/{id}")
      }
    >
      <Field label="Company" name="company" required autofocus autocomplete="off"/>
      <Field label="Reporting period" name="period" placeholder="2026" required autocomplete="off"/>
      <Field
        label="Allowance in tonnes"
        hint="How much may remain unchecked or wrong when the work ends."
        name="allowance"
        inputmode="numeric"
        required
        autocomplete="off"
      />
      <FormButtons submit="Start audit" on.cancel={on.close()}/>
    </form>
  </FormDialog>
}
