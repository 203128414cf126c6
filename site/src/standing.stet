// Where an audit stands: the answer to "how much more?", and the sum behind it.
import locale
import ../../share/figures { Tally }
import ../../share/wording { tonnes }
import ../../src/audits { Summary }

pub fn headline(audit: Summary) -> Text {
  if audit.signature is not none { return "Signed off" }
  match audit.tally.verdict {
    :no_lines => "No lines yet"
    :more_to_check if audit.listed_count == 0 => "Waiting for results"
    :more_to_check => "{audit.listed_count.with_noun("more line", "more lines")} to check"
    :complete => "Enough has been checked"
    :out_of_reach => "Checking alone can't finish this audit"
  }
}

// This follows "the".
fn claimed_lines(count: Int) -> Text {
  if count == 1 { "claimed line" } else { "{count.with_commas()} claimed lines" }
}

fn explanation(audit: Summary) -> Text {
  if audit.signature is some(signature) {
    return "{signature.name} signed this audit off on {locale.moment_date(signature.at)}. Nothing in it can change unless it's reopened."
  }

  claimed = claimed_lines(audit.claimed_count)
  match audit.tally.verdict {
    :no_lines => "The list appears once a lead has entered the company's reported emissions."
    :more_to_check if audit.listed_count == 0 =>
      "The {claimed} will be enough, unless more errors turn up."
    :more_to_check if audit.claimed_count > 0 =>
      "With the {claimed}, that will be enough, unless more errors turn up."
    :more_to_check => "That will be enough, unless more errors turn up."
    :complete if audit.claimed_count > 0 =>
      "A lead can sign off after the team has finished or handed back the {claimed}."
    :complete => "The errors and the unchecked tonnes fit the allowance, so a lead can sign off."
    :out_of_reach => "The errors by themselves are {tonnes(audit.tally.errors() - audit.tally.allowance)} over the allowance. More checking will show how far they go, but it takes a larger allowance or a revised report to finish."
  }
}

// `children` are the buttons that suit this standing.
pub view Standing(audit: Summary, children: view()) {
  <div class="standing verdict-{audit.tally.verdict.name}">
    <div class="answer">
      <div role="status">
        <h2>{headline(audit)}</h2>
        <p>{explanation(audit)}</p>
        if audit.count_if_corrected is some(count) {
          listed: Text = if count == 0 { "no lines" } else { count.with_noun("line", "lines") }
          <p class="forecast">"If the company corrected every error, {listed} would be listed."</p>
        }
      </div>
      children()
    </div>
    if audit.tally.verdict is not :no_lines { <Sum tally={audit.tally}/> }
    <SideTotals audit={audit}/>
  </div>
}

// These stand apart from the sum, since they use no allowance.
pub view SideTotals(audit: Summary) {
  if audit.tally.cleared > 0 {
    <p class="cleared">
      "Errors cleared by revisions: " <strong>{tonnes(audit.tally.cleared)}</strong>
    </p>
  }
  if audit.taken_out > 0 {
    <p class="taken-out">
      "Taken out since work began: " <strong>{tonnes(audit.taken_out)}</strong>
    </p>
  }
}

view Sum(tally: Tally) {
  live excess = tally.in_doubt() - tally.allowance

  <dl class="sum">
    <div><dt>"Errors remaining"</dt><dd>{tonnes(tally.errors())}</dd></div>
    <div class="plus"><dt>"Unchecked"</dt><dd>{tonnes(tally.unchecked)}</dd></div>
    <div class="equals">
      <dt>"In doubt"</dt>
      <dd>{tonnes(tally.in_doubt())}</dd>
      <dd class="margin">
        if @excess > 0 { "{tonnes(@excess)} too much" } else { "{tonnes(-@excess)} to spare" }
      </dd>
    </div>
    <div class={if @excess > 0 { "exceeds" } else { "fits" }}>
      <dt>"Allowance"</dt><dd>{tonnes(tally.allowance)}</dd>
    </div>
  </dl>
}
