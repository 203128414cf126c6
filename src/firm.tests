// What the scenes share: the people, the audits that they start from, and the things that they do.
// An audit that only suits one feature is kept with that feature's tests, and built by
// `audit_with`.
import calls { Edit, ExportCall, Seen }
import test_tabs { BrowserTab, css }
import server/scenarios { TestClient }
import ../share/figures { Tonnes }
import ../share/line_details { LineDetails, Title }
import ../share/sheet { read_sheet }
import ./audits { Subject, Summary }
import ./board { ShownLine }
import ./claiming
import ./history { HistoryPage, ShownEntry }
import ./lines { ChosenLine }
import ./people { invited }
import ./results { Finding }
import ./revising { Comparison, Difference }
import ./signing { Totals }
import ./state { Note, Reason }
import ./team
import ./working_paper

// ## Audits to start from

// Lena leads the audit whose id is `id`, and Ann and Bo assist her.
pub data Firm { id: Text, lena: TestClient, ann: TestClient, bo: TestClient, ann_id: Text }

// An audit of Acme with an allowance of 100 t, and no lines yet.
pub fn empty_audit() -> Firm {
  ((lena, _), (ann, ann_id), (bo, bo_id)) = (invited("lena", :lead), invited("ann"), invited("bo"))
  id = lena.send(Server.audits.start(Subject { company: "Acme", period: "2026" }, 100))
  lena.send(Server.team.add(id, [ann_id, bo_id]))
  Firm { id, lena, ann, bo, ann_id }
}

// The same with these lines, which are numbered from 1.
pub fn audit_with(added: List<LineDetails>) -> Firm {
  firm = empty_audit()
  firm.lena.send(Server.lines.add(firm.id, added))
  firm
}

// Six lines, of 1,010 t in all. They're out of order, so that a list which follows their numbers is
// wrong. The three smallest come to 90 t, which leaves 10 t to spare.
pub fn acme_audit() -> Firm {
  audit_with([
    details("Fleet", 50), details("Kilns", 500), details("Travel", 30), details("Freight", 120),
    details("Power", 300), details("Waste", 10),
  ])
}

// Ann has checked the three largest lines. With 10 t of errors, the allowance is met exactly.
pub fn complete_audit() -> Firm {
  firm = acme_audit()
  check_named(firm.ann, firm.id, "Kilns", 496)
  check_named(firm.ann, firm.id, "Power", 306)
  check_named(firm.ann, firm.id, "Freight", 120)
  firm
}

pub fn details(name: Title, reported: Tonnes) -> LineDetails { LineDetails { name, reported } }

// ## What someone sees

// The names of the lines that are waiting to be claimed.
pub fn listed(person: TestClient, id: Str) -> List<Text> {
  person.send(Server.board.lines(id))
    .filter(line => line.status is :to_check)
    .map(line => Text(line.details.name))
}

// The names of the lines that this person holds.
pub fn held(person: TestClient, id: Str) -> List<Text> {
  person.send(Server.board.lines(id))
    .filter(line => line.status is :claimed and line.is_mine)
    .map(line => Text(line.details.name))
}

pub fn line_named(person: TestClient, id: Str, name: Str) -> ShownLine {
  person.send(Server.board.lines(id)).first_where(line => line.details.name == name)
    else panic("no such line")
}

pub fn newest_entry(person: TestClient, id: Str) -> ShownEntry {
  person.send(Server.history.list(id, none)).entries[0]
}

pub fn download(person: TestClient, id: Str) -> Text {
  person.send(Server.working_paper.as_csv(id))
}

// Where the audit stands, as an assistant sees it.
pub fn summary(firm: Firm) -> Summary { firm.bo.send(Server.audits.one(firm.id)) }

// The errors remaining, the errors cleared and the tonnes taken out.
pub fn totals(firm: Firm) -> (Int, Int, Int) {
  audit = summary(firm)
  (audit.tally.errors(), audit.tally.cleared, audit.taken_out)
}

// For checking that something has changed nothing.
pub fn everything(firm: Firm) -> (Summary, List<ShownLine>, HistoryPage) {
  (
    summary(firm),
    firm.bo.send(Server.board.lines(firm.id)),
    firm.bo.send(Server.history.list(firm.id, none)),
  )
}

// ## What someone does

pub fn claim_named(person: TestClient, id: Str, name: Str) {
  person.send(Server.claiming.claim_line(id, line_named(person, id, name).number))
}

// Its holder hands the line back, or a lead takes it back.
pub fn release_named(person: TestClient, id: Str, name: Str) {
  line = line_named(person, id, name)
  person.send(Server.claiming.release(id, line.number, line.hold_id))
}

// Claims the line and enters its result.
pub fn check_named(person: TestClient, id: Str, name: Str, supported: Tonnes, note: Note = "") {
  claim_named(person, id, name)
  line = line_named(person, id, name)
  person.send(Server.results.enter(id, line.number, line.hold_id, Finding { supported, note }))
}

// The call that removes these lines, as Lena sees them now.
pub fn removal(firm: Firm, names: [Str], reason: Reason?) -> ExportCall<()> {
  chosen = names
    .map(name => line_named(firm.lena, firm.id, name))
    .map(line => ChosenLine { number: line.number, details: line.details })
  Server.lines.remove(firm.id, Seen.of(chosen), reason)
}

pub fn set_allowance(person: TestClient, id: Str, allowance: Tonnes) {
  change = Edit.of(person.send(Server.audits.one(id)).tally.allowance, allowance)
  _ = person.send(Server.audits.set_allowance(id, change, "Agreed with the client."))
}

// What the person would be signing for.
pub fn seen_totals(person: TestClient, id: Str) -> Seen<Totals> {
  audit = person.send(Server.audits.one(id))
  Seen.of(Totals { tally: audit.tally, taken_out: audit.taken_out })
}

pub fn sign(person: TestClient, id: Str) {
  person.send(Server.signing.sign_off(id, seen_totals(person, id)))
}

// Expects the call to be refused with nothing changed, and returns why.
pub fn refusal(firm: Firm, sender: TestClient, call: ExportCall<()>) -> Text {
  before = everything(firm)
  sender.send(call) catch error {
    expect everything(firm) == before
    return error.message
  }

  panic("it was saved")
}

// ## Revised reports
// A report's `text` is its rows, as they'd be pasted.

// What Lena is shown before she saves the report.
pub fn look(firm: Firm, text: Str) -> Comparison {
  match firm.lena.send(Server.revising.preview(firm.id, read_sheet(text).lines)) {
    :ready(shown) => shown
    :refused(_) => panic("the report can't be saved")
  }
}

// What a lead would be saving, which is nothing if the report is refused.
pub fn seen_differences(
  lead: TestClient,
  id: Str,
  report: List<LineDetails>,
) -> Seen<List<Difference>> {
  match lead.send(Server.revising.preview(id, report)) {
    :ready(shown) => Seen.of(shown.differences)
    :refused(_) => Seen.of(List<Difference>())
  }
}

// The call that saves a report, as Lena sees it now.
pub fn saving(firm: Firm, text: Str) -> ExportCall<()> {
  seen = Seen.of(look(firm, text).differences)
  Server.revising.save(firm.id, read_sheet(text).lines, seen, "Reissued in March.")
}

// Lena saves the report, and the audit has to end up as she was shown that it would.
pub fn revise(firm: Firm, text: Str) {
  shown = look(firm, text).outcome
  firm.lena.send(saving(firm, text))
  expect firm.lena.send(Server.audits.one(firm.id)) == shown
}

// The `refusal` of a report that Lena's preview refuses too, in the same words.
pub fn report_refusal(firm: Firm, text: Str) -> Text {
  report = read_sheet(text).lines
  why = refusal(firm, firm.lena, Server.revising.save(firm.id, report, Seen.of([]), "Reissued."))
  expect firm.lena.send(Server.revising.preview(firm.id, report)) == :refused(why)
  why
}

// ## What a screen shows

// The rows of the table on the screen, with a bar between the cells that aren't empty.
pub fn rows(tab: BrowserTab) -> List<Text> {
  List.filled_by(tab.count(css("tbody tr")), i => {
    tab.texts(css("tbody tr:nth-child({i + 1}) > *"))
      .filter(cell => not cell.is_blank())
      .join(" | ")
  })
}

// The names of the lines in the table on the screen.
pub fn listed_names(tab: BrowserTab) -> List<Text> { tab.texts(css("tbody strong")) }

// The names of the lines that are ticked.
pub fn ticked(tab: BrowserTab) -> List<Text> {
  tab.texts(css("tbody tr:has(input:checked) strong"))
}

// The errors cleared and the tonnes taken out, as an assistant sees them on the first screen, the
// work list and All lines. A screen that shows neither gives "".
pub fn side_totals(firm: Firm) -> List<Text> {
  ["/", "/audits/{firm.id}", "/audits/{firm.id}/lines"].map(
    path => firm.bo.open_tab(path).texts(css(".cleared, .taken-out")).join(". ")
  )
}
