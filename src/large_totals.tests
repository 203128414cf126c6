// An audit's totals have to be whole on any screen and in the download, however large they are.
import test_tabs { BoundingBox, BrowserTab, css }
import server/scenarios
import ../share/figures { Tonnes }
import ../share/line_details { LineDetails, Title }
import ./audits
import ./firm { Firm, audit_with, check_named, details, download, revise, set_allowance }
import ./lines
import ./main { play }

with scenarios, test_tabs

const most: Tonnes = 10_000_000_000

// A line for each amount, from "Site 0" on.
fn sites(amounts: [Tonnes]) -> List<LineDetails> {
  List.filled_by(amounts.size, i => details(Title("Site {i}"), amounts[i]))
}

fn is_within(inner: BoundingBox, outer: BoundingBox) -> Bool {
  outer.x <= inner.x and inner.x + inner.width <= outer.x + outer.width
}

test "every digit of the work list's totals is inside their panel on a phone" {
  set_time_limit(3m)
  (amounts, unchecked): (List<Tonnes>, Str) = each(
    ([1_250_000_000, 900], "1,250,000,900 t"),
    (List.filled(2_000, most), "20,000,000,000,000 t"),
  )

  play(() => {
    Firm { id, lena, .. } = audit_with(sites(amounts))
    set_allowance(lena, id, 62_500_000)
    tab = lena.open_tab("/audits/{id}")
    for width in [320, 360, 390] {
      tab.resize(width, 800)
      expect tab.texts(css(".sum dd"))[..3] == ["0 t", unchecked, unchecked]
      panel = tab.bounding_box(css(".standing"))
      expect tab.bounding_boxes(css(".sum dd")).all(total => is_within(total, panel))
      expect not tab.overflows_horizontally(css("html, .standing, .sum dd"))
    }
  })
}

test "the largest totals are plain digits in the download, and a source still isn't" {
  play(() => {
    Firm { id, lena, .. } = audit_with(sites(List.filled(1_999, most)))
    lena.send(Server.lines.add(id, [details("007", most)]))
    rows = download(lena, id).lines().map(row => Text(row))
    expect rows[2_003..2_005] == ["Unchecked (t),20000000000000", "In doubt (t),20000000000000"]
    expect rows[2_000].contains("'007")
  })
}

// ## Every total, at every size

// The size of each line, and how many there are. That gives totals of 6 to 14 digits.
const sizes: List<(Tonnes, Int)> = [(300_000, 10), (300_000_000, 10), (most, 2_000)]

fn report_of(amount: Tonnes, count: Int) -> Text {
  List.filled_by(count, i => "Site {i},1,{amount}").join("\n")
}

// It has errors in both directions, some that a revision has cleared, and tonnes taken out.
fn busy_audit(amount: Tonnes, count: Int) -> Firm {
  firm = audit_with(sites(List.filled(count, amount)))
  for i in 0..6 {
    check_named(firm.ann, firm.id, "Site {i}", if i < 3 { 0 } else { amount })
  }

  revise(firm, report_of(Tonnes(amount / 2), count))
  set_allowance(firm.lena, firm.id, amount)
  firm
}

test "each total in the download is plain digits, whatever its size" {
  set_time_limit(3m)
  (amount, count) = sizes[each(0..sizes.size)]
  play(() => {
    Firm { id, lena, .. } = busy_audit(amount, count)
    audits.Summary { tally, taken_out, .. } = lena.send(Server.audits.one(id))
    totals: List<Int> = [
      tally.errors(),
      tally.unchecked,
      tally.in_doubt(),
      tally.allowance,
      tally.cleared,
      taken_out,
    ]
    rows = download(lena, id).lines()[count + 2..].map(row => Text(row))
    expect rows.map(row => Text(row.cut(',').1 else "")) == totals.map(total => "{total}")
  })
}

// At each width, nothing spills out of what holds it, and no total is broken over two lines.
fn check_totals_are_whole(tab: BrowserTab, holder: Str) {
  tab.resize(1_920, 800)
  unbroken = heights_of_totals(tab, holder)
  for width in [320, 360, 390, 640, 960, 1_280] {
    tab.resize(width, 800)
    expect not tab.overflows_horizontally(css("html, {holder}, {holder} :is(h2, p, dl, dd)"))
    for i, height in heights_of_totals(tab, holder) { expect height < unbroken[i] * 1.5 }
  }
}

fn heights_of_totals(tab: BrowserTab, holder: Str) -> List<F64> {
  totals = css("{holder} dt + dd")
  if tab.count(totals) == 0 { [] } else { tab.bounding_boxes(totals).map(box => box.height) }
}

test "each total is whole on each screen, from 320 px up, whatever its size" {
  set_time_limit(5m)
  (amount, count) = sizes[each(0..sizes.size)]
  play(() => {
    Firm { id, lena, .. } = busy_audit(amount, count)
    tab = lena.open_tab("/audits/{id}")
    for screen in ["Results", "Work list", "All lines"] {
      tab.click(screen)
      check_totals_are_whole(tab, "main")
    }

    tab.click("Revised report")
    tab.add_file("report.csv", "text/csv", report_of(amount, count))
    tab.type(css("input[type=file]"), "report.csv")
    check_totals_are_whole(tab, ".outcome")
    tab.visit("/")
    check_totals_are_whole(tab, "main")
  })
}
