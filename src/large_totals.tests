// An audit's totals have to be whole on any screen and in the download, however large they are.
import test_tabs { BoundingBox, css }
import server/scenarios
import ../share/figures { Tonnes }
import ../share/line_details { Title }
import ./firm { Firm, details, empty_audit, set_allowance }
import ./lines
import ./main { play }
import ./working_paper

with scenarios, test_tabs

const most: Tonnes = 10_000_000_000

fn audit_of(amounts: [Tonnes]) -> Firm {
  firm = empty_audit()
  added = List.filled_by(amounts.size, i => details(Title("Site {i}"), amounts[i]))
  firm.lena.send(Server.lines.add(firm.id, added))
  firm
}

fn is_within(inner: BoundingBox, outer: BoundingBox) -> Bool {
  outer.x <= inner.x and inner.x + inner.width <= outer.x + outer.width
}

test "every digit of the work list's totals is inside their panel on a phone" {
  set_time_limit(3m)
  (amounts, unchecked): (List<Tonnes>, Str) = each(
    ([1_250_000_000, 900], "1,250,000,900 t"),
    (List.filled(2_000, most), "20,000,000,000,000 t"),
  )

  play(() => {
    Firm { id, lena, .. } = audit_of(amounts)
    set_allowance(lena, id, 62_500_000)
    tab = lena.open_tab("/audits/{id}")
    for width in [320, 360, 390] {
      tab.resize(width, 800)
      expect tab.texts(css(".sum dd"))[..3] == ["0 t", unchecked, unchecked]
      panel = tab.bounding_box(css(".standing"))
      expect tab.bounding_boxes(css(".sum dd")).all(total => is_within(total, panel))
      expect not tab.overflows_horizontally(css("html, .standing, .sum dd"))
    }
  })
}

test "the largest totals are plain digits in the download, and a source still isn't" {
  play(() => {
    Firm { id, lena, .. } = audit_of(List.filled(1_999, most))
    lena.send(Server.lines.add(id, [details("007", most)]))
    rows = lena.send(Server.working_paper.as_csv(id)).lines().map(row => Text(row))
    expect rows[2_003..2_005] == ["Unchecked (t),20000000000000", "In doubt (t),20000000000000"]
    expect rows[2_000].contains("'007")
  })
}
