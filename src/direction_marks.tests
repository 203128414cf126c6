// A direction mark lasts to the end of its paragraph, so none may come before a figure.
import calls { Edit, Seen }
import test_tabs { css }
import server/scenarios
import ../share/line_details { Title }
import ./audits { Subject }
import ./firm { Firm, acme_audit, check_named, claim_named, details }
import ./lines { ChosenLine }
import ./main { play }
import ./spot_checks { Reason }

test "no name can turn a figure round, on any of an audit's screens" with scenarios, test_tabs {
  mark = each("\u{202e}", "\u{202b}", "\u{2067}")
  play(() => {
    Firm { id, lena, ann, .. } = acme_audit()
    marked = Subject { company: Title("Acme{mark}"), period: Title("Last year{mark}") }
    renaming = Edit.of(Subject { company: "Acme", period: "2026" }, marked)
    _ = lena.send(Server.audits.rename(id, renaming))

    added =
      ["Pit", "Mill", "Mine", "Port", "Quarry"].map(name => details(Title("{name}{mark}"), 901))
    lena.send(Server.lines.add(id, added))
    removed = List.filled_by(2, i => ChosenLine { number: 7 + i, details: added[i] })
    lena.send(Server.lines.remove(id, Seen.of(removed), none))
    for number in [6, 10, 11] {
      lena.send(Server.spot_checks.ask(id, number, Reason("Was{mark} 12 t")))
    }

    check_named(ann, id, "Mine{mark}", 850)
    claim_named(ann, id, "Port{mark}")
    claim_named(lena, id, "Quarry{mark}")

    tab = lena.open_tab("/audits/{id}")
    tip = tab.attribute(css(".line-columns div:first-child"), "data-tip") else panic("no tip")
    var paragraphs: List<Text> = [tip]
    for screen in ["Work list", "Results", "All lines", "Team", "History", "Audits"] {
      tab.click(screen)

      // A caption or a spot check's label is a paragraph, which the name above it can't reach.
      paragraphs.append(
        tab.texts(css("h1, h2, h3, p, small, dd, td:not(:has(p.spot-check, p.caption)), th"))
      )
    }

    expect paragraphs.filter(text => has_figure_after(text, mark)) == []
  })
}

fn has_figure_after(text: Str, mark: Str) -> Bool {
  text.cut_text(mark).1 is some(rest) and rest.bytes.any(byte => byte.is_digit())
}
