// The fields that several dialogs share.
import test_tabs { css }
import server/scenarios
import ./firm { Firm, acme_audit, complete_audit, sign }
import ./main { play }
import ./spot_checks

with scenarios, test_tabs

data Expected { opener: Text, hint: Text, is_focused: Bool, is_required: Bool = true }

const usual_hint = "This goes in the history."

const reason_fields: List<Expected> = [
  Expected {
    opener: "Remove selected",
    hint: "Work has begun, so this goes in the history.",
    is_focused: true,
  },
  Expected {
    opener: "Spot check Fleet",
    hint: "The team sees this with the line, and it goes in the history.",
    is_focused: true,
  },
  Expected { opener: "Withdraw the spot check on Waste", hint: usual_hint, is_focused: true },
  Expected { opener: "Reopen", hint: usual_hint, is_focused: true },
  Expected { opener: "Change allowance", hint: usual_hint, is_focused: false },
  Expected { opener: "Revised report", hint: usual_hint, is_focused: false },
  Expected {
    opener: "Edit Fleet",
    hint: "Work has begun, so lowering the tonnes needs one. It goes in the history.",
    is_focused: false,
    is_required: false,
  },
]

test "each Reason field has its hint, and takes the focus if it's the only field" {
  expected = each(reason_fields)
  play(() => {
    Firm { id, lena, .. } = complete_audit()
    tab = lena.open_tab("/audits/{id}/lines")
    if expected.opener == "Reopen" {
      sign(lena, id)
      tab.click("Work list")
    } else {
      lena.send(Server.spot_checks.ask(id, 6, "It looks low."))
      tab.reload()
      tab.click("Select Fleet")
    }

    tab.click(expected.opener)
    expect tab.texts(css("[name=reason] + small")) == [expected.hint]
    expect tab.is_focused("Reason") == expected.is_focused
    expect (tab.attribute("Reason", "required") is not none) == expected.is_required
    expect tab.attribute("Reason", "autocomplete") == "off"
  })
}

test "a sheet's first five problems are shown, and a file over 1 MB leaves the rows alone" {
  play(() => {
    Firm { id, lena, .. } = acme_audit()
    tab = lena.open_tab("/audits/{id}/lines")
    tab.click(each("Import", "Revised report"))
    text = List.filled_by(7, i => "Site {i},4,10").join("\n")
    tab.type("Rows", text)
    problems = List.filled_by(5, i => "Row {i + 1}: “4” isn't scope 1, 2 or 3.")
    expect tab.texts(css("dialog .alert p")) == problems + ["And 2 more."]

    tab.add_file("large.csv", "text/csv", "x".repeat(1_000_001))
    tab.type(css("input[type=file]"), "large.csv")
    expect tab.is_visible("That file is over 1 MB.") and tab.value("Rows") == text
  })
}
