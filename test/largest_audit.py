#!/usr/bin/env python3
# Runs an audit of the most lines, with the longest names and amounts, through the built server.
import tempfile
from built_server import call, refusal_of, serving

LINE_COUNT = 2_000
MOST_TONNES = 10_000_000_000


def run_audit():
    audit = call("audits/start", subject={"company": "Giant", "period": "2026"}, allowance=MOST_TONNES)
    call("lines/add", audit_id=audit, added=[
        {"name": f"{i:04}" + "🏭" * 116, "scope": "scope_3", "reported": MOST_TONNES - i}
        for i in range(LINE_COUNT)
    ])
    call("claiming/claim_largest", audit_id=audit)

    statuses = [line["status"] for line in call("board/lines", audit_id=audit)]
    assert statuses == ["claimed"] + ["to_check"] * (LINE_COUNT - 2) + ["left_out"]
    unchecked = call("audits/one", audit_id=audit)["tally"]["unchecked"]
    assert unchecked == sum(MOST_TONNES - i for i in range(LINE_COUNT))
    assert call("working_paper/as_csv", audit_id=audit).count("Scope 3") == LINE_COUNT
    take_out_the_rest(audit)


def take_out_the_rest(audit):
    rest = [
        {"number": line["number"], "details": line["details"]}
        for line in call("board/lines", audit_id=audit)[1:]
    ]
    for reason in [None, "\u200b"]:
        refusal_of("lines/remove", audit_id=audit, seen=rest, reason=reason)

    call("lines/remove", audit_id=audit, seen=rest, reason="🏭" * 1_000)
    total = sum(MOST_TONNES - i for i in range(1, LINE_COUNT))
    assert call("audits/one", audit_id=audit)["taken_out"] == total
    assert call("history/list", audit_id=audit)["entries"][0]["detail"].count("Scope 3") == len(rest)
    assert str(total) in call("working_paper/as_csv", audit_id=audit).splitlines()[-1]


# JSON spells a control character in six bytes, so these are the longest names to send.
def report(mark, less=0):
    return [
        {"name": f"{mark}{i:04}" + "\x01" * 115, "scope": "scope_3", "reported": MOST_TONNES - i - less}
        for i in range(LINE_COUNT)
    ]


def revise(audit, rows):
    shown = call("revising/preview", audit_id=audit, report=rows)["ready"]
    call("revising/save", audit_id=audit, report=rows, seen=shown["differences"], reason="🏭" * 1_000)
    assert call("audits/one", audit_id=audit) == shown["outcome"]
    entry = call("history/list", audit_id=audit)["entries"][0]
    assert len(entry["differences"]) == len(shown["differences"])
    return shown


def run_revisions():
    audit = call("audits/start", subject={"company": "Giant", "period": "2027"}, allowance=0)
    call("lines/add", audit_id=audit, added=report("a"))
    assert len(revise(audit, report("b"))["differences"]) == 2 * LINE_COUNT

    call("claiming/claim_largest", audit_id=audit)
    line = call("board/lines", audit_id=audit)[0]
    call("results/enter", audit_id=audit, number=line["number"], hold_id=line["hold_id"], finding={"supported": 0})
    shown = revise(audit, report("b", less=7))
    assert len(shown["differences"]) == LINE_COUNT
    assert (shown["outcome"]["tally"]["cleared"], shown["outcome"]["taken_out"]) == (7, 7 * LINE_COUNT)

    # The checked line would stay, so swapping it for a new one would leave a line too many.
    swapped = report("c")[:1] + report("b", less=7)[1:]
    too_many = "An audit can have up to 2,000 lines."
    assert call("revising/preview", audit_id=audit, report=swapped) == {"refused": too_many}
    assert too_many in refusal_of("revising/save", audit_id=audit, report=swapped, seen=[], reason="Swapped.")
    assert len(call("board/lines", audit_id=audit)) == LINE_COUNT


def run_spot_checks():
    audit = call("audits/start", subject={"company": "Giant", "period": "2028"}, allowance=0)
    rows = [{"name": f"{i:04}" + "🏭" * 116, "scope": "scope_3", "reported": 0} for i in range(LINE_COUNT)]
    call("lines/add", audit_id=audit, added=rows)
    reason, non_reasons = "🏭" * 1_000, [None, "", "\u200b"]
    for unseen in non_reasons:
        refusal_of("spot_checks/ask", audit_id=audit, number=1, reason=unseen)
    for number in range(1, LINE_COUNT + 1):
        call("spot_checks/ask", is_timed=number == LINE_COUNT, audit_id=audit, number=number, reason=reason)
    for unseen in non_reasons:
        refusal_of("spot_checks/withdraw", audit_id=audit, number=1, seen=reason, reason=unseen)

    lines = call("board/lines", audit_id=audit)
    assert [(line["status"], line["spot_check"]) for line in lines] == [("to_check", reason)] * LINE_COUNT
    chosen = [{"number": line["number"], "details": line["details"]} for line in lines]
    assert refusal_of("lines/remove", audit_id=audit, seen=chosen, reason=None).count("Scope 3") == LINE_COUNT
    assert call("revising/preview", audit_id=audit, report=report("a"))["refused"].count("Scope 3") == LINE_COUNT

    revise(audit, [row | {"reported": MOST_TONNES} for row in rows])
    revise(audit, rows)
    call("claiming/claim_largest", audit_id=audit)
    call("spot_checks/withdraw", audit_id=audit, number=2, seen=reason, reason=reason)
    assert call("audits/one", audit_id=audit)["listed_count"] == LINE_COUNT - 2


with tempfile.TemporaryDirectory() as folder, serving(f"{folder}/data"):
    run_audit()
    run_revisions()
    run_spot_checks()
