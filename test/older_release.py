#!/usr/bin/env python3
# Starts the built server on older_release.tar.gz, which is the data that commit b71dd25 saved for two
# audits that the test admin made, each with an allowance of 100 t and its lines in scope 1:
# - Twins has "Natural gas" at 900 t, and the same name with two spaces at 500 t.
# - Signed has "Gas", agreed at 900 t, and is signed off.
import pathlib, tarfile, tempfile
from built_server import call, refusal_of, serving


def audit_of(company):
    return next(audit["id"] for audit in call("audits/list") if audit["subject"]["company"] == company)


def line(name, reported):
    return {"name": name, "scope": "scope_1", "reported": reported}


def run_duplicates():
    audit = audit_of("Twins")
    twin = line("Natural  gas", 600)
    call("lines/add", audit_id=audit, added=[line("Fleet", 50)])
    call("lines/update", audit_id=audit, number=2, change={"was": line("Natural  gas", 500), "now": twin})
    call("claiming/claim_line", audit_id=audit, number=1)
    hold_id = call("board/lines", audit_id=audit)[0]["hold_id"]
    call("results/enter", audit_id=audit, number=1, hold_id=hold_id, finding={"supported": 900})

    duplicate = "Scope 1 already has a line called"
    assert duplicate in refusal_of("lines/add", audit_id=audit, added=[line("Natural   gas", 5)])
    respelling = {"was": twin, "now": line("Natural gas", 600)}
    assert duplicate in refusal_of("lines/update", audit_id=audit, number=2, change=respelling)

    report = [line("Natural  gas", 900), line("Fleet", 45)]
    why = (
        "A report can't be matched to lines that share a name, and lines 1 and 2 are both "
        "“Natural  gas” (Scope 1). Rename or remove one first."
    )
    for rows in [report, report + [line("Natural gas", 900)]]:
        assert call("revising/preview", audit_id=audit, report=rows) == {"refused": why}
        assert why in refusal_of("revising/save", audit_id=audit, report=rows, seen=[], reason="Reissued.")

    call("lines/remove", audit_id=audit, seen=[{"number": 2, "details": twin}], reason="Entered twice.")
    differences = call("revising/preview", audit_id=audit, report=report)["ready"]["differences"]
    call("revising/save", audit_id=audit, report=report, seen=differences, reason="Reissued.")
    saved = [shown["details"] for shown in call("board/lines", audit_id=audit)]
    assert saved == [line("Natural gas", 900), line("Fleet", 45)]


def run_renaming():
    audit = audit_of("Twins")

    def rename(was, now):
        call("lines/update", audit_id=audit, number=2, change={"was": line(was, 500), "now": line(now, 500)})

    report = [line("Natural gas", 880), line("Boiler gas", 500)]
    rename("Natural  gas", "NATURAL  GAS")
    assert "lines 1 and 2 are both" in call("revising/preview", audit_id=audit, report=report)["refused"]

    rename("NATURAL  GAS", "Boiler gas")
    shown = call("revising/preview", audit_id=audit, report=report)["ready"]
    assert (len(shown["differences"]), shown["unchanged_count"]) == (1, 1)


def run_signed_audit():
    audit = audit_of("Signed")

    def names():
        return call("audits/one", audit_id=audit)["signature"]["name"], call("board/lines", audit_id=audit)[0]["person"]

    call("account/rename", name={"was": "Admin", "now": "Lena"})
    assert names() == ("Lena", "Lena")
    assert call("history/list", audit_id=audit)["entries"][2]["deed"] == "claimed “Gas”"

    call("signing/reopen", audit_id=audit, reason="To keep the names.")
    call("signing/sign_off", audit_id=audit, seen={"tally": call("audits/one", audit_id=audit)["tally"], "taken_out": 0})
    call("account/rename", name={"was": "Lena", "now": "Max Partner"})
    assert names() == ("Lena", "Lena")


# Each run starts from the data as it was saved.
for run in [run_duplicates, run_renaming, run_signed_audit]:
    with tempfile.TemporaryDirectory() as folder:
        with tarfile.open(pathlib.Path(__file__).with_name("older_release.tar.gz")) as archive:
            archive.extractall(folder)
        with serving(folder):
            run()
