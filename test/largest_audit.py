#!/usr/bin/env python3
# Runs an audit of the most lines, with the longest names and amounts, through the built server.
import http.cookiejar, json, os, subprocess, tempfile, time, urllib.error, urllib.request

URL = os.environ["URL"]
LINE_COUNT = 2_000
MOST_TONNES = 10_000_000_000
browser = urllib.request.build_opener(
    urllib.request.ProxyHandler({}), urllib.request.HTTPCookieProcessor(http.cookiejar.CookieJar())
)


def call(name, **arguments):
    body = json.dumps(arguments, ensure_ascii=False).encode()
    headers = {"content-type": "application/json", "origin": URL}
    started = time.monotonic()
    with browser.open(urllib.request.Request(f"{URL}/_calls/{name}", body, headers), timeout=60) as reply:
        result = json.load(reply)
    print(f"{name}: {time.monotonic() - started:.3f} s")
    return result


def wait_until_serving():
    for _ in range(300):
        try:
            return browser.open(f"{URL}/healthz", timeout=5).close()
        except OSError:
            time.sleep(0.1)
    raise SystemExit("The server didn't start.")


def run_audit():
    call("account/sign_in", email="admin@example.com", password="a-password")
    audit = call("audits/start", subject={"company": "Giant", "period": "2026"}, allowance=MOST_TONNES)
    call("lines/add", audit_id=audit, added=[
        {"name": f"{i:04}" + "🏭" * 116, "scope": "scope_3", "reported": MOST_TONNES - i}
        for i in range(LINE_COUNT)
    ])
    call("claiming/claim_largest", audit_id=audit)

    statuses = [line["status"] for line in call("board/lines", audit_id=audit)]
    assert statuses == ["claimed"] + ["to_check"] * (LINE_COUNT - 2) + ["left_out"]
    unchecked = call("audits/one", audit_id=audit)["tally"]["unchecked"]
    assert unchecked == sum(MOST_TONNES - i for i in range(LINE_COUNT))
    assert call("working_paper/as_csv", audit_id=audit).count("Scope 3") == LINE_COUNT
    take_out_the_rest(audit)


def take_out_the_rest(audit):
    rest = [
        {"number": line["number"], "details": line["details"]}
        for line in call("board/lines", audit_id=audit)[1:]
    ]
    for reason in [None, "\u200b"]:
        try:
            call("lines/remove", audit_id=audit, seen=rest, reason=reason)
            raise SystemExit("Lines were removed with no reason.")
        except urllib.error.HTTPError as refusal:
            assert refusal.code == 400

    call("lines/remove", audit_id=audit, seen=rest, reason="🏭" * 1_000)
    total = sum(MOST_TONNES - i for i in range(1, LINE_COUNT))
    assert call("audits/one", audit_id=audit)["taken_out"] == total
    assert call("history/list", audit_id=audit)["entries"][0]["detail"].count("Scope 3") == len(rest)
    assert str(total) in call("working_paper/as_csv", audit_id=audit).splitlines()[-1]


with tempfile.TemporaryDirectory() as folder:
    settings = {"DATA": f"{folder}/data", "ADMIN_EMAIL": "admin@example.com", "ADMIN_PASSWORD": "a-password"}
    server = subprocess.Popen([os.environ["PROGRAM"]], env=os.environ | settings)
    try:
        wait_until_serving()
        run_audit()
    finally:
        server.terminate()
        server.wait()
