#!/usr/bin/env python3
# Runs an audit of the most lines, with the longest names and amounts, through the built server.
import http.cookiejar, json, os, subprocess, tempfile, time, urllib.request

URL = os.environ["URL"]
LINE_COUNT = 2_000
MOST_TONNES = 10_000_000_000
browser = urllib.request.build_opener(
    urllib.request.ProxyHandler({}), urllib.request.HTTPCookieProcessor(http.cookiejar.CookieJar())
)


def call(name, **arguments):
    body = json.dumps(arguments, ensure_ascii=False).encode()
    headers = {"content-type": "application/json", "origin": URL}
    started = time.monotonic()
    with browser.open(urllib.request.Request(f"{URL}/_calls/{name}", body, headers), timeout=60) as reply:
        result = json.load(reply)
    print(f"{name}: {time.monotonic() - started:.3f} s")
    return result


def wait_until_serving():
    for _ in range(300):
        try:
            return browser.open(f"{URL}/healthz", timeout=5).close()
        except OSError:
            time.sleep(0.1)
    raise SystemExit("The server didn't start.")


def run_audit():
    call("account/sign_in", email="admin@example.com", password="a-password")
    audit = call("audits/start", subject={"company": "Giant", "period": "2026"}, allowance=MOST_TONNES)
    call("lines/add", audit_id=audit, added=[
        {"name": f"{i:04}" + "🏭" * 116, "scope": "scope_3", "reported": MOST_TONNES - i}
        for i in range(LINE_COUNT)
    ])
    call("claiming/claim_largest", audit_id=audit)

    statuses = [line["status"] for line in call("board/lines", audit_id=audit)]
    assert statuses == ["claimed"] + ["to_check"] * (LINE_COUNT - 2) + ["left_out"]
    unchecked = call("audits/one", audit_id=audit)["tally"]["unchecked"]
    assert unchecked == sum(MOST_TONNES - i for i in range(LINE_COUNT))
    assert call("working_paper/as_csv", audit_id=audit).count("Scope 3") == LINE_COUNT


with tempfile.TemporaryDirectory() as folder:
    settings = {"DATA": f"{folder}/data", "ADMIN_EMAIL": "admin@example.com", "ADMIN_PASSWORD": "a-password"}
    server = subprocess.Popen([os.environ["PROGRAM"]], env=os.environ | settings)
    try:
        wait_until_serving()
        run_audit()
    finally:
        server.terminate()
        server.wait()
