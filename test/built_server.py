# What the scripts in this folder share: starting the built server, and calling it as its admin.
import contextlib, http.cookiejar, json, os, subprocess, time, urllib.error, urllib.request

URL = os.environ["URL"]
browser = urllib.request.build_opener(
    urllib.request.ProxyHandler({}), urllib.request.HTTPCookieProcessor(http.cookiejar.CookieJar())
)


def call(name, /, is_timed=True, **arguments):
    body = json.dumps(arguments, ensure_ascii=False).encode()
    headers = {"content-type": "application/json", "origin": URL}
    started = time.monotonic()
    with browser.open(urllib.request.Request(f"{URL}/_calls/{name}", body, headers), timeout=60) as reply:
        result = json.load(reply)
    if is_timed:
        print(f"{name}: {time.monotonic() - started:.3f} s")
    return result


def refusal_of(name, **arguments):
    try:
        call(name, **arguments)
    except urllib.error.HTTPError as refusal:
        assert refusal.code == 400
        return refusal.read().decode()
    raise SystemExit(f"{name} wasn't refused.")


def wait_until_serving():
    for _ in range(300):
        try:
            return browser.open(f"{URL}/healthz", timeout=5).close()
        except OSError:
            time.sleep(0.1)
    raise SystemExit("The server didn't start.")


@contextlib.contextmanager
def serving(data_folder):
    settings = {"DATA": data_folder, "ADMIN_EMAIL": "admin@example.com", "ADMIN_PASSWORD": "a-password"}
    server = subprocess.Popen([os.environ["PROGRAM"]], env=os.environ | settings)
    try:
        wait_until_serving()
        call("account/sign_in", email="admin@example.com", password="a-password")
        yield
    finally:
        server.terminate()
        server.wait()
