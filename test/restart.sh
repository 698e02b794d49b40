#!/bin/sh
# Posts the largest menu to the built server, kills it, and reads the menu back from a new one.
exec python3 - <<'PYTHON'
import contextlib, json, os, socket, subprocess, tempfile, time, urllib.request

with socket.socket() as probe:
    probe.bind(("127.0.0.1", 0))
    port = probe.getsockname()[1]

site = f"http://127.0.0.1:{port}"
admin = {"email": "admin@example.com", "password": "a-long-test-password"}
browser = urllib.request.build_opener(
    urllib.request.ProxyHandler({}), urllib.request.HTTPCookieProcessor()
)


def call(export, **arguments):
    headers = {"content-type": "application/json", "origin": site}
    request = urllib.request.Request(f"{site}/_calls/{export}", json.dumps(arguments).encode(), headers)
    return json.load(browser.open(request, timeout=30))


def wait_until_ready():
    for _ in range(300):
        with contextlib.suppress(OSError):
            return browser.open(f"{site}/healthz", timeout=5)
        time.sleep(0.1)
    raise SystemExit("the server didn't start")


@contextlib.contextmanager
def server(data):
    settings = {
        "PORT": str(port), "DATA": data,
        "ADMIN_EMAIL": admin["email"], "ADMIN_PASSWORD": admin["password"],
    }
    process = subprocess.Popen([os.environ["PROGRAM"]], env=os.environ | settings)
    try:
        wait_until_ready()
        yield
    finally:
        process.kill()
        process.wait()


dishes = [
    {"id": n, "name": f"{n:02}" + "🍜" * 78, "description": "🌶" * 200, "price": 9999}
    for n in range(100)
]
with tempfile.TemporaryDirectory() as data:
    with server(data):
        call("account/sign_in", **admin)
        menu = {"restaurant": "Thai Garden", "cutoff": "9000-01-01T11:00:00Z", "dishes": dishes}
        lunch_id = call("menus/post", posted=menu)
    with server(data):
        assert call("lunches/one", id=lunch_id)["menu"]["dishes"] == dishes
PYTHON
