#!/bin/sh
# Posts the largest menu to the built server, kills it, and reads the menu back from a new one.
# Then starts it on data that earlier releases saved.
cd "$(dirname "$0")/.." || exit
exec python3 - <<'PYTHON'
import contextlib, json, os, socket, subprocess, tempfile, time, urllib.request, zipfile

with socket.socket() as probe:
    probe.bind(("127.0.0.1", 0))
    port = probe.getsockname()[1]

site = f"http://127.0.0.1:{port}"
admin = {"email": "admin@example.com", "password": "a-long-test-password"}
browser = urllib.request.build_opener(
    urllib.request.ProxyHandler({}), urllib.request.HTTPCookieProcessor()
)


def call(export, **arguments):
    headers = {"content-type": "application/json", "origin": site}
    request = urllib.request.Request(f"{site}/_calls/{export}", json.dumps(arguments).encode(), headers)
    return json.load(browser.open(request, timeout=30))


def wait_until_ready():
    for _ in range(300):
        with contextlib.suppress(OSError):
            return browser.open(f"{site}/healthz", timeout=5)
        time.sleep(0.1)
    raise SystemExit("the server didn't start")


@contextlib.contextmanager
def server(data):
    settings = {
        "PORT": str(port), "DATA": data,
        "ADMIN_EMAIL": admin["email"], "ADMIN_PASSWORD": admin["password"],
    }
    process = subprocess.Popen([os.environ["PROGRAM"]], env=os.environ | settings)
    try:
        wait_until_ready()
        yield
    finally:
        process.kill()
        process.wait()


dishes = [
    {"id": n, "name": f"{n:02}" + "🍜" * 78, "description": "🌶" * 200, "price": 9999}
    for n in range(100)
]
with tempfile.TemporaryDirectory() as data:
    with server(data):
        call("account/sign_in", **admin)
        menu = {"restaurant": "Thai Garden", "cutoff": "9000-01-01T11:00:00Z", "dishes": dishes}
        lunch_id = call("menus/post", posted=menu)
    with server(data):
        assert call("lunches/one", id=lunch_id)["menu"]["dishes"] == dishes


def sign_in(name):
    call("account/sign_in", email=f"{name}@example.com", password=admin["password"])


def unsettled():
    tabs = [it["tab"] | it for it in call("tabs/list")]
    return [(it["name"], it["standing"]["balance"], it["collector"], it["how_to_pay"]) for it in tabs]


# Dana posted Curry at 14.25 and Soup at 8.00. Ann picked Curry, and Eli and Dana picked Soup. Eli
# placed the order, with 3.01 for delivery, when bills were still owed to the poster.
with tempfile.TemporaryDirectory() as data:
    zipfile.ZipFile("test/first-release-data.zip").extractall(data)
    with server(data):
        sign_in("eli")
        to_dana = ("Dana", "Dana's desk")
        assert unsettled() == [("Ann", 15.26, *to_dana), ("Eli", 9.00, *to_dana)]
        anns = call("tabs/list")[0]["tab"]["standing"]
        ids = {key: anns[key] for key in ["person_id", "collector_id"]}
        [bill] = call("tabs/statement", **ids)["bills"]
        lunch_id = bill["lunch_id"]
        menu = call("menus/one", id=lunch_id)
        assert bill["day"] == menu["cutoff"]

        call("ordering/reopen", id=lunch_id, placed=call("calling/sheet", id=lunch_id)["lines"])
        curry, soup = menu["dishes"]
        corrected = menu | {"dishes": [curry | {"price": 15.50}, soup]}
        call("menus/update", id=lunch_id, change={"was": menu, "now": corrected})
        sheet = call("calling/sheet", id=lunch_id)
        assert not sheet["is_covering"]
        call("ordering/place", id=lunch_id, read_aloud=sheet["lines"], is_covering=False, extra=3.01)
        assert unsettled() == [("Ann", 16.51, *to_dana), ("Eli", 9.00, *to_dana)]

        # Ann's picks were saved without their prices.
        sign_in("ann")
        seen = call("lunches/one", id=lunch_id)
        assert seen["coordinator"] == "Dana"
        mine = seen["mine"]
        assert mine["meal"]["dish"]["price"] == 15.50 and mine.get("earlier_price") is None


def id_of(name):
    return next(person["id"] for person in call("people/list") if person["name"] == name)


def whole_statement(name, collector):
    return call("tabs/statement", person_id=id_of(name), collector_id=id_of(collector))


def statement(name, collector):
    found = whole_statement(name, collector)
    return (
        found["tab"]["standing"]["balance"],
        [bill["left"] for bill in found["bills"]],
        [(entry["kind"], entry["amount"], entry.get("made")) for entry in found["entries"]],
    )


# Ann's 14.25 to Dana for Monday is unpaid, and her 8.00 for Tuesday is paid. Dana ate on both days.
# Ann also paid Eli 15.26 for Wednesday's lunch, which was then canceled.
with tempfile.TemporaryDirectory() as data:
    zipfile.ZipFile("test/data-before-tabs.zip").extractall(data)
    for _ in range(2):
        with server(data):
            sign_in("dana")
            assert unsettled() == [("Ann", 14.25, *to_dana), ("Ann", -15.26, "Eli", "")]
            assert statement("Ann", "Dana") == (14.25, [6.25, 8.00], [("payment", 8.00, None)])
            assert statement("Ann", "Eli") == (-15.26, [0], [("payment", 15.26, None)])
            assert call("menus/recent")["how_to_pay"] == "Dana's desk"

    # The largest payment, and voiding one from before tabs, outlast a restart.
    with server(data):
        seen = call("tabs/list")[0]["tab"]["standing"]
        receipt = call("entries/enter", seen=seen, kind="payment", amount=99999, note="🌶" * 200)
        call("entries/void", seen=receipt["standing"], number=0)
    with server(data):
        assert unsettled()[0] == ("Ann", -99976.75, *to_dana)


def move(number, name, payer):
    seen = whole_statement(name, "Dana")["tab"]["standing"]
    call("entries/move", seen=seen, number=number, payer_id=id_of(payer))
    return whole_statement(payer, "Dana")


# The same data, with Monday's lunch canceled, leaves Ann a bill and a payment of 8.00 from before
# tabs. That payment was really Eli's, who owes Dana 12.50.
with tempfile.TemporaryDirectory() as data:
    zipfile.ZipFile("test/data-before-tabs.zip").extractall(data)
    with server(data):
        sign_in("dana")
        monday = whole_statement("Ann", "Dana")["bills"][0]["lunch_id"]
        call("ordering/reopen", id=monday, placed=call("calling/sheet", id=monday)["lines"])
        call("ordering/cancel", id=monday)
        noodles = [{"id": 1, "name": "Pad thai", "description": "", "price": 12.50}]
        lunch_id = call("menus/post", posted=menu | {"dishes": noodles, "cutoff": "9000-01-01T11:00:00Z"})
        sign_in("eli")
        picks = {"was": [], "now": [{"dish_id": 1, "note": ""}]}
        call("picking/submit", id=lunch_id, dishes_seen=noodles, change=picks)
        sign_in("dana")
        call("menus/close_now", id=lunch_id)
        lines = call("calling/sheet", id=lunch_id)["lines"]
        call("ordering/place", id=lunch_id, read_aloud=lines, is_covering=False, extra=0)
        assert statement("Ann", "Dana") == (0, [0, 0], [("payment", 8.00, None)])
        move(0, "Ann", "Eli")
    with server(data):
        assert statement("Ann", "Dana") == (8.00, [0, 8.00], [("payment", 8.00, None)])
        [left] = whole_statement("Ann", "Dana")["entries"]
        assert left["moved"]["made"]["name"] == "Dana"
        assert statement("Eli", "Dana") == (4.50, [4.50], [("payment", 8.00, left["moved"]["made"])])

        # The largest payment moves with all of its note.
        seen = whole_statement("Ann", "Dana")["tab"]["standing"]
        call("entries/enter", seen=seen, kind="payment", amount=99999, note="🌶" * 200)
        elis = move(1, "Ann", "Eli")
        assert elis["tab"]["standing"]["balance"] == -99994.50
        assert elis["entries"][1]["note"] == "🌶" * 200 and statement("Ann", "Dana")[0] == 8.00
PYTHON
