#!/usr/bin/env python3
"""Lists 2,000 jobs through the built server, restarts it, and checks each screen's figures, drafts, edits and helping."""
import contextlib
import http.client
import json
import os
import re
import subprocess
import tempfile
import time

LINES, POLES_PER_LINE, HOMES_PER_POLE = 10, 40, 3
EMAIL, PASSWORD = "foreman@example.com", "a-long-enough-password"
headers = {"content-type": "application/json", "origin": os.environ["URL"].rstrip("/")}


def request(method, path, body=None):
    connection = http.client.HTTPConnection("127.0.0.1", int(os.environ["PORT"]), timeout=60)
    with contextlib.closing(connection):
        connection.request(method, path, body, headers)
        reply = connection.getresponse()
        text = reply.read()
    assert reply.status == 200, (path, reply.status, text)
    if cookie := reply.getheader("set-cookie"):
        headers["cookie"] = cookie.split(";")[0]
    return text


def call(export, **arguments):
    return json.loads(request("POST", f"/_calls/{export}", json.dumps(arguments)))


def timed(export, **arguments):
    start = time.monotonic()
    result = call(export, **arguments)
    print(f"{export} took {time.monotonic() - start:.2f} s")
    return result


@contextlib.contextmanager
def server(folder, log=None, **settings):
    environment = {**os.environ, "DATA": folder, **settings}
    process = subprocess.Popen([os.environ["PROGRAM"]], env=environment, stdout=log, stderr=log)
    try:
        for _ in range(300):
            with contextlib.suppress(ConnectionError):
                request("GET", "/healthz")
                break
            time.sleep(0.1)
        yield
    finally:
        process.terminate()
        process.wait()


def add(kind, feeder):
    return call("planning/add", plan={"kind": kind, "name": kind, "hours": 2, "feeder": feeder})


def list_village():
    for _ in range(LINES):
        pole = None
        for _ in range(POLES_PER_LINE):
            pole = add("pole", add("span", pole))
            for _ in range(HOMES_PER_POLE):
                add("home", pole)


def check_screens():
    board = timed("board/overview", chosen=None)
    assert len(board["rows"]) == 2000 and board["totals"]["homes"] == 1200
    assert float(board["totals"]["hours_left"]) == 4000

    # The nearest home needs a span, a pole and its own wiring, and the farthest needs a whole line.
    ranked = timed("paths/outlook")["ranked"]
    assert len(ranked) == 1200
    assert (float(ranked[0]["hours"]), float(ranked[-1]["hours"])) == (6, 162)
    assert len(timed("details/of_job", id=2000)["route"]) == 81


def drafted(hours, promised=(), left_out=()):
    terms = {"hours": hours, "promised": list(promised), "left_out": list(left_out)}
    start = time.monotonic()
    proposal = timed("orders/draft", terms=terms)["drafted"]
    assert time.monotonic() - start < 1, "a draft should take about a second at most"
    return terms, proposal["offer"]


def figures(draft):
    _, offer = draft
    return len(offer["homes"]), float(offer["used"])


def check_order():
    # A span, a pole and its three homes take 10 hours, and ties go to the first line.
    _, day = drafted(48)
    assert day["homes"] == [3, 4, 5, 8, 9, 10, 13, 14, 15, 18, 19, 20, 23, 24]
    assert figures(drafted(2000)) == (600, 2000)
    assert figures(drafted(162, promised=[2000])) == (1, 162)
    assert figures(drafted(9999, left_out=range(201, 2001))) == (120, 400)

    terms, offer = drafted(9999)
    timed("orders/issue", terms=terms, seen=offer)
    order = timed("orders/current")["order"]["progress"]
    assert (len(order["homes"]), len(order["jobs"]), float(order["hours_left"])) == (1200, 2000, 4000)
    assert timed("board/overview", chosen=None)["order"] == order
    wiring = timed("agenda/mine")["wiring"]
    assert [it["row"]["id"] for it in wiring["suggested"]] == [1, 2, 3, 4, 5, 6, 7, 8]


def check_editing():
    # A house at the end of a line takes the longest walk back to the supply.
    house = call("details/of_job", id=2000)["plan"]
    for kind, old_kind in [("pole", "home"), ("home", "pole")]:
        change = {"was": {**house, "kind": old_kind}, "now": {**house, "kind": kind}}
        assert timed("planning/update", id=2000, change=change)["kind"] == kind


def invite(email, log):
    call("people/invite", name="Salma", email=email, role="waiting")
    timed("people/let_in", id=next(it["id"] for it in call("people/list") if it["email"] == email))
    for _ in range(300):
        with open(log.name) as printed:
            if link := re.search(r"http://\S+#([\w.~-]+)", printed.read()):
                return call("reset/set_password", code=link[1], password=PASSWORD)
        time.sleep(0.1)
    raise AssertionError("no invitation was printed")


def check_helping(log):
    for row in call("jobs/list")["rows"]:
        call("work/claim_job", seen=row["version"])
    invite("salma@example.com", log)
    call("account/sign_in", email="salma@example.com", password=PASSWORD)
    rows = call("jobs/list")["rows"]
    for row in reversed(rows):
        call("work/help", seen=row["version"])
    assert timed("details/of_job", id=2000)["helpers"] == ["Salma"]

    timed("work/stop_helping", seen=rows[0]["version"])
    helping = timed("agenda/mine")["wiring"]["helping"]
    assert [(row["id"], row["worker"]) for row in helping] == [(n, "Foreman") for n in range(2, 2001)]
    assert float(timed("board/overview", chosen=None)["totals"]["hours_left"]) == 4000


with tempfile.TemporaryDirectory() as data, tempfile.NamedTemporaryFile() as mail:
    with server(data, ADMIN_EMAIL=EMAIL, ADMIN_PASSWORD=PASSWORD):
        call("account/sign_in", email=EMAIL, password=PASSWORD)
        list_village()
    with server(data):
        check_screens()
        check_order()
        check_editing()
    with server(data, log=mail, SMTP="log"):
        check_helping(mail)
