#!/usr/bin/env python3
"""Plays the largest match against the built server, opens the most shops, and then restarts it."""
import json
import os
import string
import subprocess
import time
import urllib.error
import urllib.request
import uuid

URL = os.environ["URL"]
ACCOUNT = {"email": "host@example.com", "password": "a-long-password"}
LETTERS = string.ascii_lowercase
cookie = ""


def call(name, **arguments):
    global cookie
    headers = {
        "Content-Type": "application/json",
        "Cookie": cookie,
        "Idempotency-Key": str(uuid.uuid4()),
        "Origin": URL,
    }
    request = urllib.request.Request(f"{URL}/_calls/{name}", json.dumps(arguments).encode(), headers)
    with urllib.request.urlopen(request, timeout=30) as reply:
        if "Set-Cookie" in reply.headers:
            cookie = "; ".join(it.split(";")[0] for it in reply.headers.get_all("Set-Cookie"))
        return json.loads(reply.read() or "null")


def start_server():
    admin = {"ADMIN_EMAIL": ACCOUNT["email"], "ADMIN_PASSWORD": ACCOUNT["password"]}
    server = subprocess.Popen([os.environ["PROGRAM"]], env=os.environ | admin)
    for _ in range(300):
        try:
            urllib.request.urlopen(f"{URL}/healthz", timeout=5).close()
            return server
        except OSError:
            time.sleep(0.1)
    server.kill()
    raise SystemExit("the server didn't start")


def open_shop():
    long_words = [LETTERS[n // 676] + LETTERS[n // 26 % 26] + LETTERS[n % 26] * 18 for n in range(974)]
    poem = "’\u2009\u2060".join(long_words + list(LETTERS))
    plan = {
        "title": "Largest",
        "page_count": 9,
        "words": poem + "'" * (30_000 - len(poem.encode())),
        "sorts": [{"width": 1, "supply": 99}] * 26,
        "line_width": 300,
        "min_space": 1,
        "max_space": 2,
        "page_length": 60,
        "allowance": 9,
        "is_shared": True,
    }
    for page_count in (0, 10):
        assert refuses(b"page_count", "shops/open", plan=plan | {"page_count": page_count})
    shop = call("shops/open", plan=plan)
    saved = call("shops/plan_of", id=shop)
    assert saved["words"].split() == sorted(long_words + list(LETTERS))
    assert call("shops/change_plan", id=shop, change={"was": saved, "now": plan}) == saved
    return shop


def refuses(reason, name, **arguments):
    try:
        call(name, **arguments)
    except urllib.error.HTTPError as refusal:
        return reason in refusal.read()
    return False


def play(shop, page):
    """Sets 60 lines of 150 words, and leaves the last 8 waiting."""
    call("press/start", id=shop, page=page)
    assert refuses(b"units too long", "press/set_line", id=shop, page=page, words=["z"] * 20_000, points=0)
    line = [LETTERS[n % 26] for n in range(150)]
    for number in range(1, 61):
        call("press/set_line", id=shop, page=page, words=line, points=26 if number == 1 else 0)
        if number > 8:
            call("press/print", id=shop, page=page, number=number - 8)
        if (page, number) == (9, 59):
            change_supplies(shop, page)


def change_supplies(shop, page):
    """Cuts each letter to just what the 8 waiting lines hold and puts it back, twice over."""
    for letter in list(range(26)) * 2:
        held = 8 * (6 if letter < 20 else 5)
        change = {"id": shop, "page": page, "letter": letter}
        assert refuses(f"holds {held} pieces".encode(), "press/change_supply", **change, supply=held - 1)
        for supply in (held, 99):
            call("press/change_supply", **change, supply=supply)


def take_a_break(shop, page):
    for number in range(53, 61):
        call("press/print", id=shop, page=page, number=number)
    saved = call("shops/plan_of", id=shop)
    call("shops/change_plan", id=shop, change={"was": saved, "now": saved | {"title": f"After {page}"}})


def open_until_refused(plan):
    for count in range(1_000):
        try:
            call("shops/open", plan=plan)
        except urllib.error.HTTPError as refusal:
            assert b"You host 200 shops" in refusal.read()
            return count


server = start_server()
try:
    call("account/sign_in", **ACCOUNT)
    shop = open_shop()
    for page in range(1, 9):
        play(shop, page)
        take_a_break(shop, page)
    assert refuses(b"another page", "press/end_match", id=shop, page=7)
    play(shop, 9)
    before = call("shop_view/get", id=shop)

    # Each line has six of the letters from a to t, and five of the rest.
    assert before["in_case"] == [99 - 8 * 6] * 20 + [99 - 8 * 5] * 6
    assert (len(before["printed"]), len(before["waiting"])) == (52, 8)
    assert [len(page["lines"]) for page in before["earlier"]] == [60] * 8
    assert [change["number"] for change in before["supply_changes"]] == list(range(5, 105))
    assert before["printers"][0]["points_by_page"] == [26] * 9

    assert call("press/may_print", id=shop, page=9, number=53)
    call("seats/replace_code", id=shop)
    code = call("shop_view/get", id=shop)["code"]
    assert code != before["code"]

    assert open_until_refused(call("shops/plan_of", id=shop)) == 199

    server.kill()
    server.wait()
    server = start_server()
    assert call("shop_view/get", id=shop) == before | {"code": code}
    assert len(call("shops/mine")) == 200
finally:
    server.kill()
    server.wait()
