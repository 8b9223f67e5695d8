#!/usr/bin/env python3
"""Runs the built server with the largest block, season and stay that it allows, and then has
many real threads race for a few rooms, against each other and against the manager."""
import json
import os
import subprocess
import time
import urllib.error
import urllib.request
import uuid
from concurrent.futures import ThreadPoolExecutor
from datetime import date, timedelta
from functools import partial

URL = os.environ["URL"].rstrip("/")
LOGIN = {"email": "manager@example.com", "password": "a-long-test-password"}
browser = urllib.request.build_opener(
    urllib.request.ProxyHandler({}), urllib.request.HTTPCookieProcessor()
)


def call(export, **arguments):
    headers = {"Content-Type": "application/json", "Idempotency-Key": str(uuid.uuid4()), "Origin": URL}
    request = urllib.request.Request(f"{URL}/_calls/{export}", json.dumps(arguments).encode(), headers)
    with browser.open(request, timeout=60) as reply:
        return json.loads(reply.read() or "null")


def wait_for_server():
    for _ in range(300):
        try:
            return browser.open(f"{URL}/healthz", timeout=5).close()
        except OSError:
            time.sleep(0.1)
    raise SystemExit("The server didn't start.")


def day(offset, start=date.today() + timedelta(days=10)):
    return str(start + timedelta(days=offset))


def add_rooms(name, count, price):
    return call("rooms/add", details={"name": name, "description": "", "count": count, "price": price})


def quoted_booking(room_type, nights, party=None):
    dates = {"arrival": day(0), "departure": day(nights)}
    quotes = call("quotes/for_booking", party=party, **dates)["offer"]
    items = next(quote["items"] for quote in quotes if quote["room_type"] == room_type)
    request = {"room_type": room_type, **dates}
    return {"request": request, "party": party, "quoted": items, "details": {"name": "Ida"}}


def first_night(room_type):
    tally = call("calendar/night", room_type=room_type, date=day(0))["tally"]
    return tally["free"], tally["blocked"], tally["booked"]


def check_bringing_back(number):
    """Cancels a stay, and has twelve clerks bring it back at once."""
    booking = call("stays/booking", number=number)
    call("stays/cancel", seen=booking)
    quoted = call("quotes/for_bringing_back", number=number)["offer"]["items"]
    seen = call("stays/booking", number=number)

    def is_brought_back(_):
        return is_accepted("stays/bring_back", "just brought it back", seen=seen, quoted=quoted)

    with ThreadPoolExecutor(12) as clerks:
        assert sum(clerks.map(is_brought_back, range(12))) == 1
    assert call("stays/booking", number=number)["items"] == booking["items"]


def check_largest_input():
    tower = add_rooms("Tower", 500, 1_000_000)
    terms = {"name": "Royal", "arrival": day(0), "departure": day(31), "deadline_date": day(0)}
    party = call("blocks/add", typed={**terms, "lines": [{"room_type": tower, "rooms": 500, "rate": 1}]})
    number = call("stays/book", **quoted_booking(tower, 365, party))
    assert float(call("listing/one", number=number)["total"]) == 31 + 334 * 1_000_000
    assert first_night(tower) == (0, 499, 1)
    check_bringing_back(number)
    assert first_night(tower) == (0, 499, 1)


def is_accepted(export, or_refused_with, **arguments):
    try:
        call(export, **arguments)
        return True
    except urllib.error.HTTPError as refusal:
        assert or_refused_with in refusal.read().decode()
        return False


def check_that_any_block_can_be_released():
    wings = [add_rooms(f"Wing {i}", 500, 100) for i in range(24)]
    terms = {"name": "Vast", "arrival": day(0), "departure": day(31), "deadline_date": day(0)}
    for room_types in [wings[:1], wings]:
        terms["lines"] = [{"room_type": wing, "rooms": 500, "rate": 1} for wing in room_types]
        if is_accepted("blocks/add", "A block can hold up to", typed=terms):
            seen = next(it for it in call("blocks/upcoming") if it["name"] == "Vast" and it["is_open"])
            call("blocks/release", seen=seen)
        assert first_night(wings[0]) == (500, 0, 0)


def check_deepest_seasons():
    """Nests 183 seasons, from 366 nights down to 2, that each price every room type."""
    lodge = add_rooms("Lodge", 1, 100)
    room_types = [room["id"] for room in call("rooms/list")]
    for depth in range(183):
        lines = [{"room_type": room_type, "nightly": depth} for room_type in room_types]
        nights = {"first_night": day(depth), "last_night": day(365 - depth)}
        call("seasons/add", typed={"name": f"Ring {depth}", **nights, "minimum": 14, "lines": lines})

    prices = [min(night, 365 - night) for night in range(365)]
    number = call("stays/book", **quoted_booking(lodge, 365))
    assert [item["price"] for item in call("stays/booking", number=number)["items"]] == prices
    shown = call("calendar/fortnight", start=day(176))["rows"][-1]["prices"]
    assert [general["price"] for general in shown] == prices[176:190]

    # The code calls this a night's wording, but the calls have to keep the name that they had.
    assert shown[0]["basis"]["season_name"] == "Ring 176"
    assert call("stays/booking", number=number)["items"][176]["basis"] == shown[0]["basis"]
    check_bringing_back(number)


def check_race():
    suite = add_rooms("Suite", 3, 250)
    booking = quoted_booking(suite, 2)

    def is_booked(_):
        return is_accepted("stays/book", "No Suite room is free", **booking)

    with ThreadPoolExecutor(12) as clerks:
        assert sum(clerks.map(is_booked, range(12))) == 3
    assert first_night(suite) == (0, 0, 3)


def check_race_with_manager(head_start):
    """Ten clerks want six rooms, while the manager gives up one of those and blocks two."""
    details = {"name": f"Twin {head_start}", "description": "", "count": 6, "price": 90}
    twin = call("rooms/add", details=details)
    lowering = {"was": details, "now": {**details, "count": 5}}
    terms = {"name": "Late", "arrival": day(0), "departure": day(1), "deadline_date": day(0)}
    terms["lines"] = [{"room_type": twin, "rooms": 2, "rate": 70}]

    racers = [partial(is_accepted, "stays/book", "room is free", **quoted_booking(twin, 1))] * 10
    racers[head_start:head_start] = [
        partial(is_accepted, "rooms/update", "The hotel needs 6", id=twin, change=lowering),
        partial(is_accepted, "blocks/add", "this block needs 2", typed=terms),
    ]
    with ThreadPoolExecutor(len(racers)) as desk:
        accepted = list(desk.map(lambda racer: racer(), racers))

    is_lowered, is_blocked = accepted.pop(head_start), accepted.pop(head_start)
    assert sum(accepted) == 6 - is_lowered - 2 * is_blocked
    assert first_night(twin) == (0, 2 * is_blocked, sum(accepted))


settings = {**os.environ, "ADMIN_EMAIL": LOGIN["email"], "ADMIN_PASSWORD": LOGIN["password"]}
with subprocess.Popen([os.environ["PROGRAM"]], env=settings) as server:
    try:
        wait_for_server()
        call("account/sign_in", **LOGIN)
        check_largest_input()
        check_race()
        for head_start in range(10):
            check_race_with_manager(head_start)
        check_that_any_block_can_be_released()
        check_deepest_seasons()
    finally:
        server.terminate()
