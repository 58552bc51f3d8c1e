#!/usr/bin/env python3
"""Runs the built server through twelve busy days, a very bad one, and a long weekend of failures.

Then it gives a line five years of daily stops, and recalls a week of another's pallets. It checks the counts at
each stage, and prints the slowest call of each kind.
"""
import re
import time
from concurrent.futures import ThreadPoolExecutor
from contextlib import contextmanager
from datetime import datetime, timedelta, timezone

from serving import PASSWORD, call, is_up, running_server, sign_in, slowest, wait_for

DAYS = 12
START = datetime.now(timezone.utc).replace(second=0, microsecond=0) - timedelta(days=DAYS, hours=1)


def minute(number):
    return (START + timedelta(minutes=number)).isoformat()


@contextmanager
def promptly(what):
    """Nobody else can save during a change, and the server gives up on one after ten seconds."""
    began = time.monotonic()
    yield
    seconds = time.monotonic() - began
    assert seconds < 4, f"{what} took {seconds:.1f} s"


def invite(admin, name, role):
    def mailed_codes():
        return re.findall(r"/reset#([\w.-]+)", open("server.log").read())

    earlier = len(mailed_codes())
    call(admin, "people/invite", name=name, email=f"{name}@example.com", role=role)
    call("", "reset/set_password", code=wait_for(lambda: mailed_codes()[earlier:])[-1], password=PASSWORD)
    return sign_in(name)


def log_check(cookie, line, at, moisture):
    return call(cookie, "checks/log", line_id=line, moisture=moisture, sampled_at=minute(at), note="")


def work(operator, line):
    """Logs a pallet every ten minutes. Line 1 is also checked each half hour, and line 2 never is."""
    for at in range(0, DAYS * 24 * 60, 10):
        if line == 1 and at % 30 == 0:
            log_check(operator, line, at, "12.00")
        call(operator, "pallets/log", line_id=line, label=f"L{line}-{at}", product="Penne",
             began=minute(at), ended=minute(at + 10))


def on_hold(cookie):
    call(cookie, "incidents/unresolved")
    call(cookie, "stock/list", query={"search": "penne"})
    return call(cookie, "board/overview", span="three_days", hours_back=0)["on_hold"]


def release_all(quality, number):
    report = call(quality, "incidents/report", number=number)
    failures = [failure["number"] for failure in report["incident"]["failures"]]
    seen = [pallet["standing"] for pallet in report["pallets"]]
    assert call(quality, "decisions/release", seen=seen, failures=failures, reason="Retested") == 0


def fail_for_days(operator, quality):
    """A third line's limits are mistyped before a long weekend, so every check fails.

    Returns the number of one of the failures.
    """
    limits = {"lowest": "1.10", "highest": "1.25"}
    line = call(quality, "lines/add", setup={"name": "Three", "travel_minutes": 0, "limits": limits})
    began = DAYS * 24 * 60 - 5000
    for at in range(began, began + 5000, 5):
        log_check(operator, line, at, "12.00")
    for at in range(began, began + 4800, 12):
        call(operator, "pallets/log", line_id=line, label=f"L3-{at}", product="Penne",
             began=minute(at), ended=minute(at + 12))

    # Each kind of change that looks for missing holds, among 1,000 failures and 400 held pallets.
    with promptly("a failing check"):
        failure = log_check(operator, line, began + 4999, "12.00")
    with promptly("voiding a failure"):
        assert call(quality, "corrections/void_check", number=failure["number"], reason="Twice") == 0
    with promptly("a passing check"):
        passed = log_check(operator, line, began + 4998, "1.20")
    with promptly("voiding a pass"):
        assert call(quality, "corrections/void_check", number=passed["number"], reason="Early") == 0
    with promptly("the pass that ends it"):
        assert log_check(operator, line, began + 5000, "1.20")["passed"]
    details = {"line_id": line, "product": "Penne", "began": minute(began + 5000), "ended": minute(began + 5010)}
    with promptly("a pallet"):
        assert not call(operator, "pallets/log", label="L3-LATE", **details)["is_held"]
    with promptly("a correction"):
        change = {"was": details, "now": details | {"began": minute(began + 4990)}}
        call(operator, "corrections/correct_pallet", label="L3-LATE", change=change)
    assert failure["new_holds"] == 400 and passed["passed"] and on_hold(quality) == 401
    return failure["number"] - 1


def decide_after_days(quality, number):
    """The page sends back what it was shown of each pallet, however many holds that has."""
    report = call(quality, "incidents/report", number=number)
    failures = [failure["number"] for failure in report["incident"]["failures"]]
    seen = [pallet["standing"] for pallet in report["pallets"]]
    assert (len(failures), len(seen)) == (1000, 401)
    holds = report["pallets"][0]["holds"]  # The voided failure's is still among them.
    assert len(call(quality, "checks/find", numbers=holds)) == 1001
    assert call(quality, "decisions/release", seen=seen[:25], failures=holds, reason="Retested") == 0
    call(quality, "decisions/scrap", seen=seen[25:], reason="Too wet")
    assert on_hold(quality) == 0

    # A mistaken pass takes the released pallets out of the periods of the 900 failures after it.
    # Voiding it brings them back inside, so each of those holds them again.
    passed = log_check(quality, 3, DAYS * 24 * 60 - 4502, "1.20")
    with promptly("voiding a pass that holds released pallets again"):
        assert call(quality, "corrections/void_check", number=passed["number"], reason="Wrong") == 25 * 900
    assert on_hold(quality) == 25


def stop_for_years(operator, quality):
    """A fourth line has stood for eight hours of every day, and failed a check every fifth day."""
    limits = {"lowest": "11.00", "highest": "12.50"}
    line = call(quality, "lines/add", setup={"name": "Four", "travel_minutes": 1200, "limits": limits})
    first, last = -1825 * 1440, DAYS * 1440

    def stop(began, ended):
        return {"began": minute(began), "ended": ended and minute(ended), "note": ""}

    for day in range(first, last, 1440):
        for at, moisture in [(day, "12.00"), (day + 60, "13.00"), (day + 120, "12.00")]:
            if at == day or day % 7200 == 0:
                call(quality, "checks/log", line_id=line, moisture=moisture, sampled_at=minute(at), note="",
                     confirmed=[minute(at)])
        entry = stop(day + 600, day + 1080)
        number = 1 + (day - first) // 1440
        call(quality, "stops/log", line_id=line, entry=entry, confirmed=[entry["began"], entry["ended"]])

    # The failure on day 10 is packed a day and 4 hours later, for 2 hours.
    for at in range(11 * 1440, 11 * 1440 + 600, 60):
        call(operator, "pallets/log", line_id=line, label=f"L4-{at}", product="Penne",
             began=minute(at), ended=minute(at + 60))
    assert on_hold(quality) == 25 + 2
    assert call(operator, "stop_list/list", query={"filter": f"line:{line}"})["page"]["total"] == number

    # One more is packed while the line stands, and is then corrected to its stop of five years ago.
    details = {"line_id": line, "product": "Penne", "began": minute(last - 840), "ended": minute(last - 360)}
    moved = details | {"began": minute(first + 600), "ended": minute(first + 1080)}
    with promptly("a pallet within a stop"):
        around = call(operator, "stop_list/around", line_id=line, began=details["began"], ended=details["ended"])
        assert around["number"] == number
        assert not call(operator, "pallets/log", label="L4-STOOD", confirmed_stop=number, **details)["is_held"]
        call(quality, "corrections/correct_pallet", label="L4-STOOD", change={"was": details, "now": moved},
             confirmed=[moved["began"], moved["ended"]], confirmed_stop=1)

    # Its stop on day 10 is moved to before the first, so every failure has to be looked at again.
    seen = {"number": number - 1, "ended": minute(10 * 1440 + 1080)}
    entry = stop(first - 1440, first - 60)
    with promptly("a replacement that's five years earlier"):
        assert call(quality, "stops/void", seen=seen, reason="Wrong year", replacement=entry,
                    confirmed=[entry["began"], entry["ended"]]) == 0

    # Line 3 stops in the middle of its 1,000 failures.
    with promptly("a stop among 1,000 failures"):
        within = call(operator, "stops/pallets_within", line_id=3, began=minute(last - 1000), ended=None)
        call(operator, "stops/log", line_id=3, entry=stop(last - 1000, None), confirmed_pallets=within)
    with promptly("its restart"):
        assert call(operator, "stops/restart", number=number + 2, ended=minute(last - 995)) == 0


def recall_a_week(operator, quality):
    """A fifth line ships 1,000 pallets, and then a run of 100 failures is logged late."""
    limits = {"lowest": "11.00", "highest": "12.50"}
    line = call(quality, "lines/add", setup={"name": "Five", "travel_minutes": 0, "limits": limits})
    labels = [f"L5-{number:03}" for number in range(1000)]
    for number, label in enumerate(labels):
        call(operator, "pallets/log", line_id=line, label=label, product="Penne",
             began=minute(number * 10), ended=minute(number * 10 + 10))
    seen = [call(operator, "pallet_record/find", typed_label=label)["pallet"]["standing"] for label in labels]
    call(operator, "decisions/ship", seen=seen, note="è" * 500)
    failures = [log_check(operator, line, at, "13.00")["number"] for at in range(100)]

    for cookie, email in [(quality, "olga@example.com"), (operator, None)]:
        rows = call(cookie, "recall/list", failures=failures)
        assert [(row["label"], row.get("email")) for row in rows] == [(label, email) for label in labels]
    release_all(quality, failures[0])
    assert call(quality, "recall/list", failures=failures) == []
    assert call(operator, "incidents/report", number=failures[0])["released_by"] == dict.fromkeys(labels, "quinn")


def play():
    admin = sign_in("admin")
    operator, quality = invite(admin, "olga", "operator"), invite(admin, "quinn", "quality")
    for name in ["One", "Two"]:
        limits = {"lowest": "11.00", "highest": "12.50"}
        call(quality, "lines/add", setup={"name": name, "travel_minutes": 240, "limits": limits})
    with ThreadPoolExecutor() as pool:
        list(pool.map(lambda line: work(operator, line), [1, 2]))
    assert on_hold(quality) == 0

    # Line 2 has no passing check, so its first failure holds every pallet that it has packed.
    first = log_check(operator, 2, 600, "13.00")
    assert first["new_holds"] == on_hold(quality) == DAYS * 144
    release_all(quality, first["number"])

    # Line 1 fails each half hour for a whole day. That's 25 hours from pass to pass, or 150 pallets.
    for at in range(1440, 2880 + 30, 30):
        call(quality, "corrections/void_check", number=at // 30 + 1, reason="The meter was off")
        last = log_check(operator, 1, at, "13.00")
    assert on_hold(quality) == 150
    release_all(quality, last["number"])
    assert on_hold(quality) == 0

    decide_after_days(quality, fail_for_days(operator, quality))
    stop_for_years(operator, quality)
    recall_a_week(operator, quality)


try:
    with running_server():
        wait_for(is_up)
        play()
finally:
    for name, seconds in sorted(slowest.items()):
        print(f"{name}: {seconds * 1000:.0f} ms")
