#!/usr/bin/env python3
"""Runs forecasts and warnings at the quotas, a year after planting: 500 stations and 10,000 fields.

PROGRAM is the server and PORT a free port. An argument says how many stations the fields are shared
among. Only the first station measures, so each of its readings changes every field. Each part
prints its slowest request.
"""
import sys, time
from built_server import (call, check_totals, count_in_log, days_ago, finished, in_parallel, log_in,
                          new_grower, post, start)

PLANTED = int(sys.argv[1]) if sys.argv[1:] else 500

# The last week has only three days, so there's no forecast until day 5 is posted. Each adds 8.
HISTORY = [2, 3, 4, *range(9, 365)]
TOTAL = 8 * len(HISTORY)

# Day 5 enters the first 5 stages and nears 10 more. Correcting it does the same for the others.
THRESHOLDS = [TOTAL + more + i / 1000 for more, count in [(7, 5), (15, 5), (100, 10), (308, 10)]
              for i in range(count)]


def wait_until(is_done, meanwhile):
    deadline = time.monotonic() + 120
    while not is_done():
        assert time.monotonic() < deadline, "that took too long"
        meanwhile()
        time.sleep(0.5)


def has_sent(count):
    return count_in_log("has reached s") == count_in_log("is nearing s") == count


server = start()
try:
    office = log_in("office@example.com")
    growers = [new_grower(office, f"grower{i}@example.com") for i in range(20)]
    stages = [{"name": "s" * 100, "threshold": round(threshold, 3)} for threshold in THRESHOLDS]
    variety = call("POST", "/varieties", {"name": "v" * 100, "base": 10, "cap": 30, "stages": stages}, office, 201)
    places = [{"name": "n" * 100, "latitude": 50 + i // 25 / 10, "longitude": i % 25 / 10} for i in range(500)]
    stations = [call("POST", "/stations", place, office, 201)["id"] for place in places]
    key = call("POST", f"/stations/{stations[0]}/key", {}, office, 201)["key"]

    def repeat_a_reading():
        post(key, 2, 12, 24)

    for day in HISTORY:
        post(key, day, 12, 24)
    last_days = f"/stations/{stations[-1]}/days?limit=500"
    wait_until(lambda: len(call("GET", last_days, token=office)["items"]) == len(HISTORY), repeat_a_reading)
    finished("a year of days")

    def add_fields(grower):
        field = {"name": "f" * 100, "variety": variety["id"], "planted_on": days_ago(364), "warn_days": 30}
        return [call("POST", "/fields", dict(field, station=stations[-1 - i % PLANTED]), grower[1], 201)["id"]
                for i in range(500)]

    fields = in_parallel(add_fields, growers)
    finished("fields")

    post(key, 5, 12, 24)
    wait_until(lambda: has_sent(10_000), repeat_a_reading)
    finished("a reading while a hold ends, and advances and warns every field")

    post(key, 5, 30, 30)
    finished("one reading that advances and warns every field")
    wait_until(lambda: has_sent(20_000), repeat_a_reading)
    check_totals(growers, TOTAL + 20)
    finished("lists of fields")

    for field in fields[0]:
        call("PUT", f"/fields/{field}/warning", {"warn_days": 30}, growers[0][1])
        calendar = call("GET", f"/fields/{field}/stages", token=growers[0][1])["stages"]
        assert [stage["reached_on"] for stage in calendar] == [days_ago(3)] * 5 + [days_ago(2)] * 5 + [None] * 20
        assert [stage["expected_on"] for stage in calendar] == [None] * 10 + [days_ago(-6)] * 10 + [days_ago(-25)] * 10
    finished("calendars and settings")

    # Every stage has been entered or warned of, so going back to the first date sends no email.
    for field in fields[0]:
        for planted, total in [(2, 8), (364, TOTAL + 20)]:
            shown = call("PUT", f"/fields/{field}/planting", {"planted_on": days_ago(planted)}, growers[0][1])
            assert shown["degree_days"] == total
    check_totals(growers, TOTAL + 20)
    finished("corrected planting dates")

    server.terminate()
    assert server.wait(40) == 0, "the server didn't stop cleanly"
    assert has_sent(20_000), "an email was sent twice"
finally:
    server.kill()
