#!/usr/bin/env python3
"""Runs the built server at its quotas: 500 stations, 1,000 varieties and 10,000 fields.

PROGRAM is the server and PORT a free port. An argument says how many past days every station
posts, up to 360. Each part prints its slowest request.
"""
import sys, time
from built_server import (call, check_totals, days_ago, finished, in_parallel, log_in, new_grower,
                          post, start)

HISTORY = int(sys.argv[1]) if sys.argv[1:] else 3

server = start()
try:
    office = log_in("office@example.com")
    growers = [new_grower(office, f"grower{i}@example.com") for i in range(20)]

    stages = [{"name": "s" * 100, "threshold": 8 * HISTORY + 1 + i} for i in range(30)]
    variety = {"name": "v" * 100, "base": 10, "cap": 30, "stages": stages}
    varieties = in_parallel(lambda _: call("POST", "/varieties", variety, office, 201)["id"], range(1000))
    call("POST", "/varieties", variety, office, 409)
    call("GET", "/varieties?limit=500", token=office)
    finished("varieties")

    def add_station(i, status=201):
        place = {"name": "n" * 100, "latitude": 50 + i // 25 / 10, "longitude": i % 25 / 10}
        return call("POST", "/stations", place, office, status).get("id")

    def new_key(station):
        return call("POST", f"/stations/{station}/key", {}, office, 201)["key"]

    stations = [add_station(i) for i in range(499)]
    keys = [new_key(station) for station in stations]
    finished("stations")

    in_parallel(lambda key: [post(key, 2 + day, 12, 24) for day in range(HISTORY)], keys)
    finished("past readings")

    stations.append(add_station(499))
    add_station(500, 409)
    finished("the last station, filled from all the others")

    def add_field(token, i, status=201):
        field = {"name": "f" * 100, "station": stations[i], "variety": varieties[i], "planted_on": days_ago(364)}
        return call("POST", "/fields", field, token, status)

    in_parallel(lambda grower: [add_field(grower[1], i) for i in range(500)], growers)
    add_field(office, 0, 409)
    finished("fields")

    # Every other station missed this day, so the end of its hold advances every field.
    post(keys[0], 363, 25, 25)
    deadline = time.monotonic() + 60
    while call("GET", f"/stations/{stations[-1]}/days?limit=1", token=office)["items"][0]["date"] != days_ago(363):
        assert time.monotonic() < deadline, "the day wasn't filled when its hold ended"
        post(keys[0], 2, 12, 24)
        time.sleep(0.1)
    finished("a reading while a hold ends and changes every field")
    check_totals(growers, 8 * HISTORY + 15)
    finished("lists of fields")

    post(keys[0], 363, 30, 30)
    finished("one reading that changes every field")

    # The second station becomes the source for most of the others, until it's put far away.
    post(keys[1], 363, 30, 30)
    for latitude, source in [(50, stations[1]), (0, stations[0])]:
        call("PUT", f"/stations/{stations[1]}", {"name": "n", "latitude": latitude, "longitude": 0.1}, office)
        oldest = call("GET", f"/stations/{stations[-1]}/days?limit=1", token=office)["items"][0]
        assert oldest["estimated_from"] == source
    finished("a corrected position that has most fields counted again")

    server.kill()
    server.wait()
    server = start()
    check_totals(growers, 8 * HISTORY + 20)
    finished("lists of fields, after a kill")

    call("DELETE", f"/growers/{growers.pop()[0]}", token=office, status=204)
    in_parallel(lambda key: post(key, 363, 10, 12), keys)
    finished("real readings in place of the estimates")
    check_totals(growers, 8 * HISTORY + 1)

    server.terminate()
    assert server.wait(40) == 0, "the server didn't stop cleanly"
finally:
    server.kill()
