#!/usr/bin/env python3
"""Runs the built server at its quotas: 500 stations, 1,000 varieties and 10,000 fields.

PROGRAM is the server and PORT a free port. An argument says how many past days every station
posts, up to 360. Each part prints its slowest request.
"""
import datetime, http.client, json, os, re, subprocess, sys, threading, time
from concurrent.futures import ThreadPoolExecutor

HISTORY = int(sys.argv[1]) if sys.argv[1:] else 3
TODAY = datetime.datetime.now(datetime.timezone.utc).date()
PASSWORD = "a long password"
SETTINGS = dict(os.environ, SMTP="log", MAIL_FROM="tracker@example.com",
                OFFICE_EMAIL="office@example.com", OFFICE_PASSWORD=PASSWORD)
connections = threading.local()
slowest = 0


def call(method, path, body=None, token=None, status=200):
    global slowest
    if not hasattr(connections, "own"):
        connections.own = http.client.HTTPConnection("127.0.0.1", int(os.environ["PORT"]), timeout=60)
    headers = {"content-type": "application/json"}
    if token:
        headers["authorization"] = f"Bearer {token}"
    began = time.monotonic()
    connections.own.request(method, path, None if body is None else json.dumps(body), headers)
    reply = connections.own.getresponse()
    text = reply.read()
    slowest = max(slowest, time.monotonic() - began)
    assert reply.status == status, (method, path, reply.status, text)
    return json.loads(text) if text else None


def in_parallel(work, items):
    with ThreadPoolExecutor(8) as pool:
        return list(pool.map(work, items))


def finished(part):
    global slowest
    print(f"{part}: {slowest * 1000:.0f} ms", flush=True)
    slowest = 0
    connections.__dict__.clear()


def start():
    with open("server.log", "a") as log:
        process = subprocess.Popen([os.environ["PROGRAM"]], env=SETTINGS, stdout=subprocess.PIPE, stderr=log)
    assert process.stdout.readline(), "the server didn't start"
    return process


def days_ago(count):
    return str(TODAY - datetime.timedelta(count))


def log_in(email):
    return call("POST", "/login", {"email": email, "password": PASSWORD})["token"]


def new_grower(office, email):
    with open("server.log") as log:
        log.seek(0, os.SEEK_END)
        grower = call("POST", "/growers", {"email": email}, office, 201)
        seen, deadline = "", time.monotonic() + 30
        while not (code := re.search(r"mail: +(\w{20,})\n", seen)):
            assert time.monotonic() < deadline, "the invitation wasn't sent"
            time.sleep(0.01)
            seen += log.read()
    call("POST", "/password", {"code": code[1], "password": PASSWORD}, status=204)
    return grower["id"], log_in(email)


def post(key, days_back, low, high):
    call("POST", "/readings", {"date": days_ago(days_back), "min": low, "max": high}, key)


def check_totals(growers, expected):
    for _, token in growers:
        fields, cursor = [], ""
        while cursor is not None:  # A page of large rows ends before its limit.
            page = call("GET", f"/fields?limit=500&from={cursor}", token=token)
            fields, cursor = fields + page["items"], page["next"]
        assert len(fields) == 500 and all(field["degree_days"] == expected for field in fields)


server = start()
try:
    office = log_in("office@example.com")
    growers = [new_grower(office, f"grower{i}@example.com") for i in range(20)]

    stages = [{"name": "s" * 100, "threshold": 8 * HISTORY + 1 + i} for i in range(30)]
    variety = {"name": "v" * 100, "base": 10, "cap": 30, "stages": stages}
    varieties = in_parallel(lambda _: call("POST", "/varieties", variety, office, 201)["id"], range(1000))
    call("POST", "/varieties", variety, office, 409)
    call("GET", "/varieties?limit=500", token=office)
    finished("varieties")

    def add_station(i, status=201):
        place = {"name": "n" * 100, "latitude": 50 + i // 25 / 10, "longitude": i % 25 / 10}
        return call("POST", "/stations", place, office, status).get("id")

    def new_key(station):
        return call("POST", f"/stations/{station}/key", {}, office, 201)["key"]

    stations = [add_station(i) for i in range(499)]
    keys = [new_key(station) for station in stations]
    finished("stations")

    in_parallel(lambda key: [post(key, 2 + day, 12, 24) for day in range(HISTORY)], keys)
    finished("past readings")

    stations.append(add_station(499))
    add_station(500, 409)
    finished("the last station, filled from all the others")

    def add_field(token, i, status=201):
        field = {"name": "f" * 100, "station": stations[i], "variety": varieties[i], "planted_on": days_ago(364)}
        return call("POST", "/fields", field, token, status)

    in_parallel(lambda grower: [add_field(grower[1], i) for i in range(500)], growers)
    add_field(office, 0, 409)
    finished("fields")

    # Every other station missed this day, so one reading advances every field.
    post(keys[0], 363, 30, 30)
    finished("one reading that changes every field")

    server.kill()
    server.wait()
    server = start()
    check_totals(growers, 8 * HISTORY + 20)
    finished("lists of fields, after a kill")

    call("DELETE", f"/growers/{growers.pop()[0]}", token=office, status=204)
    in_parallel(lambda key: post(key, 363, 10, 12), keys)
    finished("real readings in place of the estimates")
    check_totals(growers, 8 * HISTORY + 1)

    server.terminate()
    assert server.wait(40) == 0, "the server didn't stop cleanly"
finally:
    server.kill()
