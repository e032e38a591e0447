"""Starts and calls the built server, for the scripts here and in slow/.

PROGRAM is the server and PORT a free port. Its data and its log go in the current folder.
"""
import datetime, http.client, json, os, re, subprocess, threading, time
from concurrent.futures import ThreadPoolExecutor

# The scripts' days turn at noon UTC. So two days ago is the latest date that's past its deadline, and
# it's still recent enough for a warning if midnight comes during a run.
TODAY = (datetime.datetime.now(datetime.timezone.utc) + datetime.timedelta(hours=12)).date()
PASSWORD = "a long password"
SETTINGS = dict(os.environ, SMTP="log", MAIL_FROM="tracker@example.com", BACKLOG_WAIT="2",
                OFFICE_EMAIL="office@example.com", OFFICE_PASSWORD=PASSWORD)
connections = threading.local()
slowest = 0


def call(method, path, body=None, token=None, status=200):
    global slowest
    if not hasattr(connections, "own"):
        connections.own = http.client.HTTPConnection("127.0.0.1", int(os.environ["PORT"]), timeout=60)
    headers = {"content-type": "application/json"}
    if token:
        headers["authorization"] = f"Bearer {token}"
    began = time.monotonic()
    connections.own.request(method, path, None if body is None else json.dumps(body), headers)
    reply = connections.own.getresponse()
    text = reply.read()
    slowest = max(slowest, time.monotonic() - began)
    assert reply.status == status, (method, path, reply.status, text)
    return json.loads(text) if text else None


def in_parallel(work, items):
    with ThreadPoolExecutor(8) as pool:
        return list(pool.map(work, items))


def finished(part):
    global slowest
    print(f"{part}: {slowest * 1000:.0f} ms", flush=True)
    slowest = 0
    connections.__dict__.clear()


def start():
    connections.__dict__.clear()
    with open("server.log", "a") as log:
        process = subprocess.Popen([os.environ["PROGRAM"]], env=SETTINGS, stdout=subprocess.PIPE, stderr=log)
    assert process.stdout.readline(), "the server didn't start"
    return process


def count_in_log(text):
    with open("server.log") as log:
        return sum(text in line for line in log)


def days_ago(count):
    return str(TODAY - datetime.timedelta(count))


def log_in(email):
    return call("POST", "/login", {"email": email, "password": PASSWORD})["token"]


def new_grower(office, email):
    with open("server.log") as log:
        log.seek(0, os.SEEK_END)
        grower = call("POST", "/growers", {"email": email}, office, 201)
        seen, deadline = "", time.monotonic() + 30
        while not (code := re.search(r"mail: +(\w{20,})\n", seen)):
            assert time.monotonic() < deadline, "the invitation wasn't sent"
            time.sleep(0.01)
            seen += log.read()
    call("POST", "/password", {"code": code[1], "password": PASSWORD}, status=204)
    return grower["id"], log_in(email)


def post(key, days_back, low, high):
    call("POST", "/readings", {"date": days_ago(days_back), "min": low, "max": high}, key)


def check_totals(growers, expected):
    for _, token in growers:
        fields, cursor = [], ""
        while cursor is not None:  # A page of large rows ends before its limit.
            page = call("GET", f"/fields?limit=500&from={cursor}", token=token)
            fields, cursor = fields + page["items"], page["next"]
        assert len(fields) == 500 and all(field["degree_days"] == expected for field in fields)
