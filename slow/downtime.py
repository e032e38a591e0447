#!/usr/bin/env python3
"""Runs the job that fills missed days at the quotas, on a server that has been down for days.

Start it in an empty folder, with the built server in PROGRAM and a free port in PORT. It builds
backdate.stet, which writes the data that the server then has to catch up from.
"""
import os, pathlib, subprocess, sys, time
HERE = pathlib.Path(__file__).resolve().parent
sys.path.insert(0, str(HERE.parent / "test"))
from built_server import call, check_totals, count_in_log, finished, log_in, new_grower, start

BACKDATE = os.path.abspath("backdate")


def catch_up(title, days, measuring, planted):
    print(f"{title}:", flush=True)
    folder = title.replace(" ", "-")
    os.mkdir(folder)
    os.chdir(folder)
    server = start()
    try:
        office = log_in("office@example.com")
        growers = [new_grower(office, f"grower{i}@example.com") for i in range(20)]
        # The last day takes every field to its first stage.
        stages = [{"name": "s" * 100, "threshold": 8 * days + i} for i in range(30)]
        call("POST", "/varieties", {"name": "v" * 100, "base": 10, "cap": 30, "stages": stages}, office, 201)
        server.terminate()
        server.wait(40)
        subprocess.run([BACKDATE, str(days), str(measuring), str(planted)], check=True)
        finished("  setting up")

        server = start()
        began = time.monotonic()
        station = call("GET", "/stations?limit=1", token=office)["items"][0]
        details = {key: station[key] for key in ["name", "latitude", "longitude"]}
        while count_in_log("has reached s") < 10_000:
            assert time.monotonic() - began < 300, "not every field's email was sent"
            call("PUT", f"/stations/{station['id']}", details, office)
            time.sleep(0.5)
        print(f"  every field's email was sent in {time.monotonic() - began:.0f} s")
        finished("  a write meanwhile")

        check_totals(growers, 8 * days)
        with open(f"/proc/{server.pid}/status") as status:
            print("  peak memory:", *next(line for line in status if "VmHWM" in line).split()[1:])
        server.terminate()
        assert server.wait(40) == 0, "the server didn't stop cleanly"
        assert count_in_log("has reached s") == 10_000, "an email was sent twice"
    finally:
        server.kill()
        os.chdir("..")


subprocess.run(["stet", "build", "slow/backdate.stet", "-o", BACKDATE], cwd=HERE.parent, check=True)
catch_up("a week with one station measuring", days=7, measuring=1, planted=499)
catch_up("two months with half of them measuring", days=60, measuring=250, planted=250)
catch_up("a week with every field at one silent station", days=7, measuring=1, planted=1)
