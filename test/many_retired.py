#!/usr/bin/env python3
"""Retires 50,000 terminals of one shop while they're installing. The built program has to forget
them, and answer their replacement as quickly as if they had never been there."""
import json
import os
import statistics
import subprocess
import time

RETIRED = [f"old-{number}" for number in range(50_000)]
ALWAYS = ["00:00-24:00"]


def command(state, retired):
    plan = {
        "download_slots": 1, "download_time": "1h", "install_time": "1h", "min_battery": 40,
        "offline_after": "1h", "silence_limit": "1h", "observation": "1h", "retired": retired,
        "shops": {"airport": {"zone": "UTC", "open": ALWAYS, "quiet": ALWAYS}},
        "models": {"P400": {"version": "2.0", "waves": [{"max_failures": 0}]}},
    }
    with open("plan.json", "w") as file:
        json.dump(plan, file)
    return [os.environ["PROGRAM"], "plan.json", state]


def check_in(terminal, version="1.0"):
    return (f'{{"terminal":"{terminal}","model":"P400","shop":"airport","version":"{version}",'
            f'"battery":80,"unsent_sales":0,"healthy":true,"downloaded":"2.0"}}\n').encode()


def typical_wait(state, retired):
    """Also returns the last report. With no cover, each answer looks at every neighbor."""
    worker = subprocess.Popen(command(state, retired), bufsize=0, stdin=subprocess.PIPE,
                              stdout=subprocess.PIPE, stderr=subprocess.PIPE)
    try:
        waits = []
        for _ in range(500):
            start = time.perf_counter()
            worker.stdin.write(check_in("new"))
            assert b"last_working_terminal" in worker.stdout.read(4096)
            waits.append(time.perf_counter() - start)

        _, report = worker.communicate(timeout=30)
        assert worker.returncode == 0
        return statistics.median(waits), report
    finally:
        worker.kill()


lines = check_in("old-spare", "2.0") + b"".join(map(check_in, RETIRED))
first_run = subprocess.run(command("state", []), input=lines, capture_output=True, check=True)
assert first_run.stdout.count(b'"action":"install"') == len(RETIRED)

without, _ = typical_wait("empty", [])
with_retired, report = typical_wait("state", RETIRED + ["old-spare"])
print(f"an answer took {without * 1e6:.0f} us without them, and {with_retired * 1e6:.0f} us with")

# A search of every retired terminal would add a millisecond or so to each answer.
assert with_retired < 3 * without + 200e-6
assert b"old-" not in report and b"50000 told to install, 0 passed, 0 failed" in report, report
