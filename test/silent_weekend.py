#!/usr/bin/env python3
"""Has 100,000 terminals go silent in shops that are shut, while they're being observed with
open_hours_only. None may fail, and the built program has to answer as quickly as before."""
import json
import os
import statistics
import subprocess
import threading
import time

TERMINALS, SHOP_SIZE, SILENCE_LIMIT = 100_000, 4, 5
DAYS = ["mon", "tue", "wed", "thu", "fri", "sat", "sun"]

later_day = DAYS[(time.gmtime().tm_wday + 3) % 7]
shop = {"zone": "Europe/Paris", "open": [f"{later_day} 08:00-18:00"], "quiet": ["00:00-24:00"]}
limit = f"{SILENCE_LIMIT}s"
plan = {
    "download_slots": 1, "download_time": "1h", "install_time": limit, "min_battery": 40,
    "offline_after": limit, "silence_limit": limit, "observation": "1ms",
    "shops": {f"s{number}": shop for number in range(TERMINALS // SHOP_SIZE)},
    "models": {"P400": {"version": "2.0", "open_hours_only": True, "waves": [{"max_failures": 0}]}},
}
with open("plan.json", "w") as file:
    json.dump(plan, file)


def check_in(terminal, shop_number, version):
    return (f'{{"terminal":"{terminal}","model":"P400","shop":"s{shop_number}",'
            f'"version":"{version}","battery":80,"unsent_sales":0,"healthy":true,'
            f'"downloaded":"2.0"}}\n').encode()


def send(data):
    worker.stdin.write(data)
    worker.stdin.flush()


def typical_wait():
    waits = []
    for _ in range(500):
        start = time.perf_counter()
        send(check_in("spare-0", 0, "2.0"))
        assert b"up_to_date" in worker.stdout.readline()
        waits.append(time.perf_counter() - start)
    return statistics.median(waits)


def update_fleet():
    """Each shop has a spare that had the new version already, and covers for the rest."""
    lines = []
    for number in range(TERMINALS):
        shop_number = number // SHOP_SIZE
        if number % SHOP_SIZE == 0:
            lines.append(check_in(f"spare-{shop_number}", shop_number, "2.0"))
        lines += [check_in(number, shop_number, "1.0"), check_in(number, shop_number, "2.0")]

    sender = threading.Thread(target=send, args=(b"".join(lines),), daemon=True)
    sender.start()
    assert sum(b"observing" in worker.stdout.readline() for _ in lines) == TERMINALS
    sender.join()


with open("reports", "w") as reports:
    worker = subprocess.Popen([os.environ["PROGRAM"], "plan.json", "state"],
                              stdin=subprocess.PIPE, stdout=subprocess.PIPE, stderr=reports)
try:
    before = typical_wait()
    update_fleet()
    time.sleep(SILENCE_LIMIT + 1)
    after = typical_wait()
    print(f"an answer took {before * 1e6:.0f} us before, and {after * 1e6:.0f} us after")

    # A search of every trial would add a millisecond or so to each answer.
    assert after < 3 * before + 200e-6

    worker.terminate()
    assert worker.wait(30) == 0
finally:
    worker.kill()

with open("reports") as file:
    last_report = file.read().split("Progress at")[-1]
assert "100000 told to install, 0 passed, 0 failed" in last_report, last_report
