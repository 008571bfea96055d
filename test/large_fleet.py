#!/usr/bin/env python3
"""Takes 100,000 terminals through a whole rollout with the built program, over real pipes, and
kills the worker partway. Each shop's terminals check in from different threads at once."""
import json
import os
import subprocess
import threading
import time

TERMINALS, SHOP_SIZE, SLOTS, SENDERS = 100_000, 4, 30_000, 4
ALWAYS = ["00:00-24:00"]

plan = {
    "download_slots": SLOTS, "download_time": "1h", "install_time": "1h", "min_battery": 40,
    "offline_after": "1h", "silence_limit": "1h", "observation": "100ms",
    "shops": {f"s{number}": {"zone": "Europe/Paris", "open": ALWAYS, "quiet": ALWAYS}
              for number in range(TERMINALS // SHOP_SIZE)},
    "models": {"P400": {"version": "2.0", "waves": [
        {"size": 100, "max_failures": 0}, {"after_passed": 100, "max_failures": 0}]}},
}
with open("plan.json", "w") as file:
    json.dump(plan, file)


def start():
    with open("reports", "w") as reports:
        return subprocess.Popen([os.environ["PROGRAM"], "plan.json", "state"],
                                stdin=subprocess.PIPE, stdout=subprocess.PIPE, stderr=reports)


def check_in(number):
    version = "2.0" if number in installed else "1.0"
    download = ',"downloaded":"2.0"' if number in downloaded else ""
    return (f'{{"terminal":"{number}","model":"P400","shop":"s{number // SHOP_SIZE}",'
            f'"version":"{version}","battery":80,"unsent_sales":0,"healthy":true{download}}}\n')


def send(lines):
    for first in range(0, len(lines), 200):
        with writing:
            worker.stdin.write("".join(lines[first:first + 200]).encode())
            worker.stdin.flush()


def play_round():
    """Has every terminal check in once, and returns how many are up to date."""
    lines = [check_in(number) for number in range(TERMINALS)]
    senders = [threading.Thread(target=send, args=(lines[first::SENDERS],), daemon=True)
               for first in range(SENDERS)]
    for sender in senders:
        sender.start()
    answers = json.loads(b"[" + b",".join(worker.stdout.readline() for _ in lines) + b"]")
    for sender in senders:
        sender.join()
    assert len({answer["terminal"] for answer in answers}) == TERMINALS

    downloads = {int(answer["terminal"]) for answer in answers if answer["action"] == "download"}
    installs = {int(answer["terminal"]) for answer in answers if answer["action"] == "install"}
    assert len(downloads) <= SLOTS
    for number in installs:
        first = number - number % SHOP_SIZE
        assert not installs.issuperset(range(first, first + SHOP_SIZE)), "a shop can't sell"

    downloaded.update(downloads)
    installed.update(installs)
    return sum(answer.get("reason") == "up_to_date" for answer in answers)


downloaded, installed, writing = set(), set(), threading.Lock()
worker = start()
try:
    for round_number in range(30):
        if play_round() == TERMINALS:
            break
        if round_number == 4:
            worker.kill()
            worker.wait()
            worker = start()
        time.sleep(0.1)

    worker.terminate()
    assert worker.wait(30) == 0
finally:
    worker.kill()

with open("reports") as file:
    last_report = file.read().split("Progress at")[-1]
assert "100000 told to install, 100000 passed, 0 failed" in last_report, last_report
