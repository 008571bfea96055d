#!/usr/bin/env python3
"""Takes 100,000 terminals through a whole rollout with the built program, over real pipes, and
kills the worker partway. Each shop's terminals check in from different threads at once."""
import json
import threading
import time

from support import check_in, last_report, send, shop, start, write_plan

TERMINALS, SHOP_SIZE, SLOTS, SENDERS = 100_000, 4, 30_000, 4

write_plan(download_slots=SLOTS, observation="100ms",
           shops={f"s{number}": shop("Europe/Paris") for number in range(TERMINALS // SHOP_SIZE)},
           waves=[{"size": 100, "max_failures": 0}, {"after_passed": 100, "max_failures": 0}])


def start_worker():
    with open("reports", "w") as reports:
        return start(stderr=reports)


def next_check_in(number):
    version = "2.0" if number in installed else "1.0"
    return check_in(number, f"s{number // SHOP_SIZE}", version, has_downloaded=number in downloaded)


def send_in_turns(lines):
    for first in range(0, len(lines), 200):
        with writing:
            send(worker, b"".join(lines[first:first + 200]))


def play_round():
    """Has every terminal check in once, and returns how many are up to date."""
    lines = [next_check_in(number) for number in range(TERMINALS)]
    senders = [threading.Thread(target=send_in_turns, args=(lines[first::SENDERS],), daemon=True)
               for first in range(SENDERS)]
    for sender in senders:
        sender.start()
    answers = json.loads(b"[" + b",".join(worker.stdout.readline() for _ in lines) + b"]")
    for sender in senders:
        sender.join()
    assert len({answer["terminal"] for answer in answers}) == TERMINALS

    downloads = {int(answer["terminal"]) for answer in answers if answer["action"] == "download"}
    installs = {int(answer["terminal"]) for answer in answers if answer["action"] == "install"}
    assert len(downloads) <= SLOTS
    for number in installs:
        first = number - number % SHOP_SIZE
        assert not installs.issuperset(range(first, first + SHOP_SIZE)), "a shop can't sell"

    downloaded.update(downloads)
    installed.update(installs)
    return sum(answer.get("reason") == "up_to_date" for answer in answers)


downloaded, installed, writing = set(), set(), threading.Lock()
worker = start_worker()
try:
    for round_number in range(30):
        if play_round() == TERMINALS:
            break
        if round_number == 4:
            worker.kill()
            worker.wait()
            worker = start_worker()
        time.sleep(0.1)

    worker.terminate()
    assert worker.wait(30) == 0
finally:
    worker.kill()

report = last_report("reports")
assert "100000 told to install, 100000 passed, 0 failed" in report, report
