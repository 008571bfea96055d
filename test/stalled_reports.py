#!/usr/bin/env python3
"""While nobody reads the reports, the built program still answers, and stops when it's told to."""
import json
import os
import select
import socket
import subprocess
import time

PLAN = os.path.join(os.path.dirname(__file__), "..", "example", "plan.json")


def ask(worker, model):
    print(json.dumps({"terminal": model, "model": model, "shop": "airport", "version": "1.0",
                      "battery": 80, "unsent_sales": 0, "healthy": True}),
          file=worker.stdin, flush=True)
    assert select.select([worker.stdout], [], [], 20)[0], "the check-in wasn't answered"
    return json.loads(worker.stdout.readline())["action"]


def start(state, reports):
    return subprocess.Popen([os.environ["PROGRAM"], PLAN, state, "--report-every", "1s"], text=True,
                            stdin=subprocess.PIPE, stdout=subprocess.PIPE, stderr=reports)


# A shell gives a pipe, and a service manager a socket.
log, unread_end = socket.socketpair()
workers = [start("piped", subprocess.PIPE), start("managed", log)]
try:
    # With these names, one report is more than either can hold.
    for worker in workers:
        for letter in "abcdefghij":
            assert ask(worker, letter * 30_000) == "wait"
    time.sleep(3)
    for worker in workers:
        assert ask(worker, "P400") == "download"

    workers[0].stdin.close()
    workers[1].terminate()
    assert [worker.wait(30) for worker in workers] == [0, 0]
finally:
    for worker in workers:
        worker.kill()
