#!/usr/bin/env python3
"""While nobody reads the reports, the built program still answers, and stops when it's told to."""
import json
import os
import select
import socket
import subprocess
import time

from support import check_in, send, start

PLAN = os.path.join(os.path.dirname(__file__), "..", "example", "plan.json")


def ask(worker, model):
    send(worker, check_in(model, model=model, has_downloaded=False))
    assert select.select([worker.stdout], [], [], 20)[0], "the check-in wasn't answered"
    return json.loads(worker.stdout.readline())["action"]


# A shell gives a pipe, and a service manager a socket.
log, unread_end = socket.socketpair()
workers = [start([PLAN, state, "--report-every", "1s"], stderr=reports)
           for state, reports in [("piped", subprocess.PIPE), ("managed", log)]]
try:
    # With these names, one report is more than either can hold.
    for worker in workers:
        for letter in "abcdefghij":
            assert ask(worker, letter * 30_000) == "wait"
    time.sleep(3)
    for worker in workers:
        assert ask(worker, "P400") == "download"

    workers[0].stdin.close()
    workers[1].terminate()
    assert [worker.wait(30) for worker in workers] == [0, 0]
finally:
    for worker in workers:
        worker.kill()
