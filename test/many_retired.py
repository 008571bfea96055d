#!/usr/bin/env python3
"""Retires 50,000 terminals of one shop while they're installing. The built program has to forget
them, and answer their replacement as quickly as if they had never been there."""
import subprocess

from support import PROGRAM, check_in, start, typical_wait, write_plan

RETIRED = [f"old-{number}" for number in range(50_000)]


def time_replacement(state):
    """Also returns the last report. With no cover, each answer looks at every neighbor."""
    worker = start(["plan.json", state])
    try:
        wait = typical_wait(worker, check_in("new"), b"last_working_terminal")
        _, report = worker.communicate(timeout=30)
        assert worker.returncode == 0
        return wait, report
    finally:
        worker.kill()


write_plan()
lines = check_in("old-spare", version="2.0") + b"".join(map(check_in, RETIRED))
first_run = subprocess.run([PROGRAM, "plan.json", "state"], input=lines, capture_output=True,
                           check=True)
assert first_run.stdout.count(b'"action":"install"') == len(RETIRED)
without, _ = time_replacement("empty")

write_plan(retired=RETIRED + ["old-spare"])
with_retired, report = time_replacement("state")
print(f"an answer took {without * 1e6:.0f} us without them, and {with_retired * 1e6:.0f} us with")

# A search of every retired terminal would add a millisecond or so to each answer.
assert with_retired < 3 * without + 200e-6
assert b"old-" not in report and b"50000 told to install, 0 passed, 0 failed" in report, report
