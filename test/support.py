"""What the scripts here share. It has no #! line, so it isn't run as one of them."""
import json
import os
import statistics
import subprocess
import time

PROGRAM = os.environ["PROGRAM"]
ALWAYS = ["00:00-24:00"]


def shop(zone="UTC", open_hours=ALWAYS):
    return {"zone": zone, "open": open_hours, "quiet": ALWAYS}


def write_plan(waves=({"max_failures": 0},), open_hours_only=False, **fields):
    """Writes plan.json, which updates the P400 to 2.0. `fields` add to these, or replace them."""
    plan = {
        "download_slots": 1, "download_time": "1h", "install_time": "1h", "min_battery": 40,
        "offline_after": "1h", "silence_limit": "1h", "observation": "1h",
        "shops": {"airport": shop()},
        "models": {"P400": {"version": "2.0", "waves": waves, "open_hours_only": open_hours_only}},
        **fields,
    }
    with open("plan.json", "w") as file:
        json.dump(plan, file)


def check_in(terminal, shop="airport", version="1.0", has_downloaded=True, model="P400"):
    """A sound terminal's line. It's formatted by hand, since a script may need millions."""
    download = ',"downloaded":"2.0"' if has_downloaded else ""
    return (f'{{"terminal":"{terminal}","model":"{model}","shop":"{shop}","version":"{version}",'
            f'"battery":80,"unsent_sales":0,"healthy":true{download}}}\n').encode()


def start(args=("plan.json", "state"), stdin=subprocess.PIPE, stderr=subprocess.PIPE, **options):
    return subprocess.Popen([PROGRAM, *args], stdin=stdin, stdout=subprocess.PIPE, stderr=stderr,
                            **options)


def send(worker, lines):
    worker.stdin.write(lines)
    worker.stdin.flush()


def typical_wait(worker, line, expected):
    """The median time that the worker takes to answer this line, in seconds."""
    waits = []
    for _ in range(500):
        sent = time.perf_counter()
        send(worker, line)
        assert expected in worker.stdout.readline()
        waits.append(time.perf_counter() - sent)
    return statistics.median(waits)


def last_report(path):
    with open(path) as file:
        return file.read().split("Progress at")[-1]
