#!/usr/bin/env python3
"""While nobody reads the answers, the built program still notices silence and reports the halt.
Afterward no answer is missing."""
import json
import os
import subprocess

ALWAYS = ["00:00-24:00"]
CHECK_INS = 20_000

with open("plan.json", "w") as file:
    json.dump({
        "download_slots": 1, "download_time": "1s", "install_time": "1s", "min_battery": 40,
        "offline_after": "1s", "silence_limit": "1s", "observation": "1h",
        "shops": {"airport": {"zone": "UTC", "open": ALWAYS, "quiet": ALWAYS}},
        "models": {"P400": {"version": "2.0", "waves": [{"size": 1, "max_failures": 0}]}},
    }, file)

with open("check-ins", "w") as file:
    for number in range(CHECK_INS):
        print(json.dumps({"terminal": str(number), "model": "P400", "shop": "airport",
                          "version": "1.0", "downloaded": "2.0", "battery": 80,
                          "unsent_sales": 0, "healthy": True}), file=file)

with open("check-ins") as check_ins:
    worker = subprocess.Popen([os.environ["PROGRAM"], "plan.json", "state"], text=True,
                              stdin=check_ins, stdout=subprocess.PIPE, stderr=subprocess.PIPE)
try:
    assert worker.stderr.readline().startswith("Progress at")
    assert "HALTED" in worker.stderr.readline()

    answers = [json.loads(line) for line in worker.stdout]
    assert [answer["terminal"] for answer in answers] == [str(n) for n in range(CHECK_INS)]
    assert answers[1]["action"] == "install" and answers[-1]["reason"] == "halted"
    assert worker.wait(30) == 0
finally:
    worker.kill()
