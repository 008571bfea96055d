#!/usr/bin/env python3
"""While nobody reads the answers, the built program still notices silence and reports the halt.
Afterward no answer is missing."""
import json

from support import check_in, start, write_plan

CHECK_INS = 20_000

write_plan(download_time="1s", install_time="1s", offline_after="1s", silence_limit="1s",
           waves=[{"size": 1, "max_failures": 0}])

with open("check-ins", "wb") as file:
    file.writelines(map(check_in, range(CHECK_INS)))

with open("check-ins") as check_ins:
    worker = start(stdin=check_ins, text=True)
try:
    assert worker.stderr.readline().startswith("Progress at")
    assert "HALTED" in worker.stderr.readline()

    answers = [json.loads(line) for line in worker.stdout]
    assert [answer["terminal"] for answer in answers] == [str(n) for n in range(CHECK_INS)]
    assert answers[1]["action"] == "install" and answers[-1]["reason"] == "halted"
    assert worker.wait(30) == 0
finally:
    worker.kill()
