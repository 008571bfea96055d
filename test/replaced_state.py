#!/usr/bin/env python3
"""Runs an operator's commands on the state folder of the built program, while it's running. It has
to stop before its next permission if they changed its state, and carry on if they didn't."""
import json
import os
import shutil
import subprocess

ALWAYS = ["00:00-24:00"]
COMMAND = [os.environ["PROGRAM"], "../plan.json", "state"]

HARMFUL = [
    "mv state state.old; cp -r state.old state",
    "cp older state/journal",
    "mv state state.old",
    "mv state state.old; mkdir state; ln state.old/journal state/journal",
    "mv state state.old; touch state",
    "rm -r state",
    "mv older state/journal",
    "mv state/journal state/moved",
    "ln -sf ../older state/journal",
    ": > state/journal",
    "sleep 0.1; cp -p state/journal was; tr b c < was > state/journal; touch -r was state/journal",
]
HARMLESS = [
    "cp -r state backup",
    "cp state/journal state/journal.bak",
    "ln state/journal backup",
    "touch state state/journal",
]

with open("plan.json", "w") as file:
    json.dump({
        "download_slots": 2, "download_time": "30m", "install_time": "15m", "min_battery": 40,
        "offline_after": "5m", "silence_limit": "30m", "observation": "2h",
        "shops": {"airport": {"zone": "UTC", "open": ALWAYS, "quiet": ALWAYS}},
        "models": {"P400": {"version": "2.0", "waves": [{"max_failures": 0}]}},
    }, file)


def check_in(terminal):
    return (f'{{"terminal":"{terminal}","model":"P400","shop":"airport","version":"1.0",'
            f'"battery":80,"unsent_sales":0,"healthy":true,"downloaded":"2.0"}}\n').encode()


def ask_after(commands):
    """Returns the exit code, the answer to "a" and the messages. "b" has checked in as cover."""
    shutil.rmtree("run", ignore_errors=True)
    os.mkdir("run")
    subprocess.run(COMMAND, cwd="run", input=check_in("b"), capture_output=True, check=True)
    shutil.copy("run/state/journal", "run/older")

    worker = subprocess.Popen(COMMAND, cwd="run", bufsize=0, stdin=subprocess.PIPE,
                              stdout=subprocess.PIPE, stderr=subprocess.PIPE)
    try:
        worker.stdin.write(check_in("b"))
        assert b"last_working_terminal" in worker.stdout.readline()
        subprocess.run(["sh", "-ec", commands], cwd="run", check=True)
        answer, messages = worker.communicate(check_in("a"), timeout=30)
        return worker.returncode, answer, messages
    finally:
        worker.kill()


for commands in HARMFUL:
    code, answer, messages = result = ask_after(commands)
    assert (code, answer) == (1, b"") and b"state was changed" in messages, (commands, result)

for commands in HARMLESS:
    code, answer, _ = result = ask_after(commands)
    assert code == 0 and b'"install"' in answer, (commands, result)
