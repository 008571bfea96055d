#!/usr/bin/env python3
"""Runs an operator's commands on the state folder of the built program, while it's running. It has
to stop before its next permission if they changed its state, and carry on if they didn't."""
import os
import shutil
import subprocess

from support import PROGRAM, check_in, send, start, write_plan

ARGS = ["../plan.json", "state"]

HARMFUL = [
    "mv state state.old; cp -r state.old state",
    "cp older state/journal",
    "mv state state.old",
    "mv state state.old; mkdir state; ln state.old/journal state/journal",
    "mv state state.old; touch state",
    "rm -r state",
    "mv older state/journal",
    "mv state/journal state/moved",
    "ln -sf ../older state/journal",
    ": > state/journal",
    "sleep 0.1; cp -p state/journal was; tr b c < was > state/journal; touch -r was state/journal",
]
HARMLESS = [
    "cp -r state backup",
    "cp state/journal state/journal.bak",
    "ln state/journal backup",
    "touch state state/journal",
]

write_plan()


def ask_after(commands):
    """Returns the exit code, the answer to "a" and the messages. "b" has checked in as cover."""
    shutil.rmtree("run", ignore_errors=True)
    os.mkdir("run")
    subprocess.run([PROGRAM, *ARGS], cwd="run", input=check_in("b"), capture_output=True,
                   check=True)
    shutil.copy("run/state/journal", "run/older")

    worker = start(ARGS, cwd="run", bufsize=0)
    try:
        send(worker, check_in("b"))
        assert b"last_working_terminal" in worker.stdout.readline()
        subprocess.run(["sh", "-ec", commands], cwd="run", check=True)
        answer, messages = worker.communicate(check_in("a"), timeout=30)
        return worker.returncode, answer, messages
    finally:
        worker.kill()


for commands in HARMFUL:
    code, answer, messages = result = ask_after(commands)
    assert (code, answer) == (1, b"") and b"state was changed" in messages, (commands, result)

for commands in HARMLESS:
    code, answer, _ = result = ask_after(commands)
    assert code == 0 and b'"install"' in answer, (commands, result)
