#!/usr/bin/env python3
"""Signals the built program, $PROGRAM, while it's writing --out."""
import os
import signal
import subprocess
from pathlib import Path

COUNT = 1_000_000
COMMAND = [os.environ["PROGRAM"], "log", "-q", "--format", "log=unix", "-o", "folder/timeline"]
FOLDER = Path("folder")

with open("log", "w") as log:
    log.writelines(f"{1_800_000_000_000 + i} {'x' * 85}\n" for i in range(COUNT))
FOLDER.mkdir()


def paused_early_in_save(prepare):
    """Starts the program and pauses it. On a busy machine it may get too far, and is run again."""
    for _ in range(20):
        (FOLDER / "timeline").write_text("old\n")
        child = subprocess.Popen(COMMAND, preexec_fn=prepare)
        while child.poll() is None and len(os.listdir(FOLDER)) == 1:
            pass
        child.send_signal(signal.SIGSTOP)
        if child.returncode is None:
            os.waitid(os.P_PID, child.pid, os.WSTOPPED | os.WEXITED | os.WNOWAIT)
        sizes = [file.stat().st_size for file in FOLDER.iterdir()]
        if len(sizes) == 2 and max(sizes) < os.path.getsize("log") / 2:
            return child
        child.send_signal(signal.SIGCONT)
        assert child.wait() == 0
    raise AssertionError("it was never caught saving")


def signal_during_save(number, prepare):
    """Returns how the program ended, and how many lines each file in the folder then has."""
    child = paused_early_in_save(prepare)
    child.send_signal(number)
    child.send_signal(signal.SIGCONT)
    status = child.wait()
    return status, {file.name: file.read_bytes().count(b"\n") for file in FOLDER.iterdir()}


def start_with(number, disposition, cores):
    signal.signal(number, disposition)
    if cores and hasattr(os, "sched_setaffinity"):
        os.sched_setaffinity(0, sorted(os.sched_getaffinity(0))[:cores])


for number in [signal.SIGINT, signal.SIGTERM, signal.SIGHUP]:
    for cores in [None, 1]:
        ended = signal_during_save(number, lambda: start_with(number, signal.SIG_DFL, cores))
        assert ended == (-number, {"timeline": 1}), (number, cores, ended)

    # As under nohup.
    ended = signal_during_save(number, lambda: start_with(number, signal.SIG_IGN, None))
    assert ended == (0, {"timeline": COUNT}), (number, ended)

# A pipe that nobody is reading doesn't hold it up, and so there's no complaint about a grace period.
os.mkfifo("pipe")
stalled = subprocess.Popen([*COMMAND[:-1], "pipe"], stderr=subprocess.PIPE)
with open("pipe", "rb") as pipe:
    pipe.read(1)
    stalled.terminate()
    assert (stalled.stderr.read(), stalled.wait()) == (b"", -signal.SIGTERM)
