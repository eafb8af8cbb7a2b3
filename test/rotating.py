#!/usr/bin/env python3
"""Surveys a folder over and over, while a thread writes, renames, copies and empties its logs.

No line is ever lost, so a survey must find no gap, and must list each line's bytes exactly once.
Every other survey saves its lines, and must save just those.
"""
import json
import os
import shutil
import subprocess
import threading
import time

START = 1767225600
ROTATIONS = 45
LINES_PER_ROTATION = 600
written = 0


def stamp(second):
    return time.strftime("%Y-%m-%dT%H:%M:%SZ", time.gmtime(START + second))


def line(second):
    return f"{stamp(second)} request {second:09}\n".encode()


def make_room(count):
    for number in range(count, 0, -1):
        os.rename(f"logs/app.log.{number}", f"logs/app.log.{number + 1}")


def copy_slowly():
    with open("logs/app.log", "rb") as live, open("logs/app.log.1", "wb", buffering=0) as copy:
        while chunk := live.read(5000):
            copy.write(chunk)
            time.sleep(0.002)


def open_live(appends):
    return os.open("logs/app.log", os.O_WRONLY | os.O_CREAT | (os.O_APPEND if appends else 0))


def write_and_rotate():
    global written
    live = open_live(appends=True)
    for rotation in range(ROTATIONS):
        for _ in range(LINES_PER_ROTATION // 50):
            os.write(live, b"".join(line(written + n) for n in range(50)))
            written += 50
            time.sleep(0.008)

        make_room(rotation)
        if rotation % 3 == 0:
            os.rename("logs/app.log", "logs/app.log.1")
            os.close(live)
            # Every other writer doesn't append, so that emptying its log leaves a hole.
            live = open_live(appends=rotation % 2 == 0)
        else:
            copy_slowly()
            os.truncate("logs/app.log", 0)


def take_saved(report):
    """Even if the logs never settled, each saved range has just the lines that its row gives."""
    saved = b""
    for service in report["services"]:
        if service["saved_as"]:
            with open(f"kept/{service['saved_as']}", "rb") as file:
                saved = file.read()

        for step in service["reading_list"]:
            if step.get("saved_at") is not None:
                part = saved[step["saved_at"] :][: step["end"] - step["start"]]
                first, last = int(part.split()[2]), int(part.split()[-1])
                assert (stamp(first), stamp(last)) == (step["first"], step["last"]), report
                assert part == b"".join(line(n) for n in range(first, last + 1)), report

    shutil.rmtree("kept")
    assert os.listdir() == ["logs"]
    return saved


os.mkdir("logs")
rotator = threading.Thread(target=write_and_rotate)
rotator.start()
settled = unsettled = 0
is_last = False
while not is_last:
    is_last = not rotator.is_alive()
    count = written
    if count == 0:
        continue

    window = ["--from", stamp(0), "--to", stamp(count)]
    is_saving = is_last or (settled + unsettled) % 2 == 0
    options = ["--json", *window] + (["--save", "kept"] if is_saving else [])
    run = subprocess.run([os.environ["PROGRAM"], *options, "logs"], capture_output=True)
    report = json.loads(run.stdout)
    if is_saving:
        saved = take_saved(report)

    if report["unsettled"]:
        assert run.returncode == 1 and not is_last, report
        unsettled += 1
        continue

    [service] = report["services"]
    steps = service["reading_list"]
    assert run.returncode == 0 and run.stderr == b"", run
    assert all(step["type"] == "read" for step in steps), report
    assert sum(step["end"] - step["start"] for step in steps) == count * len(line(0)), report
    assert all(a["last"] < b["first"] for a, b in zip(steps, steps[1:])), report
    assert not is_saving or saved == b"".join(line(n) for n in range(count)), report
    settled += 1

assert written == ROTATIONS * LINES_PER_ROTATION
print(f"{settled} surveys were exact, and {unsettled} gave a warning")
