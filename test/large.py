#!/usr/bin/env python3
"""Takes a large board through every stage with the built program, $PROGRAM, in an empty folder."""
import datetime
import os
import pathlib
import subprocess
import time

POSTS = 2000
BOARD = pathlib.Path("posts")
LOG = pathlib.Path("log")


def wait_for(what, is_done):
    began = time.monotonic()
    while not is_done():
        assert time.monotonic() - began < 120, f"gave up on: {what}"
        time.sleep(0.2)
    print(f"{what}: {time.monotonic() - began:.1f} s")


def timetable():
    return [line.split("\t") for line in (BOARD / "schedule.txt").read_text().splitlines()]


watcher = subprocess.Popen([os.environ["PROGRAM"], BOARD], stderr=LOG.open("w"))
try:
    wait_for("start", lambda: "watching" in LOG.read_text())
    names = [f"post {number:04}" for number in range(POSTS)]
    for name in names:
        folder = BOARD / "draft" / name
        folder.mkdir()
        (folder / "post.txt").write_text(f"Channel: instagram\n\n{name} {'tea ' * 200}")
        for picture in range(3):
            (folder / f"{picture}.gif").write_bytes(b"GIF89a" + os.urandom(2000))
    os.truncate(BOARD / "draft" / names[0] / "0.gif", 200_000_000)
    wait_for("draft", lambda: LOG.read_text().count("is in draft") == POSTS)

    for before, stage in [("draft", "review"), ("review", "approved"), ("approved", "scheduled")]:
        for name in names:
            (BOARD / before / name).rename(BOARD / stage / name)
        wait_for(stage, lambda: LOG.read_text().count(f"is in {stage}") == POSTS)

    wait_for("timetable", lambda: len(timetable()) == POSTS)
    times = [datetime.datetime.fromisoformat(row[0]) for row in timetable()]
    assert all(b - a >= datetime.timedelta(hours=8) for a, b in zip(times, times[1:]))

    with open(BOARD / "scheduled" / names[0] / "0.gif", "r+b") as picture:
        picture.seek(-1, os.SEEK_END)
        picture.write(b"!")
    wait_for("one changed byte", (BOARD / "review" / names[0]).is_dir)
    assert LOG.read_text().count("moved") <= 1
finally:
    watcher.terminate()
    watcher.wait()
