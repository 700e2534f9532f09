#!/usr/bin/env python3
"""Drags more urgent posts to scheduled than a full queue can take, with the built program, $PROGRAM."""
import datetime
import json
import os
import pathlib
import subprocess
import time

BOARD = pathlib.Path("posts")
LOG = pathlib.Path("log")
FIRST_DAY = datetime.date.today() + datetime.timedelta(days=3)
DAYS = 100
POSTS = 1000  # This many have no deadline, and as many have one.


def wait_for(what, is_done):
    began = time.monotonic()
    while not is_done():
        assert time.monotonic() - began < 120, f"gave up on: {what}"
        time.sleep(0.2)
    print(f"{what}: {time.monotonic() - began:.1f} s")


def drag(names, before, stage):
    for name in names:
        (BOARD / before / name).rename(BOARD / stage / name)


def timetable():
    rows = [line.split("\t") for line in (BOARD / "schedule.txt").read_text().splitlines()]
    return {name: datetime.datetime.fromisoformat(at) for at, _, name in rows}


def save_settings(channel):
    (BOARD / "channels.json").write_text(json.dumps({"time_zone": "UTC", "channels": {"news": channel}}))


BOARD.mkdir()
channel = {
    "days": ["mon", "tue", "wed", "thu", "fri", "sat", "sun"],
    "times": [f"{hour:02}:00" for hour in range(24)],
    "spacing_minutes": 360,
}
save_settings(channel)

patient = [f"patient {number:04}" for number in range(POSTS)]
deadlines = {f"urgent {number:04}": FIRST_DAY + datetime.timedelta(days=number % DAYS) for number in range(POSTS)}
watcher = subprocess.Popen([os.environ["PROGRAM"], BOARD], stderr=LOG.open("w"))
try:
    wait_for("start", lambda: "watching" in LOG.read_text())
    names = patient + list(deadlines)
    for name in names:
        lines = f"Not before: {FIRST_DAY}\n"
        if name in deadlines:
            lines += f"Not after: {deadlines[name]}\n"
        (BOARD / "draft" / name).mkdir()
        (BOARD / "draft" / name / "post.txt").write_text(f"Channel: news\n{lines}Tea")
    wait_for("draft", lambda: LOG.read_text().count("is in draft") == len(names))

    for before, stage in [("draft", "review"), ("review", "approved")]:
        drag(names, before, stage)
        wait_for(stage, lambda: LOG.read_text().count(f"is in {stage}") == len(names))

    drag(patient, "approved", "scheduled")
    wait_for("patient", lambda: len(timetable()) == POSTS)

    # Four posts fit in a day.
    fitting = 4 * DAYS
    drag(deadlines, "approved", "scheduled")
    wait_for("urgent", lambda: LOG.read_text().count('back to "approved/') == POSTS - fitting)
    wait_for("timetable", lambda: len(timetable()) == POSTS + fitting)

    listed = timetable()
    assert listed.keys() == {folder.name for folder in (BOARD / "scheduled").iterdir() if folder.is_dir()}
    assert listed.keys() >= set(patient)
    assert all(FIRST_DAY <= at.date() <= deadlines.get(name, datetime.date.max) for name, at in listed.items())
    times = sorted(listed.values())
    assert all(b - a >= datetime.timedelta(hours=6) for a, b in zip(times, times[1:]))

    # The longest notice comes with new times, so the first week stays and all the rest is placed again.
    week = datetime.timedelta(days=7)
    cutoff = datetime.datetime.now(datetime.timezone.utc) + week
    channel.update(notice_minutes=10080, times=[f"{hour:02}:30" for hour in range(24)])
    save_settings(channel)
    wait_for("notice", lambda: any(at.minute == 30 for at in timetable().values()))

    relisted = timetable()
    last_cutoff = datetime.datetime.now(datetime.timezone.utc) + week
    in_hand = {name: at for name, at in listed.items() if at <= cutoff}
    assert in_hand and in_hand == {name: at for name, at in relisted.items() if at <= cutoff}
    assert all(at.minute == 30 for at in relisted.values() if at > last_cutoff)
    assert relisted.keys() >= set(patient)
finally:
    watcher.terminate()
    watcher.wait()
