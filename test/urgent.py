#!/usr/bin/env python3
"""Drags more urgent posts to scheduled than a full queue can take, with the built program, $PROGRAM."""
import datetime

from team import BOARD, EVERY_DAY, drag, save_settings, times_logged, timetable, wait_for, watching, write_draft

FIRST_DAY = datetime.date.today() + datetime.timedelta(days=3)
DAYS = 100
POSTS = 1000  # This many have no deadline, and as many have one.

channel = {
    "days": EVERY_DAY,
    "times": [f"{hour:02}:00" for hour in range(24)],
    "spacing_minutes": 360,
}
save_settings({"news": channel})

patient = [f"patient {number:04}" for number in range(POSTS)]
deadlines = {f"urgent {number:04}": FIRST_DAY + datetime.timedelta(days=number % DAYS) for number in range(POSTS)}
with watching():
    names = patient + list(deadlines)
    for name in names:
        lines = f"Not before: {FIRST_DAY}\n"
        if name in deadlines:
            lines += f"Not after: {deadlines[name]}\n"
        write_draft(name, f"Channel: news\n{lines}Tea")
    wait_for("draft", lambda: times_logged("is in draft") == len(names))

    for before, stage in [("draft", "review"), ("review", "approved")]:
        drag(names, before, stage)
        wait_for(stage, lambda: times_logged(f"is in {stage}") == len(names))

    drag(patient, "approved", "scheduled")
    wait_for("patient", lambda: len(timetable()) == POSTS)

    # Four posts fit in a day.
    fitting = 4 * DAYS
    drag(deadlines, "approved", "scheduled")
    wait_for("urgent", lambda: times_logged('back to "approved/') == POSTS - fitting)
    wait_for("timetable", lambda: len(timetable()) == POSTS + fitting)

    listed = timetable()
    assert listed.keys() == {folder.name for folder in (BOARD / "scheduled").iterdir() if folder.is_dir()}
    assert listed.keys() >= set(patient)
    assert all(FIRST_DAY <= at.date() <= deadlines.get(name, datetime.date.max) for name, at in listed.items())
    times = sorted(listed.values())
    assert all(b - a >= datetime.timedelta(hours=6) for a, b in zip(times, times[1:]))

    # The longest notice comes with new times, so the first week stays and all the rest is placed again.
    week = datetime.timedelta(days=7)
    cutoff = datetime.datetime.now(datetime.timezone.utc) + week
    channel.update(notice_minutes=10080, times=[f"{hour:02}:30" for hour in range(24)])
    save_settings({"news": channel})
    wait_for("notice", lambda: any(at.minute == 30 for at in timetable().values()))

    relisted = timetable()
    last_cutoff = datetime.datetime.now(datetime.timezone.utc) + week
    in_hand = {name: at for name, at in listed.items() if at <= cutoff}
    assert in_hand and in_hand == {name: at for name, at in relisted.items() if at <= cutoff}
    assert all(at.minute == 30 for at in relisted.values() if at > last_cutoff)
    assert relisted.keys() >= set(patient)
