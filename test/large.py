#!/usr/bin/env python3
"""Takes a large board through every stage with the built program, $PROGRAM, in an empty folder."""
import datetime
import os

from team import BOARD, STAGES, drag, times_logged, timetable, wait_for, watching, write_draft

POSTS = 2000

with watching():
    names = [f"post {number:04}" for number in range(POSTS)]
    for name in names:
        folder = write_draft(name, f"Channel: instagram\n\n{name} {'tea ' * 200}")
        for picture in range(3):
            (folder / f"{picture}.gif").write_bytes(b"GIF89a" + os.urandom(2000))
    os.truncate(BOARD / "draft" / names[0] / "0.gif", 200_000_000)
    wait_for("draft", lambda: times_logged("is in draft") == POSTS)

    for before, stage in zip(STAGES, STAGES[1:]):
        drag(names, before, stage)
        wait_for(stage, lambda: times_logged(f"is in {stage}") == POSTS)

    wait_for("timetable", lambda: len(timetable()) == POSTS)
    times = list(timetable().values())
    assert all(b - a >= datetime.timedelta(hours=8) for a, b in zip(times, times[1:]))

    with open(BOARD / "scheduled" / names[0] / "0.gif", "r+b") as picture:
        picture.seek(-1, os.SEEK_END)
        picture.write(b"!")
    wait_for("one changed byte", (BOARD / "review" / names[0]).is_dir)
    assert times_logged("moved") <= 1
