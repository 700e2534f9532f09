#!/usr/bin/env python3
"""Runs the built program, $PROGRAM, on files that belong to another user, in an empty folder."""
import mmap
import os
import pathlib
import shutil
import subprocess
import sys
import time

from team import BOARD, EVERY_DAY, STAGES, drag, save_settings, times_logged, timetable, wait_for, watching, write_draft

COLLEAGUE = 12345

# Root without its capabilities has only an ordinary user's rights over other users' files.
AS_ORDINARY_USER = ["setpriv", "--bounding-set=-all", "--inh-caps=-all"]


def skip(reason):
    pathlib.Path(os.environ["SKIP_FILE"]).write_text(reason)
    sys.exit(0)


def wait_for_note(stage, name, words):
    note = BOARD / stage / f"{name}.greenlight.txt"
    wait_for(f"the note of {name}", lambda: note.exists() and words in note.read_text(), seconds=20)


def schedule(name):
    """Takes a post whose text belongs to a colleague through each stage, and returns that file."""
    os.chown(write_draft(name, "Channel: m\nPrice 10") / "post.txt", COLLEAGUE, COLLEAGUE)
    for before, stage in zip(STAGES, STAGES[1:]):
        wait_for(before, lambda: times_logged(f'"{name}" is in {before}'), seconds=20)
        drag([name], before, stage)
    wait_for("scheduled", lambda: name in timetable(), seconds=20)
    return BOARD / "scheduled" / name / "post.txt"


def edit_through_mapping():
    with schedule("a").open("r+b") as file, mmap.mmap(file.fileno(), 0) as mapping:
        mapping[0] = mapping[0]
        (BOARD / "draft" / "new").mkdir()
        time.sleep(4)
        assert "a" in timetable()
        mapping[-2:] = b"99"
        mapping.flush()

    wait_for("a mapped edit", lambda: "a" not in timetable(), seconds=40)
    wait_for_note("review", "a", "post.txt was changed")


def bring_unreadable_files():
    text = schedule("b")
    folder = pathlib.Path("locked")
    folder.mkdir()
    for number in range(10_000):
        file = folder / f"{number}.txt"
        file.write_bytes(b"x" * 108)
        file.chmod(0o600)
        os.chown(file, COLLEAGUE, COLLEAGUE)
    folder.rename(BOARD / "draft" / "locked")
    time.sleep(2)

    text.write_text("Channel: m\nPrice 99")
    wait_for("an edit beside unreadable files", lambda: "b" not in timetable(), seconds=10)
    wait_for_note("review", "b", "post.txt was changed")
    drag(["locked"], "draft", "review")
    wait_for_note("draft", "locked", "was sent back to draft")


if os.geteuid() != 0 or not shutil.which("setpriv"):
    skip("only root can give a file away, and it needs setpriv to give up its own rights")
if subprocess.run(AS_ORDINARY_USER + ["true"]).returncode != 0:
    skip("root can't give up its capabilities here")
if subprocess.check_output(["stat", "-f", "-c", "%T", "."], text=True).strip() == "tmpfs":
    skip("tmpfs doesn't stamp a write through a mapping")

os.umask(0o022)
save_settings({"m": {"days": EVERY_DAY, "times": ["09:00", "13:00", "17:00"], "spacing_minutes": 30}})
with watching(AS_ORDINARY_USER):
    edit_through_mapping()
    bring_unreadable_files()
