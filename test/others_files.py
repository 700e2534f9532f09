#!/usr/bin/env python3
"""Runs the built program, $PROGRAM, on files that belong to another user, in an empty folder."""
import json
import mmap
import os
import pathlib
import shutil
import subprocess
import sys
import time

BOARD = pathlib.Path("posts")
LOG = pathlib.Path("log")
COLLEAGUE = 12345
STAGES = ["draft", "review", "approved", "scheduled"]

# Root without its capabilities has only an ordinary user's rights over other users' files.
AS_ORDINARY_USER = ["setpriv", "--bounding-set=-all", "--inh-caps=-all"]


def skip(reason):
    pathlib.Path(os.environ["SKIP_FILE"]).write_text(reason)
    sys.exit(0)


def wait_for(what, is_done, seconds=20):
    began = time.monotonic()
    while not is_done():
        assert time.monotonic() - began < seconds, f"gave up on: {what}\n{LOG.read_text()}"
        time.sleep(0.05)
    print(f"{what}: {time.monotonic() - began:.1f} s")


def is_listed(name):
    return f"\t{name}\n" in (BOARD / "schedule.txt").read_text()


def wait_for_note(stage, name, words):
    note = BOARD / stage / f"{name}.greenlight.txt"
    wait_for(f"the note of {name}", lambda: note.exists() and words in note.read_text())


def schedule(name):
    """Takes a post whose text belongs to a colleague through each stage, and returns that file."""
    (BOARD / "draft" / name).mkdir()
    (BOARD / "draft" / name / "post.txt").write_text("Channel: m\nPrice 10")
    os.chown(BOARD / "draft" / name / "post.txt", COLLEAGUE, COLLEAGUE)
    for before, stage in zip(STAGES, STAGES[1:]):
        wait_for(before, lambda: f'"{name}" is in {before}' in LOG.read_text())
        (BOARD / before / name).rename(BOARD / stage / name)
    wait_for("scheduled", lambda: is_listed(name))
    return BOARD / "scheduled" / name / "post.txt"


def edit_through_mapping():
    with schedule("a").open("r+b") as file, mmap.mmap(file.fileno(), 0) as mapping:
        mapping[0] = mapping[0]
        (BOARD / "draft" / "new").mkdir()
        time.sleep(4)
        assert is_listed("a")
        mapping[-2:] = b"99"
        mapping.flush()

    wait_for("a mapped edit", lambda: not is_listed("a"), seconds=40)
    wait_for_note("review", "a", "post.txt was changed")


def bring_unreadable_files():
    text = schedule("b")
    folder = pathlib.Path("locked")
    folder.mkdir()
    for number in range(10_000):
        file = folder / f"{number}.txt"
        file.write_bytes(b"x" * 108)
        file.chmod(0o600)
        os.chown(file, COLLEAGUE, COLLEAGUE)
    folder.rename(BOARD / "draft" / "locked")
    time.sleep(2)

    text.write_text("Channel: m\nPrice 99")
    wait_for("an edit beside unreadable files", lambda: not is_listed("b"), seconds=10)
    wait_for_note("review", "b", "post.txt was changed")
    (BOARD / "draft" / "locked").rename(BOARD / "review" / "locked")
    wait_for_note("draft", "locked", "was sent back to draft")


if os.geteuid() != 0 or not shutil.which("setpriv"):
    skip("only root can give a file away, and it needs setpriv to give up its own rights")
if subprocess.run(AS_ORDINARY_USER + ["true"]).returncode != 0:
    skip("root can't give up its capabilities here")
if subprocess.check_output(["stat", "-f", "-c", "%T", "."], text=True).strip() == "tmpfs":
    skip("tmpfs doesn't stamp a write through a mapping")

os.umask(0o022)
BOARD.mkdir()
days = ["mon", "tue", "wed", "thu", "fri", "sat", "sun"]
channel = {"days": days, "times": ["09:00", "13:00", "17:00"], "spacing_minutes": 30}
(BOARD / "channels.json").write_text(json.dumps({"time_zone": "UTC", "channels": {"m": channel}}))
watcher = subprocess.Popen(AS_ORDINARY_USER + [os.environ["PROGRAM"], BOARD], stderr=LOG.open("w"))
try:
    wait_for("start", (BOARD / "schedule.txt").exists)
    edit_through_mapping()
    bring_unreadable_files()
finally:
    watcher.kill()
    watcher.wait()
