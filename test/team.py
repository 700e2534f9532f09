"""What the scripts share. Each runs the built program, $PROGRAM, in an empty folder."""
import contextlib
import datetime
import json
import os
import pathlib
import subprocess
import time

BOARD = pathlib.Path("posts")
LOG = pathlib.Path("log")
STAGES = ["draft", "review", "approved", "scheduled"]
EVERY_DAY = ["mon", "tue", "wed", "thu", "fri", "sat", "sun"]


def wait_for(what, is_done, seconds=120):
    began = time.monotonic()
    while not is_done():
        assert time.monotonic() - began < seconds, f"gave up on: {what}\n{LOG.read_text()[-2000:]}"
        time.sleep(0.05)
    print(f"{what}: {time.monotonic() - began:.1f} s")


@contextlib.contextmanager
def watching(launcher=()):
    """Runs the watcher for as long as the block does. `launcher` is a command to start it through."""
    with LOG.open("w") as log:
        watcher = subprocess.Popen([*launcher, os.environ["PROGRAM"], BOARD], stderr=log)
    try:
        wait_for("start", lambda: times_logged("watching") and (BOARD / "schedule.txt").exists(), seconds=20)
        yield
    finally:
        watcher.terminate()
        try:
            watcher.wait(timeout=10)
        finally:
            watcher.kill()


def save_settings(channels):
    BOARD.mkdir(exist_ok=True)
    (BOARD / "channels.json").write_text(json.dumps({"time_zone": "UTC", "channels": channels}))


def write_draft(name, text):
    """Returns the new folder."""
    folder = BOARD / "draft" / name
    folder.mkdir()
    (folder / "post.txt").write_text(text)
    return folder


def drag(names, before, stage):
    for name in names:
        (BOARD / before / name).rename(BOARD / stage / name)


def times_logged(text):
    return LOG.read_text().count(text)


def timetable():
    """Returns each listed post's time by its name, in the order of the lines."""
    rows = [line.split("\t") for line in (BOARD / "schedule.txt").read_text().splitlines()]
    listed = {name: datetime.datetime.fromisoformat(at) for at, _, name in rows}
    assert len(listed) == len(rows), "a post is listed twice"
    return listed
