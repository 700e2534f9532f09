// How the real main starts and stops. The tests of what it does meanwhile are in end_to_end/.
import ./channels
import ./end_to_end/team {
  Settings, agenda, berlin, berlin_morning, bring, bring_together, change_settings, coffee, drag,
  every_day, layout, layout_soon, note, price_10, price_99, run_for, save_settings, schedule, tea,
  timed, times_logged, timetable, utc_morning, wait, watching, watching_with, write,
}

with main

test "a stage that's dragged away pauses the watcher, and nothing is forgotten" {
  watching(() => {
    bring("a", "approved")
    drag("approved", "draft/approved")
    wait(2m)
    drag("draft/approved", "approved")
    expect layout_soon() == "approved/a"
    expect times_logged("paused: ") == 1 and times_logged("all is well again") == 1
  })
}

test "a mistake in channels.json leaves the earlier channels in force, but stops a new run" {
  watching(() => {
    save_settings("oops")
    bring("a", "scheduled")
    expect layout() == "scheduled/a" and times_logged("keeping the earlier channels") == 1
  })

  expect main() == 1 and times_logged("greenlight: posts/channels.json") == 1
}

test "a damaged ledger stops the watcher before it moves anything" {
  watching(() => bring("a", "approved"))
  io.save("posts/.greenlight/ledger.json", "[")
  expect main() == 1 and layout() == "approved/a"
}

test "a ledger in which two folders stand for one post is damaged" {
  watching(() => for name in ["a", "b"] { bring(name, "scheduled") })
  saved = io.read_text("posts/.greenlight/ledger.json")
  io.save("posts/.greenlight/ledger.json", saved.replace(`"number":2`, `"number":1`))
  expect run_for(4s) == 1 and times_logged("greenlight: posts/.greenlight/ledger.json") == 1
}

test "the watcher stops if its board is moved away" {
  (exit_code, _) = tasks.all(
    () => main(),
    () => {
      wait()
      io.rename("posts", "elsewhere") catch e { panic("{e}") }
    },
  )
  expect exit_code == 1
}

test "the watcher polls if Linux runs out of watches" {
  Disk.max_watches = 5
  watching(() => {
    bring("a", "scheduled")
    write("scheduled/a", coffee)
    expect layout_soon() == "review/a" and times_logged("polling") > 0
  })
}

test "a second watcher refuses to start" {
  watching(() => {})
  _lock = io.lock("posts/", 0s)
  expect main() == 1 and times_logged("another greenlight") == 1
}

test "the timetable keeps the spacing across a restart, and follows new settings" {
  watching(() => bring("a", "scheduled"))
  watching(() => {
    bring("b", "scheduled")
    expect timetable()
      == "2027-03-01T11:00:00+00:00\tmastodon\ta\n2027-03-01T15:00:00+00:00\tmastodon\tb\n"

    save_settings(channels.starter.replace("180", "360"))
    wait()
    expect timetable()
      == "2027-03-01T11:00:00+00:00\tmastodon\ta\n2027-03-01T17:00:00+00:00\tmastodon\tb\n"
  })
}

test "on a full disk the timetable is withdrawn, and the work is caught up with later" {
  watching(() => {
    bring("a", "scheduled")
    write("scheduled/a", coffee)
    Disk.free_bytes = 0
    wait()
    expect not io.exists("posts/schedule.txt")

    Disk.free_bytes = 1_000_000
    wait(1m)
    expect layout() == "review/a" and timetable() == ""
  })
}

// Leaves the watcher two posts to move back, and one to leave alone.
fn prepare_returns() {
  watching(() => {
    bring("edited", "approved")
    bring("kept", "scheduled")
  })

  write("approved/edited", coffee)
  write("scheduled/twin", tea)
}

fn expect_returns_made() {
  watching(() => {})
  expect layout() == "draft/twin review/edited scheduled/kept"
  expect note("review/edited").contains("changed after it was approved")
  expect io.read_text("posts/review/edited/post.txt") == coffee
  expect timetable() == "2027-03-01T11:00:00+00:00\tmastodon\tkept\n"
}

test "whenever the power fails, the watcher's own move isn't taken for an approval" {
  prepare_returns()
  changes = each(0..45)
  Disk.power_loss_after = changes
  _ = run_for(4s)
  expect changes < 44 or Disk.power_loss_after > 0  // The last run got to the end.
  Disk.restart(each(0..3))
  expect_returns_made()
}

test "a power cut doesn't undo a drag that has been judged, which would approve an edit" {
  watching(() => {
    bring("a", "approved")
    write("approved/a", coffee)
    io.Folder.open_to_edit("posts").rename_new("approved/a", "review/a", durable: false)
    wait()
  })

  Disk.restart(each(0..8))
  watching(() => {})
  expect layout() == "review/a"
}

test "a passing fault of the disk costs no approval, and grants none" {
  set_time_limit(120s)
  prepare_returns()
  call = each(0..1000)
  Disk.failing_calls = [call]
  _ = run_for(4s)
  expect call < 999 or not Disk.failing_calls.is_empty()  // The last run got to the end.
  Disk.failing_calls = []
  expect_returns_made()
}

test "a post that new settings displace is placed by the same rules" with Clock = berlin_morning() {
  watching_with(berlin, () => {
    schedule("a")
    schedule("b", "Exactly at: 2027-03-01 12:00")
    expect agenda() == "a 01T09:00, b 01T12:00"

    wider = Settings { ..berlin, spacing_minutes: 240 }
    change_settings(wider)
    expect agenda() == "b 01T12:00, a 01T17:00"

    change_settings(Settings { ..wider, time_zone: "Europe/London" })
    expect timetable()
      == "2027-03-01T12:00:00+00:00\tmastodon\tb\n2027-03-01T17:00:00+00:00\tmastodon\ta\n"
  })
}

test "settings that change while the watcher is off can send a post back" {
  watching_with(berlin, () => {
    schedule("a", "Exactly at: 2027-03-02 15:00")
    schedule("b", "Exactly at: 2027-03-02 12:00")
  })

  watching_with(Settings { ..berlin, spacing_minutes: 240 }, () => {})
  expect agenda() == "b 02T12:00" and note("approved/a").contains(`such as "b"`)
}

test "whenever the power fails, making way is all or nothing" with Clock = berlin_morning() {
  set_time_limit(120s)
  watching_with(berlin, () => {
    bring_together([("a", timed("")), ("b", timed(""))], "scheduled")
    bring_together(
      [("c", timed("Exactly at: 2027-03-01 11:00")), ("d", timed("Not after: 2027-03-01 13:00"))],
      "approved",
    )
  })

  for name in ["c", "d"] { drag("approved/{name}", "scheduled/{name}") }
  changes = each(0..50)
  Disk.power_loss_after = changes
  _ = run_for(4s)
  expect changes < 49 or Disk.power_loss_after > 0  // The last run got to the end.
  Disk.restart(each(0..3))
  watching(() => {})
  expect agenda() == "c 01T11:00, a 01T17:00, b 02T09:00"
  expect note("approved/d").contains(`such as "c"`)
}

test "a mistake in the notice leaves the earlier one in force" with Clock = berlin_morning() {
  watching_with(berlin, () => {
    settings = Settings { ..berlin, notice_minutes: 60 }
    change_settings(settings)
    for index, minutes in ["-1", "10081", `"soon"`] {
      save_settings(settings.text().replace("60", minutes))
      wait()
      expect times_logged("notice_minutes") == index + 1
    }

    schedule("a")
    expect agenda() == "a 01T13:00"
  })
}

test "new times don't move a post that's in hand" with Clock = berlin_morning() {
  watching_with(berlin, () => {
    change_settings(Settings { ..berlin, notice_minutes: 30 })
    for name in ["a", "b"] { schedule(name) }
    wait(40m)
    change_settings(Settings { ..berlin, notice_minutes: 30, times: ["14:00", "18:00"] })
    expect agenda() == "a 01T09:00, b 01T14:00"
  })

  watching(() => wait(each(0m, 30m)))
  expect agenda() == "a 01T09:00, b 01T14:00"
}

test "a post in hand doesn't break its lines in a new time zone" with Clock = berlin_morning() {
  (lines, times) = each(
    ("", "a 01T08:00"),
    ("Not after: 2027-03-01 09:00", "a 01T08:00"),
    ("Not before: 2027-03-01 09:00", "a 01T13:00"),
    ("Exactly at: 2027-03-01 09:00", ""),
  )

  watching_with(berlin, () => {
    schedule("a", lines)
    change_settings(Settings { ..berlin, notice_minutes: 120, time_zone: "Europe/London" })
    expect agenda() == times and note("approved/a").contains("120 minutes") == times.is_empty()
  })
}

const long_notice = Settings { ..every_day, notice_minutes: 720 }

// The publisher has a in hand for 09:00, and b for 13:00.
fn hand_over_two() {
  for (name, at) in [("a", "09:00"), ("b", "13:00")] {
    bring(name, "scheduled", "Channel: m\nExactly at: 2027-03-01 {at}\nTea", has_picture: true)
  }

  change_settings(long_notice)
  expect agenda() == "a 01T09:00, b 01T13:00"
}

fn too_soon_note(name: Str, lost: Str?) -> Text {
  loss = lost.map(at => "New settings took its time, which was Monday 1 March 2027, {at}.\n")
  """
    "{name}" was sent back to approved.

    {loss else ""}Every time that it could have is too soon. The channel needs 720 minutes' notice.
    It's still approved, and can be dragged to scheduled again.

    """
}

test "a note gives the time that a wider spacing took" with Clock = utc_morning() {
  is_running = each(true, false)
  wider = Settings { ..long_notice, spacing_minutes: 241 }
  watching_with(every_day, () => {
    hand_over_two()
    if is_running {
      change_settings(wider)
      expect note("approved/b") == too_soon_note("b", "13:00 UTC")
    }
  })

  change_settings(wider)
  watching(() => {
    expect layout() == "approved/b scheduled/a" and agenda() == "a 01T09:00"
    expect note("approved/b") == too_soon_note("b", "13:00 UTC")

    drag("approved/b", "scheduled/b")
    expect layout_soon() == "approved/b scheduled/a"
    expect note("approved/b") == too_soon_note("b", none)
  })
}

test "a note gives the time that a new time zone took, in that zone" with Clock = utc_morning() {
  watching_with(every_day, () => {
    hand_over_two()
    change_settings(Settings { ..long_notice, time_zone: "America/New_York" })
    expect layout() == "approved/a approved/b" and timetable() == ""
    expect note("approved/a") == too_soon_note("a", "04:00 EST")
    expect note("approved/b") == too_soon_note("b", "08:00 EST")

    drag("approved/a", "scheduled/a")
    expect layout_soon() == "approved/a approved/b"
    expect note("approved/a") == too_soon_note("a", none)

    change_settings(long_notice)
    expect note("approved/b") == too_soon_note("b", "13:00 UTC")
  })
}

test "a note gives the time that new limits took, until the post is dragged or edited"
    with Clock = utc_morning() {
  settings =
    each(Settings { ..every_day, max_characters: 2 }, Settings { ..every_day, channel: "n" })
  is_edited = each(false, true)
  watching_with(every_day, () => {
    bring("a", "scheduled", price_10, has_picture: true)
    change_settings(settings)
    expect note("approved/a").contains("took its time, which was Monday 1 March 2027, 09:00 UTC.")

    if is_edited { write("approved/a", price_99) } else { drag("approved/a", "scheduled/a") }
    place = layout_soon()
    expect note(place).contains("was sent back") and not note(place).contains("took its time")
  })
}
