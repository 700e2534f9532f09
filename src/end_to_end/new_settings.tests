// What a change to channels.json does to the posts that have times.
import /src/channels
import /src/main
import ./team {
  Settings, agenda, berlin, berlin_morning, bring, change_settings, drag, every_day, layout,
  layout_after_copy_wait, layout_soon, note, price_10, price_99, save_settings, schedule,
  times_logged, timetable, utc_morning, wait, watching, watching_with, write,
}

with main

test "a mistake in channels.json leaves the earlier channels in force, but stops a new run" {
  watching(() => {
    save_settings("oops")
    bring("a", "scheduled")
    expect layout() == "scheduled/a" and times_logged("keeping the earlier channels") == 1
  })

  expect main.main() == 1 and times_logged("greenlight: posts/channels.json") == 1
}

test "a mistake in the notice leaves the earlier one in force" with Clock = berlin_morning() {
  watching_with(berlin, () => {
    settings = Settings { ..berlin, notice_minutes: 60 }
    change_settings(settings)
    for index, minutes in ["-1", "10081", `"soon"`] {
      save_settings(settings.text().replace("60", minutes))
      wait()
      expect times_logged("notice_minutes") == index + 1
    }

    schedule("a")
    expect agenda() == "a 01T13:00"
  })
}

test "the timetable keeps the spacing across a restart, and follows new settings" {
  watching(() => bring("a", "scheduled"))
  watching(() => {
    bring("b", "scheduled")
    expect timetable()
      == "2027-03-01T11:00:00+00:00\tmastodon\ta\n2027-03-01T15:00:00+00:00\tmastodon\tb\n"

    save_settings(channels.starter.replace("180", "360"))
    wait()
    expect timetable()
      == "2027-03-01T11:00:00+00:00\tmastodon\ta\n2027-03-01T17:00:00+00:00\tmastodon\tb\n"
  })
}

test "a post that new settings displace is placed by the same rules" with Clock = berlin_morning() {
  watching_with(berlin, () => {
    schedule("a")
    schedule("b", "Exactly at: 2027-03-01 12:00")
    expect agenda() == "a 01T09:00, b 01T12:00"

    wider = Settings { ..berlin, spacing_minutes: 240 }
    change_settings(wider)
    expect agenda() == "b 01T12:00, a 01T17:00"

    change_settings(Settings { ..wider, time_zone: "Europe/London" })
    expect timetable()
      == "2027-03-01T12:00:00+00:00\tmastodon\tb\n2027-03-01T17:00:00+00:00\tmastodon\ta\n"
  })
}

test "settings that change while the watcher is off can send a post back" {
  watching_with(berlin, () => {
    schedule("a", "Exactly at: 2027-03-02 15:00")
    schedule("b", "Exactly at: 2027-03-02 12:00")
  })

  watching_with(Settings { ..berlin, spacing_minutes: 240 }, () => {})
  expect agenda() == "b 02T12:00" and note("approved/a").contains(`such as "b"`)
}

test "new times don't move a post that's in hand" with Clock = berlin_morning() {
  watching_with(berlin, () => {
    change_settings(Settings { ..berlin, notice_minutes: 30 })
    for name in ["a", "b"] { schedule(name) }
    wait(40m)
    change_settings(Settings { ..berlin, notice_minutes: 30, times: ["14:00", "18:00"] })
    expect agenda() == "a 01T09:00, b 01T14:00"
  })

  watching(() => wait(each(0m, 30m)))
  expect agenda() == "a 01T09:00, b 01T14:00"
}

test "a post in hand doesn't break its lines in a new time zone" with Clock = berlin_morning() {
  (lines, times) = each(
    ("", "a 01T08:00"),
    ("Not after: 2027-03-01 09:00", "a 01T08:00"),
    ("Not before: 2027-03-01 09:00", "a 01T13:00"),
    ("Exactly at: 2027-03-01 09:00", ""),
  )

  watching_with(berlin, () => {
    schedule("a", lines)
    change_settings(Settings { ..berlin, notice_minutes: 120, time_zone: "Europe/London" })
    expect agenda() == times and note("approved/a").contains("120 minutes") == times.is_empty()
  })
}

const long_notice = Settings { ..every_day, notice_minutes: 720 }

// The publisher has a in hand for 09:00, and b for 13:00.
fn hand_over_two() {
  for (name, at) in [("a", "09:00"), ("b", "13:00")] {
    bring(name, "scheduled", "Channel: m\nExactly at: 2027-03-01 {at}\nTea", has_picture: true)
  }

  change_settings(long_notice)
  expect agenda() == "a 01T09:00, b 01T13:00"
}

fn too_soon_note(name: Str, lost: Str?) -> Text {
  loss = lost.map(at => "New settings took its time, which was Monday 1 March 2027, {at}.\n")
  """
    "{name}" was sent back to approved.

    {loss else ""}Every time that it could have is too soon. The channel needs 720 minutes' notice.
    It's still approved, and can be dragged to scheduled again.

    """
}

test "a post that gets another time isn't told of the one that it lost" with Clock = utc_morning() {
  watching_with(every_day, () => {
    for name in ["a", "b"] { bring(name, "scheduled", price_10) }
    change_settings(long_notice)
    expect agenda() == "a 01T09:00, b 01T13:00"

    change_settings(Settings { ..long_notice, spacing_minutes: 241 })
    expect layout_after_copy_wait() == "scheduled/a scheduled/b"
    expect agenda() == "a 01T09:00, b 02T09:00"
    expect note("scheduled/b") == "\"b\" is scheduled for Tuesday 2 March 2027, 09:00 UTC.\n"
  })
}

test "a note gives the time that a wider spacing took" with Clock = utc_morning() {
  is_running = each(true, false)
  wider = Settings { ..long_notice, spacing_minutes: 241 }
  watching_with(every_day, () => {
    hand_over_two()
    if is_running {
      change_settings(wider)
      expect note("approved/b") == too_soon_note("b", "13:00 UTC")
    }
  })

  change_settings(wider)
  watching(() => {
    expect layout() == "approved/b scheduled/a" and agenda() == "a 01T09:00"
    expect note("approved/b") == too_soon_note("b", "13:00 UTC")

    drag("approved/b", "scheduled/b")
    expect layout_soon() == "approved/b scheduled/a"
    expect note("approved/b") == too_soon_note("b", none)
  })
}

test "a note still gives a lost time after its post is renamed" with Clock = utc_morning() {
  watching_with(every_day, () => {
    hand_over_two()
    change_settings(Settings { ..long_notice, spacing_minutes: 241 })
    drag("approved/b", "approved/c")
    expect layout_after_copy_wait() == "approved/c scheduled/a"
    expect note("approved/c") == too_soon_note("c", "13:00 UTC") and note("approved/b") == "no note"
  })
}

test "a note gives the time that a new time zone took, in that zone" with Clock = utc_morning() {
  watching_with(every_day, () => {
    hand_over_two()
    change_settings(Settings { ..long_notice, time_zone: "America/New_York" })
    expect layout() == "approved/a approved/b" and timetable() == ""
    expect note("approved/a") == too_soon_note("a", "04:00 EST")
    expect note("approved/b") == too_soon_note("b", "08:00 EST")

    drag("approved/a", "scheduled/a")
    expect layout_soon() == "approved/a approved/b"
    expect note("approved/a") == too_soon_note("a", none)

    change_settings(long_notice)
    expect note("approved/b") == too_soon_note("b", "13:00 UTC")
  })
}

test "a note gives the time that new limits took, until the post is dragged or edited"
    with Clock = utc_morning() {
  settings =
    each(Settings { ..every_day, max_characters: 2 }, Settings { ..every_day, channel: "n" })
  is_edited = each(false, true)
  watching_with(every_day, () => {
    bring("a", "scheduled", price_10, has_picture: true)
    change_settings(settings)
    expect note("approved/a").contains("took its time, which was Monday 1 March 2027, 09:00 UTC.")

    if is_edited { write("approved/a", price_99) } else { drag("approved/a", "scheduled/a") }
    place = layout_soon()
    expect note(place).contains("was sent back") and not note(place).contains("took its time")
  })
}
