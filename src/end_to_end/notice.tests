// The publisher's notice, and the posts that it has in hand.
import tasks
import /src/main
import ./team {
  Pause, Settings, agenda, berlin, berlin_morning, bring_together, change_settings, coffee, delete,
  drag, layout, layout_soon, note, schedule, timed, wait, watching, watching_with, write,
}

with main

test "a plain post gets the first time that gives notice" with Clock = berlin_morning() {
  (notice_minutes, at) = each<(Int?, Str)>(
    (60, "01T13:00"),
    (55, "01T09:00"),
    (0, "01T09:00"),
    (none, "01T09:00"),
    (10080, "08T09:00"),
  )

  watching_with(berlin, () => {
    change_settings(Settings { ..berlin, notice_minutes })
    schedule("a")
    expect agenda() == "a {at}"
  })
}

test "a post whose times are all too soon goes back to approved" with Clock = berlin_morning() {
  watching_with(berlin, () => {
    change_settings(Settings { ..berlin, notice_minutes: 120 })
    schedule("a", "Exactly at: 2027-03-01 09:30")
    schedule("b", "Not after: 2027-03-01 12:00")
    schedule("c", "Exactly at: 2027-03-01 07:00")
    schedule("d", "Exactly at: 2027-03-01 10:30")
  })

  watching(() => {
    expect layout() == "approved/a approved/b approved/c scheduled/d" and agenda() == "d 01T10:30"
    for name in ["a", "b"] {
      expect note("approved/{name}").contains("needs 120 minutes' notice")
    }

    expect note("approved/c").contains("Its time has passed.")

    delete("scheduled/d")
    change_settings(Settings { ..berlin, notice_minutes: 30 })
    drag("approved/a", "scheduled/a")
    wait()
    expect agenda() == "a 01T09:30"
  })
}

test "a time that's freed too late is given to nobody" with Clock = berlin_morning() {
  watching_with(berlin, () => {
    change_settings(Settings { ..berlin, notice_minutes: 30 })
    for name in ["a", "b"] { schedule(name) }
    wait(40m)
    drag("scheduled/a", "approved/a")
    expect layout_soon() == "approved/a scheduled/b" and agenda() == "b 01T13:00"

    schedule("c", "Exactly at: 2027-03-01 13:00")
    expect agenda() == "c 01T13:00, b 01T17:00"

    drag("approved/a", "scheduled/a")
    wait()
    expect agenda() == "c 01T13:00, b 01T17:00, a 02T09:00"
  })
}

test "a post that's in hand doesn't make way" with Clock = berlin_morning() {
  is_in_hand = each(false, true)
  watching_with(berlin, () => {
    change_settings(Settings { ..berlin, notice_minutes: 30 })
    for name in ["a", "b"] { schedule(name) }
    wait(if is_in_hand { 40m } else { 20m })
    schedule("c", "Exactly at: 2027-03-01 11:00")
    if is_in_hand {
      expect agenda() == "a 01T09:00, b 01T13:00" and note("approved/c").contains(`such as "a"`)
    } else {
      expect agenda() == "c 01T11:00, a 01T17:00, b 02T09:00"
    }
  })
}

test "when several people drag at once, none displaces a post in hand" (
  first: Pause,
  second: Pause,
  third: Pause,
) with Clock = berlin_morning() {
  posts = [
    ("x", timed("Exactly at: 2027-03-01 11:00")),
    ("y", timed("Not after: 2027-03-01 13:00")),
    ("z", timed("")),
  ]

  watching_with(berlin, () => {
    schedule("a")
    change_settings(Settings { ..berlin, notice_minutes: 120 })
    bring_together(posts, "approved")
    _ = tasks.map_index(3, person => {
      wait(Duration.from_ms([first, second, third][person]))
      drag("approved/{posts[person].0}", "scheduled/{posts[person].0}")
    })

    wait()
    expect agenda() == "a 01T09:00, y 01T13:00, z 01T17:00"
    expect note("approved/x").contains(`such as "a"`)
  })
}

test "raising the notice takes no post's time away" with Clock = berlin_morning() {
  last = "a 01T09:00, c 01T13:00, b 01T17:00"
  watching_with(berlin, () => {
    for name in ["a", "b"] { schedule(name) }
    change_settings(Settings { ..berlin, notice_minutes: 120 })
    expect agenda() == "a 01T09:00, b 01T13:00"

    schedule("c", "Not after: 2027-03-01 13:00")
    expect agenda() == last
  })

  watching(() => {})
  expect agenda() == last
}

test "a post in hand can be deleted, and has to meet the requirements"
    with Clock = berlin_morning() {
  (way, place) = each((1, ""), (2, "review/a"), (3, "approved/a"), (4, "approved/a"))
  watching_with(berlin, () => {
    schedule("a")
    change_settings(Settings { ..berlin, notice_minutes: 120 })
    match way {
      1 => delete("scheduled/a")
      2 => write("scheduled/a", coffee)
      3 => change_settings(Settings { ..berlin, notice_minutes: 120, max_characters: 2 })
      else => change_settings(Settings { ..berlin, notice_minutes: 120, channel: "fax" })
    }

    expect layout_soon() == place and agenda() == ""
  })
}
