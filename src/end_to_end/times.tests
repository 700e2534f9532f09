// Which time a post gets, with and without timing lines, and who makes way.
import tasks
import /src/channels
import /src/main
import ./team {
  Pause, add_picture, agenda, berlin, berlin_morning, bring, bring_together, coffee, delete, drag,
  every_day, layout, layout_after_copy_wait, layout_soon, note, price_10, save_settings, schedule,
  timed, times_logged, timetable, utc_morning, wait, watching, watching_with, write,
}

with main

test "each post gets a time of its own channel, and keeps its distance only there" {
  watching(() => {
    for name in ["a", "b", "c", "d"] {
      bring(name, "review")
      if name is "b" | "d" {
        write("review/{name}", "Channel: instagram\n\nTea is ready.")
        add_picture("review/{name}")
      }

      for (from, to) in [("review", "approved"), ("approved", "scheduled")] {
        wait()
        drag("{from}/{name}", "{to}/{name}")
      }
    }

    wait()
    expect timetable().lines() == [
      "2027-03-01T11:00:00+00:00\tinstagram\tb",
      "2027-03-01T11:00:00+00:00\tmastodon\ta",
      "2027-03-01T15:00:00+00:00\tmastodon\tc",
      "2027-03-01T19:00:00+00:00\tinstagram\td",
    ]
  })
}

test "the timetable and the notes give times in the board's time zone" {
  watching(() => {
    save_settings(channels.starter.replace("UTC", "Europe/Berlin"))
    bring("a", "scheduled")
    expect timetable() == "2027-03-01T11:00:00+01:00\tmastodon\ta\n"
    expect note("scheduled/a") == "\"a\" is scheduled for Monday 1 March 2027, 11:00 CET.\n"
  })
}

test "an embargo is kept, and is approved with the post" with Clock = berlin_morning() {
  watching_with(berlin, () => {
    schedule("a", "Not before: 2027-03-03 13:00")
    schedule("b", "not before: 2027-03-06")
    schedule("c")
    expect agenda() == "c 01T09:00, a 03T13:00, b 08T09:00"

    write("scheduled/a", timed("Not before: 2027-03-04 13:00"))
    expect layout_soon() == "review/a scheduled/b scheduled/c"
  })
}

test "exact times keep the spacing, and the loser waits in approved" with Clock = berlin_morning() {
  watching_with(berlin, () => {
    schedule("a", "Exactly at: 2027-03-06 10:30")
    schedule("b", "Exactly at: 2027-03-06 13:29")
    schedule("c", "Exactly at: 2027-03-06 13:30")
    expect agenda() == "a 06T10:30, c 06T13:30"
    expect note("approved/b").contains(`in the way, such as "a"`)

    for name in ["a", "c"] { delete("scheduled/{name}") }
    wait(1m)
    expect layout() == "approved/b" and agenda() == ""

    drag("approved/b", "scheduled/b")
    expect layout_soon() == "scheduled/b" and agenda() == "b 06T13:29"
  })
}

test "only entering scheduled depends on the clock" with Clock = berlin_morning() {
  watching_with(berlin, () => {
    schedule("a", "Exactly at: 2027-02-28 10:00")
    schedule("b", "Not before: 2027-03-06\nNot after: 2027-03-07")
    schedule("c", "Exactly at: 2027-10-31 02:30")
    expect note("approved/a").contains("Its time has passed.")
    expect note("approved/b").contains("no time left within its bounds")
    expect timetable() == "2027-10-31T02:30:00+02:00\tmastodon\tc\n"
  })
}

test "a post that has gone out gets a second time if it's dragged to approved and back"
    with Clock = utc_morning() {
  watching_with(every_day, () => {
    bring("a", "scheduled", price_10)
    expect agenda() == "a 01T09:00"

    wait(70m)
    drag("scheduled/a", "approved/a")
    wait(2s)
    drag("approved/a", "scheduled/a")
    expect layout_after_copy_wait() == "scheduled/a" and agenda() == "a 01T13:00"
  })
}

test "of posts that arrive together, the most urgent go first" with Clock = berlin_morning() {
  watching_with(berlin, () => {
    posts = [
      ("a", timed("")),
      ("b", timed("Not after: 2027-03-05")),
      ("c", timed("Not after: 2027-03-02")),
      ("d", timed("Exactly at: 2027-03-01 09:00")),
    ]

    bring_together(posts, "scheduled")
    expect agenda() == "d 01T09:00, c 01T13:00, b 01T17:00, a 02T09:00"
  })
}

test "a full queue makes way for urgent posts" with Clock = berlin_morning() {
  last = "e 01T09:00, f 01T15:00, d 02T09:00, a 02T13:00, b 02T17:00, c 03T09:00, g 03T13:00"
  watching_with(berlin, () => {
    for name in ["a", "b", "c", "d"] { schedule(name) }
    expect agenda() == "a 01T09:00, b 01T13:00, c 01T17:00, d 02T09:00"

    schedule("e", "Not after: 2027-03-01")
    expect agenda() == "e 01T09:00, b 01T13:00, c 01T17:00, d 02T09:00, a 02T13:00"
    expect note("scheduled/a") == "\"a\" is scheduled for Tuesday 2 March 2027, 13:00 CET.\n"

    schedule("f", "Exactly at: 2027-03-01 15:00")
    schedule("g", "Not after: 2027-03-03")
    expect agenda() == last
  })

  watching(() => {})
  expect agenda() == last and times_logged("moved") == 0
}

test "a post makes way only within its own bounds" with Clock = berlin_morning() {
  watching_with(berlin, () => {
    for name in ["a", "b", "c", "d"] { schedule(name, "Not after: 2027-03-01") }
    expect agenda() == "a 01T09:00, b 01T13:00, c 01T17:00"

    delete("scheduled/c")
    schedule("e", "Not after: 2027-03-01 09:00")
    expect agenda() == "e 01T09:00, b 01T13:00, a 01T17:00"

    schedule("f", "Exactly at: 2027-03-01 11:00")
    expect agenda() == "e 01T09:00, b 01T13:00, a 01T17:00"
    expect layout() == "approved/d approved/f scheduled/a scheduled/b scheduled/e"
  })
}

test "when several people drag at once, one gets a contested time, and no plain post loses out" (
  first: Pause,
  second: Pause,
  third: Pause,
) with Clock = berlin_morning() {
  posts = [
    ("x", timed("Exactly at: 2027-03-01 09:00")),
    ("y", timed("Not after: 2027-03-01 09:00")),
    ("z", timed("")),
  ]

  watching_with(berlin, () => {
    schedule("a")
    bring_together(posts, "approved")
    _ = tasks.map_index(3, person => {
      wait(Duration.from_ms([first, second, third][person]))
      drag("approved/{posts[person].0}", "scheduled/{posts[person].0}")
    })

    wait()
    (winner, loser) = if agenda().starts_with("x") { ("x", "y") } else { ("y", "x") }
    expect layout() == "approved/{loser} scheduled/a scheduled/{winner} scheduled/z"
    expect agenda().trim_prefix("{winner} 01T09:00, ") is "a 01T13:00, z 01T17:00"
      | "z 01T13:00, a 01T17:00"
  })
}

test "a mistake in the timing lines sends a post back to draft" with Clock = berlin_morning() {
  (lines, why) = each(
    ("Not before: 2027-02-30", "doesn't exist"),
    ("Not before: tomorrow", "followed by a date"),
    ("Exactly at: 2027-03-06", "needs a time of day"),
    ("Exactly at: 2027-03-28 02:30", "the clocks skip"),
    ("Not after: 2027-03-05\nNot after: 2027-03-06", "more than once"),
    ("Exactly at: 2027-03-06 10:30\nNot before: 2027-03-05", "can't be used with"),
    ("Not before: 2027-03-05\nNot after: 2027-03-04", "is later than"),
    ("\nNot before: 2027-03-05", "directly under the Channel line"),
  )

  watching_with(berlin, () => {
    bring_together([("a", timed(lines)), ("b", timed("\nNot before: coffee"))], "review")
    expect layout() == "draft/a review/b" and note("draft/a").contains(why)
  })
}

test "an embargo that lacks its colon sends a post back to draft" with Clock = berlin_morning() {
  above = each("", "Cake\n")
  watching_with(berlin, () => {
    bring_together(
      [("a", timed("{above}Not before 2027-03-05")), ("b", timed("{above}Not before 5 March"))],
      "review",
    )
    expect layout() == "draft/a review/b" and note("draft/a").contains(`"Not before" needs a colon`)
  })
}

test "review refuses a timing line in the text after any line break" with Clock = utc_morning() {
  line_break = each("\n", "\r", "\u{b}", "\u{c}", "\u{85}", "\u{2028}", "\u{2029}")
  watching_with(every_day, () => {
    bring("a", "review", "Channel: m\nTea{line_break}Not before: 2027-03-05", has_picture: true)
    expect layout_soon() == "draft/a"
    expect note("draft/a") == """
      "a" was sent back to draft.

      It isn't ready for the next step:
      - "Not before" has to be directly under the Channel line, or it would be missed.

      """
  })
}

test "a near miss of a timing line is still ordinary text" with Clock = utc_morning() {
  watching_with(every_day, () => {
    bring("a", "scheduled", "Channel: m\nTea\u{2028}Not before 5 March", has_picture: true)
    expect agenda() == "a 01T09:00"
  })
}
