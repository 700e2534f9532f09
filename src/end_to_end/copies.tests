// Moves by copying and deleting, and duplicates.
import file_details
import io
import sim
import /src/main
import ./team {
  Step, add_picture, agenda, bring, bring_together, coffee, copy_post, delete, drag, duplicate_note,
  every_day, layout, layout_after_copy_wait, layout_soon, note, places, price_10, price_99, stages,
  step_after_move, tea, times_logged, timetable, utc_morning, wait, watching, watching_with, write,
}

with main

test "a slow file manager moves a post through every stage by copying and deleting" {
  watching(() => {
    top = io.Folder.open_to_edit("posts")
    bring("a", "draft")
    add_picture("draft/a")
    for (from, to) in [("draft", "review"), ("review", "approved"), ("approved", "scheduled")] {
      wait()
      top.make_folders("{to}/a")
      for name in ["cup.gif", "post.txt"] {
        wait(6s)
        top.copy_file("{from}/a/{name}", "{to}/a/{name}")
        wait(2s)
        top.remove("{from}/a/{name}")
      }

      top.remove("{from}/a")
      expect layout_soon() == "{to}/a"
    }

    expect times_logged("moved") == 0
  })
}

test "a slow file manager moves a scheduled post to draft in one piece" {
  watching(() => {
    top = io.Folder.open_to_edit("posts")
    bring("a", "review")
    add_picture("review/a")
    for (from, to) in [("review", "approved"), ("approved", "scheduled")] {
      wait()
      drag("{from}/a", "{to}/a")
    }

    wait()
    top.make_folders("draft/a")
    top.copy_file("scheduled/a/cup.gif", "draft/a/cup.gif")
    top.remove("scheduled/a/cup.gif")
    expect layout_soon() == "draft/a scheduled/a" and timetable() == ""

    top.copy_file("scheduled/a/post.txt", "draft/a/post.txt")
    delete("scheduled/a")
    expect layout_soon() == "draft/a"
  })
}

test "an original that's deleted file by file makes a move" with Clock = utc_morning() {
  has_namesake = each(false, true)
  watching_with(every_day, () => {
    bring("a", "approved", price_10, has_picture: true)
    if has_namesake { bring("a", "draft", price_99, has_picture: true) }
    copy_post("approved/a", "scheduled/a")
    wait(2s)
    io.remove("posts/approved/a/cup.gif")
    wait(3s)
    delete("approved/a")
    expect layout_after_copy_wait()
      == if has_namesake { "draft/a scheduled/a" } else { "scheduled/a" }
    expect agenda() == "a 01T09:00"
  })
}

// It rests after each of its steps, and deletes each file either at once or when all are copied.
test "between any two stages and at any pace, copying and deleting does what a drag does" {
  from: Step = each(0..4)
  to: Step = each(0..4)
  if from == to { return }

  pause = each(100ms, 900ms, 1500ms, 2500ms)
  deletes_as_it_goes = each(false, true)
  files: List<Text> = ["cup.gif", "post.txt"]
  original = "{stages[from]}/a"
  watching(() => {
    top = io.Folder.open_to_edit("posts")
    bring("a", stages[from], has_picture: true)

    top.make_folders("{stages[to]}/a")
    for name in files {
      wait(pause)
      top.copy_file("{original}/{name}", "{stages[to]}/a/{name}")
      if deletes_as_it_goes { top.remove("{original}/{name}") }
    }

    for path in files.map(name => "{original}/{name}") + [original] {
      wait(pause)
      top.remove(path)
    }

    place = "{stages[step_after_move(from, to)]}/a"
    expect layout_soon() == place and top.list_names(place) == files
  })
}

test "a copy is a move if its original goes in the last second of the wait" {
  watching(() => {
    bring("a", "approved")
    copy_post("approved/a", "scheduled/a")
    wait(9800ms)
    delete("approved/a")
    expect layout_soon() == "scheduled/a"
  })
}

type Settle = Int where 100 <= it <= 2000
type CopyWait = Int where 100 <= it <= 12_000
type Percent = Int where 0 <= it < 100

test "whatever the timing, a copy is a move if its original goes within the wait" (
  settle: Settle,
  copy_wait: CopyWait,
  lateness: Percent,
) {
  sim.set_max_delay(0ms)  // A delayed delete could end after the wait.
  Env.arguments += ["--settle", "{settle}ms", "--copy-wait", "{copy_wait}ms"]
  watching(() => {
    bring_together([("a", tea)], "approved", pause: 3s)  // That's enough for the longest settle.
    copy_post("approved/a", "scheduled/a")
    wait(Duration.from_ms(copy_wait * lateness / 100))
    delete("approved/a")
    wait(15s)
    expect layout() == "scheduled/a" and times_logged("moved") == 0
  })
}

test "saving the original's bytes again, or linking to them, doesn't spoil a move"
    with Clock = utc_morning() {
  is_linked = each(false, true)
  watching_with(every_day, () => {
    bring("a", "approved", price_10, has_picture: true)
    copy_post("approved/a", "scheduled/a")
    wait(2s)
    if is_linked {
      file_details.make_hard_link("posts/approved/a/post.txt", "elsewhere.txt")
      io.remove("posts/approved/a/cup.gif")
      wait(500ms)
    } else {
      write("approved/a", price_10)
      wait(2s)
    }

    delete("approved/a")
    expect layout_after_copy_wait() == "scheduled/a"
  })
}

test "a new draft of the same name delays only a removal, and only for the copy wait" {
  watching(() => {
    bring("a", "scheduled")
    name = each("a", "b")
    write("draft/{name}", tea)
    is_removal = each(false, true)
    if is_removal { io.remove("posts/scheduled/a/post.txt") } else { write("scheduled/a", coffee) }

    wait()
    expect places().has("scheduled/a") == (is_removal and name == "a") and timetable() == ""

    wait(7s)
    expect layout_soon() == "draft/{name} review/a"
  })
}

test "a duplicate goes to draft once it's clear that the original is staying" {
  watching(() => {
    bring("a", "approved")
    copy_post("approved/a", "scheduled/a")
    expect layout_after_copy_wait() == "draft/a approved/a"
  })
}

test "a copy that's changed on the way starts in draft" with Clock = utc_morning() {
  is_on_the_way = each(true, false)
  watching_with(every_day, () => {
    bring("a", "approved", price_10, has_picture: true)
    copy_post("approved/a", "scheduled/a")
    if is_on_the_way { write("scheduled/a", "{price_10}\nToday only") }
    delete("approved/a")
    if not is_on_the_way {
      expect layout_soon() == "scheduled/a" and agenda() == "a 01T09:00"
      write("scheduled/a", "{price_10}\nToday only")
    }

    (place, why) = if is_on_the_way {
      ("draft/a", "new or a duplicate")
    } else {
      ("review/a", "changed after")
    }

    expect layout_after_copy_wait() == place and note(place).contains(why)
  })
}

test "a new folder isn't moved until the file manager has closed its files" {
  watching(() => {
    write("review/a", tea)
    var open: io.File? = io.open_to_write("posts/review/a/cup.gif")
    wait(1m)
    expect layout() == "review/a"

    _ = open.take()
    expect layout_soon() == "draft/a"
  })
}

test "a duplicate that's open in an editor doesn't keep its edited original in scheduled" {
  watching(() => {
    bring("a", "scheduled")
    copy_post("scheduled/a", "approved/a")
    _open = io.open_to_write("posts/approved/a/post.txt")
    write("scheduled/a", coffee)
    expect layout_after_copy_wait() == "review/a approved/a"
  })
}

test "a duplicate that's open in an editor inherits nothing when the original goes later" {
  watching(() => {
    bring("a", "approved")
    copy_post("approved/a", "scheduled/a")
    var open: io.File? = io.open_to_write("posts/scheduled/a/post.txt")
    wait(1m)
    delete("approved/a")
    expect layout_soon() == "scheduled/a" and timetable() == ""
    expect note("scheduled/a").contains("has to go back to draft")

    _ = open.take()
    expect layout_soon() == "draft/a"
  })
}

test "a copy gets no approval that its original has lost meanwhile" with Clock = utc_morning() {
  is_dragged = each(true, false)
  watching_with(every_day, () => {
    bring("a", "approved", price_10, has_picture: true)
    copy_post("approved/a", "scheduled/a")
    wait(2s)
    if is_dragged { drag("approved/a", "draft/a") } else { write("approved/a", price_99) }
    wait(3s)
    delete(places()[0])
    expect layout_after_copy_wait() == "draft/a" and timetable() == ""
    expect note("draft/a").contains("new or a duplicate")
  })
}

// In milliseconds. It's long enough for one look, and may be too short for a folder to settle.
type Glimpse = Int where 500 <= it <= 2_000

test "an edit makes the copy a duplicate however soon the original is then deleted" (
  glimpse: Glimpse,
) with Clock = utc_morning() {
  edit_way = each(1..=3)
  watching_with(every_day, () => {
    bring("a", "approved", price_10, has_picture: true)
    copy_post("approved/a", "scheduled/a")
    wait(2s)
    match edit_way {
      1 => write("approved/a", price_99)
      2 => io.open_to_write("posts/approved/a/post.txt").write_at(17, "99")
      else => io.save("posts/approved/a/alt.txt", "")
    }

    // The watcher may be moving it from the one to the other just then.
    wait(Duration.from_ms(glimpse))
    for place in ["approved/a", "review/a"] { delete(place) }
    expect layout_after_copy_wait() == "draft/a" and timetable() == ""
  })
}

test "a drag to review counts while a copy waits in approved" with Clock = utc_morning() {
  is_deleted = each(false, true)
  watching_with(every_day, () => {
    bring("a", "scheduled", price_10, has_picture: true)
    copy_post("scheduled/a", "approved/a")
    wait(2s)
    drag("scheduled/a", "review/a")
    wait(3s)
    if is_deleted { delete("review/a") } else { drag("review/a", "scheduled/a") }
    expect layout_after_copy_wait() == if is_deleted { "draft/a" } else { "draft/a review/a" }
    expect note("draft/a").contains("new or a duplicate") and timetable() == ""
    expect note("review/a").contains("skipped a step") != is_deleted
  })
}

test "renaming the original makes its copy a duplicate" with Clock = utc_morning() {
  is_deleted = each(false, true)
  watching_with(every_day, () => {
    bring("a", "approved", price_10)
    copy_post("approved/a", "scheduled/a")
    wait(2s)
    drag("approved/a", "approved/b")
    wait(3s)
    if is_deleted { delete("approved/b") }
    expect layout_after_copy_wait() == if is_deleted { "draft/a" } else { "draft/a approved/b" }
    expect note("draft/a") == duplicate_note("a") and note("approved/b") == "no note"
    expect timetable() == ""
  })
}

test "two fair steps stand while a copy waits" with Clock = utc_morning() {
  watching_with(every_day, () => {
    bring("a", "draft", price_10, has_picture: true)
    copy_post("draft/a", "scheduled/a")
    for (from, to) in [("draft/a", "review/a"), ("review/a", "approved/a")] {
      wait(2s)
      drag(from, to)
    }

    expect layout_after_copy_wait() == "draft/a approved/a" and note("approved/a") == "no note"
  })
}

test "a new folder doesn't take the place of an old namesake" with Clock = utc_morning() {
  watching_with(every_day, () => {
    bring("tip", "scheduled", price_10, has_picture: true)
    io.make_folders("posts/review/tip")
    io.save("posts/review/tip/video.mp4", "film")
    wait(2s)
    delete("scheduled/tip")
    expect layout_after_copy_wait() == "draft/tip"
    expect note("draft/tip").contains("new or a duplicate")
  })
}

test "a move by copying stands if an old namesake is deleted meanwhile" with Clock = utc_morning() {
  watching_with(every_day, () => {
    bring("tip", "scheduled", price_10, has_picture: true)
    bring("tip", "review", price_99, has_picture: true)
    copy_post("review/tip", "approved/tip")
    delete("scheduled/tip")
    wait(2s)
    delete("review/tip")
    expect layout_after_copy_wait() == "approved/tip" and note("approved/tip") == "no note"
  })
}

test "a copy of a duplicate doesn't get the original's approval" with Clock = utc_morning() {
  (first, second) = each(("scheduled/tip", "draft/tip"), ("draft/tip", "scheduled/tip"))
  watching_with(every_day, () => {
    bring("tip", "scheduled", price_10, has_picture: true)
    copy_post("scheduled/tip", "draft/tip")
    wait(1m)
    copy_post("draft/tip", "approved/tip")
    delete(first)
    wait(2s)
    delete(second)
    expect layout_after_copy_wait() == "draft/tip" and note("draft/tip").contains("sent back")
  })
}
