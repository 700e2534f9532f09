// Power cuts, and a disk or a board that fails.
import io
import /src/main
import ./team {
  agenda, berlin, berlin_morning, bring, bring_together, coffee, drag, layout, layout_soon, note,
  run_for, tea, timed, times_logged, timetable, wait, watching, watching_with, write,
}

with main

test "a stage that's dragged away pauses the watcher, and nothing is forgotten" {
  watching(() => {
    bring("a", "approved")
    drag("approved", "draft/approved")
    wait(2m)
    drag("draft/approved", "approved")
    expect layout_soon() == "approved/a"
    expect times_logged("paused: ") == 1 and times_logged("all is well again") == 1
  })
}

test "the watcher polls if Linux runs out of watches" {
  Disk.max_watches = 5
  watching(() => {
    bring("a", "scheduled")
    write("scheduled/a", coffee)
    expect layout_soon() == "review/a" and times_logged("polling") > 0
  })
}

test "on a full disk the timetable is withdrawn, and the work is caught up with later" {
  watching(() => {
    bring("a", "scheduled")
    write("scheduled/a", coffee)
    Disk.free_bytes = 0
    wait()
    expect not io.exists("posts/schedule.txt")

    Disk.free_bytes = 1_000_000
    wait(1m)
    expect layout() == "review/a" and timetable() == ""
  })
}

// Leaves the watcher two posts to move back, and one to leave alone.
fn prepare_returns() {
  watching(() => {
    bring("edited", "approved")
    bring("kept", "scheduled")
  })

  write("approved/edited", coffee)
  write("scheduled/twin", tea)
}

fn expect_returns_made() {
  watching(() => {})
  expect layout() == "draft/twin review/edited scheduled/kept"
  expect note("review/edited").contains("changed after it was approved")
  expect io.read_text("posts/review/edited/post.txt") == coffee
  expect timetable() == "2027-03-01T11:00:00+00:00\tmastodon\tkept\n"
}

test "a passing fault of the disk costs no approval, and grants none" {
  set_time_limit(120s)
  prepare_returns()
  call = each(0..1000)
  Disk.failing_calls = [call]
  _ = run_for(4s)
  expect call < 999 or not Disk.failing_calls.is_empty()  // The last run got to the end.
  Disk.failing_calls = []
  expect_returns_made()
}

test "whenever the power fails, the watcher's own move isn't taken for an approval" {
  prepare_returns()
  changes = each(0..45)
  Disk.power_loss_after = changes
  _ = run_for(4s)
  expect changes < 44 or Disk.power_loss_after > 0  // The last run got to the end.
  Disk.restart(each(0..3))
  expect_returns_made()
}

test "a power cut doesn't undo a drag that has been judged, which would approve an edit" {
  watching(() => {
    bring("a", "approved")
    write("approved/a", coffee)
    io.Folder.open_to_edit("posts").rename_new("approved/a", "review/a", durable: false)
    wait()
  })

  Disk.restart(each(0..8))
  watching(() => {})
  expect layout() == "review/a"
}

test "whenever the power fails, making way is all or nothing" with Clock = berlin_morning() {
  set_time_limit(120s)
  watching_with(berlin, () => {
    bring_together([("a", timed("")), ("b", timed(""))], "scheduled")
    bring_together(
      [("c", timed("Exactly at: 2027-03-01 11:00")), ("d", timed("Not after: 2027-03-01 13:00"))],
      "approved",
    )
  })

  for name in ["c", "d"] { drag("approved/{name}", "scheduled/{name}") }
  changes = each(0..50)
  Disk.power_loss_after = changes
  _ = run_for(4s)
  expect changes < 49 or Disk.power_loss_after > 0  // The last run got to the end.
  Disk.restart(each(0..3))
  watching(() => {})
  expect agenda() == "c 01T11:00, a 01T17:00, b 02T09:00"
  expect note("approved/d").contains(`such as "c"`)
}
