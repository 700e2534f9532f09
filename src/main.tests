// How the real main starts and stops. The tests of what it does meanwhile are in end_to_end/.
import ./end_to_end/team {
  bring, delete, duplicate_note, every_day, layout, layout_after_copy_wait, note, price_10, run_for,
  times_logged, timetable, utc_morning, wait, watching, watching_with,
}

with main

test "a wait that's too short is refused before any folder is made" {
  option = each("--settle", "--copy-wait")
  Env.arguments += [option, "99ms"]
  expect main() == 2 and not io.exists("posts")
  expect Log.lines == ["greenlight: {option}: has to be at least 100ms (see --help)"]
}

test "without its ledger, every post starts again in draft" with Clock = utc_morning() {
  watching_with(every_day, () => {
    for (name, stage) in [("a", "scheduled"), ("b", "review"), ("c", "draft")] {
      bring(name, stage, price_10)
    }
  })

  delete(".greenlight/ledger.json")
  watching(() => {
    expect layout_after_copy_wait() == "draft/a draft/b draft/c" and timetable() == ""
    for name in ["a", "b"] { expect note("draft/{name}") == duplicate_note(name) }
    expect note("draft/c") == "no note"
  })
}

test "a damaged ledger stops the watcher before it moves anything" {
  watching(() => bring("a", "approved"))
  io.save("posts/.greenlight/ledger.json", "[")
  expect main() == 1 and layout() == "approved/a"
}

test "a ledger in which two folders stand for one post is damaged" {
  watching(() => for name in ["a", "b"] { bring(name, "scheduled") })
  saved = io.read_text("posts/.greenlight/ledger.json")
  io.save("posts/.greenlight/ledger.json", saved.replace(`"number":2`, `"number":1`))
  expect run_for(4s) == 1 and times_logged("greenlight: posts/.greenlight/ledger.json") == 1
}

test "the watcher stops if its board is moved away" {
  (exit_code, _) = tasks.all(
    () => main(),
    () => {
      wait()
      io.rename("posts", "elsewhere") catch e { panic("{e}") }
    },
  )
  expect exit_code == 1
}

test "a second watcher refuses to start" {
  watching(() => {})
  _lock = io.lock("posts/", 0s)
  expect main() == 1 and times_logged("another greenlight") == 1
}
