// How the real main starts and stops. The tests of what it does meanwhile are in end_to_end/.
import ./end_to_end/team { bring, layout, run_for, times_logged, wait, watching }

with main

test "a damaged ledger stops the watcher before it moves anything" {
  watching(() => bring("a", "approved"))
  io.save("posts/.greenlight/ledger.json", "[")
  expect main() == 1 and layout() == "approved/a"
}

test "a ledger in which two folders stand for one post is damaged" {
  watching(() => for name in ["a", "b"] { bring(name, "scheduled") })
  saved = io.read_text("posts/.greenlight/ledger.json")
  io.save("posts/.greenlight/ledger.json", saved.replace(`"number":2`, `"number":1`))
  expect run_for(4s) == 1 and times_logged("greenlight: posts/.greenlight/ledger.json") == 1
}

test "the watcher stops if its board is moved away" {
  (exit_code, _) = tasks.all(
    () => main(),
    () => {
      wait()
      io.rename("posts", "elsewhere") catch e { panic("{e}") }
    },
  )
  expect exit_code == 1
}

test "a second watcher refuses to start" {
  watching(() => {})
  _lock = io.lock("posts/", 0s)
  expect main() == 1 and times_logged("another greenlight") == 1
}
