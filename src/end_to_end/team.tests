// The helpers of the tests that run the real main, on the machine in main.fakes.
import clock { FakeClock }
import io
import json
import tasks
import /src/main

with main

pub const stages = ["draft", "review", "approved", "scheduled"]
pub const tea = "Channel: mastodon\n\nTea is ready."
pub const coffee = "Channel: mastodon\n\nCoffee is ready."

pub const price_10 = "Channel: m\nPrice 10"
pub const price_99 = "Channel: m\nPrice 99"

// Running the watcher.

pub fn wait(time: Duration = 3s) { _ = tasks.sleep(time) }

// Runs the watcher for as long as the team is at work.
pub fn watching(team: concurrent fn() fails io.Error) {
  exit_code = tasks.cancel_when(
    () => main.main(),
    () => {
      wait()
      team() catch e { panic("the team's step failed: {e}") }
    },
  )
  expect exit_code == 0
}

pub fn watching_with(settings: Settings, team: concurrent fn() fails io.Error) {
  save_settings(settings.text())
  watching(team)
}

pub fn run_for(time: Duration) -> u8 { tasks.cancel_when(() => main.main(), () => wait(time)) }

// The settings and the clock.

// What channels.json says on a board with one channel. A setting that's none is left out.
pub data Settings {
  time_zone: Text,
  channel: Text,
  days: List<Text>,
  times: List<Text> = ["09:00", "13:00", "17:00"],
  spacing_minutes: Int,
  notice_minutes: Int? = none,
  max_characters: Int? = none,
}

pub fn Settings.text(self) -> Text {
  var rules = "\"days\": {json.encode(@days)}, \"times\": {json.encode(@times)}"
  rules.add(", \"spacing_minutes\": {@spacing_minutes}")
  if @notice_minutes is some(minutes) { rules.add(", \"notice_minutes\": {minutes}") }
  if @max_characters is some(most) { rules.add(", \"max_characters\": {most}") }
  "\{\"time_zone\": \"{@time_zone}\", \"channels\": \{\"{@channel}\": \{{rules}}}}"
}

pub const berlin = Settings {
  time_zone: "Europe/Berlin",
  channel: "mastodon",
  days: ["mon", "tue", "wed", "thu", "fri"],
  spacing_minutes: 180,
  max_characters: 3,
}

pub const every_day = Settings {
  time_zone: "UTC",
  channel: "m",
  days: ["mon", "tue", "wed", "thu", "fri", "sat", "sun"],
  spacing_minutes: 30,
}

// It's 08:00 on Monday 1 March 2027 in Berlin.
pub fn berlin_morning() -> FakeClock { FakeClock { ms: 1_803_884_400_000 } }

// It's 08:00 on Monday 1 March 2027 in UTC.
pub fn utc_morning() -> FakeClock { FakeClock { ms: 1_803_888_000_000 } }

pub fn save_settings(text: Str) {
  io.make_folders("posts")
  io.save("posts/channels.json", text)
}

pub fn change_settings(settings: Settings) {
  save_settings(settings.text())
  wait()
}

// What people do.

pub fn write(folder: Str, text: Str) {
  top = io.Folder.open_to_edit("posts")
  top.make_folders(folder)
  top.save("{folder}/post.txt", text)
}

pub fn add_picture(folder: Str) {
  top = io.Folder.open_to_edit("posts")
  top.make_folders(folder)
  top.save("{folder}/cup.gif", "GIF89a")
}

pub fn drag(from: Str, to: Str) { io.Folder.open_to_edit("posts").rename_new(from, to) }

pub fn copy_post(from: Str, to: Str) {
  top = io.Folder.open_to_edit("posts")
  top.make_folders(to)
  for name in top.list_names(from) { top.copy_file("{from}/{name}", "{to}/{name}") }
}

pub fn delete(path: Str) { io.Folder.open_to_edit("posts").remove_tree(path) }

// README.md asks for this much between two drags.
const between_drags = 2s

// Writes each post's text in draft, and drags them all through each stage up to `last`.
pub fn bring_together(posts: [(Str, Text)], last: Str, pause: Duration = between_drags) {
  for (name, text) in posts { write("draft/{name}", text) }
  for step in 1..=(stages.find(last) else panic("not a stage")) {
    wait(pause)
    for (name, _) in posts { drag("{stages[step - 1]}/{name}", "{stages[step]}/{name}") }
  }

  wait(pause)
}

pub fn bring(name: Str, last: Str, text: Str = tea, has_picture: Bool = false) {
  if has_picture { add_picture("draft/{name}") }
  bring_together([(name, text)], last)
}

pub fn timed(lines: Str) -> Text {
  if lines.is_empty() { "Channel: mastodon\nTea" } else { "Channel: mastodon\n{lines}\nTea" }
}

pub fn schedule(name: Str, lines: Str = "") { bring(name, "scheduled", timed(lines)) }

// How long someone hesitates, in milliseconds.
pub type Pause = Int where 0 <= it <= 2500

// What people see.

// Lists the posts' folders.
pub fn places() -> List<Text> {
  var found = List<Text>()
  for stage in stages {
    for entry in io.list("posts/{stage}") {
      if entry.stat.kind is :folder { found.push("{stage}/{entry.name}") }
    }
  }

  found
}

pub fn layout() -> Text { places().join(" ") }

pub fn layout_soon() -> Text {
  wait()
  layout()
}

pub fn layout_after_copy_wait() -> Text {
  wait(10s)
  layout_soon()
}

pub fn note(place: Str) -> Text {
  top = io.Folder.open_to_read("posts")
  top.read_text("{place}.greenlight.txt") catch io.Error { reason: :missing, .. } { "no note" }
}

pub fn duplicate_note(name: Str) -> Text {
  """
    "{name}" was sent back to draft.

    It's new or a duplicate, and every post starts in draft. A copy never keeps an approval.

    """
}

pub fn timetable() -> Text { io.read_text("posts/schedule.txt") }

// Gives each line of the timetable as a name, a day of the month and a time.
pub fn agenda() -> Text {
  timetable().lines().map(line => "{line.cut_last('\t').1 else ""} {line[8..16]}").join(", ")
}

pub fn times_logged(text: Str) -> Int { Log.lines.count(line => line.contains(text)) }

// A position in `stages`.
pub type Step = Int where 0 <= it < 4

// Where the spec says that a post ends up when it's moved.
pub fn step_after_move(from: Step, to: Step) -> Step {
  if to > from + 1 { from } else { to }
}
