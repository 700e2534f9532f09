// The notes that the watcher leaves beside posts. They aren't inside the folders, where they'd be
// part of what's approved, travel with duplicates and get in the way of a file manager's delete.
import codec
import sha256
import zone
import ./ledger { Ledger }
import ./survey { Place, Survey }
import ./workflow { NoTime, Reason, Stage }

// Every file in a stage whose name ends like this is the watcher's.
pub const suffix = ".greenlight.txt"

// A name can have 255 bytes, and a save needs room for a temporary suffix too.
const max_stem_bytes = 220

// Returns each note that should exist, by the place of its file.
pub fn wanted(current: Ledger, found: Survey, time_zone: zone.Zone) -> Map<Place, Text> {
  claim every file, _ in result { file.name.ends_with(suffix) }

  // There's a note beside each refused post.
  claim every folder, sighting in found.folders {
    if current.posts.get(folder) is some(post) and post.refusal is not none {
      result.has(note_beside(sighting.place))
    }
  }

  times = current.calendar.times()
  var notes = Map<Place, Text>()
  for folder, sighting in found.folders {
    post = current.posts.get(folder) else continue
    Place { stage, name } = sighting.place
    file = note_beside(sighting.place)
    if post.refusal is some(reason) {
      lost = current.lost_times.get(post.id).map(at => shown(at, time_zone))
      notes[file] = refusal_note(sighting.place, post.standing.stage(), reason, lost)
    } else if stage is :scheduled and times.get(post.id) is some(at) {
      notes[file] = "\"{name}\" is scheduled for {shown(at, time_zone)}.\n"
    }
  }

  notes
}

fn shown(at: Moment, time_zone: zone.Zone) -> Text {
  time_zone.format("%A %-d %B %Y, %H:%M %Z", at)
}

fn note_beside(post: Place) -> Place {
  claim result.stage == post.stage and result.name.ends_with(suffix)

  Place { stage: post.stage, name: stem(post.name) + suffix }
}

// A name that's cut short ends in part of its digest, since another may begin in the same way.
fn stem(name: Str) -> Text {
  if name.size <= max_stem_bytes { return name }

  ending = "~{codec.hex(sha256.sha256(name)).first_bytes(16)}"
  name.first_bytes(max_stem_bytes - ending.size) + ending
}

fn refusal_note(place: Place, belongs: Stage, reason: Reason, lost_time: Text? = none) -> Text {
  why = match reason {
    :not_from_draft =>
      "It's new or a duplicate, and every post starts in draft. A copy never keeps an approval.\n"
    :skipped(next) => "It skipped a step. It has to go to {next.name} first.\n"
    :unmet(problems) => "It isn't ready for the next step:\n{bullets(problems)}"
    :changed_since_review(changes) =>
      "It changed just as it left review, so look at it once more:\n{bullets(changes)}"
    :changed_since_approval(changes) =>
      "It changed after it was approved, so it has to be approved again:\n{bullets(changes)}"
    :no_time(cause) =>
      "{why_no_time(cause)}\nIt's still approved, and can be dragged to scheduled again.\n"
  }

  action = if place.stage == belongs { "was sent" } else { "has to go" }
  loss = if lost_time is some(at) { "New settings took its time, which was {at}.\n" } else { "" }
  "\"{place.name}\" {action} back to {belongs.name}.\n\n{loss}{why}"
}

fn why_no_time(cause: NoTime<Text?>) -> Text {
  match cause {
    :passed => "Its time has passed."
    :none_left => "The channel has no time left within its bounds."
    :too_soon(minutes) => {
      unit = if minutes == 1 { "minute's" } else { "minutes'" }
      "Every time that it could have is too soon. The channel needs {minutes} {unit} notice."
    }
    :in_the_way(some(name)) => "Other posts are in the way, such as \"{name}\"."
    :in_the_way(none) => "Other posts are in the way, though they have since left scheduled."
  }
}

fn bullets(sentences: [Text]) -> Text { sentences.map(sentence => "- {sentence}\n").join("") }
