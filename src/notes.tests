import ./channels
import ./survey { FolderId, Sighting }
import ./samples { saying }

// The notes for new folders that are first found at `places`, and then at `later`.
fn notes_for(places: [Place], later: [Place]) -> Map<Place, Text> {
  known = channels.parse(channels.starter) catch e { panic("{e.why}") }
  var current = Ledger.new()
  current.reconcile(survey_of(places), known, 10s, Moment.epoch())
  wanted(current, survey_of(later), known.time_zone)
}

fn survey_of(places: [Place]) -> Survey {
  var folders = Map<FolderId, Sighting>()
  for inode, place in places {
    folders[FolderId { inode, created: none }] = Sighting {
      place,
      contents: saying("tea"),
      still_for: 1m,
    }
  }

  Survey { folders }
}

test "a note says that its post was sent back only if that's where it is" {
  refused = Place { stage: each(Stage.review, :approved, :scheduled), name: "a" }
  stage = each(Stage.all)
  note = notes_for([refused], [Place { ..refused, stage }])[Place { stage, name: "a" + suffix }]
  expect note.contains("was sent back") == (stage is :draft)
  expect note.contains("back to draft") and note.contains("new or a duplicate")
}

test "two long names that begin alike have a note each" {
  places = ["1", "2"].map(last => Place { stage: :review, name: "茶".repeat(80) + last })
  expect notes_for(places, places).size == 2
}

type Length = Int where 0 <= it <= 250
type Lengths = List<Length> where it.size <= 6

test "each refused post has a note of its own, under a name that Linux takes" (lengths: Lengths) {
  letter = each("a", "茶")
  var places = List<Place>()
  for number, length in lengths {
    name = letter.repeat(length / letter.size) + "{number}"
    places.push(Place { stage: :review, name })
  }

  notes = notes_for(places, places)
  expect notes.all((file, _) => file.stage is :review and file.name.size <= 235)
  for place in places {
    expect notes.count((_, note) => note.starts_with("\"{place.name}\"")) == 1
  }
}

test "a note says why a post got no time" {
  (cause, why) = each<(NoTime<Text?>, Str)>(
    (:passed, "Its time has passed."),
    (:none_left, "The channel has no time left within its bounds."),
    (
      :too_soon(1),
      "Every time that it could have is too soon. The channel needs 1 minute's notice.",
    ),
    (
      :too_soon(10080),
      "Every time that it could have is too soon. The channel needs 10080 minutes' notice.",
    ),
    (:in_the_way("b"), `Other posts are in the way, such as "b".`),
    (:in_the_way(none), "Other posts are in the way, though they have since left scheduled."),
  )

  expect refusal_note(Place { stage: :approved, name: "a" }, :approved, :no_time(cause)) == """
    "a" was sent back to approved.

    {why}
    It's still approved, and can be dragged to scheduled again.

    """
}
