import ./channels
import ./survey { FolderId, Sighting }
import ./samples { saying }

// The notes for new folders that are first found at `places`, and then at `later`.
fn notes_for(places: [Place], later: [Place]) -> Map<Place, Text> {
  known = channels.parse(channels.starter) catch e { panic("{e.why}") }
  var current = Ledger.new()
  current.reconcile(survey_of(places), known, 10s, Moment.epoch())
  wanted(current, survey_of(later), known.time_zone)
}

fn survey_of(places: [Place]) -> Survey {
  var folders = Map<FolderId, Sighting>()
  for inode, place in places {
    folders[FolderId { inode, created: none }] = Sighting {
      place,
      contents: saying("tea"),
      still_for: 1m,
    }
  }

  Survey { folders }
}

test "a note says that its post was sent back only if that's where it is" {
  refused = Place { stage: each(Stage.review, :approved, :scheduled), name: "a" }
  stage = each(Stage.all)
  note = notes_for([refused], [Place { ..refused, stage }])[Place { stage, name: "a" + suffix }]
  expect note.contains("was sent back") == (stage is :draft)
  expect note.contains("back to draft") and note.contains("new or a duplicate")
}

test "two long names that begin alike have a note each" {
  places = ["1", "2"].map(last => Place { stage: :review, name: "茶".repeat(80) + last })
  expect notes_for(places, places).size == 2
}
