// Looks at the whole board again and again, and reads each folder once it has settled. It compares
// one look with the next and relies on no event, so a lost event or a restart can't mislead it.
import io
import ./board { Board }
import ./post_folder { Glance, Reading }
import ./survey { FolderId, Place, Sighting, Survey }
import ./workflow { Stage }

// A folder has been at `place`, looking like `glance`, ever since `since`.
type Tracked { place: Place, glance: Glance, since: MonotonicTime, reading: Reading? = none }

pub type Surveyor {
  // Far longer than a tick of the disk's clock, so a write after a reading always changes a stamp.
  settle: Duration,
  tracked: Map<FolderId, Tracked> = Map(),
  missing_since: Map<FolderId, MonotonicTime> = Map(),
  rewritten: Set<FolderId> = Set(),
}

pub fn Surveyor.new(settle: Duration) -> Surveyor { Surveyor { settle } }

// `expected` lists the folders whose absence matters. A folder that the disk fails to read is
// passed to `on_failure`, and counts as unsettled.
pub fn Surveyor.look(
  edit self,
  board: Board,
  expected: [FolderId],
  on_failure: fn(io.Error),
) -> Survey {
  @track(board)
  now = Clock.monotonic()

  var folders = Map<FolderId, Sighting>()
  for id, edit folder in @tracked {
    var sighting = Sighting { place: folder.place, contents: none, still_for: now - folder.since }
    if sighting.still_for >= @settle {
      _ = folder.read(board) catch e { on_failure(e) }
      sighting.contents = folder.reading?.contents
      sighting.has_writer = folder.reading?.has_writer else false
      if folder.reading is not none { _ = @rewritten.swap_remove(id) }
    }

    folders[id] = sighting
  }

  just_gone = @recently_missing(expected, now)
  @rewritten.retain(id => @tracked.has(id) or @missing_since.has(id))
  Survey { folders, just_gone, rewritten: @rewritten }
}

fn Surveyor.track(edit self, board: Board) {
  // A link can have several names, and the one that's furthest on stands for them all.
  var glances = Map<FolderId, (Place, Glance)>()
  for stage in Stage.all {
    stage_folder = board.stage(stage)
    for name in stage_folder.list_names() {
      if name.starts_with(".") { continue }
      glance = post_folder.glance(stage_folder, name) else continue
      glances[glance.id] = (Place { stage, name }, glance)
    }
  }

  now = Clock.monotonic()
  var earlier = replace(edit @tracked, Map())
  for id, (place, glance) in take glances {
    var folder = Tracked { place, glance, since: now }
    if take earlier.swap_remove(id) is some(was) {
      if was.glance == folder.glance {
        if was.place == folder.place { folder.since = was.since }
        folder.reading = was.reading
      } else if folder.glance.has_writes_since(was.glance) {
        @rewritten.add(id)
      }
    }

    @tracked[id] = folder
  }
}

fn Tracked.read(edit self, board: Board) {
  // A program that has a file mapped can change it without changing its stamp.
  if @reading is some(reading) and not reading.has_writer { return }

  @reading = none
  @reading = post_folder.read(board.stage(@place.stage), @place.name, @glance)
}

fn Surveyor.recently_missing(edit self, expected: [FolderId], now: MonotonicTime) -> Set<FolderId> {
  missing = expected.filter(id => not @tracked.has(id))
  @missing_since = Map.of(missing, id => (id, @missing_since.get(id) else now))
  Set.of(missing.filter(id => now - @missing_since[id] < @settle))
}
