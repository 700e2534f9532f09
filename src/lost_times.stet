// Remembers the time that new settings took from a post, for its note. The post may only be sent
// back rounds later, or after a restart.
part of ledger

// Returns the time that each post has, or else has lost. Whoever drags a post gives that up, so
// it's left out. A drag only shows until it has been judged, so this has to be called before that.
fn Ledger.last_times(self, found: Survey) -> Map<PostId, Moment> {
  var times = @calendar.times()
  for post, at in @lost_times { _ = times.get_or_insert(post, at) }
  for folder, post in @posts {
    if found.folders.get(folder) is some(sighting) and post.is_dragged_to(sighting) {
      _ = times.swap_remove(post.id)
    }
  }

  times
}

// A folder that's out of place while the watcher is moving it back is nobody's decision.
fn Post.is_dragged_to(self, sighting: Sighting) -> Bool {
  sighting.contents is not none and not @is_returning and sighting.place.stage != @standing.stage()
}

// Returns those of `last_times` whose posts now have no time, through no fault of their own.
fn Ledger.lost_among(self, last_times: Map<PostId, Moment>) -> Map<PostId, Moment> {
  booked = @calendar.booked()
  var lost = Map<PostId, Moment>()
  for _, post in @posts {
    if booked.has(post.id) { continue }
    at = last_times.get(post.id) else continue

    // An edit costs a post its approval.
    approved = post.standing.approval() else continue
    if has_sound_lines(approved) { lost[post.id] = at }
  }

  lost
}

// An earlier version may have approved timing lines that are a mistake whatever the settings. UTC
// skips no time, so a mistake that's found in UTC isn't the doing of the board's time zone.
fn has_sound_lines(approved: Contents) -> Bool {
  caption = requirements.caption(approved) else return false
  caption.window(zone.Zone.new_utc()) is not none
}
