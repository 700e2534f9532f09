// Finds a time for one post among the others on its channel.
part of calendar

// A post that has gone out has an exact window. `next_clear` is the channel's first time that's
// far enough after this one, and is kept so that a search can pass a long queue quickly.
data Seat { booking: Booking, window: Window, next_clear: Moment? }

// `seats` is in order of time.
type Lineup {
  channel: read Channel,
  time_zone: read zone.Zone,
  now: Moment,
  seats: List<Seat> = [],
}

fn Lineup.add(edit self, booking: Booking, window: Window) {
  too_soon = booking.at + @channel.spacing() - 1us
  seat = Seat { booking, window, next_clear: next_posting_time(too_soon, @channel, @time_zone) }
  @seats.insert(@seats.partition_point(other => other.booking.at <= booking.at), seat)
}

// Gives a post its time, for which others may have to make way, or else says why there's none.
fn Lineup.place(edit self, post: PostId, window: Window) -> Trouble? {
  if @first_free(window) is some(at) {
    @add(Booking { at, post }, window)
    return none
  }

  var at = @next_time(window, @now)
    else return if window.deadline() is some(last) and last <= @now { :passed } else { :none_left }

  var stuck = Set<PostId>(), too_close = Set<PostId>()
  loop {
    (first, end) = @too_close_to(at)
    leaving = @seats[first..end]
    var trial = copy self
    trial.seats.remove_range(first, end)
    trial.add(Booking { at, post }, window)
    unmoved = trial.add_again(leaving) else {
      self = trial
      return none
    }

    if unmoved.post is some(other) { stuck.add(other) }
    too_close.extend(leaving.filter_map(seat => seat.booking.post))
    at = @next_time(window, at) else return :in_the_way(stuck.union(too_close).keys())
  }
}

// Gives each post that makes way its earliest free time, and stops at the first that can't move.
fn Lineup.add_again(edit self, leaving: [Seat]) -> Booking? {
  for seat in leaving {
    if seat.window is :exactly(_) { return seat.booking }
    at = @first_free(seat.window) else return seat.booking
    @add(Booking { ..seat.booking, at }, seat.window)
  }

  none
}

// Returns a range of `seats`.
fn Lineup.too_close_to(self, at: Moment) -> (Int, Int) {
  spacing = @channel.spacing()
  first = @seats.partition_point(seat => seat.booking.at + spacing <= at)
  (first, @seats.partition_point(seat => seat.booking.at < at + spacing))
}

fn Lineup.first_free(self, window: Window) -> Moment? {
  spacing = @channel.spacing()
  var at = try @next_time(window, @now)
  for seat in @seats {
    if at + spacing <= seat.booking.at { break }
    if at < seat.booking.at + spacing {
      at = try seat.next_clear
      if not window.allows(at) { return none }
    }
  }

  at
}

// Returns the next time that a post with this window could have on an empty channel.
fn Lineup.next_time(self, window: Window, after: Moment) -> Moment? {
  at = match window {
    :exactly(exact) => exact
    :between(none, _) => try next_posting_time(after, @channel, @time_zone)
    :between(some(earliest), _) =>
      try next_posting_time(max(after, earliest - 1us), @channel, @time_zone)
    :nothing => return none
  }

  if after < at <= end_of_time and window.allows(at) { at } else { none }
}
