// Finds a time for one post among the others on its channel.
part of calendar

// A post that has gone out has an exact window. `next_clear` is the channel's first time that's
// far enough after this one, and is kept so that a search can pass a long queue quickly.
data Seat { booking: Booking, window: Window, next_clear: Moment? }

type Lineup {
  channel: read Channel,
  time_zone: read zone.Zone,
  now: Moment,
  seats: List<Seat> = [],
}
  // The seats are in order of time, and each post that's still to go out keeps the spacing.
  claim every j in 0..@seats.size {
    every i in 0..j {
      may_precede(@seats[i].booking, @seats[j].booking, @channel.spacing(), @now)
    }
  }

  claim every seat in @seats {
    suits(seat.booking, seat.window, @now)
      and if seat.next_clear is some(next) {
        seat.booking.at + @channel.spacing() <= next <= end_of_time
      }
  }

fn Lineup.cutoff(self) -> Moment { @channel.cutoff(@now) }

fn Lineup.bookings(self) -> List<Booking> {
  claim is_spaced(result, @channel.spacing(), @now)
  claim result == @seats.map(seat => seat.booking)

  @seats.map(seat => seat.booking)
}

fn Lineup.add(edit self, booking: Booking, window: Window) {
  proved require suits(booking, window, @now)
  proved require every seat in @seats {
    may_both_stand(seat.booking, booking, @channel.spacing(), @now)
  }

  claim every seat in old @seats { @seats.has(seat) }
  claim any seat in @seats { seat.booking == booking and seat.window == window }
  claim every seat in @seats {
    (old @seats).has(seat) or (seat.booking == booking and seat.window == window)
  }

  too_soon = booking.at + @channel.spacing() - 1us
  seat = Seat { booking, window, next_clear: next_posting_time(too_soon, @channel, @time_zone) }
  @seats.insert(@seats.partition_point(other => other.booking.at <= booking.at), seat)
}

fn Lineup.add_all(edit self, bookings: [Booking], windows: Map<PostId, Window>) {
  proved require @seats.is_empty()
  proved require is_spaced(bookings, @channel.spacing(), @now)
    and fit_windows(bookings, windows, @now)

  claim every booking in bookings {
    any seat in @seats { seat.booking == booking }
  }

  claim every seat in @seats {
    bookings.has(seat.booking) and has_own_window(seat, windows, @now)
  }

  for booking in bookings {
    @add(booking, pending_window(booking, windows, @now) else :exactly(booking.at))
  }
}

fn Lineup.place_all(edit self, waiting: [Request], edit unplaced: Unplaced) {
  claim keeps_seats(@seats, old @seats, @cutoff())
  claim @now == old @now and @channel.spacing_minutes == (old @channel).spacing_minutes
  claim @channel.notice_minutes == (old @channel).notice_minutes
  claim comes_from(@seats, old @seats, waiting, @cutoff())
  claim every request in waiting { is_answered(request, @seats, unplaced) }
  claim every post, _ in old unplaced { unplaced.has(post) }

  // A search that fails is the slowest kind, and would fail again until a post has been placed.
  var failed = Map<Window, NoTime<List<PostId>>>()
  for request in waiting {
    if failed.get(request.window) is some(why) {
      unplaced[request.post] = why
    } else if @place(request.post, request.window) is some(why) {
      unplaced[request.post] = why
      failed[request.window] = why
    } else {
      failed.clear()
    }
  }
}

// Gives a post its time, for which others may have to make way, or else says why there's none.
fn Lineup.place(edit self, post: PostId, window: Window) -> NoTime<List<PostId>>? {
  // Making way leaves no post without a time, and moves none that's exact, in hand or gone out.
  claim keeps_seats(@seats, old @seats, @cutoff())
  claim @now == old @now and @channel.spacing_minutes == (old @channel).spacing_minutes
  claim @channel.notice_minutes == (old @channel).notice_minutes

  // The post gets a time, or else nothing moves.
  claim if result is none {
    any seat in @seats { is_new_seat(seat, post, window, @cutoff()) }
  } else {
    @seats == old @seats
  }

  claim every seat in @seats {
    is_new_seat(seat, post, window, @cutoff())
      or any was in old @seats { stands_for(seat, was, @cutoff()) }
  }

  if @first_free(window) is some(at) {
    @add(Booking { at, post }, window)
    return none
  }

  var at = @next_time(window, @cutoff()) else return @why_no_times(window)
  var stuck = Set<PostId>(), too_close = Set<PostId>()
  loop {
    invariant @cutoff() < at <= end_of_time and not window.rules_out(at)

    var trial = copy self
    leaving = trial.clear_around(at)
    trial.add(Booking { at, post }, window)
    unmoved = trial.add_again(leaving) else {
      self = trial
      return none
    }

    if unmoved.post is some(other) { stuck.add(other) }
    too_close.extend(leaving.filter_map(seat => seat.booking.post))
    at = @next_time(window, at) else return :in_the_way(stuck.union(too_close).keys())
  }
}

// Says why a post with this window would get no time even on an empty channel.
fn Lineup.why_no_times(self, window: Window) -> NoTime<List<PostId>> {
  if @next_time(window, @now) is not none { return :too_soon(@channel.notice_minutes) }
  if window.deadline() is some(last) and last <= @now { :passed } else { :none_left }
}

// Gives each post that makes way its earliest free time, and stops at the first that can't move.
fn Lineup.add_again(edit self, leaving: [Seat]) -> Booking? {
  proved require every seat in leaving { suits(seat.booking, seat.window, @now) }

  claim every seat in old @seats { @seats.has(seat) }
  claim if result is none { keeps_seats(@seats, leaving, @cutoff()) }

  claim every seat in @seats {
    (old @seats).has(seat) or any was in leaving { stands_for(seat, was, @cutoff()) }
  }

  for seat in leaving {
    if seat.window is :exactly(_) or seat.booking.at <= @cutoff() { return seat.booking }
    at = @first_free(seat.window) else return seat.booking
    @add(Booking { ..seat.booking, at }, seat.window)
  }

  none
}

// Takes out the seats that are too close to `at`, and returns them in order of time.
fn Lineup.clear_around(edit self, at: Moment) -> List<Seat> {
  proved require at <= end_of_time

  claim has_room(@seats, at, @channel.spacing())
  claim every seat in old @seats { @seats.has(seat) or result.has(seat) }
  claim every seat in @seats { (old @seats).has(seat) }
  claim every seat in result { (old @seats).has(seat) }

  spacing = @channel.spacing()
  first = @seats.partition_point(seat => seat.booking.at + spacing <= at)
  end = @seats.partition_point(seat => seat.booking.at < at + spacing)
  leaving = copy @seats[first..end]
  @seats.remove_range(first, end)
  leaving
}

fn Lineup.first_free(self, window: Window) -> Moment? {
  claim if result is some(at) {
    at > @cutoff() and not window.rules_out(at) and has_room(@seats, at, @channel.spacing())
  }

  spacing = @channel.spacing()
  var at = try @next_time(window, @cutoff())
  for index, seat in @seats {
    // The time only moves on, so it stays clear of the seats that it has passed.
    invariant every i in 0..index { @seats[i].booking.at + spacing <= at }

    if at + spacing <= seat.booking.at { break }
    if at < seat.booking.at + spacing {
      at = try seat.next_clear
      if not window.allows(at) { return none }
    }
  }

  at
}

// Returns the next time that a post with this window could have on an empty channel.
fn Lineup.next_time(self, window: Window, after: Moment) -> Moment? {
  claim if result is some(at) { after < at <= end_of_time and not window.rules_out(at) }

  at = match window {
    :exactly(exact) => exact
    :between(none, _) => try next_posting_time(after, @channel, @time_zone)
    :between(some(earliest), _) =>
      try next_posting_time(max(after, earliest - 1us), @channel, @time_zone)
    :nothing => return none
  }

  if after < at <= end_of_time and window.allows(at) { at } else { none }
}

// The rest are the terms of the claims above.

spec fn may_precede(one: Booking, other: Booking, spacing: Duration, now: Moment) -> Bool {
  one.at <= other.at and may_both_stand(one, other, spacing, now)
}

spec fn suits(booking: Booking, window: Window, now: Moment) -> Bool {
  if is_pending(booking, now) { not window.rules_out(booking.at) } else { window is :exactly(_) }
}

// `seat` is `was`, unless that was free to make way and has a time that gives notice.
spec fn stands_for(seat: Seat, was: Seat, cutoff: Moment) -> Bool {
  seat.booking.post == was.booking.post
    and seat.window == was.window
    and (seat.booking.at == was.booking.at
      or (was.window is not :exactly(_)
        and was.booking.at > cutoff
        and is_pending(seat.booking, cutoff)))
}

spec fn is_new_seat(seat: Seat, post: PostId, window: Window, cutoff: Moment) -> Bool {
  seat.booking.post == post and seat.window == window and seat.booking.at > cutoff
}

spec fn keeps_seats(seats: [Seat], earlier: [Seat], cutoff: Moment) -> Bool {
  every was in earlier {
    any seat in seats { stands_for(seat, was, cutoff) }
  }
}

spec fn comes_from(seats: [Seat], earlier: [Seat], waiting: [Request], cutoff: Moment) -> Bool {
  every seat in seats {
    (any was in earlier { stands_for(seat, was, cutoff) })
      or any request in waiting { is_new_seat(seat, request.post, request.window, cutoff) }
  }
}

spec fn is_answered(request: Request, seats: [Seat], unplaced: Unplaced) -> Bool {
  unplaced.has(request.post) or any seat in seats { seat.booking.post == request.post }
}

spec fn has_own_window(seat: Seat, windows: Map<PostId, Window>, now: Moment) -> Bool {
  if seat.booking.post is some(post) and seat.booking.at > now { windows.get(post) == seat.window }
}

spec fn has_room(seats: [Seat], at: Moment, spacing: Duration) -> Bool {
  every seat in seats { are_apart(seat.booking.at, at, spacing) }
}
