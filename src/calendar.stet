// Gives each scheduled post a time on its channel.
part lineup

import time
import zone
import ./channels { Channel, Channels }
import ./timing_lines { Window }
import ./workflow { NoTime }

// A post keeps its number when its folder is renamed or replaced by a copy.
pub data PostId { number: Int }

// A booking whose time has come counts as gone out. It stays without its post once that has left
// scheduled, so that the next post still keeps its distance.
pub data Booking { at: Moment, post: PostId? }

// One without a post has gone out whatever the clock says, since that may have been set back.
fn Booking.has_gone_out(self, now: Moment) -> Bool { @at <= now or @post is none }

// A post in scheduled.
pub data Request { post: PostId, channel: Text, window: Window = timing_lines.any_time }

// The posts that get no time, and why. Of the posts in one's way, those that couldn't be moved come
// first.
pub type Unplaced = Map<PostId, NoTime<List<PostId>>>

pub data Calendar { by_channel: Map<Text, List<Booking>> = Map() }

const memory = Duration.from_seconds(channels.max_spacing_minutes * 60)

// A later time would be printed as this one.
const end_of_time = Moment.from_ms(time.max_millis)

// Brings the calendar in line with the posts that are now in scheduled, and returns those that get
// no time. Of two that are equally urgent, the one that's first in `requests` chooses first.
pub fn Calendar.update(edit self, requests: [Request], known: Channels, now: Moment) -> Unplaced {
  // On every channel, each post that's still to go out keeps the spacing from all the others.
  claim @keeps_spacing(known, now)

  // No post follows too soon after one that has gone out, whether or not that's remembered.
  claim @respects(old self, known, now)

  // No post is given a time, whether its first or a new one, without its channel's notice.
  claim @gives_notice(old self, known, now)

  // A post that's in hand keeps its time, whatever other posts ask for.
  claim every name, earlier in old @by_channel {
    @by_channel.get(name) is some(bookings)
      and holds_on(name, bookings, earlier, requests, known, now)
  }

  // A post is only booked on the channel that it asked for, and for a time that its lines allow.
  claim every channel, bookings in @by_channel {
    every booking in bookings {
      if booking.post is not none {
        any request in requests {
          request.channel == channel and fulfills(booking, request, now)
        }
      }
    }
  }

  // Each post gets a time, or else a reason.
  claim every request in requests { @has_time(request.post) or result.has(request.post) }

  var names = Set.of(@by_channel.keys())
  names.extend(requests.map(request => request.channel))

  var by_channel = Map<Text, List<Booking>>(), unplaced = Unplaced()
  for name in names {
    // Each channel that's done is planned from its own earlier bookings.
    invariant every done, bookings in by_channel {
      if @by_channel.get(done) is some(earlier) { carries_on(done, bookings, earlier, known, now) }
    }

    invariant every done, bookings in by_channel {
      if @by_channel.get(done) is some(earlier) {
        holds_on(done, bookings, earlier, requests, known, now)
      }
    }

    invariant every done, bookings in by_channel {
      every booking in bookings { is_no_surprise(booking, done, self, known, now) }
    }

    invariant every other, _ in @by_channel { _rest.has(other) or by_channel.has(other) }

    invariant every request in requests {
      _rest.has(request.channel)
        or unplaced.has(request.post)
        or (by_channel.get(request.channel) is some(bookings) and books(bookings, request.post))
    }

    earlier = @by_channel.get(name) else []
    asked = requests.filter(request => request.channel == name)
    by_channel[name] = match known.by_name.get(name) {
      some(channel) => plan(earlier, asked, channel, known.time_zone, now, edit unplaced)
      none => plan_unknown(earlier, asked, now, edit unplaced)
    }
  }

  @by_channel = by_channel
  unplaced
}

pub fn Calendar.times(self) -> Map<PostId, Moment> {
  claim every post, at in result {
    any channel, _ in @by_channel { @has(channel, post, at) }
  }

  var times = Map<PostId, Moment>()
  for _, bookings in @by_channel {
    for booking in bookings {
      if booking.post is some(post) { times[post] = booking.at }
    }
  }

  times
}

pub fn Calendar.booked(self) -> Set<PostId> {
  claim every post: PostId { result.has(post) == @has_time(post) }

  var booked = Set<PostId>()
  for _, bookings in @by_channel {
    invariant every post in booked { @has_time(post) }
    invariant every channel, done in @by_channel {
      _rest.has(channel) or every booking in done {
        if booking.post is some(post) { booked.has(post) }
      }
    }

    booked.extend(bookings.filter_map(booking => booking.post))
  }

  booked
}

pub spec fn Calendar.has(self, channel: Text, post: PostId, at: Moment) -> Bool {
  @by_channel.get(channel) is some(bookings) and bookings.has(Booking { at, post })
}

pub spec fn Calendar.has_time(self, post: PostId) -> Bool {
  any _, bookings in @by_channel { books(bookings, post) }
}

spec fn books(bookings: [Booking], post: PostId) -> Bool {
  any booking in bookings { booking.post == post }
}

spec fn fulfills(booking: Booking, request: Request, now: Moment) -> Bool {
  booking.post == request.post and if booking.at > now { not request.window.rules_out(booking.at) }
}

pub spec fn Calendar.keeps_spacing(self, known: Channels, now: Moment) -> Bool {
  every name, bookings in @by_channel {
    if known.by_name.get(name) is some(channel) { is_spaced(bookings, channel.spacing(), now) }
  }
}

pub spec fn Calendar.respects(self, before: Calendar, known: Channels, now: Moment) -> Bool {
  every name, earlier in before.by_channel {
    @by_channel.get(name) is some(bookings) and carries_on(name, bookings, earlier, known, now)
  }
}

spec fn carries_on(
  name: Text,
  bookings: [Booking],
  earlier: [Booking],
  known: Channels,
  now: Moment,
) -> Bool {
  opaque

  remembers(bookings, earlier, now)
    and if known.by_name.get(name) is some(channel) {
      follows(bookings, earlier, channel.spacing(), now)
    }
}

pub spec fn Calendar.gives_notice(self, before: Calendar, known: Channels, now: Moment) -> Bool {
  opaque

  every name, bookings in @by_channel {
    every booking in bookings { is_no_surprise(booking, name, before, known, now) }
  }
}

// The post had that time already, or it's more than the channel's notice away.
spec fn is_no_surprise(
  booking: Booking,
  name: Text,
  before: Calendar,
  known: Channels,
  now: Moment,
) -> Bool {
  post = booking.post else return true
  before.has(name, post, booking.at)
    or (known.by_name.get(name) is some(channel) and booking.at > channel.cutoff(now))
}

spec fn holds_on(
  name: Text,
  bookings: [Booking],
  earlier: [Booking],
  requests: [Request],
  known: Channels,
  now: Moment,
) -> Bool {
  channel = known.by_name.get(name) else return true
  every was in earlier {
    if is_held(was, earlier, channel, now)
        and (any request in requests { request.post == was.post and request.channel == name })
        and is_allowed(was, requests) {
      bookings.has(was)
    }
  }
}

// The post is in hand, and no wider spacing has put it too close to one that goes out before it.
pub spec fn is_held(booking: Booking, bookings: [Booking], channel: Channel, now: Moment) -> Bool {
  now < booking.at <= channel.cutoff(now) and every other in bookings {
    other == booking
      or are_apart(other.at, booking.at, channel.spacing())
      or (other.post is not none and other.at > booking.at)
  }
}

spec fn is_allowed(booking: Booking, requests: [Request]) -> Bool {
  every request in requests {
    if request.post == booking.post { not request.window.rules_out(booking.at) }
  }
}

// The post is still to go out.
spec fn is_pending(booking: Booking, now: Moment) -> Bool {
  booking.post is not none and booking.at > now
}

spec fn are_apart(one: Moment, other: Moment, spacing: Duration) -> Bool {
  one + spacing <= other or other + spacing <= one
}

// Two posts that have both gone out can't be helped, as when the spacing was raised after them.
spec fn may_both_stand(one: Booking, other: Booking, spacing: Duration, now: Moment) -> Bool {
  not (is_pending(one, now) or is_pending(other, now)) or are_apart(one.at, other.at, spacing)
}

spec fn is_spaced(bookings: [Booking], spacing: Duration, now: Moment) -> Bool {
  every j in 0..bookings.size {
    every i in 0..j { may_both_stand(bookings[i], bookings[j], spacing, now) }
  }
}

// The time of each post that has gone out is kept for 366 days, which is the longest spacing there
// is.
spec fn remembers(bookings: [Booking], earlier: [Booking], now: Moment) -> Bool {
  every gone in earlier {
    if not is_pending(gone, now) and now < gone.at + 24h * 366 {
      any kept in bookings { kept.at == gone.at }
    }
  }
}

spec fn recalls_only(bookings: [Booking], earlier: [Booking], now: Moment) -> Bool {
  every kept in bookings {
    any gone in earlier { gone.at == kept.at and not is_pending(gone, now) }
  }
}

spec fn follows(bookings: [Booking], earlier: [Booking], spacing: Duration, now: Moment) -> Bool {
  every gone in earlier {
    every next in bookings {
      if not is_pending(gone, now) and is_pending(next, now) {
        are_apart(gone.at, next.at, spacing)
      }
    }
  }
}

spec fn books_only(bookings: [Booking], asked: [Request], now: Moment) -> Bool {
  every booking in bookings {
    booking.post is none or any request in asked { fulfills(booking, request, now) }
  }
}

spec fn fit_windows(bookings: [Booking], windows: Map<PostId, Window>, now: Moment) -> Bool {
  every booking in bookings {
    not is_pending(booking, now) or fits_window(booking, windows)
  }
}

spec fn fits_window(booking: Booking, windows: Map<PostId, Window>) -> Bool {
  booking.post is some(post)
    and windows.get(post) is some(window)
    and not window.rules_out(booking.at)
}

fn plan(
  earlier: [Booking],
  asked: [Request],
  channel: Channel,
  time_zone: zone.Zone,
  now: Moment,
  edit unplaced: Unplaced,
) -> List<Booking> {
  claim is_spaced(result, channel.spacing(), now)
  claim remembers(result, earlier, now)
  claim follows(result, earlier, channel.spacing(), now)
  claim every booking in result {
    booking.post is none or earlier.has(booking) or booking.at > channel.cutoff(now)
  }

  claim every was in earlier {
    if is_held(was, earlier, channel, now)
        and (any request in asked { request.post == was.post })
        and is_allowed(was, asked) {
      result.has(was)
    }
  }

  claim books_only(result, asked, now)
  claim every request in asked { books(result, request.post) or unplaced.has(request.post) }
  claim every post, _ in old unplaced { unplaced.has(post) }

  windows = Map.of(asked, request => (request.post, request.window))
  gone_out = already_gone_out(earlier, asked, now)
  kept = with_kept_times(gone_out, earlier, windows, channel, time_zone, now)
  waiting = unbooked(asked, kept).sorted_by(request => request.urgency())
  bookings = with_new_times(kept, waiting, windows, channel, time_zone, now, edit unplaced)
  proof spacing_covers_the_past(bookings, gone_out, earlier, channel.spacing(), now)
  bookings
}

// A channel that isn't in channels.json has no times to give.
fn plan_unknown(
  earlier: [Booking],
  asked: [Request],
  now: Moment,
  edit unplaced: Unplaced,
) -> List<Booking> {
  claim remembers(result, earlier, now) and books_only(result, asked, now)
  claim every booking in result { booking.post is none or earlier.has(booking) }
  claim every request in asked { books(result, request.post) or unplaced.has(request.post) }
  claim every post, _ in old unplaced { unplaced.has(post) }

  bookings = already_gone_out(earlier, asked, now)
  for request in unbooked(asked, bookings) { unplaced[request.post] = :none_left }
  bookings
}

// A time that has been forgotten is further back than any spacing can reach.
proof fn spacing_covers_the_past(
  bookings: [Booking],
  gone_out: [Booking],
  earlier: [Booking],
  spacing: Duration,
  now: Moment,
) {
  require is_spaced(bookings, spacing, now) and 0s < spacing <= memory
  require remembers(gone_out, earlier, now)
  require every booking in gone_out { not is_pending(booking, now) and bookings.has(booking) }
  claim remembers(bookings, earlier, now) and follows(bookings, earlier, spacing, now)
}

// A post keeps its time, unless the settings have changed and now rule it out. One that's in hand
// needn't have one of the channel's times, but it does have to keep the spacing and its own lines.
fn with_kept_times(
  gone_out: [Booking],
  earlier: [Booking],
  windows: Map<PostId, Window>,
  channel: Channel,
  time_zone: zone.Zone,
  now: Moment,
) -> List<Booking> {
  proved require every booking in gone_out { not is_pending(booking, now) }
  proved require recalls_only(gone_out, earlier, now)

  claim is_spaced(result, channel.spacing(), now) and fit_windows(result, windows, now)
  claim every booking in gone_out { result.has(booking) }
  claim every booking in result { gone_out.has(booking) or is_pending(booking, now) }
  claim every booking in result { gone_out.has(booking) or earlier.has(booking) }
  claim every was in earlier {
    if is_held(was, earlier, channel, now) and fits_window(was, windows) { result.has(was) }
  }

  spacing = channel.spacing()
  var bookings = copy gone_out
  in_order = earlier.sorted_by(booking => booking.at)
  for index, booking in in_order {
    invariant every kept in bookings { gone_out.has(kept) or in_order[..index].has(kept) }
    invariant every was in in_order[..index] {
      if is_held(was, earlier, channel, now) and fits_window(was, windows) { bookings.has(was) }
    }

    window = pending_window(booking, windows, now) else continue
    is_in_hand = booking.at <= channel.cutoff(now)
    is_suitable =
      is_in_hand or window is :exactly(_) or is_posting_time(booking.at, channel, time_zone)
    if is_suitable and window.allows(booking.at) and is_clear(bookings, booking.at, spacing) {
      bookings.push(booking)
    }
  }

  bookings
}

fn with_new_times(
  kept: [Booking],
  waiting: [Request],
  windows: Map<PostId, Window>,
  channel: Channel,
  time_zone: zone.Zone,
  now: Moment,
  edit unplaced: Unplaced,
) -> List<Booking> {
  proved require is_spaced(kept, channel.spacing(), now) and fit_windows(kept, windows, now)

  claim is_spaced(result, channel.spacing(), now)

  // No post that has kept a time is left without one, and none that has gone out is moved.
  claim every was in kept {
    result.has(was) or (is_pending(was, now) and was.post is some(post) and books(result, post))
  }

  // Each new time gives notice, and no post that's in hand makes way.
  claim every booking in result { kept.has(booking) or booking.at > channel.cutoff(now) }
  claim every was in kept { result.has(was) or was.at > channel.cutoff(now) }

  claim every booking in result {
    kept.has(booking)
      or fits_window(booking, windows)
      or any request in waiting { fulfills(booking, request, now) }
  }

  claim every request in waiting { books(result, request.post) or unplaced.has(request.post) }
  claim every post, _ in old unplaced { unplaced.has(post) }

  if waiting.is_empty() { return kept }

  var lineup = Lineup { channel, time_zone, now }
  lineup.add_all(kept, windows)
  lineup.place_all(waiting, edit unplaced)
  lineup.bookings()
}

// Returns none if the booking's post has gone out or left scheduled.
fn pending_window(booking: Booking, windows: Map<PostId, Window>, now: Moment) -> Window? {
  if booking.at <= now { return none }
  try windows.get(try booking.post)
}

fn unbooked(asked: [Request], bookings: [Booking]) -> List<Request> {
  booked = Set.of(bookings.filter_map(booking => booking.post))
  asked.filter(request => not booked.has(request.post))
}

// Exact times sort first, then deadlines, soonest first, and then the rest.
pub fn Request.urgency(self) -> (Int, Int) {
  match @window {
    :exactly(_) => (0, 0)
    :between(_, some(latest)) => (1, latest.micros())
    :between(_, none) | :nothing => (2, 0)
  }
}

fn already_gone_out(earlier: [Booking], asked: [Request], now: Moment) -> List<Booking> {
  claim every booking in result { not is_pending(booking, now) }
  claim remembers(result, earlier, now)
  claim recalls_only(result, earlier, now)
  claim books_only(result, asked, now)
  claim every booking in result { booking.post is none or earlier.has(booking) }

  wanted = Set.of(asked.map(request => request.post))
  var kept = List<Booking>()
  for booking in earlier {
    if not booking.has_gone_out(now) { continue }
    if booking.post is some(post) and wanted.has(post) {
      kept.push(booking)
    } else if now - booking.at < memory {
      kept.push(Booking { at: booking.at, post: none })
    }
  }

  kept
}

fn is_clear(bookings: [Booking], at: Moment, spacing: Duration) -> Bool {
  bookings.all(booking => booking.at + spacing <= at or at + spacing <= booking.at)
}

// A time that the clocks show twice is used once, and one that they skip isn't used that day.
// Returns none only if there's no such time before the year 10000.
fn next_posting_time(after: Moment, channel: Channel, time_zone: zone.Zone) -> Moment? {
  claim if result is some(at) { after < at <= end_of_time }

  start = time_zone.to_local(after)
  var date = start.date
  var first = channel.times.partition_point(time_of_day => {
    time_of_day.ms_since_midnight() < start.time.ms_since_midnight()
  })

  loop {
    if channel.days.any(day => day.number == date.weekday()) {
      for time_of_day in channel.times[first..] {
        match time_zone.to_moment(zone.LocalTime { date, time: time_of_day }) {
          :unique(at) | :ambiguous(at, _) => if after < at <= end_of_time { return at }
          :skipped(_, _) => {}
        }
      }
    }

    date = try date.plus_days(1)
    first = 0
  }
}

fn is_posting_time(at: Moment, channel: Channel, time_zone: zone.Zone) -> Bool {
  next_posting_time(at - 1us, channel, time_zone) == at
}
