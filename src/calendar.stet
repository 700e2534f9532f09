// Gives each scheduled post a time on its channel.
import time
import zone
import ./channels { Channel, Channels }

// A post keeps its number when its folder is renamed or replaced by a copy.
pub data PostId { number: Int }

// A booking whose time has come counts as published. It stays without its post once that has left
// scheduled, so that the next post still keeps its distance.
pub data Booking { at: Moment, post: PostId? }

// One without a post has gone out whatever the clock says, since that may have been set back.
fn Booking.has_gone_out(self, now: Moment) -> Bool { @at <= now or @post is none }

// A post in scheduled.
pub data Request { post: PostId, channel: Text }

pub data Calendar { by_channel: Map<Text, List<Booking>> = Map() }

const memory = Duration.from_seconds(channels.max_spacing_minutes * 60)

// Returns the calendar for the posts that are now in scheduled. Those without a time get one in the
// order of `requests`.
pub fn Calendar.updated(self, requests: [Request], known: Channels, now: Moment) -> Calendar {
  // On every channel, each post that's still to go out keeps the spacing from all the others.
  claim result.keeps_spacing(known, now)

  // No post follows too soon after one that has gone out, whether or not that's remembered.
  claim result.respects(self, known, now)

  // A post is only booked on the channel that it asked for.
  claim every channel, bookings in result.by_channel {
    every booking in bookings {
      if booking.post is some(post) { requests.has(Request { post, channel }) }
    }
  }

  var names = Set.of(@by_channel.keys())
  names.extend(requests.map(request => request.channel))

  var by_channel = Map<Text, List<Booking>>()
  for name in names {
    // Each channel that's done is planned from its own earlier bookings.
    invariant every done, bookings in by_channel {
      if @by_channel.get(done) is some(earlier) { carries_on(done, bookings, earlier, known, now) }
    }

    invariant every other, _ in @by_channel { _rest.has(other) or by_channel.has(other) }

    earlier = @by_channel.get(name) else []
    posts = requests.filter(request => request.channel == name).map(request => request.post)
    by_channel[name] = match known.by_name.get(name) {
      some(channel) => plan(earlier, posts, channel, known.time_zone, now)
      none => published(earlier, posts, now)
    }
  }

  Calendar { by_channel }
}

pub fn Calendar.times(self) -> Map<PostId, Moment> {
  claim every post, at in result {
    any channel, _ in @by_channel { @has(channel, post, at) }
  }

  var times = Map<PostId, Moment>()
  for _, bookings in @by_channel {
    for booking in bookings {
      if booking.post is some(post) { times[post] = booking.at }
    }
  }

  times
}

pub spec fn Calendar.has(self, channel: Text, post: PostId, at: Moment) -> Bool {
  @by_channel.get(channel) is some(bookings) and bookings.has(Booking { at, post })
}

pub spec fn Calendar.keeps_spacing(self, known: Channels, now: Moment) -> Bool {
  every name, bookings in @by_channel {
    if known.by_name.get(name) is some(channel) { is_spaced(bookings, channel.spacing(), now) }
  }
}

pub spec fn Calendar.respects(self, before: Calendar, known: Channels, now: Moment) -> Bool {
  every name, earlier in before.by_channel {
    @by_channel.get(name) is some(bookings) and carries_on(name, bookings, earlier, known, now)
  }
}

spec fn carries_on(
  name: Text,
  bookings: [Booking],
  earlier: [Booking],
  known: Channels,
  now: Moment,
) -> Bool {
  opaque

  remembers(bookings, earlier, now)
    and if known.by_name.get(name) is some(channel) {
      follows(bookings, earlier, channel.spacing(), now)
    }
}

// The post is still to go out.
spec fn is_pending(booking: Booking, now: Moment) -> Bool {
  booking.post is not none and booking.at > now
}

spec fn are_apart(one: Moment, other: Moment, spacing: Duration) -> Bool {
  one + spacing <= other or other + spacing <= one
}

// Two posts that have both gone out can't be helped, as when the spacing was raised after them.
spec fn is_spaced(bookings: [Booking], spacing: Duration, now: Moment) -> Bool {
  every j in 0..bookings.size {
    every i in 0..j {
      not (is_pending(bookings[i], now) or is_pending(bookings[j], now))
        or are_apart(bookings[i].at, bookings[j].at, spacing)
    }
  }
}

// The time of each post that has gone out is kept for 366 days, which is the longest spacing there
// is.
spec fn remembers(bookings: [Booking], earlier: [Booking], now: Moment) -> Bool {
  every gone in earlier {
    if not is_pending(gone, now) and now < gone.at + 24h * 366 {
      any kept in bookings { kept.at == gone.at }
    }
  }
}

spec fn follows(bookings: [Booking], earlier: [Booking], spacing: Duration, now: Moment) -> Bool {
  every gone in earlier {
    every next in bookings {
      if not is_pending(gone, now) and is_pending(next, now) {
        are_apart(gone.at, next.at, spacing)
      }
    }
  }
}

spec fn books_only(bookings: [Booking], posts: [PostId]) -> Bool {
  every booking in bookings {
    if booking.post is some(post) { posts.has(post) }
  }
}

fn plan(
  earlier: [Booking],
  posts: [PostId],
  channel: Channel,
  time_zone: zone.Zone,
  now: Moment,
) -> List<Booking> {
  claim is_spaced(result, channel.spacing(), now)
  claim remembers(result, earlier, now)
  claim follows(result, earlier, channel.spacing(), now)
  claim books_only(result, posts)

  spacing = channel.spacing()
  var bookings = published(earlier, posts, now)

  // A post keeps its time, unless the channel's settings have changed and now rule it out.
  wanted = Set.of(posts)
  for booking in earlier.sorted_by(booking => booking.at) {
    is_wanted = booking.at > now and booking.post is some(post) and wanted.has(post)
    if is_wanted and is_posting_time(booking.at, channel, time_zone) {
      if is_clear(bookings, booking.at, spacing) { bookings.push(booking) }
    }
  }

  booked = Set.of(bookings.filter_map(booking => booking.post))
  var search_from = now
  for post in posts {
    if booked.has(post) { continue }
    at = next_clear_time(bookings, channel, time_zone, search_from) else break
    bookings.push(Booking { at, post })
    search_from = at
  }

  bookings
}

fn published(earlier: [Booking], posts: [PostId], now: Moment) -> List<Booking> {
  claim every booking in result { not is_pending(booking, now) }
  claim remembers(result, earlier, now)
  claim books_only(result, posts)

  wanted = Set.of(posts)
  var kept = List<Booking>()
  for booking in earlier {
    if not booking.has_gone_out(now) { continue }
    if booking.post is some(post) and wanted.has(post) {
      kept.push(booking)
    } else if now - booking.at < memory {
      kept.push(Booking { at: booking.at, post: none })
    }
  }

  kept
}

fn is_clear(bookings: [Booking], at: Moment, spacing: Duration) -> Bool {
  bookings.all(booking => booking.at + spacing <= at or at + spacing <= booking.at)
}

// Returns none only if there's no such time before the year 10000.
fn next_clear_time(
  bookings: [Booking],
  channel: Channel,
  time_zone: zone.Zone,
  after: Moment,
) -> Moment? {
  claim if result is some(at) { at > after and is_clear(bookings, at, channel.spacing()) }

  var date = time_zone.to_local(after).date
  loop {
    for at in posting_times(date, channel, time_zone) {
      if at > after and is_clear(bookings, at, channel.spacing()) { return at }
    }

    date = try date.plus_days(1)
  }
}

fn is_posting_time(at: Moment, channel: Channel, time_zone: zone.Zone) -> Bool {
  posting_times(time_zone.to_local(at).date, channel, time_zone).has(at)
}

// A time that the clocks show twice is used once, and one that they skip isn't used that day.
fn posting_times(date: time.Date, channel: Channel, time_zone: zone.Zone) -> List<Moment> {
  if not channel.days.any(day => day.number == date.weekday()) { return [] }

  var times = List<Moment>()
  for time_of_day in channel.times {
    match time_zone.to_moment(zone.LocalTime { date, time: time_of_day }) {
      :unique(at) | :ambiguous(at, _) => times.push(at)
      :skipped(_, _) => {}
    }
  }

  times.sorted()
}
