import random
import ./timing_lines { any_time }

fn moment(text: Str) -> Moment { time.parse("{text}:00Z") else panic("not a time") }

// 1 March 2027 is a Monday.
fn monday(time_of_day: Str) -> Moment { moment("2027-03-01T{time_of_day}") }

// The starter's channels, with one piece of text replaced.
fn settings(from: Str = "UTC", to: Str = "UTC") -> Channels {
  channels.parse(channels.starter.replace(from, to)) catch e { panic("{e.why}") }
}

fn on_mastodon(numbers: [Int]) -> List<Request> {
  numbers.map(number => Request { post: PostId { number }, channel: "mastodon" })
}

fn Calendar.updated(take self, requests: [Request], known: Channels, now: Moment) -> Calendar {
  var calendar = self
  _ = calendar.update(requests, known, now)
  calendar
}

fn Calendar.shown(self) -> Text {
  var lines = List<Text>()
  for post, at in @times() { lines.push("{post.number}: {zone.format("%a %H:%M", at)}") }
  lines.sorted().join(", ")
}

fn three_booked() -> Calendar {
  Calendar {}.updated(on_mastodon([1, 2, 3]), settings(), monday("08:00"))
}

test "posts get the next times that keep the spacing" {
  expect three_booked().shown() == "1: Mon 09:00, 2: Mon 13:00, 3: Mon 17:00"
}

test "a time has to be in the future, and on one of the channel's days" {
  friday = moment("2027-03-05T17:00")
  expect Calendar {}.updated(on_mastodon([1]), settings(), friday).shown() == "1: Mon 09:00"
}

test "channels don't keep their distance from each other" {
  requests = on_mastodon([1]) + [Request { post: PostId { number: 2 }, channel: "instagram" }]
  expect Calendar {}.updated(requests, settings(), monday("10:00")).shown()
    == "1: Mon 11:00, 2: Mon 11:00"
}

test "a withdrawn post frees its time, and the others keep theirs" {
  two_left = three_booked().updated(on_mastodon([1, 3]), settings(), monday("08:10"))
  expect two_left.shown() == "1: Mon 09:00, 3: Mon 17:00"
  expect two_left.updated(on_mastodon([4, 1, 3]), settings(), monday("08:20")).shown()
    == "1: Mon 09:00, 3: Mon 17:00, 4: Mon 13:00"
}

test "a post that has gone out still counts after it has been taken out" {
  emptied = three_booked().updated([], settings(), monday("09:30"))
  expect emptied.updated(on_mastodon([1]), settings(), monday("09:40")).shown() == "1: Mon 13:00"
}

test "a post that has gone out counts for as long as any spacing can reach" {
  (minutes, next) = each(("10080", "2027-03-08T09:00"), ("527040", "2028-03-01T09:00"))
  emptied = three_booked().updated([], settings(), monday("09:30"))

  // The spacing is raised after the post has gone, and the channel is unknown in between.
  later = moment(next) - 17h
  aged = emptied.updated([], settings("mastodon", "fax"), later)
  expect aged.updated(on_mastodon([4]), settings("180", minutes), later).times().values()
    == [moment(next)]
}

test "a post that has gone out is forgotten once no spacing can reach it" {
  emptied = three_booked().updated([], settings(), monday("09:30"))
  expect emptied.updated([], settings(), moment("2028-03-01T08:59")) == emptied
  expect emptied.updated([], settings(), moment("2028-03-01T09:00")).by_channel["mastodon"] == []
}

test "a post that has gone out still counts after the clock has been set back and put right" {
  emptied = three_booked().updated([], settings(), monday("09:30"))
  set_back = emptied.updated([], settings(), each(monday("08:59"), Moment.epoch()))
  expect set_back.updated(on_mastodon([4]), settings(), monday("09:40")).shown() == "4: Mon 13:00"
}

test "new settings move only the times that they rule out" {
  all = on_mastodon([1, 2, 3])
  expect three_booked().updated(all, settings("180", "300"), monday("09:30")).shown()
    == "1: Mon 09:00, 2: Tue 09:00, 3: Mon 17:00"
  expect three_booked().updated(all, settings("13:00", "12:30"), monday("09:30")).shown()
    == "1: Mon 09:00, 2: Mon 12:30, 3: Mon 17:00"
}

test "a channel that's removed keeps only the times that have passed" {
  expect three_booked()
      .updated(on_mastodon([1, 2, 3]), settings("mastodon", "fax"), monday("09:30"))
      .shown()
    == "1: Mon 09:00"
}

test "a time that the clocks skip isn't used, and one that they repeat is used once" {
  var berlin = settings("UTC", "Europe/Berlin")
  half_past_two = time.TimeOfDay.of(2, 30, 0) else panic("it's a time")
  berlin.by_name["mastodon"] = Channel { days: [:sun], times: [half_past_two], spacing_minutes: 1 }

  spring = Calendar {}.updated(on_mastodon([1]), berlin, moment("2027-03-27T00:00"))
  expect spring.times().values() == [moment("2027-04-04T00:30")]

  autumn = Calendar {}.updated(on_mastodon([1, 2]), berlin, moment("2027-10-30T00:00"))
  expect autumn.times().values() == [moment("2027-10-31T00:30"), moment("2027-11-07T01:30")]
}

test "the days are those of the board's time zone, however far that is from UTC" {
  // On Friday afternoon in Honolulu it's Saturday in UTC, and on Monday morning in Auckland,
  // Sunday.
  (name, now, next) = each(
    ("Pacific/Honolulu", "2027-03-06T00:30", "2027-03-06T01:00"),
    ("Pacific/Auckland", "2027-03-06T00:30", "2027-03-07T20:00"),
  )

  var calendar = Calendar {}.updated(on_mastodon([1]), settings("UTC", name), moment(now))
  expect calendar.times().values() == [moment(next)]

  // It keeps that time when a newer post is first in line.
  calendar = calendar.updated(on_mastodon([2, 1]), settings("UTC", name), moment(now))
  expect calendar.times()[PostId { number: 1 }] == moment(next)
}

test "a channel's times may be listed in any order, and more than once" {
  jumbled = settings(`"09:00", "11:00", "13:00"`, `"13:00", "09:00", "11:00", "09:00"`)
  expect Calendar {}.updated(on_mastodon([1, 2, 3]), jumbled, monday("08:00")) == three_booked()
}

test "the spacing counts to the minute" {
  (minutes, second) = each(("120", "11:00"), ("121", "13:00"))
  expect Calendar {}.updated(on_mastodon([1, 2]), settings("180", minutes), monday("08:00")).shown()
    == "1: Mon 09:00, 2: Mon {second}"
}

test "the search ends with the year 9999" {
  expect Calendar {}.updated(on_mastodon([1, 2]), settings(), moment("9999-12-31T16:00")).shown()
    == "1: Fri 17:00"
}

// The requests of posts 1, 2 and so on.
fn asking(windows: [Window]) -> List<Request> {
  List.filled_by(windows.size, index => {
    Request { post: PostId { number: index + 1 }, channel: "mastodon", window: windows[index] }
  })
}

// The posts reach an empty calendar together, on Monday at 08:00.
fn together(windows: [Window]) -> Text {
  Calendar {}.updated(asking(windows), settings(), monday("08:00")).shown()
}

// The posts reach it one after another. Returns it, and why the last one got no time.
fn in_turn(windows: [Window]) -> (Calendar, NoTime<List<PostId>>?) {
  var calendar = Calendar {}, why: NoTime<List<PostId>>? = none
  for count in 1..=windows.size {
    unplaced = calendar.update(asking(windows[..count]), settings(), monday("08:00"))
    why = unplaced.get(PostId { number: count })
  }

  (calendar, why)
}

fn exactly(time_of_day: Str) -> Window { :exactly(monday(time_of_day)) }

fn not_before(time_of_day: Str) -> Window { :between(monday(time_of_day), none) }

fn not_after(time_of_day: Str) -> Window { :between(none, monday(time_of_day)) }

fn blocked_by(numbers: [Int]) -> NoTime<List<PostId>> {
  :in_the_way(numbers.map(number => PostId { number }))
}

test "both bounds are inclusive" {
  expect together([not_before("13:00")]) == "1: Mon 13:00"
  expect together([not_before("13:01")]) == "1: Mon 15:00"
  expect together([not_after("09:00")]) == "1: Mon 09:00"
  expect together([not_after("08:59")]) == ""
}

test "an embargo doesn't hold up the posts after it" {
  expect together([not_before("16:00"), any_time]) == "1: Mon 17:00, 2: Mon 09:00"
}

test "an exact time needn't be one of the channel's, and keeps the spacing on both sides" {
  expect together([exactly("12:01"), any_time, any_time])
    == "1: Mon 12:01, 2: Mon 09:00, 3: Mon 17:00"
  expect together([exactly("11:59"), any_time]) == "1: Mon 11:59, 2: Mon 15:00"
}

test "exact times go first, then the soonest deadlines, and ties go in order" {
  expect together([any_time, not_after("23:00"), not_after("22:00"), exactly("09:00")])
    == "1: Tue 09:00, 2: Mon 17:00, 3: Mon 13:00, 4: Mon 09:00"
  expect together([exactly("12:00"), exactly("11:00")]) == "1: Mon 12:00"
  expect together([not_after("23:00"), not_after("23:00")]) == "1: Mon 09:00, 2: Mon 13:00"
}

test "a post that gets no time is told why" {
  expect in_turn([each(exactly("08:00"), not_after("08:00"))]).1 == :passed
  expect in_turn([not_after("08:01")]).1 == :none_left
  expect in_turn([:between(monday("09:01"), monday("10:59"))]).1 == :none_left
  expect in_turn([exactly("10:30"), exactly("20:00"), exactly("13:29")]).1 == blocked_by([1])
}

test "nobody makes way while one of a post's times is free" {
  expect in_turn([any_time, any_time, not_after("17:00")]).0.shown()
    == "1: Mon 09:00, 2: Mon 13:00, 3: Mon 17:00"
}

test "those that make way get new times in the order of their old ones" {
  expect in_turn([not_before("13:00"), any_time, exactly("11:00")]).0.shown()
    == "1: Tue 09:00, 2: Mon 15:00, 3: Mon 11:00"
}

test "a post takes its earliest time at which the others can be moved" {
  expect in_turn([not_after("09:00"), any_time, any_time, not_after("17:00")]).0.shown()
    == "1: Mon 09:00, 2: Tue 09:00, 3: Mon 17:00, 4: Mon 13:00"
}

test "a post may make way by going out sooner" {
  calendar = in_turn([any_time, not_after("13:00")]).0
  requests = asking([any_time, not_after("13:00"), exactly("14:00")])
  expect calendar.updated(requests[1..], settings(), monday("08:00")).shown()
    == "2: Mon 09:00, 3: Mon 14:00"
}

test "if one post can't make way then none moves, and that one is listed first" {
  second = each(exactly("13:00"), not_after("13:00"))
  (calendar, why) = in_turn([any_time, second, exactly("11:00")])
  expect calendar.shown() == "1: Mon 09:00, 2: Mon 13:00" and why == blocked_by([2, 1])
}

test "a post that makes way moves no further post" {
  (calendar, why) = in_turn([not_after("13:00"), any_time, not_after("09:00")])
  expect calendar.shown() == "1: Mon 09:00, 2: Mon 13:00" and why is some(:in_the_way(_))
}

test "a post that has gone out never makes way, even if it has left and the clock is set back" {
  requests = asking([any_time, exactly("11:00")])
  gone = Calendar {}.updated(requests[..1], settings(), monday("08:00"))
  expect gone.updated(requests, settings(), monday("09:00")) == gone

  left = gone.updated([], settings(), monday("09:00"))
  expect left.updated(requests[1..], settings(), monday(each("09:00", "08:00"))) == left
}

test "a post loses a time that its lines now rule out, unless it has gone out" {
  requests = asking([not_before("10:00"), :nothing, exactly("17:00")])
  expect three_booked().updated(requests, settings(), monday("08:10")).shown()
    == "1: Mon 11:00, 3: Mon 17:00"
  expect three_booked().updated(requests, settings(), monday("13:00")) == three_booked()
}

test "no time is given that's in the year 10000 in UTC, since it couldn't be printed" {
  honolulu = settings("UTC", "Pacific/Honolulu")
  last = moment("9999-12-31T23:00")
  from_last: Window = :between(last, none)
  requests = asking([from_last, from_last, :exactly(last + 5h)])
  expect Calendar {}.updated(requests, honolulu, monday("08:00")).times().values() == [last]
}

fn with_notice(minutes: channels.Notice, from: Str = "UTC", to: Str = "UTC") -> Channels {
  var known = settings(from, to)
  known.by_name["mastodon"].notice_minutes = minutes
  known
}

test "a time has to be more than the notice away" {
  requests = asking([each(any_time, exactly("09:00"), not_after("09:00"), not_before("07:00"))])
  margin = each(0us, 1us)
  calendar = Calendar {}.updated(requests, with_notice(60), monday("08:00") - margin)
  expect calendar.times().values().has(monday("09:00")) == (margin > 0us)
}

test "a post is only told of the notice if it has times still to come" {
  (window, why) = each<(Window, NoTime<List<PostId>>)>(
    (exactly("08:01"), :too_soon(120)),
    (exactly("10:00"), :too_soon(120)),
    (not_after("10:59"), :too_soon(120)),
    (not_after("08:59"), :none_left),
    (exactly("08:00"), :passed),
  )

  var calendar = Calendar {}
  expect calendar.update(asking([window]), with_notice(120), monday("08:00")).values() == [why]
}

test "a post can't make way by taking a time that's too soon" {
  calendar = in_turn([any_time, not_after("13:00")]).0
  requests = asking([any_time, not_after("13:00"), exactly("13:00")])
  (minutes, times) = each((59, "2: Mon 09:00, 3: Mon 13:00"), (60, "2: Mon 13:00"))
  expect calendar.updated(requests[1..], with_notice(minutes), monday("08:00")).shown() == times
}

test "a post makes way until its time is just the notice away" {
  requests = asking([any_time, any_time, any_time, each(exactly("09:00"), not_after("09:00"))])
  expect three_booked().updated(requests, with_notice(30), monday("08:30") - 1us).shown()
    == "1: Tue 09:00, 2: Mon 13:00, 3: Mon 17:00, 4: Mon 09:00"

  later = asking([any_time, any_time, any_time, each(exactly("09:01"), not_after("11:00"))])
  expect three_booked().updated(later, with_notice(30), monday("08:30")) == three_booked()
}

test "a time that's no longer the channel's is kept only by the notice now in force" {
  all = on_mastodon([1, 2, 3])
  held = three_booked().updated(all, with_notice(60, "09:00", "10:00"), monday("08:00"))
  expect held == three_booked()
  expect held.updated(all, with_notice(59, "09:00", "10:00"), monday("08:00")).shown()
    == "1: Mon 10:00, 2: Mon 13:00, 3: Mon 17:00"
}

test "a wider spacing moves only those posts in hand that are too close to an earlier one" {
  now = monday(each("08:00", "08:59", "09:00"))
  expect three_booked()
      .updated(on_mastodon([1, 2, 3]), with_notice(1500, "180", "300"), now)
      .shown()
    == "1: Mon 09:00, 2: Tue 11:00, 3: Mon 17:00"
}

type Event = schedule | withdraw(position: u8) | wait(hours: u8)
type Events = List<Event> where it.size <= 30

// The model counts hours from Monday's midnight, and tries each in turn.
test "the calendar agrees with a search hour by hour" (events: Events) {
  known = settings()
  var calendar = Calendar {}, hour = 0, taken = List<Int>(), hours = Map<Int, Int>()
  for number, event in events {
    match event {
      :schedule => {
        var at = hour + 1
        while at / 24 % 7 >= 5
            or not [9, 11, 13, 15, 17].has(at % 24)
            or taken.any(other => (other - at).abs() < 3) {
          at += 1
        }

        hours[number] = at
        taken.push(at)
      }
      :withdraw(position) => if not hours.is_empty() {
        at = hours.swap_remove(hours.keys()[Int(position) % hours.size]) else panic("it's there")
        if at > hour { taken.retain(other => other != at) }
      }
      :wait(more) => hour += more
    }

    calendar = calendar.updated(on_mastodon(hours.keys()), known, monday("00:00") + 1h * hour)
    expect calendar.times()
      == Map.of_pairs(hours.map((post, at) => (PostId { number: post }, monday("00:00") + 1h * at)))
  }
}

// A plain model of one channel, written from the ticket. It counts hours from Monday's midnight.
data ModelPost { number: Int, wish: Wish, at: Int? = none }

data Model {
  now: Int = 0,
  spacing: Int = 3,
  notice: Int = 0,
  hours: List<Int>,
  posts: List<ModelPost> = [],
}

type Wish = plain | exact(Int) | from(Int) | until(Int) | within(Int, Int)

// A post that has gone out and left scheduled has this number.
const departed = -1

fn Model.times_to_come(self, wish: Wish) -> List<Int> {
  (first, last) = match wish {
    :exact(at) => return if at > @now { [at] } else { [] }
    :plain => (0, @now + 1000)
    :from(first) => (first, first + 1000)
    :until(last) => (0, last)
    :within(first, last) => (first, last)
  }

  var times = List<Int>()
  for at in first..=last {
    if at > @now and at / 24 % 7 < 5 and @hours.has(at % 24) { times.push(at) }
  }

  times
}

fn Model.times_of(self, wish: Wish) -> List<Int> {
  @times_to_come(wish).filter(at => at - @now > @notice)
}

// It's exact, in hand or gone out.
fn Model.is_fixed(self, post: ModelPost) -> Bool {
  post.wish is :exact(_) or (post.at is some(at) and at - @now <= @notice)
}

// Returns positions in `posts`, in order of time.
fn Model.too_close(self, at: Int) -> List<Int> {
  List
    .filled_by(@posts.size, index => index)
    .filter(index => @posts[index].at is some(other) and (other - at).abs() < @spacing)
    .sorted_by(index => @posts[index].at else 0)
}

fn Model.take_free_time(edit self, index: Int) -> Bool {
  free =
    @times_of(@posts[index].wish).first_where(at => @too_close(at).is_empty()) else return false
  @posts[index].at = free
  true
}

fn Model.place(edit self, index: Int) {
  if @take_free_time(index) { return }

  for at in @times_of(@posts[index].wish) {
    others = @too_close(at)
    if others.any(other => @is_fixed(@posts[other])) { continue }

    var trial = copy self, have_moved = true
    for other in others { trial.posts[other].at = none }
    trial.posts[index].at = at
    for other in others { have_moved = have_moved and trial.take_free_time(other) }
    if have_moved {
      self = trial
      return
    }
  }
}

// Returns the posts that go back to approved.
fn Model.update(edit self) -> List<ModelPost> {
  in_order = List.filled_by(@posts.size, index => index).sorted_by(index => @posts[index].at else 0)
  before = copy @posts
  for edit post in @posts {
    if post.at is some(at) and at > @now { post.at = none }
  }

  for index in in_order {
    at = before[index].at else continue
    if 0 < at - @now <= @notice or @times_of(before[index].wish).has(at) {
      if @too_close(at).is_empty() { @posts[index].at = at }
    }
  }

  waiting = in_order.filter(index => @posts[index].at is none).sorted_by(index => {
    match @posts[index].wish {
      :exact(_) => (-1, index)
      :until(last) | :within(_, last) => (last, index)
      :plain | :from(_) => (1_000_000, index)
    }
  })

  for index in waiting { @place(index) }
  refused = @posts.filter(post => post.at is none)
  @posts.retain(post => post.at is not none)
  refused
}

fn at_hour(hour: Int) -> Moment { monday("00:00") + 1h * hour }

fn ModelPost.request(self) -> Request {
  window: Window = match @wish {
    :plain => any_time
    :exact(at) => :exactly(at_hour(at))
    :from(first) => :between(at_hour(first), none)
    :until(last) => :between(none, at_hour(last))
    :within(first, last) => :between(at_hour(first), at_hour(last))
  }

  Request { post: PostId { number: @number }, channel: "mastodon", window }
}

// Changes the model in one of the ways that a board can change.
fn Model.disturb(edit self, number: Int, edit rng: random.Rng) {
  soon = @now + rng.below(40)
  wishes: List<Wish> = [:plain, :exact(soon), :from(soon), :until(soon), :within(soon, soon + 24)]
  match rng.below(11) {
    0 => @spacing = 1 + rng.below(7)
    1 => @hours = if @hours.size == 3 { [9, 11, 13, 15, 17] } else { [9, 13, 17] }
    2 | 3 => if not @posts.is_empty() {
      post = @posts.remove(rng.below(@posts.size))
      if post.at is some(at) and at <= @now { @posts.push(ModelPost { ..post, number: departed }) }
    }
    else => @posts.push(ModelPost { number, wish: wishes[rng.below(5)] })
  }
}

test "with bounds, exact times and new settings, the calendar agrees with a plain model" {
  var rng = random.new(each(0..500)), known = settings(), calendar = Calendar {}
  var model = Model { hours: [9, 13, 17] }
  has_notice = each(false, true)
  for round in 0..20 {
    if has_notice and rng.below(4) == 0 { model.notice = rng.below(30) }

    // Time passes first, since a post that's found gone after its time counts as gone out.
    if rng.below(5) == 0 { model.now += rng.below(12) }
    for change in 0..=rng.below(3) { model.disturb(round * 3 + change, edit rng) }
    edit channel = known.by_name["mastodon"]
    channel.spacing_minutes = model.spacing * 60
    channel.notice_minutes = model.notice * 60
    channel.times = model.hours.map(hour => time.time_of_day(at_hour(hour)))
    requests = model.posts.filter(post => post.number != departed).map(post => post.request())
    unplaced = calendar.update(requests, known, at_hour(model.now))

    refused = model.update()
    staying = model.posts.filter(post => post.number != departed)
    expect calendar.times()
      == Map.of(staying, post => (post.request().post, at_hour(post.at else 0)))
    expect unplaced.size == refused.size
    for post in refused {
      has_passed = post.wish is :exact(last) | :until(last) | :within(_, last) and last <= model.now
      why = unplaced[post.request().post]
      expect (why is :passed) == has_passed
      expect (why is :in_the_way(_)) != model.times_of(post.wish).is_empty()
      expect (why == :too_soon(model.notice * 60))
        == (model.times_of(post.wish).is_empty() and not model.times_to_come(post.wish).is_empty())
    }
  }
}
