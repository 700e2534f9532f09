// Asks the calendar for the scheduled posts' times, and sends back those that get none.
part of ledger

fn Ledger.give_times(
  edit self,
  in_transit: Map<Text, Namesakes>,
  found: Survey,
  known: Channels,
  copy_wait: Duration,
  now: Moment,
) {
  proved require has_names_of_newcomers(in_transit, @posts, found)
  claim has_only_refused_times(old @posts, @posts, found)
  claim @books_own_channels() and @keeps_timing_lines(known, now)
  claim @calendar.keeps_spacing(known, now) and @calendar.respects(old @calendar, known, now)
  claim @leaves_none_without_time(found, copy_wait)
  claim @calendar.gives_notice(old @calendar, known, now)
  claim keeps_times_in_hand(old @posts, old @calendar, @calendar, known, now)
  claim keeps_times_in_hand(@posts, old @calendar, @calendar, known, now)

  unplaced = @calendar.update(@requests(in_transit, found, known.time_zone, copy_wait), known, now)
  @refuse_timeless(unplaced, in_transit, found)
}

data Applicant { name: Text, request: Request }

// They're in the order of their names, which breaks ties for a time.
fn Ledger.requests(
  self,
  in_transit: Map<Text, Namesakes>,
  found: Survey,
  time_zone: zone.Zone,
  copy_wait: Duration,
) -> List<Request> {
  proved require has_names_of_newcomers(in_transit, @posts, found)
  claim every request in result { @is_own_request(request, time_zone) }
  claim every _, post in @posts {
    if @is_booked(post) {
      any request in result { request.post == post.id }
    }
  }

  claim every folder, post in @posts {
    if post.has_settled_in_scheduled(found.folders.get(folder)) {
      @may_give_precedence(folder, found, copy_wait)
        or any request in result { request.post == post.id }
    }
  }

  booked = @calendar.booked()
  arriving = @arrivals(in_transit, found, time_zone)
  var named = List<Applicant>()
  for folder, post in @posts {
    invariant every applicant in named { @is_own_request(applicant.request, time_zone) }
    invariant every done, other in @posts {
      if not _rest.has(done) and @is_booked(other) {
        any applicant in named { applicant.request.post == other.id }
      }
    }

    invariant every done, other in @posts {
      if not _rest.has(done) and other.has_settled_in_scheduled(found.folders.get(done)) {
        @may_give_precedence(done, found, copy_wait)
          or any applicant in named { applicant.request.post == other.id }
      }
    }

    if post.standing is not :scheduled(_) { continue }
    applicant = post.applicant(time_zone) else continue

    // Folders that are dragged together can settle a round apart, which mustn't change their order.
    is_new = not booked.has(post.id)
      and found.folders.get(folder) is some(sighting)
      and sighting.still_for < copy_wait
    if is_new and arriving.any(other => other.goes_before(applicant)) { continue }

    named.push(applicant)
  }

  named.sorted_by(applicant => applicant.name[..]).map(applicant => applicant.request)
}

// The approved posts that are in scheduled, or have a copy there, and have yet to be judged.
fn Ledger.arrivals(
  self,
  in_transit: Map<Text, Namesakes>,
  found: Survey,
  time_zone: zone.Zone,
) -> List<Applicant> {
  proved require has_names_of_newcomers(in_transit, @posts, found)
  claim result.is_empty() or @has_arrival(found)

  var arriving = List<Applicant>()
  for folder, post in @posts {
    if post.standing is not :approved(_) or post.is_returning { continue }
    is_copied = in_transit.get(post.name) is some(named)
      and named.newcomers.any(newcomer => found.is_in(newcomer, :scheduled))
    if found.is_in(folder, :scheduled) or is_copied {
      arriving.push(post.applicant(time_zone) else continue)
    }
  }

  arriving
}

// Neither of two posts without timing lines waits for the other.
fn Applicant.goes_before(self, other: Applicant) -> Bool {
  @request.channel == other.request.channel
    and (@request.window != any_time or other.request.window != any_time)
    and (@request.urgency(), @name[..]) < (other.request.urgency(), other.name[..])
}

fn Post.applicant(self, time_zone: zone.Zone) -> Applicant? {
  caption = try requirements.caption(try @standing.approval())

  // A new time zone can spoil the lines, and the post may have to settle before it's sent back.
  window = caption.window(time_zone) else :nothing
  Applicant { name: @name, request: Request { post: @id, channel: caption.channel, window } }
}

// A post that has no time goes back to approved. One that couldn't be judged has to wait, as it may
// be on its way elsewhere, and asks for a time again in the next round.
fn Ledger.refuse_timeless(
  edit self,
  unplaced: Unplaced,
  in_transit: Map<Text, Namesakes>,
  found: Survey,
) {
  proved require has_names_of_newcomers(in_transit, @posts, found)
  claim has_only_refused_times(old @posts, @posts, found)
  claim every folder, was in old @posts {
    @posts.get(folder) is some(post)
      and has_had_its_answer(was, post, folder, old self, unplaced, found)
  }

  if unplaced.is_empty() { return }

  booked = @calendar.booked()
  names = @names_in_scheduled(found)
  for folder, edit post in @posts {
    invariant every other, answered in @posts {
      (old @posts).get(other) is some(was)
        and if _rest.has(other) {
          answered == was
        } else {
          has_had_its_answer(was, answered, other, old self, unplaced, found)
        }
    }

    if booked.has(post.id) { continue }
    why = unplaced.get(post.id) else continue
    sighting = found.folders.get(folder) else continue
    if in_transit.has(post.name) or sighting.place.stage is not :scheduled { continue }

    if post.standing is :scheduled(approved) and sighting.contents == approved {
      post.standing = :approved(approved)
      post.refusal = :no_time(explain(why, names))
      post.is_returning = true
    }
  }
}

fn Ledger.names_in_scheduled(self, found: Survey) -> Map<PostId, Text> {
  var names = Map<PostId, Text>()
  for folder, sighting in found.folders {
    post = @posts.get(folder) else continue
    if sighting.place.stage is :scheduled { names[post.id] = sighting.place.name }
  }

  names
}

fn explain(why: NoTime<List<PostId>>, names: Map<PostId, Text>) -> NoTime<Text?> {
  match why {
    :passed => :passed
    :none_left => :none_left
    :too_soon(minutes) => :too_soon(minutes)
    :in_the_way(posts) =>
      :in_the_way(posts.first_where(post => names.has(post)).map(post => names[post]))
  }
}
