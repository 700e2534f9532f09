// The terms in which the ledger's main claims are stated: first for the stages, then for copies,
// and then for times. None of this is built into the program.
part of ledger

// The stages.

spec fn accounts_for_each_post(
  earlier: Map<FolderId, Post>,
  posts: Map<FolderId, Post>,
  found: Survey,
  known: Channels,
) -> Bool {
  every folder, post in posts { is_accounted_for(folder, post, earlier, found, known) }
}

// `post`, in `folder`, is a draft that's new, or else comes from a post in `earlier` by the rules.
spec fn is_accounted_for(
  folder: FolderId,
  post: Post,
  earlier: Map<FolderId, Post>,
  found: Survey,
  known: Channels,
) -> Bool {
  match earlier.get(folder) {
    some(was) => may_become(was, post, found.folders.get(folder), known)
    none => is_new_draft(post, folder, found) or any original, was in earlier {
      was_moved_by_copying(original, was, folder, earlier, found)
        and may_become(was, post, found.folders.get(folder), known)
    }
  }
}

// It's in draft, or on its way there.
spec fn is_new_draft(post: Post, folder: FolderId, found: Survey) -> Bool {
  post.standing is :draft
    and found.folders.get(folder) is some(sighting)
    and (post.is_returning or sighting.place.stage is :draft)
}

// What one survey may make of a post, whether it's seen in its own folder or in a copy.
spec fn may_become(was: Post, post: Post, seen: Sighting?, known: Channels) -> Bool {
  post.id == was.id
    and is_rightly_approved(was, post, seen)
    and has_rightly_advanced(was, post, seen, known)
    and has_rightly_returned(was, post, seen)
}

// It had that approval already, or it's in approved with just what was seen in review.
spec fn is_rightly_approved(was: Post, post: Post, seen: Sighting?) -> Bool {
  if post.standing.approval() is some(approved) {
    was.standing.approval() == approved
      or (was.standing == :review(approved)
        and seen is some(sighting)
        and sighting.place.stage is :approved
        and sighting.contents == approved)
  }
}

// It advances one step, to where its folder is, only if it meets the requirements, and never while
// the watcher is moving it back.
spec fn has_rightly_advanced(was: Post, post: Post, seen: Sighting?, known: Channels) -> Bool {
  stage = post.standing.stage()
  if stage.step > was.standing.stage().step {
    stage.step == was.standing.stage().step + 1
      and not was.is_returning
      and seen is some(sighting)
      and sighting.place.stage == stage
      and sighting.contents is some(contents)
      and requirements.problems(stage, contents, known).is_empty()
  }
}

// A return is only over once the folder is seen where the post belongs.
spec fn has_rightly_returned(was: Post, post: Post, seen: Sighting?) -> Bool {
  if was.is_returning and not post.is_returning {
    seen is some(sighting) and sighting.place.stage == post.standing.stage()
  }
}

spec fn judges_each_folder(
  earlier: Map<FolderId, Post>,
  posts: Map<FolderId, Post>,
  found: Survey,
  copy_wait: Duration,
) -> Bool {
  every folder, sighting in found.folders {
    match posts.get(folder) {
      some(post) =>
        is_up_to_date(post, sighting) or may_be_original(post, sighting, posts, found, copy_wait)
      none => may_be_copying(sighting, earlier, found, copy_wait)
    }
  }
}

// If its folder has settled, the post is recorded with what that holds now, and is either
// where it belongs or marked to be moved back there.
spec fn is_up_to_date(post: Post, sighting: Sighting) -> Bool {
  if sighting.contents is some(contents) {
    belongs = post.standing.stage()
    workflow.is_as_seen(post.standing, contents)
      and belongs.step <= sighting.place.stage.step
      and post.is_returning == (belongs != sighting.place.stage)
  }
}

spec fn judges_fairly(
  earlier: Map<FolderId, Post>,
  posts: Map<FolderId, Post>,
  found: Survey,
  known: Channels,
  copy_wait: Duration,
) -> Bool {
  every folder, was in earlier {
    if found.folders.get(folder) is some(sighting) and posts.get(folder) is some(post) {
      is_fairly_judged(was, post, sighting, known)
        or is_refused_a_time(was, post, sighting)
        or may_be_original(was, sighting, posts, found, copy_wait)
    }
  }
}

spec fn is_fairly_judged(was: Post, post: Post, sighting: Sighting, known: Channels) -> Bool {
  contents = sighting.contents else return post.standing == was.standing
  stage = sighting.place.stage
  is_edited = was.standing.approval() is some(approved) and approved != contents
  breaks_no_rule = not was.is_returning
    and stage.step <= was.standing.stage().step + 1
    and workflow.is_as_seen(was.standing, contents)
    and requirements.problems(stage, contents, known).is_empty()

  (if is_edited and stage is not :draft { post.standing is :review(_) })
    and if breaks_no_rule { post.standing.stage() == stage }
}

spec fn has_no_stale_approval(post: Post, seen: Sighting?) -> Bool {
  if post.standing.approval() is some(approved)
      and seen is some(sighting)
      and sighting.contents is some(contents) {
    sighting.place.stage is :approved | :scheduled
      and every file in contents.files { approved.files.has(file) }
  }
}

// Copies.

// The original is gone for good, and `folder` has its name, in another stage. Unless the original
// was a draft, `folder` has its contents too, and no other post of that name has those files.
spec fn was_moved_by_copying(
  original: FolderId,
  was: Post,
  folder: FolderId,
  earlier: Map<FolderId, Post>,
  found: Survey,
) -> Bool {
  not found.folders.has(original)
    and not found.just_gone.has(original)
    and found.folders.get(folder) is some(sighting)
    and sighting.place.name == was.name
    and sighting.place.stage != was.standing.stage()
    and match was.standing {
      :draft => true
      :review(seen) | :approved(seen) | :scheduled(seen) =>
        sighting.contents == seen and is_only_holder(original, was.name, seen, earlier, found)
    }
}

spec fn is_only_holder(
  folder: FolderId,
  name: Text,
  contents: Contents,
  posts: Map<FolderId, Post>,
  found: Survey,
) -> Bool {
  every other, post in posts {
    if other != folder and post.name == name {
      post.files() != contents.files and found.folders.get(other)?.contents != contents
    }
  }
}

spec fn Ledger.remembers_duplicates(self, before: Ledger, found: Survey) -> Bool {
  @keeps_marks(before.duplicates, found) and every original, was in before.posts {
    @has_marked_copies(original, was, before.posts, found)
  }
}

// Each of `earlier` is still marked, unless its folder has been admitted or is gone.
spec fn Ledger.keeps_marks(self, earlier: Set<Duplicate>, found: Survey) -> Bool {
  every duplicate in earlier {
    @duplicates.has(duplicate)
      or @posts.has(duplicate.folder)
      or found.is_gone_for_good(duplicate.folder)
  }
}

// If `post`, one of `earlier`, is in doubt, each newcomer of its name is marked as its duplicate.
spec fn Ledger.has_marked_copies(
  self,
  original: FolderId,
  post: Post,
  earlier: Map<FolderId, Post>,
  found: Survey,
) -> Bool {
  every folder, sighting in found.folders {
    if not @posts.has(folder)
        and sighting.place.name == post.name
        and is_in_doubt(original, post, earlier, found) {
      @duplicates.has(Duplicate { folder, of: post.id })
    }
  }
}

// It has been dragged or edited, or has a twin.
spec fn is_in_doubt(
  folder: FolderId,
  post: Post,
  posts: Map<FolderId, Post>,
  found: Survey,
) -> Bool {
  (found.folders.get(folder) is some(sighting) and not is_left_alone(post, sighting))
    or (post.standing.contents() is some(contents)
      and not is_only_holder(folder, post.name, contents, posts, found))
}

// Nobody has dragged it, or done more than remove files.
spec fn is_left_alone(post: Post, sighting: Sighting) -> Bool {
  if sighting.place.stage != post.standing.stage() { return false }

  contents = sighting.contents else return true
  match post.standing {
    :draft => true
    :review(seen) | :approved(seen) | :scheduled(seen) => every file in contents.files {
      seen.files.has(file)
    }
  }
}

spec fn Ledger.lets_no_duplicate_take_over(self, before: Ledger, found: Survey) -> Bool {
  every duplicate in before.duplicates {
    has_not_taken_over(duplicate, before.posts, @posts)
      or is_new_draft(@posts[duplicate.folder], duplicate.folder, found)
  }
}

spec fn has_not_taken_over(
  duplicate: Duplicate,
  earlier: Map<FolderId, Post>,
  posts: Map<FolderId, Post>,
) -> Bool {
  earlier.has(duplicate.folder) or posts.get(duplicate.folder)?.id != duplicate.of
}

spec fn forgets_rightly(
  earlier: Map<FolderId, Post>,
  posts: Map<FolderId, Post>,
  found: Survey,
) -> Bool {
  every folder, was in earlier {
    if found.is_gone_for_good(folder) {
      not posts.has(folder) or has_unsettled_newcomer(was.name, earlier, found)
    } else {
      posts.has(folder)
    }
  }
}

// A file manager may be about to delete this folder, having copied it.
spec fn may_be_original(
  post: Post,
  sighting: Sighting,
  posts: Map<FolderId, Post>,
  found: Survey,
  copy_wait: Duration,
) -> Bool {
  has_copy_in_draft = post.standing.approval() is not none and any _, other in found.folders {
    other.place.stage is :draft and other.place.name == post.name and other.still_for < copy_wait
  }

  is_left_alone(post, sighting) and (has_newcomer(post.name, posts, found) or has_copy_in_draft)
}

// A new folder holds up its namesakes, so its wait has to end once it has been still for long
// enough.
spec fn may_be_copying(
  sighting: Sighting,
  posts: Map<FolderId, Post>,
  found: Survey,
  copy_wait: Duration,
) -> Bool {
  has_vanished_namesake = any folder, post in posts {
    post.name == sighting.place.name and not found.folders.has(folder)
  }

  sighting.contents is none
    or (sighting.place.stage is not :draft
      and (sighting.still_for < copy_wait or has_vanished_namesake))
}

// A folder that isn't in `posts` has this name.
spec fn has_newcomer(name: Text, posts: Map<FolderId, Post>, found: Survey) -> Bool {
  any folder, sighting in found.folders { not posts.has(folder) and sighting.place.name == name }
}

spec fn has_unsettled_newcomer(name: Text, posts: Map<FolderId, Post>, found: Survey) -> Bool {
  any folder, sighting in found.folders {
    not posts.has(folder) and sighting.place.name == name and sighting.contents is none
  }
}

// Times.

pub spec fn Ledger.books_own_channels(self) -> Bool {
  every channel, bookings in @calendar.by_channel {
    every booking in bookings {
      if booking.post is some(id) {
        any _, post in @posts { post.id == id and post.is_scheduled_on(channel) }
      }
    }
  }
}

// `channel` is the one that the approved post.txt names.
pub spec fn Post.is_scheduled_on(self, channel: Text) -> Bool {
  @standing is :scheduled(approved)
    and requirements.caption(approved) is some(caption)
    and caption.channel == channel
}

pub spec fn Ledger.keeps_timing_lines(self, known: Channels, now: Moment) -> Bool {
  opaque

  every _, bookings in @calendar.by_channel {
    every booking in bookings {
      if booking.post is some(id) and booking.at > now {
        any _, post in @posts {
          post.id == id and not post.window(known.time_zone).rules_out(booking.at)
        }
      }
    }
  }
}

// What the approved post.txt allows. One with a mistake in its lines allows nothing.
pub spec fn Post.window(self, time_zone: zone.Zone) -> Window {
  approved = @standing.approval() else return :nothing
  caption = requirements.caption(approved) else return :nothing
  caption.window(time_zone) else :nothing
}

// Each of `posts` that's scheduled and was in hand has the same time, if its lines still allow
// that.
spec fn keeps_times_in_hand(
  posts: Map<FolderId, Post>,
  before: Calendar,
  after: Calendar,
  known: Channels,
  now: Moment,
) -> Bool {
  opaque

  every _, post in posts {
    every name, earlier in before.by_channel {
      every was in earlier {
        if was.post == post.id
            and post.is_scheduled_on(name)
            and known.by_name.get(name) is some(channel)
            and calendar.is_held(was, earlier, channel, now)
            and not post.window(known.time_zone).rules_out(was.at) {
          after.has(name, post.id, was.at)
        }
      }
    }
  }
}

// It goes back to approved, and keeps the approval that it had.
spec fn is_refused_a_time(was: Post, post: Post, sighting: Sighting) -> Bool {
  sighting.place.stage is :scheduled
    and post.standing is :approved(approved)
    and was.standing.approval() == approved
    and sighting.contents == approved
    and post.refusal is some(:no_time(_))
    and post.is_returning
}

spec fn Ledger.leaves_none_without_time(self, found: Survey, copy_wait: Duration) -> Bool {
  opaque

  every folder, post in @posts {
    if post.has_settled_in_scheduled(found.folders.get(folder)) {
      @calendar.has_time(post.id)
        or has_newcomer(post.name, @posts, found)
        or @may_give_precedence(folder, found, copy_wait)
    }
  }
}

spec fn Post.has_settled_in_scheduled(self, seen: Sighting?) -> Bool {
  @standing is :scheduled(approved)
    and requirements.caption(approved) is not none
    and seen is some(sighting)
    and sighting.place.stage is :scheduled
    and sighting.contents == approved
}

// The folder has come lately, and another post is following it.
spec fn Ledger.may_give_precedence(
  self,
  folder: FolderId,
  found: Survey,
  copy_wait: Duration,
) -> Bool {
  found.folders.get(folder) is some(sighting)
    and sighting.still_for < copy_wait
    and @has_arrival(found)
}

spec fn Ledger.has_arrival(self, found: Survey) -> Bool {
  any folder, post in @posts {
    post.standing is :approved(_)
      and not post.is_returning
      and (found.folders.get(folder)?.place.stage == :scheduled
        or has_newcomer(post.name, @posts, found))
  }
}
