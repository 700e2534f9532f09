// What each step of `reconcile` does, in the order of the steps. Only the proofs need these terms,
// and no main claim is stated in them.
part of ledger

// Following copies, and admitting newcomers.

spec fn Ledger.are_all_named(self, namesakes: Map<Text, Namesakes>, found: Survey) -> Bool {
  (every folder, post in @posts { lists_post(namesakes, folder, post) })
    and every folder, sighting in found.folders {
      @posts.has(folder) or lists_newcomer(namesakes, folder, sighting)
    }
}

spec fn lists_post(namesakes: Map<Text, Namesakes>, folder: FolderId, post: Post) -> Bool {
  if namesakes.get(post.name) is some(named) { named.posts.has(folder) }
}

spec fn lists_newcomer(
  namesakes: Map<Text, Namesakes>,
  folder: FolderId,
  sighting: Sighting,
) -> Bool {
  namesakes.get(sighting.place.name) is some(named) and named.newcomers.has(folder)
}

spec fn has_names_of_newcomers(
  namesakes: Map<Text, Namesakes>,
  posts: Map<FolderId, Post>,
  found: Survey,
) -> Bool {
  every name, _ in namesakes { has_newcomer(name, posts, found) }
}

spec fn Ledger.is_fair_move(self, original: FolderId, folder: FolderId, found: Survey) -> Bool {
  not @posts.has(folder)
    and @posts.get(original) is some(was)
    and was_moved_by_copying(original, was, folder, @posts, found)
    and not @duplicates.has(Duplicate { folder, of: was.id })
}

spec fn has_only_followed_copies(
  earlier: Map<FolderId, Post>,
  posts: Map<FolderId, Post>,
  found: Survey,
) -> Bool {
  (every folder, _ in earlier { posts.has(folder) or found.is_gone_for_good(folder) })
    and every folder, post in posts { is_carried_over(folder, post, earlier, found) }
}

// The post is as it was, in its own folder or in a copy that has taken over.
spec fn is_carried_over(
  folder: FolderId,
  post: Post,
  earlier: Map<FolderId, Post>,
  found: Survey,
) -> Bool {
  match earlier.get(folder) {
    some(was) => post == was
    none => any original, was in earlier {
      post == was and was_moved_by_copying(original, was, folder, earlier, found)
    }
  }
}

spec fn has_only_admitted_drafts(
  earlier: Map<FolderId, Post>,
  posts: Map<FolderId, Post>,
  found: Survey,
) -> Bool {
  (every folder, was in earlier { posts.get(folder) == was })
    and every folder, post in posts { earlier.has(folder) or is_new_draft(post, folder, found) }
}

// This is all that a post can be before it's judged.
spec fn has_rightly_come(
  folder: FolderId,
  post: Post,
  earlier: Map<FolderId, Post>,
  found: Survey,
) -> Bool {
  is_carried_over(folder, post, earlier, found)
    or (not earlier.has(folder) and is_new_draft(post, folder, found))
}

// Judging the posts.

spec fn has_had_its_turn(
  was: Post,
  post: Post,
  folder: FolderId,
  posts: Map<FolderId, Post>,
  found: Survey,
  known: Channels,
  copy_wait: Duration,
) -> Bool {
  sighting = found.folders.get(folder) else return true
  (is_up_to_date(post, sighting) and is_fairly_judged(was, post, sighting, known))
    or (post == was and may_be_original(was, sighting, posts, found, copy_wait))
}

// The proof needs these four claims of `reconcile` twice: before the times are given, and after.
spec fn are_judged(
  earlier: Map<FolderId, Post>,
  posts: Map<FolderId, Post>,
  found: Survey,
  known: Channels,
  copy_wait: Duration,
) -> Bool {
  accounts_for_each_post(earlier, posts, found, known)
    and forgets_rightly(earlier, posts, found)
    and judges_each_folder(earlier, posts, found, copy_wait)
    and judges_fairly(earlier, posts, found, known, copy_wait)
}

// Giving times.

spec fn Ledger.is_own_request(self, request: Request, time_zone: zone.Zone) -> Bool {
  any _, post in @posts {
    post.id == request.post
      and post.is_scheduled_on(request.channel)
      and request.window == post.window(time_zone)
  }
}

spec fn Ledger.is_booked(self, post: Post) -> Bool {
  post.standing is :scheduled(approved)
    and requirements.caption(approved) is not none
    and @calendar.has_time(post.id)
}

spec fn has_only_refused_times(
  earlier: Map<FolderId, Post>,
  posts: Map<FolderId, Post>,
  found: Survey,
) -> Bool {
  (every folder, _ in earlier { posts.has(folder) }) and every folder, post in posts {
    earlier.get(folder) is some(was)
      and (post == was or is_sent_back(was, post, found.folders.get(folder)))
  }
}

spec fn is_sent_back(was: Post, post: Post, seen: Sighting?) -> Bool {
  was.standing is :scheduled(_)
    and post.id == was.id
    and post.name == was.name
    and seen is some(sighting)
    and is_refused_a_time(was, post, sighting)
}

spec fn has_had_its_answer(
  was: Post,
  post: Post,
  folder: FolderId,
  before: Ledger,
  unplaced: Unplaced,
  found: Survey,
) -> Bool {
  seen = found.folders.get(folder)
  has_time = before.calendar.has_time(was.id)
  if post != was { return is_sent_back(was, post, seen) and not has_time }

  has_time
    or not unplaced.has(was.id)
    or not was.has_settled_in_scheduled(seen)
    or has_newcomer(was.name, before.posts, found)
}

proof fn refusals_break_no_rule(
  earlier: Map<FolderId, Post>,
  judged: Map<FolderId, Post>,
  posts: Map<FolderId, Post>,
  found: Survey,
  known: Channels,
  copy_wait: Duration,
) {
  require are_judged(earlier, judged, found, known, copy_wait)
  require has_only_refused_times(judged, posts, found)
  claim are_judged(earlier, posts, found, known, copy_wait)
}
