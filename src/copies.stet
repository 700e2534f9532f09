// Tells a move by copying from a duplicate. Some file managers move a folder by copying it and then
// deleting the original, so a newcomer and a post of its name both wait to be judged. If the post's
// folder goes in time and there's no doubt, the newcomer takes its record. Otherwise it's a draft.
part of ledger

// A new folder that can't take over from this post, even if the post's own folder goes.
data Duplicate { folder: FolderId, of: PostId }

// The folders that have one name: those of `posts`, and `newcomers` that the ledger doesn't know.
data Namesakes { posts: List<FolderId> = [], newcomers: List<FolderId> = [] }

// Has only the names of newcomers. A post that has just been renamed is under both of its names.
fn Ledger.namesakes(self, found: Survey) -> Map<Text, Namesakes> {
  claim @are_all_named(result, found) and has_names_of_newcomers(result, @posts, found)

  var by_name = Map<Text, Namesakes>()
  for folder, sighting in found.folders {
    invariant every other, seen in found.folders {
      _rest.has(other) or @posts.has(other) or lists_newcomer(by_name, other, seen)
    }

    invariant every name, _ in by_name { has_newcomer(name, @posts, found) }

    if @posts.has(folder) { continue }
    by_name.get_or_insert(sighting.place.name, Namesakes {}).newcomers.push(folder)
  }

  if by_name.is_empty() { return by_name }

  for folder, post in @posts {
    invariant every name, _ in by_name { has_newcomer(name, @posts, found) }
    invariant every other, seen in found.folders {
      @posts.has(other) or lists_newcomer(by_name, other, seen)
    }

    invariant every other, done in @posts { _rest.has(other) or lists_post(by_name, other, done) }

    if edit by_name.get(post.name) is some(named) { named.posts.push(folder) }

    sighting = found.folders.get(folder) else continue
    if edit by_name.get(sighting.place.name) is some(named) { named.posts.push_unique(folder) }
  }

  by_name
}

// Judging a newcomer would spoil a move whose original is about to be deleted. One in draft has
// nothing to wait for, since it stays there either way.
fn Ledger.waits_for_original(self, newcomer: Sighting, found: Survey, copy_wait: Duration) -> Bool {
  if newcomer.contents is none { return true }
  if newcomer.place.stage is :draft { return false }

  // An original that has vanished in time isn't gone for good until the survey is sure of it.
  @posts.any((folder, post) => {
    post.could_be_moved_to(newcomer.place)
      and (newcomer.still_for < copy_wait or not found.folders.has(folder))
  })
}

// Judging the original of a move would take its half-deleted folder for an edit.
fn Post.waits_for_copy(
  self,
  folder: FolderId,
  in_transit: Map<Text, Namesakes>,
  found: Survey,
  copy_wait: Duration,
) -> Bool {
  (in_transit.has(@name) or @may_be_leaving_for_draft(folder, found, copy_wait))
    and not @is_touched(folder, found)
}

// A copy in draft is admitted at once, and a file manager may still be deleting its original.
fn Post.may_be_leaving_for_draft(
  self,
  folder: FolderId,
  found: Survey,
  copy_wait: Duration,
) -> Bool {
  approved = @standing.approval() else return false
  contents = found.folders.get(folder)?.contents else return false
  contents.files.size < approved.files.size and found.folders.any((_, other) => {
    other.place.stage is :draft and other.place.name == @name and other.still_for < copy_wait
  })
}

// Returns true if the post has been dragged or edited, or the watcher is moving it. None of that is
// part of a move by copying. Removing files doesn't count, since a file manager does that.
fn Post.is_touched(self, folder: FolderId, found: Survey) -> Bool {
  claim if found.folders.get(folder) is some(sighting) { result or is_left_alone(self, sighting) }

  // An edit that was never read counts too, unless it was to a draft, whose copy gains nothing.
  sighting =
    found.folders.get(folder) else return found.rewritten.has(folder) and @standing is not :draft
  if @is_returning or sighting.place != Place { stage: @standing.stage(), name: @name } {
    return true
  }

  contents = sighting.contents else return false
  not contents.has_nothing_but(@files() else return false)
}

// Marks a newcomer as a duplicate of a post of its name if that post is touched or has a twin, or
// is still there when the newcomer's copy wait is over. The mark is saved, since its cause may be
// gone by the time that the post's folder is.
fn Ledger.mark_duplicates(
  edit self,
  namesakes: Map<Text, Namesakes>,
  found: Survey,
  copy_wait: Duration,
) {
  proved require @are_all_named(namesakes, found)
  claim @posts == old @posts and @duplicates.has_all(old @duplicates)
  claim every original, post in @posts { @has_marked_copies(original, post, @posts, found) }

  for original, post in @posts {
    invariant @duplicates.has_all(old @duplicates)
    invariant every other, done in @posts {
      _rest.has(other) or @has_marked_copies(other, done, @posts, found)
    }

    named = namesakes.get(post.name) else continue
    is_doubted = post.is_touched(original, found) or @has_twin(original, post, named, found)
    prove if is_in_doubt(original, post, @posts, found) { is_doubted }

    spec before = @duplicates
    for place, folder in named.newcomers {
      invariant @duplicates.has_all(before)
      invariant every done in named.newcomers[..place] {
        not is_doubted or @duplicates.has(Duplicate { folder: done, of: post.id })
      }

      has_outlasted_wait = found.folders.has(original)
        and found.folders.get(folder) is some(sighting)
        and sighting.contents is not none
        and sighting.still_for >= copy_wait
      if is_doubted or has_outlasted_wait { @duplicates.add(Duplicate { folder, of: post.id }) }
    }
  }
}

// Returns true if `post` is beyond draft, and a copy of a namesake could pass for a copy of it.
fn Ledger.has_twin(self, folder: FolderId, post: Post, named: Namesakes, found: Survey) -> Bool {
  contents = post.standing.contents() else return false
  named.posts.any(other => other != folder and @may_hold(other, contents, found))
}

// What's on record counts as well as what's on the disk, since the folder may be half deleted.
fn Ledger.may_hold(self, folder: FolderId, contents: Contents, found: Survey) -> Bool {
  post = @posts.get(folder) else return false
  if found.folders.get(folder)?.contents == contents { return true }

  files = post.files() else return not found.folders.has(folder)
  files == contents.files
}

// A copy takes over its original's record, and is then judged like any moved folder.
fn Ledger.follow_copies(edit self, namesakes: Map<Text, Namesakes>, found: Survey) {
  proved require every original, post in @posts {
    @has_marked_copies(original, post, @posts, found)
  }

  claim has_only_followed_copies(old @posts, @posts, found)
  claim every duplicate in @duplicates { has_not_taken_over(duplicate, old @posts, @posts) }

  var moves = List<(FolderId, FolderId)>()
  for folder, sighting in found.folders {
    invariant every move in moves { @is_fair_move(move.0, move.1, found) }

    if @posts.has(folder) { continue }
    named = namesakes.get(sighting.place.name) else continue
    moves.push((@original_of(folder, sighting, named, found) else continue, folder))
  }

  for (original, folder) in moves {
    invariant has_only_followed_copies(old @posts, @posts, found)
    invariant every duplicate in @duplicates { has_not_taken_over(duplicate, old @posts, @posts) }

    @posts[folder] = @posts.swap_remove(original) else continue
  }
}

// Returns the vanished folder that a newcomer was moved from, if there's no doubt of it.
fn Ledger.original_of(
  self,
  folder: FolderId,
  sighting: Sighting,
  named: Namesakes,
  found: Survey,
) -> FolderId? {
  claim if result is some(original) {
    found.is_gone_for_good(original)
      and @posts.get(original) is some(post)
      and post.could_be_moved_to(sighting.place)
      and (post.standing is :draft or post.standing.contents() == sighting.contents)
      and not @duplicates.has(Duplicate { folder, of: post.id })
  }

  contents = try sighting.contents
  holders = named.posts.filter(other => @may_hold(other, contents, found))
  original = try if holders.is_empty() {
    named.source_of_changed_copy(found)
  } else {
    named.source_of_exact_copy(folder, contents, holders, found)
  }

  if @may_take_over(folder, sighting, try @posts.get(original)) { original } else { none }
}

// `holders` are the posts that have the newcomer's contents. Only one folder can be the one that
// was moved, and a guess could give a duplicate the approval. So there's no answer if another
// newcomer has those contents too, or hasn't settled and so may have them.
fn Namesakes.source_of_exact_copy(
  self,
  folder: FolderId,
  contents: Contents,
  holders: [FolderId],
  found: Survey,
) -> FolderId? {
  has_rival = @newcomers.any(other => {
    held = found.folders.get(other)?.contents
    other != folder and (held is none or held == contents)
  })

  if has_rival { none } else { only_one_gone(holders, found) }
}

// A newcomer that no post matches may still come from a draft, which can change at any time. Then
// there's only the name to go by, and any other newcomer would have as good a claim.
fn Namesakes.source_of_changed_copy(self, found: Survey) -> FolderId? {
  if @newcomers.size > 1 { none } else { only_one_gone(@posts, found) }
}

// If two are gone, nobody can tell which of them was moved.
fn only_one_gone(folders: [FolderId], found: Survey) -> FolderId? {
  [gone] = folders.filter(folder => found.is_gone_for_good(folder)) else return none
  gone
}

// Only a draft, which has no review or approval to pass on, may differ from its copy.
fn Ledger.may_take_over(self, folder: FolderId, sighting: Sighting, post: Post) -> Bool {
  post.could_be_moved_to(sighting.place)
    and (post.standing is :draft or post.standing.contents() == sighting.contents)
    and not @duplicates.has(Duplicate { folder, of: post.id })
}

// A copy in the post's own stage has replaced it, which is no move.
fn Post.could_be_moved_to(self, place: Place) -> Bool {
  @name == place.name and @standing.stage() != place.stage
}

// A post is kept while a newcomer of its name has yet to settle, since until then nobody can tell
// whose copy that is.
fn Ledger.forget_deleted_posts(edit self, found: Survey) {
  claim every folder, post in @posts { (old @posts).get(folder) == post }
  claim forgets_rightly(old @posts, @posts, found)

  var awaited = Set<Text>()
  for folder, sighting in found.folders {
    invariant every name in awaited { has_unsettled_newcomer(name, @posts, found) }

    if sighting.contents is none and not @posts.has(folder) { awaited.add(sighting.place.name) }
  }

  @posts.retain((folder, post) => not found.is_gone_for_good(folder) or awaited.has(post.name))
}

// A mark is needed until its folder has been admitted or is gone.
fn Ledger.forget_duplicates(edit self, found: Survey) {
  claim @keeps_marks(old @duplicates, found)

  @duplicates.retain(duplicate => {
    not @posts.has(duplicate.folder) and not found.is_gone_for_good(duplicate.folder)
  })
}
