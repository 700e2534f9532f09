// Tells a move by copying from a duplicate.
part of ledger

// A new folder that can't take over from this post, even if the post's own folder goes.
data Duplicate { folder: FolderId, of: PostId }

// The folders that have one name: those of `posts`, and `newcomers` that the ledger doesn't know.
data Namesakes { posts: List<FolderId> = [], newcomers: List<FolderId> = [] }

// Has only the names of newcomers. A post that has just been renamed is under both of its names.
fn Ledger.namesakes(self, found: Survey) -> Map<Text, Namesakes> {
  claim @are_all_named(result, found) and has_names_of_newcomers(result, @posts, found)

  var by_name = Map<Text, Namesakes>()
  for folder, sighting in found.folders {
    invariant every other, seen in found.folders {
      _rest.has(other) or @posts.has(other) or lists_newcomer(by_name, other, seen)
    }

    invariant every name, _ in by_name { has_newcomer(name, @posts, found) }

    if @posts.has(folder) { continue }
    by_name.get_or_insert(sighting.place.name, Namesakes {}).newcomers.push(folder)
  }

  if by_name.is_empty() { return by_name }

  for folder, post in @posts {
    invariant every name, _ in by_name { has_newcomer(name, @posts, found) }
    invariant every other, seen in found.folders {
      @posts.has(other) or lists_newcomer(by_name, other, seen)
    }

    invariant every other, done in @posts { _rest.has(other) or lists_post(by_name, other, done) }

    if edit by_name.get(post.name) is some(named) { named.posts.push(folder) }

    sighting = found.folders.get(folder) else continue
    if edit by_name.get(sighting.place.name) is some(named) { named.posts.push_unique(folder) }
  }

  by_name
}

// Judging a newcomer would spoil a move whose original is about to be deleted. One in draft has
// nothing to wait for, since it stays there either way.
fn Ledger.waits_for_original(self, newcomer: Sighting, found: Survey, copy_wait: Duration) -> Bool {
  if newcomer.contents is none { return true }
  if newcomer.place.stage is :draft { return false }

  // An original that has vanished in time isn't gone for good until the survey is sure of it.
  @posts.any((folder, post) => {
    post.could_be_moved_to(newcomer.place)
      and (newcomer.still_for < copy_wait or not found.folders.has(folder))
  })
}

// Judging the original of a move would take its half-deleted folder for an edit.
fn Post.waits_for_copy(
  self,
  folder: FolderId,
  in_transit: Map<Text, Namesakes>,
  found: Survey,
  copy_wait: Duration,
) -> Bool {
  (in_transit.has(@name) or @may_be_leaving_for_draft(folder, found, copy_wait))
    and not @is_touched(folder, found)
}

// A copy in draft is admitted at once, and a file manager may still be deleting its original.
fn Post.may_be_leaving_for_draft(
  self,
  folder: FolderId,
  found: Survey,
  copy_wait: Duration,
) -> Bool {
  approved = @standing.approval() else return false
  contents = found.folders.get(folder)?.contents else return false
  contents.files.size < approved.files.size and found.folders.any((_, other) => {
    other.place.stage is :draft and other.place.name == @name and other.still_for < copy_wait
  })
}

// Returns true if the post has been dragged or edited, or the watcher is moving it. A file manager
// only deletes what it has copied, so removing files doesn't count, and all else is no part of a
// move.
fn Post.is_touched(self, folder: FolderId, found: Survey) -> Bool {
  claim if found.folders.get(folder) is some(sighting) { result or is_left_alone(self, sighting) }

  // An edit that was never read counts too, unless it was to a draft, whose copy gains nothing.
  sighting =
    found.folders.get(folder) else return found.rewritten.has(folder) and @standing is not :draft
  if @is_returning or sighting.place != Place { stage: @standing.stage(), name: @name } {
    return true
  }

  contents = sighting.contents else return false
  not contents.has_nothing_but(@files() else return false)
}

// A doubt is remembered, since its cause may be gone by the time that the original is.
fn Ledger.note_duplicates(
  edit self,
  namesakes: Map<Text, Namesakes>,
  found: Survey,
  copy_wait: Duration,
) {
  proved require @are_all_named(namesakes, found)
  claim @posts == old @posts and @duplicates.has_all(old @duplicates)
  claim every original, post in @posts { @has_noted_doubt(original, post, found) }

  for original, post in @posts {
    invariant @duplicates.has_all(old @duplicates)
    invariant every other, done in @posts {
      _rest.has(other) or @has_noted_doubt(other, done, found)
    }

    named = namesakes.get(post.name) else continue
    is_doubted = post.is_touched(original, found) or @has_twin(original, post, named, found)
    prove if is_in_doubt(original, post, @posts, found) { is_doubted }

    spec before = @duplicates
    for place, folder in named.newcomers {
      invariant @duplicates.has_all(before)
      invariant every done in named.newcomers[..place] {
        not is_doubted or @duplicates.has(Duplicate { folder: done, of: post.id })
      }

      has_outlasted_wait = found.folders.has(original)
        and found.folders.get(folder) is some(sighting)
        and sighting.contents is not none
        and sighting.still_for >= copy_wait
      if is_doubted or has_outlasted_wait { @duplicates.add(Duplicate { folder, of: post.id }) }
    }
  }
}

// Returns true if `post` is beyond draft, and a copy of a namesake could pass for a copy of it.
fn Ledger.has_twin(self, folder: FolderId, post: Post, named: Namesakes, found: Survey) -> Bool {
  contents = post.standing.contents() else return false
  named.posts.any(other => other != folder and @may_hold(other, contents, found))
}

// What's on record counts as well as what's on the disk, since the folder may be half deleted.
fn Ledger.may_hold(self, folder: FolderId, contents: Contents, found: Survey) -> Bool {
  post = @posts.get(folder) else return false
  if found.folders.get(folder)?.contents == contents { return true }

  files = post.files() else return not found.folders.has(folder)
  files == contents.files
}

// Some file managers move a folder by copying it and then deleting the original. The copy takes
// over the post's record, and is then judged like any moved folder.
fn Ledger.follow_copies(edit self, namesakes: Map<Text, Namesakes>, found: Survey) {
  proved require every original, post in @posts { @has_noted_doubt(original, post, found) }
  claim has_only_followed_copies(old @posts, @posts, found)
  claim every duplicate in @duplicates { has_not_taken_over(duplicate, old @posts, @posts) }

  var moves = List<(FolderId, FolderId)>()
  for folder, sighting in found.folders {
    invariant every move in moves { @is_fair_move(move.0, move.1, found) }

    if @posts.has(folder) { continue }
    named = namesakes.get(sighting.place.name) else continue
    moves.push((@lost_original(folder, sighting, named, found) else continue, folder))
  }

  for (original, folder) in moves {
    invariant has_only_followed_copies(old @posts, @posts, found)
    invariant every duplicate in @duplicates { has_not_taken_over(duplicate, old @posts, @posts) }

    @posts[folder] = @posts.swap_remove(original) else continue
  }
}

// Returns the vanished folder that a newcomer was moved from, if there's no doubt of it.
fn Ledger.lost_original(
  self,
  folder: FolderId,
  sighting: Sighting,
  named: Namesakes,
  found: Survey,
) -> FolderId? {
  claim if result is some(original) {
    found.is_gone_for_good(original)
      and @posts.get(original) is some(post)
      and post.could_be_moved_to(sighting.place)
      and (post.standing is :draft or post.standing.contents() == sighting.contents)
      and not @duplicates.has(Duplicate { folder, of: post.id })
  }

  contents = try sighting.contents

  // If no post has its contents, it may still come from a draft, which can change at any time.
  alike = named.posts.filter(other => @may_hold(other, contents, found))
  suspects = if alike.is_empty() { named.posts } else { alike }
  [original] = suspects.filter(other => found.is_gone_for_good(other)) else return none

  has_rival = named.newcomers.any(other => {
    held = found.folders.get(other)?.contents
    other != folder and (alike.is_empty() or held is none or held == contents)
  })

  post = try @posts.get(original)
  if has_rival or not post.could_be_moved_to(sighting.place) { return none }
  if post.standing.contents() is some(had) and had != contents { return none }
  if @duplicates.has(Duplicate { folder, of: post.id }) { none } else { original }
}

// A copy in the post's own stage has replaced it, which is no move.
fn Post.could_be_moved_to(self, place: Place) -> Bool {
  @name == place.name and @standing.stage() != place.stage
}

// Nobody can tell whose copy a new folder is until it has settled.
fn Ledger.forget_deleted_posts(edit self, found: Survey) {
  claim every folder, post in @posts { (old @posts).get(folder) == post }
  claim every folder, was in old @posts { is_rightly_kept(folder, was, old @posts, @posts, found) }

  var awaited = Set<Text>()
  for folder, sighting in found.folders {
    invariant every name in awaited { has_unsettled_newcomer(name, @posts, found) }

    if sighting.contents is none and not @posts.has(folder) { awaited.add(sighting.place.name) }
  }

  @posts.retain((folder, post) => not found.is_gone_for_good(folder) or awaited.has(post.name))
}

fn Ledger.forget_duplicates(edit self, found: Survey) {
  claim every duplicate in old @duplicates {
    @duplicates.has(duplicate)
      or @posts.has(duplicate.folder)
      or found.is_gone_for_good(duplicate.folder)
  }

  @duplicates.retain(duplicate => {
    not @posts.has(duplicate.folder) and not found.is_gone_for_good(duplicate.folder)
  })
}
