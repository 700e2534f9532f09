// Tells a move by copying from a duplicate.
part of ledger

// A new folder that can't take over from this post, even if the post's own folder goes.
data Duplicate { folder: FolderId, of: PostId }

// The folders that the ledger doesn't know yet, by their names.
fn Ledger.newcomers_by_name(self, found: Survey) -> Map<Text, List<FolderId>> {
  claim every folder, sighting in found.folders {
    @posts.has(folder) or result.get(sighting.place.name) is some(named) and named.has(folder)
  }

  var by_name = Map<Text, List<FolderId>>()
  for folder, sighting in found.folders {
    if not @posts.has(folder) { by_name.get_or_insert(sighting.place.name, []).push(folder) }
  }

  by_name
}

// A file manager only deletes what it has copied. So if anything else happens to a post, the copies
// that are already there are no part of a move.
fn Ledger.note_duplicates(edit self, found: Survey) {
  claim @posts == old @posts

  newcomers = @newcomers_by_name(found)
  for original, post in @posts {
    copies = newcomers.get(post.name) else continue

    // An edit that was never read counts too, unless it was to a draft, whose copy gains nothing.
    is_touched = match found.folders.get(original) {
      some(sighting) => not post.is_untouched(sighting)
      none => found.rewritten.has(original) and post.standing is not :draft
    }

    if is_touched {
      for folder in copies { @duplicates.add(Duplicate { folder, of: post.id }) }
    }
  }
}

// Returns false if the post has been dragged or edited, or the watcher is moving it. One that has
// only lost files may be half deleted.
fn Post.is_untouched(self, sighting: Sighting) -> Bool {
  claim if result { is_left_alone(self, sighting) }

  if @is_returning or sighting.place != Place { stage: @standing.stage(), name: @name } {
    return false
  }

  contents = sighting.contents else return true
  contents.has_nothing_but(@files() else return true)
}
