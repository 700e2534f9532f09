// What the watcher remembers about each post, and how a survey changes that. The ledger says where
// each post belongs, and a folder that's anywhere else is someone's request to change it.
part copies, scheduling, lost_times, ledger_rules, ledger_steps

import json { Json }
import zone
import ./calendar { Calendar, PostId, Request, Unplaced }
import ./channels { Channels }
import ./contents { Contents, File }
import ./requirements
import ./survey { FolderId, Place, Sighting, Survey }
import ./timing_lines { Window, any_time }
import ./workflow { NoTime, Reason, Stage, Standing }

pub data Post {
  id: PostId,
  name: Text,
  standing: Standing = :draft,
  // Why it was last moved back, until someone moves it again.
  refusal: Reason? = none,
  // True from a refusal until the folder has been seen back where it belongs. Without this, a post
  // that was on its way from approved to review would look as if someone had just approved it.
  is_returning: Bool = false,
  // What it held when it was last judged, if it's a draft. Any other standing says that itself.
  draft_files: List<File>? = none,
}

// Returns none for a draft that an earlier version recorded, until that's judged again.
fn Post.files(self) -> read List<File>? {
  if @standing.contents() is some(contents) { contents.files } else { @draft_files }
}

pub type Ledger {
  pub readonly posts: Map<FolderId, Post> = Map(),
  posts_ever: Int = 0,
  pub readonly calendar: Calendar = Calendar {},
  duplicates: Set<Duplicate> = Set(),
  // The time that new settings took from each post, until it gets another or is dragged or edited.
  pub readonly lost_times: Map<PostId, Moment> = Map(),
}
  // No two folders stand for the same post, so only one copy can take over from an original.
  // allow(slow-guard): the ledger is read once, at the start, and has a few thousand posts at most.
  claim every folder, post in @posts {
    post.id.number <= @posts_ever
      and every other_folder, other in @posts { other.id != post.id or other_folder == folder }
  }

  // A post is never moved back without a reason for its note.
  claim every _, post in @posts {
    if post.is_returning { post.refusal is not none }
  }

pub Ledger is Json { is_saved = true }

pub fn Ledger.new() -> Ledger { Ledger {} }

// The folders whose absence matters.
pub fn Ledger.expected(self) -> List<FolderId> {
  @posts.keys() + @duplicates.map(duplicate => duplicate.folder)
}

// A move that the watcher has to make.
pub data Return { folder: FolderId, from: Place, to: Stage }

// `copy_wait` is how long a finished copy waits for its original to be deleted.
pub fn Ledger.reconcile(
  edit self,
  found: Survey,
  known: Channels,
  copy_wait: Duration,
  now: Moment,
) {
  // No post gains an approval or a step but by the rules. A new folder is a draft, unless it takes
  // over from the post that it's a copy of, and then it stands no higher than that could have.
  claim accounts_for_each_post(old @posts, @posts, found, known)

  // Once a post is dragged or edited, or has a twin, the copies that are waiting are duplicates of
  // it until they're judged or gone. A duplicate never takes over.
  claim @remembers_duplicates(old self, found)
  claim @lets_no_duplicate_take_over(old self, found)

  // A post is forgotten when its folder is gone for good, and only then. That waits while a new
  // folder of its name has yet to settle.
  claim forgets_rightly(old @posts, @posts, found)

  // Each folder that has settled is judged, unless it may be either half of a move by copying.
  claim judges_each_folder(old @posts, @posts, found, copy_wait)

  // Then any edit after approval sends it back to review, and a step that breaks no rule stands,
  // unless it's to scheduled and the post gets no time.
  claim judges_fairly(old @posts, @posts, found, known, copy_wait)

  // Whatever other folders there are, a post has no approval once it has settled in draft or in
  // review, or with a file that wasn't approved.
  claim every folder, post in @posts { has_no_stale_approval(post, found.folders.get(folder)) }

  // Only scheduled posts have times, each on its own channel, where they keep the spacing.
  claim @books_own_channels()
  claim @calendar.keeps_spacing(known, now) and @calendar.respects(old @calendar, known, now)

  // No post that's still to go out has a time that its approved lines rule out.
  claim @keeps_timing_lines(known, now)

  // No post is given a time without its channel's notice, and one that's in hand keeps its own.
  claim @calendar.gives_notice(old @calendar, known, now)
  claim keeps_times_in_hand(@posts, old @calendar, @calendar, known, now)

  // Each post that stays in scheduled has a time.
  claim @leaves_none_without_time(found, copy_wait)

  namesakes = @namesakes(found)
  @mark_duplicates(namesakes, found, copy_wait)
  @follow_copies(namesakes, found)
  @forget_deleted_posts(found)
  @admit_newcomers(found, copy_wait)
  @forget_duplicates(found)

  // The proof needs these claims here too, before the posts are judged.
  prove @remembers_duplicates(old self, found)
  prove @lets_no_duplicate_take_over(old self, found)
  prove forgets_rightly(old @posts, @posts, found)
  prove every folder, post in @posts { has_rightly_come(folder, post, old @posts, found) }

  // The newcomers that are left may be copies that are under way.
  in_transit = @namesakes(found)
  last_times = @last_times(found)
  @judge_posts(in_transit, found, known, copy_wait, now)
  spec judged = @posts
  prove accounts_for_each_post(old @posts, judged, found, known)
  prove are_judged(old @posts, judged, found, known, copy_wait)
  @give_times(in_transit, found, known, copy_wait, now)
  @lost_times = @lost_among(last_times)
  proof refusals_break_no_rule(old @posts, judged, @posts, found, known, copy_wait)
}

pub fn Ledger.returns(self, found: Survey) -> List<Return> {
  // The watcher only ever moves a folder backward.
  claim every move in result { move.to.step < move.from.stage.step }

  // It only moves a post that was refused, from where that was found to where it belongs.
  claim every move in result {
    @posts.get(move.folder) is some(post)
      and post.is_returning
      and move.to == post.standing.stage()
      and found.folders.get(move.folder)?.place == move.from
  }

  // Each such post gets its move once its folder has settled, unless it's new and still open.
  claim every folder, sighting in found.folders {
    if @posts.get(folder) is some(post)
        and post.is_returning
        and sighting.contents is not none
        and not (sighting.has_writer and post.refusal is some(:not_from_draft))
        and post.standing.stage().step < sighting.place.stage.step {
      any move in result { move.folder == folder }
    }
  }

  var moves = List<Return>()
  for folder, sighting in found.folders {
    post = @posts.get(folder) else continue

    // Moving a new folder would break a copy that's still filling it.
    if sighting.has_writer and post.refusal is some(:not_from_draft) { continue }

    to = post.standing.stage()
    if post.is_returning and sighting.contents is not none and to.step < sighting.place.stage.step {
      moves.push(Return { folder, from: sighting.place, to })
    }
  }

  moves
}

// Returns true if something is only waiting for time to pass, or for a file to be closed.
pub fn Ledger.is_waiting(self, found: Survey) -> Bool {
  not found.just_gone.is_empty() or found.folders.any((folder, sighting) => {
    post = @posts.get(folder) else return true
    contents = sighting.contents else return true
    (post.is_returning and sighting.has_writer)
      or (post.standing.approval() is some(approved) and approved != contents)
  })
}

// Any other newcomer starts in draft, whatever it holds and wherever it is.
fn Ledger.admit_newcomers(edit self, found: Survey, copy_wait: Duration) {
  claim has_only_admitted_drafts(old @posts, @posts, found)
  claim every folder, sighting in found.folders {
    @posts.has(folder) or may_be_copying(sighting, old @posts, found, copy_wait)
  }

  for folder, sighting in found.folders {
    invariant has_only_admitted_drafts(old @posts, @posts, found)
    invariant every other, seen in found.folders {
      _rest.has(other) or @posts.has(other) or may_be_copying(seen, old @posts, found, copy_wait)
    }

    if @posts.has(folder) or @waits_for_original(sighting, found, copy_wait) { continue }

    @posts_ever += 1
    is_returning = sighting.place.stage is not :draft
    @posts[folder] = Post {
      id: PostId { number: @posts_ever },
      name: sighting.place.name,
      refusal: if is_returning { :not_from_draft } else { none },
      is_returning,
      draft_files: sighting.contents?.files,
    }
  }
}

fn Ledger.judge_posts(
  edit self,
  in_transit: Map<Text, Namesakes>,
  found: Survey,
  known: Channels,
  copy_wait: Duration,
  now: Moment,
) {
  proved require has_names_of_newcomers(in_transit, @posts, found)
  claim every folder, post in @posts {
    (old @posts).get(folder) is some(was)
      and may_become(was, post, found.folders.get(folder), known)
      and has_had_its_turn(was, post, folder, old @posts, found, known, copy_wait)
  }

  claim every folder, _ in old @posts { @posts.has(folder) }

  times = @calendar.times()
  for folder, edit post in @posts {
    invariant every other, judged in @posts {
      (old @posts).get(other) is some(was)
        and if _rest.has(other) {
          judged == was
        } else {
          may_become(was, judged, found.folders.get(other), known)
            and has_had_its_turn(was, judged, other, old @posts, found, known, copy_wait)
        }
    }

    sighting = found.folders.get(folder) else continue
    if post.waits_for_copy(folder, in_transit, found, copy_wait) {
      prove may_be_original(post, sighting, old @posts, found, copy_wait)
      continue
    }

    // A return is over before the folder settles, or a prompt drag would be undone too.
    if sighting.place.stage == post.standing.stage() { post.is_returning = false }

    contents = sighting.contents else continue

    // New settings don't call back a post that has gone out, or it might go out twice.
    has_gone_out = post.standing is :scheduled(_) and times.get(post.id) is some(at) and at <= now
    problems = if has_gone_out {
      []
    } else {
      requirements.problems(sighting.place.stage, contents, known)
    }

    post.judge(sighting.place, contents, problems)
    prove is_up_to_date(post, sighting)
      and is_fairly_judged((old @posts)[folder], post, sighting, known)
  }
}

fn Post.judge(edit self, place: Place, contents: Contents, problems: [Text]) {
  // A post that the watcher is moving back can't advance, wherever its folder is found.
  claim if old @is_returning { @standing.stage().step <= (old @standing).stage().step }
  claim if place.stage is :draft { @standing is :draft }
  claim @id == old @id
  claim if @is_returning {
    @refusal is not none or (old @is_returning and (old @refusal) is none)
  }

  claim @is_returning == (@standing.stage().step < place.stage.step)
  claim workflow.is_as_seen(@standing, contents)

  was = @standing.stage()
  requested = if @is_returning and place.stage.step > was.step { was } else { place.stage }
  verdict = workflow.judge(@standing, requested, contents, problems)
  if verdict.refusal is not none or requested != was { @refusal = verdict.refusal }
  @name = place.name
  @standing = verdict.standing
  @draft_files = if @standing is :draft { contents.files } else { none }
  @is_returning = @standing.stage() != place.stage
}
