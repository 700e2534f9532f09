// What the watcher remembers about each post, and how a survey changes that. The ledger says where
// each post belongs, and a folder that's anywhere else is someone's request to change it.
import json { Json }
import ./calendar { Calendar, PostId, Request }
import ./channels { Channels }
import ./contents { Contents }
import ./requirements
import ./survey { FolderId, Place, Survey }
import ./workflow { Reason, Stage, Standing }

pub data Post {
  id: PostId,
  name: Text,
  standing: Standing = :draft,
  // Why it was last moved back, until someone moves it again.
  refusal: Reason? = none,
  // True from a refusal until the folder has been seen back where it belongs. Without this, a post
  // that was on its way from approved to review would look as if someone had just approved it.
  is_returning: Bool = false,
}

pub data Ledger {
  posts: Map<FolderId, Post> = Map(),
  posts_ever: Int = 0,
  calendar: Calendar = Calendar {},
}

pub Ledger is Json { is_saved = true }

// A move that the watcher has to make.
pub data Return { folder: FolderId, from: Place, to: Stage }

pub fn Ledger.reconcile(edit self, found: Survey, known: Channels, now: Moment) {
  @admit_newcomers(found)
  @posts.retain((folder, _) => not found.has_lost(folder))
  @judge_posts(found, known, now)
  @calendar = @calendar.updated(@requests(), known, now)
}

pub fn Ledger.returns(self, found: Survey) -> List<Return> {
  // The watcher only ever moves a folder backward.
  claim every move in result { move.to.step < move.from.stage.step }

  var moves = List<Return>()
  for folder, sighting in found.folders {
    post = @posts.get(folder) else continue
    to = post.standing.stage()
    if post.is_returning and sighting.contents is not none and to.step < sighting.place.stage.step {
      moves.push(Return { folder, from: sighting.place, to })
    }
  }

  moves
}

// A folder that the ledger doesn't know starts in draft, whatever it holds and wherever it is.
fn Ledger.admit_newcomers(edit self, found: Survey) {
  for folder, sighting in found.folders {
    if @posts.has(folder) or sighting.contents is none { continue }

    @posts_ever += 1
    is_returning = sighting.place.stage is not :draft
    @posts[folder] = Post {
      id: PostId { number: @posts_ever },
      name: sighting.place.name,
      refusal: if is_returning { :not_from_draft } else { none },
      is_returning,
    }
  }
}

fn Ledger.judge_posts(edit self, found: Survey, known: Channels, now: Moment) {
  times = @calendar.times()
  for folder, edit post in @posts {
    sighting = found.folders.get(folder) else continue
    contents = sighting.contents else continue

    // New settings don't call back a post that has gone out, or it might be published twice.
    is_published = times.get(post.id) is some(at) and at <= now
    problems = if is_published {
      []
    } else {
      requirements.problems(sighting.place.stage, contents, known)
    }

    post.judge(sighting.place, contents, problems)
  }
}

fn Post.judge(edit self, place: Place, contents: Contents, problems: [Text]) {
  // A post that the watcher is moving back can't advance, wherever its folder is found.
  claim if old @is_returning { @standing.stage().step <= (old @standing).stage().step }
  claim @is_returning == (@standing.stage().step < place.stage.step)
  claim if @standing.approval() is some(approved) { approved == contents }

  was = @standing.stage()
  requested = if @is_returning and place.stage.step > was.step { was } else { place.stage }
  verdict = workflow.judge(@standing, requested, contents, problems)
  if verdict.refusal is not none or requested != was { @refusal = verdict.refusal }
  @name = place.name
  @standing = verdict.standing
  @is_returning = @standing.stage() != place.stage
}

// Posts that are dragged to scheduled together get their times in the order of their names.
fn Ledger.requests(self) -> List<Request> {
  var named = List<(Text, Request)>()
  for _, post in @posts {
    :scheduled(contents) = post.standing else continue
    caption = requirements.caption(contents) else continue
    named.push((post.name, Request { post: post.id, channel: caption.channel }))
  }

  named.sorted_by(((name, _)) => name[..]).map(((_, request)) => request)
}
