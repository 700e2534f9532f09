// The four stages, and the rule for where a post belongs when its folder is found in one of them.
import ./contents { Contents }

pub table Stage | step: Int {
  draft         | 1
  review        | 2
  approved      | 3
  scheduled     | 4
}

// How far a post has rightfully come. In review it has the contents that were last seen there, and
// after that the ones that were approved.
pub type Standing = draft | review(Contents) | approved(Contents) | scheduled(Contents)

pub fn Standing.stage(self) -> Stage {
  match self {
    :draft => :draft
    :review(_) => :review
    :approved(_) => :approved
    :scheduled(_) => :scheduled
  }
}

pub fn Standing.contents(self) -> read Contents? {
  match self {
    :draft => none
    :review(contents) | :approved(contents) | :scheduled(contents) => contents
  }
}

pub fn Standing.approval(self) -> read Contents? {
  match self {
    :draft | :review(_) => none
    :approved(contents) | :scheduled(contents) => contents
  }
}

// Why a post is moved back.
pub type Reason =
  | not_from_draft
  | skipped(next: Stage)
  | unmet(problems: List<Text>)
  | changed_since_review(changes: List<Text>)
  | changed_since_approval(changes: List<Text>)
  | no_time(why: NoTime<Text?>)

// Why a post gets no time. `Others` stands for the posts in its way. The calendar lists them all by
// id, and a Reason has the name of one, if any of them was still in scheduled.
pub type NoTime<Others> = passed | none_left | in_the_way(Others) | too_soon(notice_minutes: Int)

// The folder has to be moved back to its standing's stage exactly if there's a `refusal`.
pub data Verdict { standing: Standing, refusal: Reason? = none }

// Decides about a post that stood at `was`, and whose folder is now in `stage` with `contents`.
// `problems` lists the requirements of that stage that it doesn't meet.
pub fn judge(was: Standing, stage: Stage, contents: Contents, problems: [Text]) -> Verdict {
  // A post is only in review, approved or scheduled with the contents that it has now.
  claim is_as_seen(result.standing, contents)

  // It had that approval already, or it was dragged to approved with what was seen in review.
  claim if result.standing.approval() is some(approved) {
    was.approval() == approved or (stage is :approved and was == :review(approved))
  }

  // Any edit after approval sends it back to review, unless someone has taken it further back.
  claim if was.approval() is some(approved) and approved != contents and stage is not :draft {
    result.standing.stage() is :review
  }

  // A post advances one step at a time, and only if it meets the requirements.
  claim if result.standing.stage().step > was.stage().step {
    result.standing.stage() == stage and stage.step == was.stage().step + 1 and problems.is_empty()
  }

  // The watcher never moves a post forward, and gives a reason whenever it moves one back.
  claim result.standing.stage().step <= stage.step
  claim (result.refusal is none) == (result.standing.stage() == stage)

  // A post that breaks no rule stays where it was put.
  claim if stage.step <= was.stage().step + 1
      and problems.is_empty()
      and is_as_seen(was, contents) {
    result.refusal is none
  }

  if stage is :draft { return Verdict { standing: :draft } }

  match was {
    :draft => judge_draft(stage, contents, problems)
    :review(seen) => judge_reviewed(seen, stage, contents, problems)
    :approved(approved) | :scheduled(approved) =>
      judge_approved(approved, stage, contents, problems)
  }
}

pub spec fn is_as_seen(standing: Standing, contents: Contents) -> Bool {
  match standing {
    :draft => true
    :review(seen) | :approved(seen) | :scheduled(seen) => seen == contents
  }
}

fn judge_draft(stage: Stage, contents: Contents, problems: [Text]) -> Verdict {
  if stage is not :review {
    return Verdict { standing: :draft, refusal: :skipped(:review) }
  }

  if not problems.is_empty() {
    return Verdict { standing: :draft, refusal: :unmet(problems) }
  }

  Verdict { standing: :review(contents) }
}

fn judge_reviewed(seen: Contents, stage: Stage, contents: Contents, problems: [Text]) -> Verdict {
  standing: Standing = :review(contents)
  if stage is :review { return Verdict { standing } }
  if stage is :scheduled { return Verdict { standing, refusal: :skipped(:approved) } }

  // The edit may have come after the drag, and then the reviewer never saw it.
  if contents != seen {
    return Verdict { standing, refusal: :changed_since_review(contents.changes_since(seen)) }
  }

  if not problems.is_empty() { return Verdict { standing, refusal: :unmet(problems) } }
  Verdict { standing: :approved(contents) }
}

fn judge_approved(
  approved: Contents,
  stage: Stage,
  contents: Contents,
  problems: [Text],
) -> Verdict {
  if stage is :review { return Verdict { standing: :review(contents) } }
  if contents != approved {
    changes = contents.changes_since(approved)
    return Verdict { standing: :review(contents), refusal: :changed_since_approval(changes) }
  }

  if stage is :approved { return Verdict { standing: :approved(approved) } }
  if not problems.is_empty() {
    return Verdict { standing: :approved(approved), refusal: :unmet(problems) }
  }

  Verdict { standing: :scheduled(approved) }
}
