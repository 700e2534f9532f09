// These use the Desk in ledger.tests.

test "a copy whose original is deleted is a move" {
  var desk = desk_at(:approved)
  desk.put(2, :scheduled)
  desk.settle()
  desk.found.folders[id(1)].contents = Contents { files: [], text: none }
  desk.settle()
  expect desk.stage(1) == :approved and desk.stage(2) == :scheduled

  desk.delete(1)
  desk.outwait_copies()
  expect desk.stage(2) == :scheduled and desk.ledger.posts.size == 1
}

test "a move by copying obeys the same rules as any other, and a changed copy is a new draft" {
  (from, text, stage) =
    each((Stage.review, tea, Stage.review), (Stage.approved, coffee, Stage.draft))
  var desk = desk_at(from)
  desk.put(2, :scheduled, text)
  desk.delete(1)
  desk.settle()
  expect desk.stage(2) == stage
}

test "a copy that's made after a drag has been judged is still a move" {
  var desk = desk_at(:review)
  desk.put(2, :scheduled)
  desk.put(1, :approved)
  desk.settle()
  desk.delete(2)
  desk.put(3, :scheduled)
  desk.settle()
  desk.delete(1)
  desk.outwait_copies()
  expect desk.stage(3) == :scheduled
}

test "a renamed post is moved by copying under its new name, and not its old one" {
  var desk = desk_at(:approved)
  desk.put(1, :approved, name: "relaunch")
  desk.settle()

  (name, stage) = each(("relaunch", Stage.scheduled), ("launch", Stage.draft))
  desk.put(2, :scheduled, name: name)
  desk.delete(1)
  desk.outwait_copies()
  expect desk.stage(2) == stage
}

test "a draft may be changed on the way, unless the copy is plainly another post's" {
  has_namesake = each(false, true)
  var desk = desk_at(:draft)
  if has_namesake { desk.bring(2, "launch", coffee) }
  desk.put(3, :review, coffee)
  desk.delete(1)
  desk.outwait_copies()
  expect desk.stage(3) == if has_namesake { :draft } else { :review }
}

test "a copy of a post that's being moved back is moved back in its place" {
  var desk = desk_at(:scheduled)
  desk.put(1, :scheduled, coffee)
  desk.decide()
  desk.put(2, :approved, coffee)
  desk.delete(1)
  desk.settle()
  expect desk.stage(2) == :review and desk.post(2).refusal is some(:changed_since_approval(_))
}

test "an edited post that's copied to approved isn't approved by being sent back to review" {
  var desk = desk_at(:scheduled)
  desk.put(1, :scheduled, coffee)
  desk.put(2, :approved, coffee)
  desk.settle()
  desk.delete(1)
  desk.settle()
  expect desk.stage(2) == :draft
}

test "a duplicate starts in draft, and the original is left alone" {
  var desk = desk_at(:approved)
  desk.put(2, each(Stage.review, :approved, :scheduled), name: "launch copy")
  desk.settle()
  expect desk.stage(2) == :draft and desk.post(2).refusal == :not_from_draft
  expect desk.stage(1) == :approved
}

test "a copy whose original outlasts the wait is a duplicate for good" {
  var desk = desk_at(:approved)
  desk.put(2, :scheduled)
  desk.outwait_copies()
  expect desk.stage(1) == :approved and desk.stage(2) == :draft

  desk.delete(1)
  desk.put(2, :scheduled)
  desk.outwait_copies()
  expect desk.stage(2) == :draft
}

test "a copy inherits nothing if it's in the original's stage, or has another name" {
  var desk = desk_at(:approved)
  (stage, name) = each((Stage.approved, "launch"), (Stage.scheduled, "launch copy"))
  desk.put(2, stage, name: name)
  desk.delete(1)
  desk.outwait_copies()
  expect desk.stage(2) == :draft
}

test "a duplicate stays one if a look misses it" {
  var desk = desk_at(:approved)
  desk.put(2, :scheduled)
  desk.put(1, :review)
  desk.settle()
  expect desk.ledger.expected().has(id(2))

  desk.delete(2)
  desk.found.just_gone.add(id(2))
  desk.settle()
  desk.found.just_gone.clear()
  desk.put(2, :approved)
  desk.delete(1)
  desk.outwait_copies()
  expect desk.stage(2) == :draft and desk.ledger.duplicates.is_empty()
}

// A `hasty_drag` is seen, but the next thing happens before the folder has settled.
type Handling = drag(Stage) | hasty_drag(Stage) | rewrite(is_coffee: Bool) | restart
type Handlings = List<Handling> where it.size <= 6

// Returns true if that moved or changed the folder.
fn Desk.handle(edit self, inode: Int, handling: Handling) -> Bool {
  before = copy @found.folders[id(inode)]
  text = before.contents?.text else panic("it has settled")
  match handling {
    :drag(stage) => @put(inode, stage, text)
    :hasty_drag(stage) => {
      @put(inode, stage, none)
      @decide()
      @put(inode, stage, text)
      return stage != before.place.stage
    }
    :rewrite(is_coffee) => @put(inode, before.place.stage, if is_coffee { coffee } else { tea })
    :restart => @ledger = json.decode_saved<Ledger>(json.encode(@ledger)) catch e { panic("{e}") }
  }

  is_changed = @found.folders[id(inode)] != before
  @settle()
  is_changed
}

test "while a copy waits, a post is treated as usual, and any change makes the copy a duplicate" (
  handlings: Handlings,
) {
  from = each(Stage.all)
  to = each(Stage.review, :approved, :scheduled)
  if from == to { return }

  var desk = desk_at(from), usual = desk_at(from), is_changed = false
  desk.put(2, to)
  desk.settle()
  for handling in handlings {
    _ = usual.handle(1, handling)
    if desk.handle(1, handling) { is_changed = true }
    expect desk.stage(1) == usual.stage(1) and desk.post(1) == usual.post(1)
  }

  desk.delete(1)
  desk.outwait_copies()
  if is_changed {
    expect desk.stage(2) == :draft and desk.post(2).refusal == :not_from_draft
  } else {
    expect desk.stage(2) == if to.step > from.step + 1 { from } else { to }
  }
}

test "of two copies, neither inherits" {
  var desk = desk_at(:approved)
  desk.put(2, :scheduled)
  desk.put(3, :review)
  desk.delete(1)
  desk.outwait_copies()
  expect desk.stage(2) == :draft and desk.stage(3) == :draft
}

test "a copy waits for a new namesake to settle, which only spoils the move if it's a copy too" {
  (text, stage) = each((coffee, Stage.scheduled), (tea, Stage.draft))
  var desk = desk_at(:approved)
  desk.put(2, :scheduled)
  desk.put(3, :review, none)
  desk.delete(1)
  desk.outwait_copies()
  expect not desk.ledger.posts.has(id(2))

  desk.put(3, :review, text)
  desk.outwait_copies()
  expect desk.stage(2) == stage and desk.stage(3) == :draft and desk.ledger.posts.size == 2
}

test "a copy that another namesake keeps waiting has no longer for its own original to go" {
  var desk = desk_at(:approved)
  desk.bring(2, "launch", coffee, :review)
  desk.delete(2)
  desk.put(3, :draft, none)
  desk.put(4, :scheduled)
  desk.outwait_copies()
  desk.delete(1)
  desk.delete(3)
  desk.outwait_copies()
  expect desk.stage(4) == :draft
}

test "a post counts as a twin as soon as it's seen with the name and the contents" {
  (name, text) = each(("other", tea), ("launch", coffee))
  var desk = desk_at(:approved)
  desk.bring(2, name, text, :draft)
  desk.put(2, :draft)
  desk.put(3, :scheduled)
  desk.delete(1)
  desk.outwait_copies()
  expect desk.stage(3) == :draft
}

test "a copy that may have come from either of two posts inherits from neither" {
  var desk = desk_at(:approved)
  desk.put(2, :draft)
  desk.settle()
  desk.put(3, :scheduled)
  desk.delete(1)
  desk.delete(2)
  desk.outwait_copies()
  expect desk.stage(3) == :draft
}

test "a copy inherits nothing if a namesake is gone too, whichever is older and wherever it was" {
  (older, newer) = each((Stage.draft, Stage.review), (Stage.review, Stage.draft))
  var desk = desk_at(older)
  desk.put(2, :draft)
  desk.settle()
  desk.put(2, newer)
  desk.settle()

  desk.put(3, each(Stage.review, :approved))
  desk.delete(1)
  desk.delete(2)
  desk.outwait_copies()
  expect desk.stage(3) == :draft and desk.post(3).refusal == :not_from_draft
}

test "a draft that's gone before its files were ever recorded may have been a twin" {
  var desk = Desk { ledger: json.decode_saved<Ledger>(old_ledger) }
  desk.ledger.posts[id(4)].name = "a"
  is_gone = each(false, true)
  if not is_gone { desk.put(4, :draft, coffee, "a") }
  desk.put(5, :approved, tea, "a")
  desk.outwait_copies()
  expect desk.stage(5) == if is_gone { :draft } else { :approved }
}

type Flavor = tea | coffee | cocoa

fn Flavor.words(self) -> Text { "Channel: mastodon\n{@name}" }

// A namesake's `turn` says when it's deleted, if it ever is.
type Turn = Int where 0 <= it < 3
data Namesake { stage: Stage, flavor: Flavor, turn: Turn? }
type FewNamesakes = List<Namesake> where it.size <= 3

test "among namesakes, a copy takes over from the one post that has its contents" (
  namesakes: FewNamesakes,
  flavor: Flavor,
  settles_at: Turn,
) {
  to = each(Stage.review, :approved, :scheduled)
  var desk = Desk {}
  for inode, post in namesakes { desk.bring(inode, "launch", post.flavor.words(), post.stage) }
  before = copy desk.ledger.posts

  desk.put(9, to, none)
  for turn in 0..3 {
    if turn == settles_at { desk.put(9, to, flavor.words()) }
    for inode, post in namesakes {
      if post.turn == turn { desk.delete(inode) }
    }

    desk.settle()
  }

  desk.outwait_copies()
  alike = before.keys().filter(folder => namesakes[folder.inode].flavor == flavor)
  original = before.keys().first_where(folder => before[folder].id == desk.post(9).id)
  if original is some(folder) and before[folder].standing is not :draft { expect alike == [folder] }
  if alike is [folder] and not desk.found.folders.has(folder) {
    expect (original == folder) == (namesakes[folder.inode].stage != to)
  }

  if original is none {
    expect desk.stage(9) == :draft and desk.post(9).refusal == :not_from_draft
  }
}
