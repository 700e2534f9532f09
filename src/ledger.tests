import ./samples { saying }
import ./survey { Sighting }

const tea = "Channel: mastodon\nTea"
const coffee = "Channel: mastodon\nCoffee"
const at_noon = "Channel: mastodon\nExactly at: 2027-03-01 12:00\nTea"

// A ledger, and the folders that it's shown. A test names each folder by its inode number.
type Desk {
  ledger: Ledger = Ledger {},
  found: Survey = Survey { folders: Map() },
  settings: Text = channels.starter,
  now: Moment = Moment.from_seconds(1_803_891_600),  // Monday 1 March 2027, 09:00
}

fn id(inode: Int) -> FolderId { FolderId { inode, created: none } }

fn Desk.put(edit self, inode: Int, stage: Stage, text: Str? = tea, name: Str = "launch") {
  contents = text.map(words => saying(words))
  @found.folders[id(inode)] = Sighting { place: Place { stage, name }, contents, still_for: 1s }
}

fn Desk.delete(edit self, inode: Int) { _ = @found.folders.swap_remove(id(inode)) }

fn Desk.outwait_copies(edit self) {
  for _, edit sighting in @found.folders { sighting.still_for = 10s }
  @settle()
}

// Decides, and makes no move.
fn Desk.decide(edit self) {
  known = channels.parse(@settings) catch e { panic("{e.why}") }
  @ledger.reconcile(@found, known, 10s, @now)
}

// Decides, makes the moves and sees their result.
fn Desk.settle(edit self) {
  @decide()
  for move in @ledger.returns(@found) { @found.folders[move.folder].place.stage = move.to }
  @decide()
}

// Takes a new folder through each stage up to `last`.
fn Desk.bring(edit self, inode: Int, name: Str, text: Str, last: Stage = :scheduled) {
  for stage in Stage.all.first_items(last.step) {
    @put(inode, stage, text, name)
    @settle()
  }
}

fn Desk.stage(self, inode: Int) -> Stage { @found.folders[id(inode)].place.stage }

fn Desk.post(self, inode: Int) -> Post { @ledger.posts[id(inode)] }

fn Desk.has_time(self, inode: Int) -> Bool { @ledger.calendar.times().has(@post(inode).id) }

// Folder 1 has been taken through each stage up to this one.
fn desk_at(last: Stage) -> Desk {
  var desk = Desk {}
  desk.bring(1, "launch", tea, last)
  desk
}

test "a post that takes each step is scheduled" {
  desk = desk_at(:scheduled)
  expect desk.stage(1) == :scheduled and desk.post(1).refusal is none
  expect desk.ledger.calendar.times().values() == [desk.now + 2h]
}

test "a refusal is remembered until the post is moved again" {
  var desk = desk_at(:draft)
  desk.put(1, :approved)
  desk.settle()
  expect desk.stage(1) == :draft and desk.post(1).refusal == :skipped(:review)

  desk.put(1, :review)
  desk.settle()
  expect desk.stage(1) == :review and desk.post(1).refusal is none
}

test "a renamed post keeps its approval and its time" {
  var desk = desk_at(:scheduled)
  before = copy desk.ledger.calendar
  desk.put(1, :scheduled, name: "big launch")
  desk.settle()
  expect desk.stage(1) == :scheduled and desk.ledger.calendar == before
}

test "a return that wasn't finished is no approval, wherever the folder has got to" {
  var desk = desk_at(each(Stage.approved, :scheduled))
  desk.put(1, desk.stage(1), coffee)
  desk.decide()
  desk.put(1, each(Stage.review, :approved, :scheduled), coffee)
  desk.settle()
  expect desk.stage(1) == :review and desk.post(1).refusal is some(:changed_since_approval(_))
}

test "undoing an edit doesn't bring the approval back" {
  var desk = desk_at(:scheduled)
  desk.put(1, :scheduled, coffee)
  desk.decide()
  desk.put(1, :scheduled, tea)
  desk.settle()
  expect desk.stage(1) == :review and desk.ledger.calendar.times().is_empty()
}

test "a folder that's still changing isn't judged" {
  var desk = desk_at(:draft)
  before = copy desk.ledger
  desk.put(1, :scheduled, none)
  desk.put(2, :scheduled, none, "other")
  desk.settle()
  expect desk.ledger == before and desk.stage(1) == :scheduled and desk.stage(2) == :scheduled
}

test "a post is only forgotten once it has been gone for a while" {
  var desk = desk_at(:approved)
  desk.delete(1)
  desk.found.just_gone.add(id(1))
  desk.settle()
  expect desk.post(1).standing is :approved(_)

  desk.found.just_gone.clear()
  desk.settle()
  expect desk.ledger.posts.is_empty()
}

test "new limits call a scheduled post back, unless its time has come" {
  var desk = desk_at(:scheduled)
  has_gone_out = each(false, true)
  if has_gone_out { desk.now += 2h }
  desk.settings = desk.settings.replace("500", "2")
  desk.settle()
  expect desk.stage(1) == if has_gone_out { :scheduled } else { :approved }
}

test "new limits call a scheduled post back until the last moment" {
  var desk = desk_at(:scheduled)
  desk.now += 2h - 1ms
  desk.settings = desk.settings.replace("500", "2")
  desk.settle()
  expect desk.stage(1) == :approved and desk.ledger.calendar.times().is_empty()
}

test "a new folder is left alone for as long as one of its files is being written" {
  var desk = Desk {}
  desk.put(1, :review)
  desk.found.folders[id(1)].has_writer = true
  desk.outwait_copies()
  expect desk.stage(1) == :review

  desk.found.folders[id(1)].has_writer = false
  desk.settle()
  expect desk.stage(1) == :draft
}

test "an edited post is moved back even if its editor keeps the file open" {
  var desk = desk_at(:scheduled)
  desk.put(1, :scheduled, coffee)
  desk.found.folders[id(1)].has_writer = true
  desk.settle()
  expect desk.stage(1) == :review
}

test "a refused post isn't moved while it's changing again" {
  var desk = desk_at(:draft)
  desk.put(1, :approved)
  desk.decide()
  desk.put(1, :approved, none)
  desk.settle()
  expect desk.stage(1) == :approved

  desk.put(1, :approved)
  desk.settle()
  expect desk.stage(1) == :draft
}

// The program saved this before there were timing lines. Its folders' identities, its digests and
// one date have been changed to suit a Desk.
const old_ledger: Str = embed "old-ledger.json"

test "a board from before the timing lines carries on, and any that it has now count" {
  var desk = Desk { ledger: json.decode_saved<Ledger>(old_ledger) }
  desk.now = Moment.from_seconds(1_799_395_200)  // Friday 8 January 2027, 08:00
  have_gone_out = each(false, true)
  if have_gone_out { desk.now += 12h }
  before = desk.ledger.calendar.times().values()

  desk.put(1, :scheduled, tea, "a")
  desk.put(2, :scheduled, "Channel: mastodon\nNot before: 2027-01-11\nTea", "b")
  desk.put(3, :scheduled, "Channel: mastodon\nTea\nNot before: 2027-01-11", "c")
  desk.put(4, :draft, "", "d")
  desk.settle()
  expect desk.ledger.calendar.times().values()
    == if have_gone_out { before } else { [before[0], before[0] + 72h] }
  expect desk.stage(3) == if have_gone_out { :scheduled } else { :approved }
  expect desk.post(4).refusal is some(:unmet(_)) and desk.ledger.lost_times.is_empty()
}

test "each reason for having no time is read and saved as earlier versions saved it" {
  (written, why) = each<(Str, NoTime<Text?>)>(
    (`"passed"`, :passed),
    (`"none_left"`, :none_left),
    (`{"too_soon":30}`, :too_soon(30)),
    (`{"in_the_way":"a"}`, :in_the_way("a")),
    (`{"in_the_way":null}`, :in_the_way(none)),
  )

  saved = `{"posts":[[{"inode":1},{"id":{"number":1},"name":"b","standing":"draft",`
    + `"refusal":{"no_time":`
    + written
    + `},"is_returning":false}]],"posts_ever":1,"calendar":{"by_channel":{}},"duplicates":[],`
    + `"lost_times":[[{"number":1},"2027-03-01T09:00:00.000Z"]]}`
  desk = Desk { ledger: json.decode_saved<Ledger>(saved) }
  expect desk.post(1).refusal == :no_time(why) and desk.ledger.lost_times.values() == [desk.now]
  expect json.encode(desk.ledger) == saved
}
