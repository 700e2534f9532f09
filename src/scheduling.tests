// These use the Desk in ledger.tests.

test "posts that reach scheduled together get their times in the order of their names" {
  var desk = Desk {}
  for stage in Stage.all {
    for inode, name in ["c", "a", "b"] { desk.put(inode, stage, name: name) }
    desk.settle()
  }

  times = desk.ledger.calendar.times()
  expect [0, 1, 2].map(inode => times[desk.post(inode).id] - desk.now) == [24h, 2h, 6h]
}

const by_noon = "Channel: mastodon\nNot after: 2027-03-01 12:00\nTea"
const by_friday = "Channel: mastodon\nNot after: 2027-03-05\nTea"

// Folder 1, "b", has settled in scheduled, and folder 2 is still in approved.
fn desk_with_rival(text: Str, rival: Str, name: Str) -> Desk {
  var desk = Desk {}
  desk.bring(1, "b", text, :approved)
  desk.bring(2, name, rival, :approved)
  desk.put(1, :scheduled, text, "b")
  desk
}

test "a post waits for its time only while one that goes before it is arriving" {
  (text, rival, name, waits) = each(
    (tea, by_friday, "c", true),
    (by_friday, by_noon, "c", true),
    (by_friday, by_friday, "a", true),
    (by_friday, by_friday, "c", false),
    (by_friday, tea, "a", false),
    (tea, tea, "a", false),
  )

  var desk = desk_with_rival(text, rival, name)
  folder = each(2, 3)  // It's dragged, or copied.
  desk.put(folder, :scheduled, none, name)
  desk.settle()
  expect desk.has_time(1) != waits and desk.ledger.is_waiting(desk.found)

  desk.delete(2)
  desk.put(folder, :scheduled, rival, name)
  desk.settle()
  times = desk.ledger.calendar.times()
  expect (times[desk.post(folder).id] < times[desk.post(1).id]) == waits
}

test "a rival that stays in approved, or never settles, doesn't keep a post from its time" {
  var desk = desk_with_rival(tea, by_noon, "a")
  if each(false, true) {
    desk.put(2, :scheduled, none, "a")
    desk.found.folders[id(1)].still_for = 10s
  }

  desk.settle()
  expect desk.has_time(1)
}

test "a post that has a time keeps it while a rival is arriving" {
  var desk = desk_with_rival(tea, by_noon, "a")
  desk.settle()
  desk.put(2, :scheduled, none, "a")
  desk.settle()
  expect desk.has_time(1)
}

test "a post with no time goes back to approved, and stays there until it's dragged again" {
  var desk = Desk {}
  desk.bring(1, "a", at_noon)
  desk.bring(2, "b", at_noon)
  desk.delete(1)
  desk.settle()
  expect desk.stage(2) == :approved and desk.post(2).refusal == :no_time(:in_the_way("a"))

  desk.put(2, :scheduled, at_noon, "b")
  desk.settle()
  expect desk.stage(2) == :scheduled and desk.post(2).refusal is none
}

test "a post that hasn't yet been moved back doesn't take a time that has become free" {
  var desk = Desk {}
  desk.bring(1, "a", at_noon)
  desk.bring(2, "b", at_noon, :approved)
  desk.put(2, :scheduled, at_noon, "b")
  desk.decide()
  desk.delete(1)
  desk.settle()
  expect desk.stage(2) == :approved and desk.ledger.calendar.times().is_empty()
}

test "a post in the way is only named if it's still in scheduled" {
  var desk = Desk {}
  desk.bring(1, "a", tea)
  desk.now += 2h
  way = each(0..4)
  match way {
    0 => desk.put(1, :scheduled, none, "renamed")
    1 => desk.put(1, :draft, none, "a")
    else => desk.delete(1)
  }

  if way == 2 { desk.found.just_gone.add(id(1)) }
  desk.bring(2, "b", at_noon)
  expect desk.post(2).refusal == :no_time(:in_the_way(if way == 0 { "renamed" } else { none }))
}

test "a post that new settings leave without a time isn't sent back until it has settled" {
  var desk = Desk {}
  desk.bring(1, "a", at_noon)
  desk.settings = desk.settings.replace("UTC", "Asia/Tokyo")
  desk.put(1, :scheduled, none, "a")
  desk.settle()
  expect desk.post(1).standing is :scheduled(_) and desk.ledger.calendar.times().is_empty()

  desk.put(1, :scheduled, at_noon, "a")
  desk.settle()
  expect desk.stage(1) == :approved and desk.post(1).refusal == :no_time(:passed)
}

test "a post that loses its time while it's being copied to approved keeps its approval" {
  var desk = Desk {}
  desk.bring(1, "a", at_noon)
  desk.put(2, :approved, at_noon, "a")
  desk.settings = desk.settings.replace("UTC", "Asia/Tokyo")
  desk.settle()
  desk.delete(1)
  desk.outwait_copies()
  expect desk.stage(2) == :approved and desk.post(2).refusal is none
}

test "a time that a new time zone skips is lost at once, unless the post has gone out" {
  text = "Channel: mastodon\nExactly at: 2027-03-28 02:30\nTea"
  var desk = Desk {}
  desk.bring(1, "a", text)
  has_gone_out = each(false, true)
  if has_gone_out { desk.now += 24h * 30 }
  desk.settings = desk.settings.replace("UTC", "Europe/Berlin")
  desk.put(1, :scheduled, none, "a")
  desk.settle()
  expect desk.ledger.calendar.times().is_empty() != has_gone_out

  desk.put(1, :scheduled, text, "a")
  desk.settle()
  expect desk.stage(1) == if has_gone_out { :scheduled } else { :approved }
  expect (desk.post(1).refusal is some(:unmet(_))) != has_gone_out
}
