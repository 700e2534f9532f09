// These use the Desk in ledger.tests.

test "a lost time is forgotten if the post gets another, or someone takes it out" {
  var desk = Desk {}
  desk.bring(1, "a", at_noon)
  desk.settings = channels.starter.replace("UTC", "Asia/Tokyo")
  desk.put(1, :scheduled, none, "a")
  desk.settle()
  expect desk.ledger.lost_times.values() == [desk.now + 3h]

  match each(1..=3) {
    1 => desk.settings = channels.starter
    2 => desk.put(1, :approved, at_noon, "a")
    else => desk.delete(1)
  }

  desk.settle()
  expect desk.ledger.lost_times.is_empty()
}

test "a post that's moved out of scheduled or edited loses no time to settings that come with it" {
  var desk = Desk {}
  desk.bring(1, "a", at_noon)
  desk.settings = desk.settings.replace("UTC", each("UTC", "Asia/Tokyo"))
  match each(1..=3) {
    1 => desk.put(1, :approved, at_noon, "a")
    2 => {
      desk.put(2, :approved, at_noon, "a")
      desk.delete(1)
    }
    else => desk.put(1, :scheduled, coffee, "a")
  }

  desk.settle()
  expect desk.ledger.calendar.times().is_empty() and desk.ledger.lost_times.is_empty()
}
