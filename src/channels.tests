// Returns why the starter is refused once `from` has been replaced with `to`.
fn complaint(from: Str, to: Str) -> Text {
  _ = parse(starter.replace(from, to)) catch e { return e.why }
  "accepted"
}

test "the starter is valid" {
  channels = parse(starter)
  expect channels.by_name.keys() == ["instagram", "mastodon"]
  expect channels.by_name["mastodon"].spacing() == 3h
}

test "a mistake is refused, and named" {
  expect complaint("UTC", "Mars/Olympus") == "there's no time zone called Mars/Olympus"
  expect complaint("mastodon", "Mastodon") == "\"Mastodon\" has to be a name in lower case"
  expect complaint("max_characters", "max_letters").contains("Did you mean max_characters?")
  expect complaint("480", each("0", "-5", "527041")).contains("spacing_minutes")
  expect complaint("19:00", "25:00").contains("times")
  expect complaint(`"sun"`, `"someday"`).contains("days")
  expect complaint(`"11:00", "15:00", "19:00"`, "").contains("needs at least one time")
  expect complaint(`"min_pictures": 1`, `"min_pictures": 11`).contains("above max_pictures")
}

test "the notice is a whole number of minutes from 0 to 10080, and 0 if it's left out" {
  minutes = each(0, 1, 10080)
  known = parse(starter.replace("480", "480, \"notice_minutes\": {minutes}"))
  expect known.by_name["instagram"].notice_minutes == minutes
  expect known.by_name["mastodon"].notice_minutes == 0
}

test "any other notice is a mistake" {
  value = each("-1", "10081", "1.5", `"soon"`, `"60"`, "true", "null", "[]")
  expect complaint("480", "480, \"notice_minutes\": {value}").contains("notice_minutes")
}
