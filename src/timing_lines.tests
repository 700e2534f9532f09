import tzdata

fn utc(text: Str) -> Moment { time.parse("{text}:00Z") else panic("not a time") }

// Reads what follows a Channel line.
fn window(text: Str, zone_name: Str = "Europe/Berlin") -> Window {
  (lines, words) = split(text)
  read(lines, words, tzdata.load(zone_name) else panic("not a time zone"))
}

fn complaint(text: Str) -> Text {
  _ = window(text) catch e { return e.why }
  "accepted"
}

test "the lines may come in any order and any case, and are in the board's time zone" {
  text = each(
    "Not before: 2027-03-03 13:00\nNot after: 2027-07-05 09:30\nTea",
    "NOT AFTER:2027-07-05  09:30 \r\n not before : 2027-03-03 13:00\r\nTea",
  )

  expect window(text) == :between(utc("2027-03-03T12:00"), utc("2027-07-05T07:30"))
  expect split(text).1 == "Tea"
  expect window("exactly At: 2027-03-06 10:30") == :exactly(utc("2027-03-06T09:30"))
}

test "a date alone covers that whole day, however long it is" {
  (zone_name, day, first, next) = each(
    ("Europe/Berlin", "2027-03-05", "2027-03-04T23:00", "2027-03-05T23:00"),
    ("Europe/Berlin", "2027-03-28", "2027-03-27T23:00", "2027-03-28T22:00"),
    ("Europe/Berlin", "2027-10-31", "2027-10-30T22:00", "2027-10-31T23:00"),
    ("Asia/Beirut", "2027-03-28", "2027-03-27T22:00", "2027-03-28T21:00"),  // No midnight.
  )

  expect window("Not before: {day}\nNot after: {day}", zone_name)
    == :between(utc(first), utc(next) - 1us)
}

test "the first and the last date can be given" {
  expect window("Not before: 0000-01-01\nNot after: 9999-12-31", "UTC")
    == :between(utc("0000-01-01T00:00"), utc("9999-12-31T23:59") + 1m - 1us)
}

test "a time that the clocks repeat means the first" {
  first = utc("2027-10-31T00:30")
  expect window("Exactly at: 2027-10-31 02:30") == :exactly(first)
  expect window("Not before: 2027-10-31 02:30\nNot after: 2027-10-31 02:30")
    == :between(first, first)
}

test "a line has to hold a date or a date and a time, and nothing else" {
  value = each("", "tomorrow", "2027-3-5", "13:00", "2027-03-05 9:00", "2027-03-05 13:00 UTC")
  expect complaint("Not before: {value}")
    == `"Not before" has to be followed by a date, or a date and a time, such as 2027-03-05 13:00.`
}

test "each other mistake is named" {
  expect complaint("Not before: 2027-02-30")
    == `"Not before" gives 2027-02-30, a date that doesn't exist.`
  expect complaint("Not after: 2027-03-05 24:00")
    == `"Not after" gives 24:00, a time that doesn't exist.`
  expect complaint("Exactly at: 2027-03-06")
    == `"Exactly at" needs a time of day, as in 2027-03-06 13:00.`
  expect complaint("Not after: 2027-03-05\nnot after: 2027-03-05")
    == `"Not after" is there more than once.`
  expect complaint("Not before: 2027-03-05\nNot after: 2027-03-04")
    == `"Not before" is later than "Not after".`
}

test "no line may give a time that the clocks skip" {
  title = each(Label.all).title
  expect complaint("{title}: 2027-03-28 02:30")
    == "\"{title}\" gives 2027-03-28 02:30, a time that the clocks skip."
}

test "an exact time excludes the bounds" {
  expect complaint("Exactly at: 2027-03-06 10:30\n{each("Not before", "Not after")}: 2027-03-06")
    == `"Exactly at" can't be used with "Not before" or "Not after".`
}

test "a line further down is a mistake if it has a date, and is otherwise text" {
  above = each("\n", " \r\n", "Tea\n", "\nTea\n  ")
  title = each(Label.all).title
  for value in ["2027-03-05", "2027-02-30 13:00", "2027-03-05, please"] {
    expect complaint("{above}{title.upper_ascii()}: {value}")
      == "\"{title}\" has to be directly under the Channel line, or it would be missed."
  }

  expect window("{above}{title}: {each("coffee", "2027", "")}") == any_time
  expect window("{above}Remember, {title}: 2027-03-05") == any_time
}

test "a label and a date with no colon are a mistake, wherever the line is" {
  above = each("", "Not after: 2027-03-09\n", "\n", "Tea\r\n\u{a0} ")
  title = each(Label.all).title
  advice = "has to be directly under the Channel line, or it would be missed."
  for rest in [" 2027-03-05", " 2027-03-05 13:00", "\t\u{a0}2027-02-30, please", "2027-03-05\r"] {
    expect complaint("{above}{title.upper_ascii()}{rest}\nTea")
      == "\"{title}\" needs a colon, and {advice}"
  }
}

test "a label with no colon is text unless such a date comes next" {
  above = each("", "Tea\n")
  title = each(Label.all).title
  for rest in [
    "", " 5 March", " 5 March 13:00", " 2027-3-5", "hand 2027-03-05", "\n2027-03-05", "茶",
  ] {
    expect window("{above}{title}{rest}") == any_time
  }

  expect window("{above}{each("Remember,", "茶茶茶茶")} {title} 2027-03-05") == any_time
}

table Break           | text: Str {
  lf                  | "\n"
  cr_lf               | "\r\n"
  cr                  | "\r"
  vertical_tab        | "\u{b}"
  form_feed           | "\u{c}"
  next_line           | "\u{85}"
  line_separator      | "\u{2028}"
  paragraph_separator | "\u{2029}"
}

table Sample    | text: Str                      | is_stray: Bool {
  blank         | ""                             | false
  words         | "茶 and cake…"                 | false
  label_alone   | "Not after:"                   | false
  date_alone    | "2027-03-05"                   | false
  near_miss     | "Not before 5 March"           | false
  embargo       | "Not before: 2027-03-05"       | true
  without_colon | " exactly at 2027-03-05 09:00" | true
}

test "a text is refused exactly if one of its lines is a timing line, however they're broken" (
  lines: List<(Break, Sample)>,
) {
  found = complaint("Tea" + lines.map(((ending, line)) => "{ending.text}{line.text}").join(""))
  expect (found != "accepted") == lines.any(((_, line)) => line.is_stray)
  expect found == complaint("Tea" + lines.map(((_, line)) => "\n{line.text}").join(""))
}

test "no other character begins a line" (between: Char) {
  expect (complaint("Tea{between}Not before: 2027-03-05") != "accepted")
    == Break.all.any(ending => ending.text == "{between}")
}
