// The lines under a post's Channel line that say when it may go out.
import time
import unicode
import zone

pub table Label | title: Str {
  not_before    | "Not before"
  not_after     | "Not after"
  exactly_at    | "Exactly at"
}

pub data Line { label: Label, value: Text }

// The times that a post's lines allow. Both bounds are inclusive.
pub type Window = exactly(Moment) | between(earliest: Moment?, latest: Moment?) | nothing

pub const any_time: Window = :between(none, none)

// What claims go by, in place of `allows`.
pub spec fn Window.rules_out(self, at: Moment) -> Bool {
  self is :nothing
    or (self is :exactly(exact) and at != exact)
    or (self is :between(some(earliest), _) and at < earliest)
    or (self is :between(_, some(latest)) and at > latest)
}

pub fn Window.allows(self, at: Moment) -> Bool {
  claim result != @rules_out(at)

  match self {
    :exactly(exact) => at == exact
    :between(earliest, latest) => (earliest else at) <= at <= (latest else at)
    :nothing => false
  }
}

pub fn Window.deadline(self) -> Moment? {
  match self {
    :exactly(at) => at
    :between(_, latest) => latest
    :nothing => none
  }
}

pub data Mistake { why: Text }

// Returns the timing lines that `text` begins with, and what follows them.
pub fn split(text: Str) -> (List<Line>, Str) {
  var lines = List<Line>(), rest = text
  loop {
    (first, others) = rest.cut('\n')
    lines.push(parse_line(first) else return (lines, rest))
    rest = others else ""
  }
}

// `words` is the post's text, in which a timing line would be missed.
pub fn read(lines: [Line], words: Str, time_zone: zone.Zone) -> Window {
  refuse_stray_lines(words)

  var earliest: Moment? = none, latest: Moment? = none, exact: Moment? = none
  for line in lines {
    if lines.count(other => other.label == line.label) > 1 {
      fail line.mistake("is there more than once")
    }

    at = line.moment(time_zone)
    match line.label {
      :not_before => earliest = at
      :not_after => latest = at
      :exactly_at => exact = at
    }
  }

  if exact is some(at) {
    if lines.size == 1 { return :exactly(at) }
    fail Mistake { why: `"Exactly at" can't be used with "Not before" or "Not after".` }
  }

  if earliest is some(first) and latest is some(last) and first > last {
    fail Mistake { why: `"Not before" is later than "Not after".` }
  }

  :between(earliest, latest)
}

fn parse_line(text: Str) -> Line? {
  (start, some(value)) = text.cut(':') else return none
  title = unicode.trim(start)
  label = try Label.all.first_where(label => title.equals_no_case_ascii(label.title))
  Line { label, value: unicode.trim(value) }
}

// Pasted text can have any of Unicode's line breaks, and these are the ones besides LF.
const other_line_breaks: List<Text> = ["\r", "\u{b}", "\u{c}", "\u{85}", "\u{2028}", "\u{2029}"]

// A text can only be split at an ASCII character, so each line break becomes LF first. Looking
// before replacing saves a copy of the text.
fn refuse_stray_lines(words: Str) {
  var plain: Text = words
  for line_break in other_line_breaks {
    if plain.contains(line_break) { plain = plain.replace(line_break, "\n") }
  }

  for text in plain.split('\n') { refuse_stray_line(unicode.trim(text)) }
}

// Fails if a line of the post's text begins with a label and a date, with or without a colon.
fn refuse_stray_line(text: Str) {
  label = Label.all.first_where(label => {
    text.bytes.first_items(label.title.size).equals_no_case_ascii(label.title)
  }) else return

  rest = unicode.trim(text[label.title.size..])
  line = Line { label, value: unicode.trim(rest.trim_prefix(":")) }
  if not begins_with_date(line.value) { return }

  advice = "has to be directly under the Channel line, or it would be missed"
  fail line.mistake(if rest.starts_with(":") { advice } else { "needs a colon, and {advice}" })
}

// A day that doesn't exist counts, since it was still meant as an embargo.
fn begins_with_date(value: Str) -> Bool { has_form(value.bytes.first_items(10), "0000-00-00") }

// Each 0 in `form` stands for any digit.
fn has_form(text: [u8], form: Str) -> Bool {
  text.map(byte => if byte.is_digit() { u8('0') } else { byte }) == form.bytes
}

fn Line.moment(self, time_zone: zone.Zone) -> Moment {
  (day, rest) = @value.cut(' ')
  clock = rest?.trim()
  if not has_form(day, "0000-00-00") or (clock is some(given) and not has_form(given, "00:00")) {
    fail @mistake("has to be followed by a date, or a date and a time, such as 2027-03-05 13:00")
  }

  date = time.Date.parse(day) else fail @mistake("gives {day}, a date that doesn't exist")
  given = clock else return match @label {
    :not_before => time_zone.start_of_day(date)
    :not_after => end_of_day(date, time_zone)
    :exactly_at => fail @mistake("needs a time of day, as in {day} 13:00")
  }

  time_of_day =
    time.TimeOfDay.parse(given) else fail @mistake("gives {given}, a time that doesn't exist")

  match time_zone.to_moment(zone.LocalTime { date, time: time_of_day }) {
    :unique(at) | :ambiguous(at, _) => at
    :skipped(_, _) => fail @mistake("gives {day} {given}, a time that the clocks skip")
  }
}

// The last day of the year 9999 has no next one.
fn end_of_day(date: time.Date, time_zone: zone.Zone) -> Moment {
  next = date.plus_days(1) else return time_zone.start_of_day(date) + 24h - 1us
  time_zone.start_of_day(next) - 1us
}

fn Line.mistake(self, what: Str) -> Mistake { Mistake { why: "\"{@label.title}\" {what}." } }
