// What each stage requires of a post. A stage also requires all that the earlier ones do.
import unicode
import zone
import ./channels { Channel, Channels }
import ./contents { Contents }
import ./timing_lines { Line, Window }
import ./workflow { Stage }

// post.txt is a line such as "Channel: mastodon", any timing lines, and then the words to publish.
pub data Caption { channel: Text, timing: List<Line> = [], words: Text }

const placeholders: List<Text> = ["TODO", "TBD", "FIXME"]

pub fn caption(contents: Contents) -> Caption? {
  text = try contents.text
  (first_line, rest) = text.trim_prefix("\u{feff}").cut('\n')
  (label, name) = first_line.cut(':')
  if not label.trim().equals_no_case_ascii("channel") { return none }
  (timing, body) = timing_lines.split(rest else "")
  words = unicode.trim(body).replace("\r\n", "\n")
  Caption { channel: channels.normal_name(try name), timing, words }
}

// Returns none if there's a mistake in the timing lines.
pub fn Caption.window(self, time_zone: zone.Zone) -> Window? {
  timing_lines.read(@timing, @words, time_zone) catch _ { none }
}

// Returns a sentence for each requirement of `stage` that the post doesn't meet.
pub fn problems(stage: Stage, post: Contents, known: Channels) -> List<Text> {
  // None is found exactly if the post is ready for that stage, by the table in README.md.
  claim result.is_empty() == is_ready(stage, post, known)

  if stage is :draft { return [] }

  var found = post.files.filter_map(file_problem)
  if post.text is none {
    return found + ["It needs a post.txt, in UTF-8 and of at most 1 MB."]
  }

  written = caption(post)
    else return found + ["post.txt has to begin with a line such as \"Channel: mastodon\"."]

  if written.words.is_empty() {
    heading = if written.timing.is_empty() { "line" } else { "{written.timing.size + 1} lines" }
    found.push("post.txt has no text after its first {heading}.")
  }

  _ = timing_lines.read(written.timing, written.words, known.time_zone) catch e {
    found.push(e.why)
  }

  channel = known.by_name.get(written.channel) else {
    names = known.by_name.keys().join(", ")
    return found + ["\"{written.channel}\" isn't a channel. The channels are: {names}."]
  }

  if stage is :review { return found }
  found + publishing_problems(written, post.files.count(file => file.kind is :picture), channel)
}

spec fn is_ready(stage: Stage, post: Contents, known: Channels) -> Bool {
  if stage is :draft { return true }

  written = caption(post) else return false
  channel = known.by_name.get(written.channel) else return false
  not written.words.is_empty()
    and written.window(known.time_zone) is not none
    and (every file in post.files { file.kind is :text | :picture })
    and (stage is :review
      or can_be_published(written.words, post.files.count(file => file.kind is :picture), channel))
}

spec fn can_be_published(words: Str, pictures: Int, channel: Channel) -> Bool {
  not (has_word(words, "TODO") or has_word(words, "TBD") or has_word(words, "FIXME"))
    and (if channel.max_characters is some(most) { unicode.grapheme_count(words) <= most })
    and channel.min_pictures <= pictures <= (channel.max_pictures else pictures)
}

fn file_problem(file: contents.File) -> Text? {
  match file.kind {
    :text | :picture => none
    :other => "{file.path} isn't a text file or a picture (PNG, JPEG, GIF or WebP)."
    :unreadable => "{file.path} can't be read."
  }
}

fn publishing_problems(written: Caption, pictures: Int, channel: Channel) -> List<Text> {
  claim result.is_empty() == can_be_published(written.words, pictures, channel)

  var found = List<Text>()
  for placeholder in placeholders {
    if has_word(written.words, placeholder) { found.push("The text still says {placeholder}.") }
  }

  characters = unicode.grapheme_count(written.words)
  if channel.max_characters is some(most) and characters > most {
    found.push("The text has {characters} characters, and {written.channel} allows {most}.")
  }

  counted = pictures.with_noun("picture", "pictures")
  if pictures < channel.min_pictures {
    found.push("It has {counted}, and {written.channel} needs {channel.min_pictures}.")
  }

  if channel.max_pictures is some(most) and pictures > most {
    found.push("It has {counted}, and {written.channel} allows {most}.")
  }

  found
}

// Only a whole word counts, so that MASTODON doesn't say TODO.
fn has_word(text: Str, word: Str) -> Bool {
  text.bytes.split_where(byte => not byte.is_letter()).any(each_word => each_word == word.bytes)
}
