import ./contents { File }
import ./samples { saying }

fn found(stage: Stage, post: Contents) -> List<Text> {
  problems(stage, post, channels.parse(channels.starter) catch e { panic("{e.why}") })
}

fn with_pictures(text: Str, count: Size) -> Contents {
  var post = saying(text)
  for index in 0..count {
    post.files.push(File { path: "{index}.png", kind: :picture })
  }

  post
}

test "a draft may hold anything" {
  expect found(:draft, Contents { files: [], text: none }).is_empty()
}

test "review needs text for a known channel" {
  stage = each(Stage.review, :approved, :scheduled)
  expect found(stage, saying("Channel: mastodon\nHello")).is_empty()
  expect found(stage, Contents { files: [], text: none })
    == ["It needs a post.txt, in UTF-8 and of at most 1 MB."]
  expect found(stage, saying(each("", "Hello", "Channel\nHello", "Note: hello")))
    == ["post.txt has to begin with a line such as \"Channel: mastodon\"."]
  expect found(stage, saying("Channel: mastodon\n \n"))
    == ["post.txt has no text after its first line."]
  expect found(stage, saying("Channel: fax\nHello"))
    == ["\"fax\" isn't a channel. The channels are: instagram, mastodon."]
}

test "review takes only text and pictures" {
  var post = saying("Channel: mastodon\nHello")
  post.files += [File { path: "a.psd", kind: :other }, File { path: "b.png", kind: :unreadable }]
  expect found(:review, post)
    == ["a.psd isn't a text file or a picture (PNG, JPEG, GIF or WebP).", "b.png can't be read."]
}

test "a file from Windows is understood" {
  expect caption(saying("\u{feff}CHANNEL: Mastodon \r\n\r\nOne\r\nTwo\r\n"))
    == Caption { channel: "mastodon", words: "One\nTwo" }
}

test "approval needs a finished text" {
  post = saying("Channel: mastodon\nWe open on [TBD].")
  expect found(:review, post).is_empty()
  expect found(:approved, post) == ["The text still says TBD."]
  expect found(:approved, saying("Channel: mastodon\nFOLLOW US ON MASTODON")).is_empty()
}

test "each placeholder is found, for scheduling too" {
  word = each("TODO", "TBD", "FIXME")
  expect found(each(Stage.approved, :scheduled), saying("Channel: mastodon\n{word}: the date"))
    == ["The text still says {word}."]
}

test "a channel's line alone is no text" {
  expect found(:review, saying("Channel: mastodon"))
    == ["post.txt has no text after its first line."]
}

test "a text file is no picture" {
  var post = saying("Channel: instagram\nHello")
  post.files.push(File { path: "alt.txt", kind: :text })
  expect found(:approved, post) == ["It has 0 pictures, and instagram needs 1."]
}

test "length is counted in the characters that a person sees" {
  text = "Channel: mastodon\n" + "👍🏽".repeat(500)
  expect found(:approved, saying(text)).is_empty()
  expect found(:approved, saying(text + "!"))
    == ["The text has 501 characters, and mastodon allows 500."]
}

test "approval needs the number of pictures that the channel takes" {
  text = "Channel: instagram\nHello"
  expect found(:approved, with_pictures(text, each(1, 10))).is_empty()
  expect found(:approved, saying(text)) == ["It has 0 pictures, and instagram needs 1."]
  expect found(:approved, with_pictures(text, 11))
    == ["It has 11 pictures, and instagram allows 10."]
}

test "the timing lines are no part of the text or its length" {
  heading = "Channel: mastodon\nNot before: 2027-03-03 13:00\nNot after: 2027-03-05\n"
  expect found(:approved, saying(heading + "a".repeat(500))).is_empty()
  expect found(:approved, saying(heading + "a".repeat(501)))
    == ["The text has 501 characters, and mastodon allows 500."]
  expect found(:review, saying(heading)) == ["post.txt has no text after its first 3 lines."]
}

test "a mistake in the timing lines keeps a post out of every stage but draft" {
  post = saying("Channel: mastodon\nNot before: 2027-02-30\nHello")
  expect found(:draft, post).is_empty()
  expect found(each(Stage.review, :approved, :scheduled), post)
    == [`"Not before" gives 2027-02-30, a date that doesn't exist.`]
}
