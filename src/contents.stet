// What a post's folder holds. Two folders hold the same post exactly if their Contents are equal.

// `other` is any other file, a link, a subfolder or a file in one.
pub type Kind = text | picture | other | unreadable

// `path` is relative to the post's folder. `digest` is the SHA-256 of a text's or a picture's
// bytes, in hex.
pub data File { path: Text, kind: Kind, digest: Text = "" }

// `files` is sorted by path. `text` is what post.txt says, if it's there and can be read as text.
pub data Contents { files: List<File>, text: Text? }

// Describes each file that was changed, added or removed since `earlier`.
pub fn Contents.changes_since(self, earlier: Contents) -> List<Text> {
  before = Map.of(earlier.files, file => (file.path, file))
  paths_now = Set.of(@files.map(file => file.path))
  var changes = List<Text>()
  for file in @files {
    match before.get(file.path) {
      none => changes.push("{file.path} was added.")
      some(was) => if was != file { changes.push("{file.path} was changed.") }
    }
  }

  for file in earlier.files {
    if not paths_now.has(file.path) { changes.push("{file.path} was removed.") }
  }

  changes
}

pub fn Contents.has_nothing_but(self, files: [File]) -> Bool {
  claim result == every file in @files { files.has(file) }

  allowed = Set.of(files)
  @files.all(file => allowed.has(file))
}

test "each difference is named" {
  text = File { path: "post.txt", kind: :text, digest: "1" }
  logo = File { path: "logo.png", kind: :picture, digest: "2" }
  earlier = Contents { files: [logo, text], text: none }
  later = Contents {
    files: [File { ..logo, path: "new.png" }, File { ..text, digest: "3" }],
    text: none,
  }

  expect earlier.changes_since(earlier).is_empty()
  expect later.changes_since(earlier)
    == ["new.png was added.", "post.txt was changed.", "logo.png was removed."]
}
