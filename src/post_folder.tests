import system { FakeDisk }

fn disk_with_post() -> FakeDisk {
  var disk = FakeDisk.new()
  disk.files["draft/launch/post.txt"] = copy "abc".bytes
  disk
}

with Fs, Disk, FileInfo, FileControl = disk_with_post()

fn draft() -> io.Folder { io.Folder.open_to_read("draft") }

fn look(name: Str = "launch") -> Glance { glance(draft(), name) else panic("it's there") }

fn held(name: Str = "launch") -> Contents {
  (read(draft(), name, look(name)) else panic("it hasn't changed")).contents
}

fn kinds(name: Str = "launch") -> Text {
  held(name).files.map(file => "{file.path}: {file.kind.name}").join(", ")
}

test "a folder's contents are its text and each file's digest" {
  digest = "ba7816bf8f01cfea414140de5dae2223b00361a396177a9cb410ff61f20015ad"
  expect held() == Contents { files: [File { path: "post.txt", kind: :text, digest }], text: "abc" }
}

test "every byte of a large file counts" {
  picture = concat(["GIF89a", List.filled(300_000, u8(0))])
  io.save("draft/launch/cup.gif", picture)
  before = held()
  io.open_to_write("draft/launch/cup.gif").write_at(each(6, 150_000, picture.size - 1), "!")
  expect held().changes_since(before) == ["cup.gif was changed."]
}

fn bytes_read() -> Int {
  Disk.read_at.calls.sum(call => if call.result is :ok(count) { count } else { 0 })
    + Disk.read_at_yielding.calls.sum(call => if call.result is :ok(count) { count } else { 0 })
}

test "a video isn't read through" {
  io.save("draft/launch/tour.mp4", List.filled(1_000_000, u8(0)))
  expect kinds() == "post.txt: text, tour.mp4: other" and 0 < bytes_read() < 100
}

type Depth = Int where 0 <= it <= 60

test "what can't be part of a post costs little, however large or deep it is" (depth: Depth) {
  (name, start) = each(("a.mp4", ""), ("a.gif", ""), ("a.gif", "GIF89a"), ("a.txt", ""))
  Fs.files["draft/launch/{"old/".repeat(depth)}{name}"] =
    concat([start, List.filled(10_000, u8(0))])

  files = held().files
  could_be_posted = depth == 0 and (start == "GIF89a" or name == "a.txt")
  expect files.all(file => file.kind is :text | :picture) == could_be_posted
  expect (bytes_read() > 10_000) == could_be_posted and files.size <= 20
}

test "the order in which files were made or are listed doesn't count" {
  for name in ["b.txt", "a.txt", "a/z.txt"] { Fs.files["draft/launch/{name}"] = [] }
  expect held().files.map(file => file.path) == ["a", "a.txt", "a/z.txt", "b.txt", "post.txt"]
}

test "a writer of any one file is noticed" {
  io.save("draft/launch/a.txt", "")
  expect read(draft(), "launch", look())?.has_writer == false

  _open = io.open_to_write("draft/launch/{each("a.txt", "post.txt")}")
  expect read(draft(), "launch", look())?.has_writer == true
}

test kind_of {
  "a.png", [0x89, 'P', 'N', 'G', '\r', '\n', 0x1a, '\n'] => :picture
  "a", [0xff, 0xd8, 0xff, 0xe0] => :picture
  "a.gif", "GIF89a"             => :picture
  "a.gif", "GIF87a"             => :picture
  "a.webp", "RIFF1234WEBP"      => :picture
  "a.wav", "RIFF1234WAVE"       => :other
  "a.png", ""                   => :other
  "ALT.TXT", ""                 => :text
}

test "clutter is no part of a post, but any other hidden file is" {
  before = held()
  for name in [".DS_Store", "Thumbs.db", ".post.txt.swp"] { io.save("draft/launch/{name}", "x") }
  expect held() == before

  io.save("draft/launch/.extra", "x")
  expect kinds() == ".extra: other, post.txt: text"
}

// Whatever passes for clutter can be added to a scheduled post, so each name has its near misses.
test is_clutter {
  ".DS_Store"        => true
  ".directory"       => true
  "Thumbs.db"        => true
  "desktop.ini"      => true
  ".post.txt.swp"    => true
  ".~lock.post.txt#" => true
  "DS_Store"         => false
  ".DS_Store.png"    => false
  "my desktop.ini"   => false
  "other.db"         => false
  "post.txt.swp"     => false
  ".swp.png"         => false
  ".wasp"            => false
  ".~lock.post.txt"  => false
  "~lock.post.txt#"  => false
  ".post.txt#"       => false
  "post.txt~"        => false
}

test "a folder or a link is never clutter, whatever its name" {
  io.make_folders("draft/launch/.directory")
  file_details.make_symlink("post.txt", "draft/launch/Thumbs.db")
  expect kinds() == ".directory: other, Thumbs.db: other, post.txt: text"
}

test "links and subfolders are seen, and links aren't followed" {
  io.make_folders("draft/launch/old")
  io.save("draft/launch/old/a.gif", "GIF89a")
  file_details.make_symlink("old/a.gif", "draft/launch/b.gif")
  expect kinds() == "b.gif: other, old: other, old/a.gif: other, post.txt: text"

  file_details.make_symlink("launch", "draft/shortcut")
  expect kinds("shortcut") == "shortcut: other" and look("shortcut").id != look().id
}

test "what can't be read is marked" {
  file_details.chmod("draft/launch/post.txt", 0)
  expect kinds() == "post.txt: unreadable" and held().text is none

  file_details.chmod("draft/launch", 0)
  expect kinds() == "launch: unreadable"
}

fn disk_calls() -> Int {
  Fs.list_with_stat.calls.size
    + Fs.stat_path.calls.size
    + FileInfo.stat.calls.size
    + Disk.open.calls.size
}

test "files that can't be read take no more calls to the disk than if they could" (
  are_locked: List<Bool>,
) {
  for number in 0..are_locked.size { Fs.files["draft/launch/{number}.txt"] = [] }
  start = disk_calls()
  _ = held()
  if_readable = disk_calls() - start

  for number, is_locked in are_locked {
    if is_locked { file_details.chmod("draft/launch/{number}.txt", 0) }
  }

  restart = disk_calls()
  files = held().files
  expect disk_calls() - restart <= if_readable
  expect files.count(file => file.kind is :unreadable) == are_locked.count(is_locked => is_locked)
}

test "a folder with odd permissions is unreadable, and doesn't fail the whole survey" {
  io.make_folders("draft/launch/old")
  io.save("draft/launch/old/a.txt", "")
  folder: Path = if each(false, true) { "draft/launch" } else { "draft/launch/old" }
  file_details.chmod(folder, each(0, 0o400, 0o100))
  expect kinds().contains("unreadable")
}

test "a folder that's deleted during the glance doesn't fail the whole survey" {
  Fs.list_with_stat.answer_next(:failed(:missing))
  expect look().stamps == [Stamp { path: "launch", kind: :unknown }]
}

test "post.txt has to be UTF-8, and of a sensible size" {
  io.save("draft/launch/post.txt", [0xff])
  expect held().text is none

  io.save("draft/launch/post.txt", "a".repeat(1_000_000))
  expect held().text?.size == 1_000_000

  io.save("draft/launch/post.txt", "a".repeat(max_text_bytes + 1))
  expect held().text is none
}

test "a folder that changes after the glance isn't read" {
  seen = look()
  if each(false, true) { io.remove_tree("draft/launch") } else { io.save("draft/launch/b.txt", "") }
  expect read(draft(), "launch", seen) is none
}

test "a folder keeps its identity when it's renamed, and a file has none" {
  before = look()
  io.rename("draft/launch", "draft/relaunch")
  io.save("draft/ideas.txt", "")
  expect look("relaunch") == before
  expect glance(draft(), each("launch", "ideas.txt")) is none
}

test "a folder that was made later is another one, even with the same inode" {
  FileInfo.id_of.answer_next(:ok(unix.FileIdentity { mount: 1, created: 1 }))
  original = look().id
  FileInfo.id_of.answer_next(:ok(unix.FileIdentity { mount: 1, created: 2 }))
  expect look().id != original
}
