import codec
import file_details
import sha256
import system { FakeDisk }
import tasks

with Fs, Disk, FileInfo, FileControl = FakeDisk.new()

fn board_with_post() -> Board {
  board = Board.open("posts")
  board.set_up()
  io.make_folders("posts/draft/launch")
  io.save("posts/draft/launch/post.txt", "tea")
  board
}

// Waits, looks, and describes what was found.
fn Surveyor.after(edit self, wait: Duration, board: Board) -> Text {
  _ = tasks.sleep(wait)
  found = @look(board, [], e => panic("{e}"))
  found.folders.map((_, seen) => "{seen.place}: {seen.contents?.text else "unsettled"}").join(", ")
}

test "a folder is read once it has been still for long enough" {
  board = board_with_post()
  var surveyor = Surveyor.new(1s)
  expect surveyor.after(0s, board) == "draft/launch: unsettled"
  expect surveyor.after(900ms, board) == "draft/launch: unsettled"
  expect surveyor.after(100ms, board) == "draft/launch: tea"

  io.save("posts/draft/launch/post.txt", "ale")
  expect surveyor.after(5s, board) == "draft/launch: unsettled"
  expect surveyor.after(1s, board) == "draft/launch: ale"

  io.rename("posts/draft/launch", "posts/review/launch")
  expect surveyor.after(5s, board) == "review/launch: unsettled"
  expect surveyor.after(1s, board) == "review/launch: ale"
}

test "an edit in place is noticed even if it keeps the file's size and time" {
  board = board_with_post()
  var surveyor = Surveyor.new(1s)
  _ = surveyor.after(0s, board)
  expect surveyor.after(1s, board) == "draft/launch: tea"

  path: Path = "posts/draft/launch/post.txt"
  before = file_details.metadata(path, follow: false) else panic("it's there")
  io.open_to_write(path).write_at(0, "ale")
  file_details.set_times(path, before.modified, before.accessed)
  expect surveyor.after(1s, board) == "draft/launch: unsettled"
  expect surveyor.after(1s, board) == "draft/launch: ale"
}

test "a file that's open for writing is read at each look, and an old reading isn't used" {
  board = board_with_post()
  var surveyor = Surveyor.new(1s)
  _open = io.open_to_write("posts/draft/launch/post.txt")
  _ = surveyor.after(0s, board)
  expect surveyor.after(1s, board) == "draft/launch: tea"

  // This leaves the stamp as it was, as a write through a mapping can.
  Fs.files["posts/draft/launch/post.txt"] = copy "ale".bytes
  expect surveyor.after(1s, board) == "draft/launch: ale"

  FileInfo.has_writer_in.answer_next(:failed(:busy))
  expect surveyor.look(board, [], _ => {}).folders.all((_, seen) => seen.contents is none)
}

// A file that some program has mapped. Linux stamps it for the first write to a page, and not again
// until that page has been written out.
type Mapping { path: Text, file: io.File, syncs_before_write: Int? = none }

fn syncs() -> Int {
  Disk.sync.calls.size + Disk.sync_yielding.calls.size + FileControl.sync_filesystem.calls.size
}

fn Mapping.write(edit self, bytes: [u8]) {
  if @syncs_before_write == syncs() {
    Fs.files[@path] = copy bytes
  } else {
    @file.write_at(0, bytes)
  }

  @syncs_before_write = syncs()
}

type Event = write | look | let_settle

test "whoever owns a file, and however it's written, a settled folder is seen as it is" {
  (name, others) = each(("post.txt", 0), ("cup.gif", 40))
  owner = each(1000, 1001)
  events = List.filled_by(4, _ => each(Event.all))
  board = board_with_post()
  path = "posts/draft/launch/{name}"
  top = io.Folder.open_to_edit(".")
  top.save(path, "GIF89a0")
  var mapping = Mapping { path, file: io.open_to_write("posts/draft/launch/{name}") }
  for number in 0..others { top.save("posts/draft/launch/{number}.txt", "") }
  for file in top.list_names("posts/draft/launch") {
    file_details.chown("posts/draft/launch/{file}", owner, none)
  }

  Fs.user = 1000
  var surveyor = Surveyor.new(1s)
  for number, event in events + [:let_settle] {
    match event {
      :write => mapping.write("GIF89a{number + 1}")
      :look => _ = surveyor.after(0s, board)
      :let_settle => for wait in [0s, 1s] { _ = surveyor.after(wait, board) }
    }
  }

  seen = surveyor.look(board, [], e => panic("{e}")).folders.values()[0].contents
  digest = codec.hex(sha256.sha256(top.read(path)))
  expect seen is some(contents)
    and contents.files.first_where(file => file.path == name)?.digest == digest
}

test "another user's text is synced and read once, and a video or one's own text is never synced" {
  board = board_with_post()
  owner = each(1000, 1001)
  io.save("posts/draft/launch/tour.mp4", "film")
  file_details.chown("posts/draft/launch/tour.mp4", 1001, none)
  file_details.chown("posts/draft/launch/post.txt", owner, none)
  Fs.user = 1000

  var surveyor = Surveyor.new(1s)
  before = syncs()
  for wait in [0s, 1s] { _ = surveyor.after(wait, board) }
  reads = Disk.read_at.calls.size + Disk.read_at_yielding.calls.size
  expect surveyor.after(30s, board) == "draft/launch: tea"
  expect Disk.read_at.calls.size + Disk.read_at_yielding.calls.size == reads
  expect syncs() - before == if owner == 1000 { 0 } else { 1 }
}

test "a busy folder doesn't hold up the others, and hidden ones and files aren't posts" {
  board = board_with_post()
  var surveyor = Surveyor.new(1s)
  for name in ["busy", ".hidden"] { io.make_folders("posts/review/{name}") }
  io.save("posts/review/ideas.txt", "")
  _ = surveyor.after(0s, board)
  io.save("posts/review/busy/post.txt", "half")
  expect surveyor.after(1s, board) == "draft/launch: tea, review/busy: unsettled"
}

test "one look isn't enough for a folder to be gone for good" {
  board = board_with_post()
  var surveyor = Surveyor.new(1s)
  absent = FolderId { inode: 999, created: none }
  expect not surveyor.look(board, [absent], _ => {}).is_gone_for_good(absent)
  _ = tasks.sleep(1s)
  expect surveyor.look(board, [absent], _ => {}).is_gone_for_good(absent)
}

test "a folder that has been seen again gets the whole wait the next time that it's missed" {
  board = board_with_post()
  var surveyor = Surveyor.new(1s)
  expected = surveyor.look(board, [], _ => {}).folders.keys()
  for _ in 0..2 {
    io.rename("posts/draft/launch", "posts/launch")
    expect not surveyor.look(board, expected, _ => {}).is_gone_for_good(expected[0])
    io.rename("posts/launch", "posts/draft/launch")
    _ = surveyor.look(board, expected, _ => {})
    _ = tasks.sleep(5s)
  }
}

test "on a board that nobody touches everything settles, however many names it has" (
  stages: List<Stage>,
) {
  board = board_with_post()
  file_details.make_symlink("elsewhere", "shortcut")
  for number, stage in stages.first_items(6) {
    file_details.make_hard_link("shortcut", "posts/{stage.name}/{number}")
  }

  var surveyor = Surveyor.new(1s)
  _ = surveyor.look(board, [], _ => {})
  _ = tasks.sleep(1s)
  found = surveyor.look(board, [], _ => {})
  expect found.folders.all((_, seen) => seen.contents is not none)

  // The name that's furthest on stands for them all, since it's the one to be moved back.
  for stage in stages.first_items(6) {
    expect found.folders.any((_, seen) => seen.place.stage.step >= stage.step)
  }
}
