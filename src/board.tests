import file_details
import system { FakeDisk }

with Fs, Disk, FileInfo, FileControl = FakeDisk.new()

const launch = Place { stage: :approved, name: "launch" }

fn new_board() -> Board {
  board = Board.open("posts")
  board.set_up()
  board
}

// Makes approved/launch, and the move that would take it back to review.
fn Board.judged_post(self) -> Return {
  @top.make_folders("approved/launch")
  Return { folder: @folder_at(launch) else panic("it's there"), from: launch, to: :review }
}

test "a folder is moved back under the first free name, and replaces not even an empty one" {
  board = new_board()
  move = board.judged_post()
  board.top.make_folders("review/launch")
  board.top.save("review/launch (2)", "a file")

  to = Place { stage: :review, name: "launch (3)" }
  expect board.move_back(move) == to and board.folder_at(to) == move.folder
  expect board.top.list_names("review") == ["launch", "launch (2)", "launch (3)"]
}

test "nothing is moved if the judged folder has gone, or another has taken its place" {
  board = new_board()
  move = board.judged_post()
  board.top.rename_new("approved/launch", "draft/launch")
  if each(false, true) { board.top.make_folders("approved/launch") }

  expect board.move_back(move) is none
  expect board.top.list_names("review").is_empty()
}

test "no time is spent on a folder's files between knowing it and moving it" {
  board = new_board()
  move = board.judged_post()
  listings = Fs.list_with_stat.calls.size
  expect board.move_back(move) is not none and Fs.list_with_stat.calls.size == listings
}

test "nobody else may open the ledger's folder, where an approval could be forged" {
  expect file_details.metadata_in(new_board().top, own_folder)?.mode == 0o700
}
