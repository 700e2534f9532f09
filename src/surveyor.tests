import system { FakeDisk }
import tasks

with Fs, Disk, FileInfo, FileControl = FakeDisk.new()

fn board_with_post() -> Board {
  posts = Board.open("posts")
  posts.set_up()
  io.make_folders("posts/draft/launch")
  io.save("posts/draft/launch/post.txt", "tea")
  posts
}

// Waits, looks, and describes what was found.
fn Surveyor.after(edit self, wait: Duration, posts: Board) -> Text {
  _ = tasks.sleep(wait)
  found = @look(posts, [], e => panic("{e}"))
  found.folders.map((_, seen) => "{seen.place}: {seen.contents?.text else "unsettled"}").join(", ")
}

test "a folder is read once it has been still for long enough" {
  posts = board_with_post()
  var surveyor = Surveyor.new(1s)
  expect surveyor.after(0s, posts) == "draft/launch: unsettled"
  expect surveyor.after(900ms, posts) == "draft/launch: unsettled"
  expect surveyor.after(100ms, posts) == "draft/launch: tea"

  io.save("posts/draft/launch/post.txt", "ale")
  expect surveyor.after(5s, posts) == "draft/launch: unsettled"
  expect surveyor.after(1s, posts) == "draft/launch: ale"

  io.rename("posts/draft/launch", "posts/review/launch")
  expect surveyor.after(5s, posts) == "review/launch: unsettled"
  expect surveyor.after(1s, posts) == "review/launch: ale"
}

test "a busy folder doesn't hold up the others, and hidden ones and files aren't posts" {
  posts = board_with_post()
  var surveyor = Surveyor.new(1s)
  for name in ["busy", ".hidden"] { io.make_folders("posts/review/{name}") }
  io.save("posts/review/ideas.txt", "")
  _ = surveyor.after(0s, posts)
  io.save("posts/review/busy/post.txt", "half")
  expect surveyor.after(1s, posts) == "draft/launch: tea, review/busy: unsettled"
}

test "one look isn't enough to lose a folder" {
  posts = board_with_post()
  var surveyor = Surveyor.new(1s)
  absent = FolderId { inode: 999, created: none }
  expect not surveyor.look(posts, [absent], _ => {}).has_lost(absent)
  _ = tasks.sleep(1s)
  expect surveyor.look(posts, [absent], _ => {}).has_lost(absent)
}
