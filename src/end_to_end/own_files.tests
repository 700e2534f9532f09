// The notes beside the posts, and what else the watcher writes or leaves alone.
import file_details
import io
import /src/main
import ./team {
  bring, coffee, delete, drag, every_day, layout, layout_after_copy_wait, layout_soon, note,
  price_10, tea, timetable, utc_morning, wait, watching, watching_with, write,
}

with main

test "a note says why a post came back, and goes when the post moves on" {
  watching(() => {
    bring("a", "draft")
    drag("draft/a", "scheduled/a")
    wait()
    expect note("draft/a")
      == "\"a\" was sent back to draft.\n\nIt skipped a step. It has to go to review first.\n"

    drag("draft/a", "review/a")
    wait()
    expect note(each("draft/a", "review/a", "scheduled/a")) == "no note"
  })
}

test "a post that can't be moved back has a note that doesn't say it was" {
  watching(() => {
    bring("a", "scheduled")
    file_details.chmod("posts/review", 0o500)
    write("scheduled/a", coffee)
    expect layout_soon() == "scheduled/a" and timetable() == ""
    expect note("scheduled/a").starts_with("\"a\" has to go back to review.\n")

    file_details.chmod("posts/review", 0o700)
    expect layout_soon() == "review/a"
    expect note("review/a").starts_with("\"a\" was sent back to review.\n")
  })
}

test "a note lists each unmet requirement" {
  watching(() => {
    bring("a", "review")
    write("review/a", "Channel: instagram\nTODO")
    wait()
    drag("review/a", "approved/a")
    wait()
    expect note("review/a") == """
      "a" was sent back to review.

      It isn't ready for the next step:
      - The text still says TODO.
      - It has 0 pictures, and instagram needs 1.

      """
  })
}

test "a note gives a scheduled post's time, and then what was changed" {
  watching(() => {
    bring("a", "scheduled")
    expect note("scheduled/a") == "\"a\" is scheduled for Monday 1 March 2027, 11:00 UTC.\n"

    write("scheduled/a", coffee)
    wait()
    expect note("scheduled/a") == "no note"
    expect note("review/a").ends_with("approved again:\n- post.txt was changed.\n")
  })
}

test "a post with the longest name can be moved back beside its namesake, with a note" {
  name = "a".repeat(255)
  watching(() => {
    for stage in ["draft", "review"] { write("{stage}/{name}", tea) }
    wait(15s)
    renamed = "draft/{"a".repeat(200)} (2)"
    expect layout() == "{renamed} draft/{name}" and note(renamed).contains("new or a duplicate")
  })
}

test "nothing in a post is touched, even if it's named like a note or linked to from one" {
  watching(() => {
    top = io.Folder.open_to_edit("posts")
    write("draft/a.greenlight.txt", coffee)
    top.make_folders("draft/empty.greenlight.txt")
    top.save("draft/ideas.txt", "mine")
    file_details.make_symlink("a.greenlight.txt/post.txt", "posts/draft/b.greenlight.txt")
    for name in ["a", "b"] {
      write("scheduled/{name}", tea)
      top.save("scheduled/{name}/old.greenlight.txt", "mine")
    }

    expect layout_soon() == "draft/a draft/a.greenlight.txt draft/b draft/empty.greenlight.txt"
    expect top.read_text("draft/a.greenlight.txt/post.txt") == coffee
    expect top.stat("draft/b.greenlight.txt")?.kind == :link
    expect top.read_text("draft/ideas.txt") == "mine"
    for name in ["a", "b"] {
      expect top.list_names("draft/{name}") == ["old.greenlight.txt", "post.txt"]
      expect top.read_text("draft/{name}/old.greenlight.txt") == "mine"
      expect top.read_text("draft/{name}/post.txt") == tea
    }
  })
}

test "the watcher puts its own files right, and leaves others alone" with Clock = utc_morning() {
  watching_with(every_day, () => {
    bring("a", "scheduled", price_10)
    io.save("posts/schedule.txt", "oops")
    delete("scheduled/a.greenlight.txt")
    for name in ["x.greenlight.txt", "ideas.txt"] { io.save("posts/review/{name}", "mine") }

    expect layout_after_copy_wait() == "scheduled/a"
    expect timetable() == "2027-03-01T09:00:00+00:00\tm\ta\n"
    expect note("scheduled/a") == "\"a\" is scheduled for Monday 1 March 2027, 09:00 UTC.\n"
    expect io.list_names("posts/review") == ["ideas.txt"]
    expect io.read_text("posts/review/ideas.txt") == "mine"
  })
}

test "a board that nobody touches isn't written to" {
  watching(() => {
    bring("a", "scheduled")
    write("review/b", tea)
    wait(5s)
    before = Disk.changes_tried
    wait(5m)
    expect Disk.changes_tried == before
  })
}
