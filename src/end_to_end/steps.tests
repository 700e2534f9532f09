// Dragging and editing posts, and which stage each ends up in.
import file_details
import io
import tasks
import /src/main
import ./team {
  Pause, Step, bring, coffee, copy_post, delete, drag, every_day, layout, layout_after_copy_wait,
  layout_soon, note, places, price_10, price_99, stages, step_after_move, tea, timetable,
  utc_morning, wait, watching, watching_with, write,
}

with main

test "a post that skips a step is moved back, under a new name if its own is taken" {
  watching(() => {
    bring("a", "draft")
    drag("draft/a", "approved/a")
    expect layout_soon() == "draft/a"

    drag("draft/a", "scheduled/a")
    write("draft/a", coffee)
    expect layout_soon() == "draft/a draft/a (2)"
    expect io.read_text("posts/draft/a/post.txt") == coffee
  })
}

test "a post may be dragged on soon after it has come back" {
  watching(() => {
    bring("a", "draft")
    drag("draft/a", "approved/a")
    wait(2s)
    drag("draft/a", "review/a")
    expect layout_soon() == "review/a"
  })
}

test "two drags with no pause between them count as one" {
  watching(() => {
    bring("a", "review")
    drag("review/a", "scheduled/a")
    drag("scheduled/a", "approved/a")
    bring("b", "draft")
    drag("draft/b", "review/b")
    drag("review/b", "approved/b")
    expect layout_soon() == "draft/b approved/a"
  })
}

test "a post that's taken off the board is soon forgotten, and comes back as a draft" {
  watching(() => {
    bring("a", "scheduled")
    io.rename("posts/scheduled/a", "elsewhere")
    wait()
    expect timetable() == ""

    io.rename("elsewhere", "posts/scheduled/a")
    expect layout_soon() == "draft/a"
  })
}

test "a link that has a second name in scheduled is moved back" {
  watching(() => {
    file_details.make_symlink("elsewhere", "posts/draft/a")
    file_details.make_hard_link("posts/draft/a", "posts/scheduled/b")
    wait()
    expect io.list_names("posts/scheduled").is_empty()
  })
}

test "any edit sends a scheduled post back to review, where it can be approved again" {
  watching(() => {
    bring("a", "scheduled")
    expect layout() == "scheduled/a"
    match each(1..=4) {
      1 => write("scheduled/a", coffee)
      2 => io.save("posts/scheduled/a/alt.txt", "")
      3 => io.rename("posts/scheduled/a/post.txt", "posts/scheduled/a/Post.txt")
      else => io.remove("posts/scheduled/a/post.txt")
    }

    expect layout_soon() == "review/a"
    write("review/a", coffee)
    wait()
    drag("review/a", "approved/a")
    expect layout_soon() == "approved/a"
  })
}

test "an edit just after the drag to approved isn't approved" {
  watching(() => {
    bring("a", "review")
    drag("review/a", "approved/a")
    write("approved/a", coffee)
    expect layout_soon() == "review/a" and note("review/a").contains("just as it left review")
  })
}

test "a post that's edited and dragged to draft at once stays there" with Clock = utc_morning() {
  watching_with(every_day, () => {
    bring("a", "scheduled", price_10)
    write("scheduled/a", price_99)
    drag("scheduled/a", "draft/a")
    expect layout_after_copy_wait() == "draft/a"
    expect note("draft/a") == "no note" and timetable() == ""
  })
}

test "a post leaves the timetable as soon as an edit begins" {
  watching(() => {
    bring("a", "scheduled")
    for version in 0..10 {
      write("scheduled/a", "{coffee} {version}")
      wait(500ms)
      expect timetable() == ""
    }

    expect layout_soon() == "review/a"
  })
}

test "an edit through a hard link, which Linux doesn't report, is noticed by the patrol" {
  watching(() => {
    bring("a", "scheduled")
    file_details.make_hard_link("posts/scheduled/a/post.txt", "elsewhere.txt")
    wait()
    io.open_to_write("elsewhere.txt").add("!")
    wait(30s)
    expect layout_soon() == "review/a"
  })
}

test "an editor's swap file is no edit, but a visible file that's named like one is" {
  watching(() => {
    bring("a", "scheduled")
    io.save("posts/scheduled/a/.post.txt.swp", "")
    expect layout_soon() == "scheduled/a"

    io.save("posts/scheduled/a/post.txt.swp", "")
    expect layout_soon() == "review/a" and note("review/a").contains("post.txt.swp was added")
  })
}

test "saving the same bytes again is no edit" {
  watching(() => {
    bring("a", "scheduled")
    write("scheduled/a", tea)
    expect layout_soon() == "scheduled/a"
  })
}

test "what's done while the watcher is off is judged when it starts" {
  watching(() => for name in ["kept", "edited", "moved"] { bring(name, "approved") })
  write("approved/edited", coffee)
  drag("approved/moved", "scheduled/moved")
  write("scheduled/new", tea)
  watching(() => {})
  expect layout() == "draft/new review/edited approved/kept scheduled/moved"
}

type Slot = Int where 0 <= it < 3

type Action =
  | forward(Slot)
  | drag(Slot, Step)
  | copy_and_delete(Slot, Step)
  | duplicate(Slot, Step)
  | rewrite(Slot)

type Actions = List<Action> where it.size <= 10

test "the board agrees with a plain model of the workflow" (actions: Actions) {
  watching(() => for slot, stage in stages[1..] { bring("{slot}", stage) })
  var steps: List<Step> = [1, 2, 3], others = List<Text>()
  for number, action in actions {
    var shift = action
    if action is :forward(slot) { shift = :drag(slot, min(steps[slot] + 1, 3)) }

    before = copy steps
    match shift {
      :drag(slot, to) | :copy_and_delete(slot, to) => steps[slot] = step_after_move(steps[slot], to)
      :duplicate(_, _) => others.push("draft/copy {number}")
      :rewrite(slot) => steps[slot] = min(steps[slot], 1)
      :forward(_) => {}
    }

    watching(() => {
      act(shift, before, number)
      wait()
    })

    expected = others + [0, 1, 2].map(slot => "{stages[steps[slot]]}/{slot}")
    expect Set.of(places()) == Set.of(expected)
    expect timetable().count("\n") == steps.count(step => step == 3)
  }
}

fn act(action: Action, steps: [Step], number: Int) {
  match action {
    :drag(slot, to) => if to != steps[slot] {
      drag("{stages[steps[slot]]}/{slot}", "{stages[to]}/{slot}")
    }
    :copy_and_delete(slot, to) => if to != steps[slot] {
      from = "{stages[steps[slot]]}/{slot}"
      copy_post(from, "{stages[to]}/{slot}")
      wait(2s)
      delete(from)
    }
    :duplicate(slot, to) => copy_post("{stages[steps[slot]]}/{slot}", "{stages[to]}/copy {number}")
    :rewrite(slot) => write("{stages[steps[slot]]}/{slot}", "{tea} {number}")
    :forward(_) => {}
  }
}

type Pauses = List<Pause> where it.size <= 8

// Nobody drags straight from review to approved, so an edit can only be approved by a detour
// through scheduled that's too quick to be judged, or by a mistake of the watcher's.
test "while several people hurry at once, only a person's drag approves an edit" (
  editor: Pauses,
  scheduler: Pauses,
  copier: Pauses,
) {
  watching(() => {
    bring("a", "approved")
    turns = tasks.map_index(3, person => {
      var found_in = List<Text>()
      for pause in [editor, scheduler, copier][person] {
        wait(Duration.from_ms(pause))
        stage = hurry(person) catch io.Error { reason: :missing | :exists, .. } { none }
        if stage is some(name) { found_in.push(name) }
        expect not timetable().contains("copy")
      }

      found_in
    })

    wait(15s)
    took_detour = turns[1].join(" ").contains("review scheduled")
    for place in places() {
      if place.starts_with("approved") or place.starts_with("scheduled") {
        text = io.Folder.open_to_read("posts").read_text("{place}/post.txt")
        expect place.ends_with("/a") and (text == tea or took_detour)
      }
    }
  })
}

// Takes one person's turn, and returns the stage in which they found the post.
fn hurry(person: Int) -> Text? {
  top = io.Folder.open_to_edit("posts")
  stage = try stages.first_where(stage => top.exists("{stage}/a") catch e { panic("{e}") })
  match person {
    0 => top.save("{stage}/a/post.txt", coffee)
    1 => drag("{stage}/a", if stage == "scheduled" { "approved/a" } else { "scheduled/a" })
    else => write("scheduled/copy", tea)
  }

  stage
}
