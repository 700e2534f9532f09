// The loop that keeps the board in order. Each round surveys it, saves the decisions and acts on
// them.
import file_watch
import io
import system
import tasks
import ./board { Board }
import ./channels { Channels }
import ./ledger { Ledger }
import ./notes
import ./survey { Sighting, Survey }
import ./surveyor { Surveyor }
import ./timetable

// Linux reports no event for a write through a hard link or a mapping, so quiet is checked this
// often.
const patrol_interval = 30s

pub data Waits { settle: Duration, copy_wait: Duration }

pub type Watcher {
  board: Board,
  waits: Waits,
  surveyor: Surveyor,
  known: Channels,
  // The same as the saved ledger.
  ledger: Ledger,
  // What has gone wrong in this round.
  errors: Set<Text> = Set(),
}

pub fn Watcher.new(take board: Board, waits: Waits) -> Watcher {
  known = board.load_channels()
  saved = board.load_ledger()
  Watcher { board, waits, surveyor: Surveyor.new(waits.settle), known, ledger: saved }
}

// Runs until the task is canceled, or the board is moved or removed. A round that fails is tried
// again later.
pub fn Watcher.run(edit self, path: Path) {
  var events = file_watch.watch_tree(path, ["/{board.own_folder}"]), is_waiting = true
  Log.line("watching {path.display()}")

  loop {
    earlier = replace(edit @errors, Set())
    if not @wait_for_news(edit events, is_waiting) { fail io.error(path, :missing) }
    is_waiting = @round() catch e {
      if not tasks.is_canceled() { @pause("{e}") }
      false
    }

    if tasks.is_canceled() { return }
    @log_errors(earlier)
  }
}

// Returns false if the board is gone. An event only says that it's time for another round, so the
// events from the watcher's own moves can't be mistaken for anything.
fn Watcher.wait_for_news(edit self, edit events: file_watch.TreeWatch, is_waiting: Bool) -> Bool {
  _ = tasks.sleep(@waits.settle / 4)
  limit = if is_waiting { 1ms } else { patrol_interval }
  changes = tasks.limit_waits(limit, () => events.next()) catch e {
    @errors.add("polling, since events aren't coming: {e}")
    return e.reason is not :closed
  }

  not (changes else []).any(change => change.kind is :watch_ended)
}

// An error is only logged when it begins.
fn Watcher.log_errors(self, earlier: Set<Text>) {
  for error in @errors.difference(earlier) { Log.line("{system.unquoted_line(error)}") }
  if @errors.is_empty() and not earlier.is_empty() { Log.line("all is well again") }
}

// A watcher that can't do its work can't vouch for the timetable either.
fn Watcher.pause(edit self, why: Str) {
  @errors.add("paused: {why}")
  @board.withdraw_timetable() catch e { @errors.add("can't withdraw the timetable {e}") }
}

// Returns true if the next round shouldn't wait for an event.
fn Watcher.round(edit self) -> Bool {
  // Each decision is on the disk before a folder is moved because of it.
  claim before Board.move_back(_, _) { Watcher.decide returned _ }

  // The timetable that's written keeps the spacing that's in force, and the posts' timing lines.
  claim before Board.update_timetable(_, text) {
    last Watcher.decide(watcher, _, now) returned _
      and last timetable.text(listed, _) returned written
      and text == written
      and timetable.keeps_spacing(listed, watcher.known, now)
  }

  claim before Board.update_timetable(_, text) {
    last Watcher.decide(watcher, _, now) returned _
      and last timetable.entries(current, _) returned listed
      and last timetable.text(shown, _) returned written
      and shown == listed
      and text == written
      and timetable.keeps_timing_lines(listed, current, watcher.known, now)
  }

  @reload_channels()
  var found = @surveyor.look(@board, @ledger.expected(), e => { @errors.add("can't read {e}") })

  @decide(found, Clock.now())
  @make_returns(edit found)
  @board.update_timetable(timetable.text(timetable.entries(@ledger, found), @known.time_zone))
  @board.update_notes(notes.wanted(@ledger, found, @known.time_zone), e => {
    @errors.add("can't update the note {e}")
  })

  @ledger.is_waiting(found)
}

fn Watcher.make_returns(edit self, edit found: Survey) {
  // It tries as many moves as the ledger calls for, even if one fails, and no others.
  claim Board.move_back.calls.size == (old @ledger).returns(old found).size
  claim before Board.move_back(_, move) { (old @ledger).returns(old found).has(move) }

  for move in @ledger.returns(found) {
    moved = @board.move_back(move) catch e {
      @errors.add("can't move {move.from} back: {e}")
      continue
    }

    to = moved else continue
    Log.line("moved {move.from} back to {to}")
    found.folders[move.folder] = Sighting { place: to, contents: none, still_for: 0s }
  }
}

fn Watcher.reload_channels(edit self) {
  @known = @board.load_channels() catch e {
    @errors.add("keeping the earlier channels: {e}")
    return
  }
}

fn Watcher.decide(edit self, found: Survey, now: Moment) {
  // The watcher goes by a new ledger only once it has been saved.
  claim identical(@ledger, old @ledger)
    or any Board.save_ledger(_, saved) returned _ { identical(saved, @ledger) }
  claim if succeeds { @ledger.books_own_channels() }
  claim if succeeds { @ledger.calendar.keeps_spacing(@known, now) }
  claim if succeeds { @ledger.keeps_timing_lines(@known, now) }
  claim if succeeds {
    @ledger.calendar.gives_notice((old @ledger).calendar, @known, now)
  }

  var next = copy @ledger
  next.reconcile(found, @known, @waits.copy_wait, now)
  if next == @ledger { return }

  @board.save_ledger(next)
  for folder, post in next.posts {
    stage = post.standing.stage()
    if post.refusal is none and @ledger.posts.get(folder)?.standing.stage() != stage {
      Log.line("{post.name} is in {stage.name}")
    }
  }

  @ledger = next
}
