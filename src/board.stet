// The board on disk: four stage folders, channels.json, and the watcher's own folder.
import io
import json
import ./channels { Channels }
import ./notes
import ./post_folder
import ./ledger { Ledger, Return }
import ./survey { FolderId, Place }
import ./workflow { Stage }

const channels_file = "channels.json"
const timetable_file = "schedule.txt"
pub const own_folder = ".greenlight"
const ledger_file = ".greenlight/ledger.json"

// A name can have 255 bytes, and this leaves room for a number such as " (2)".
const max_bytes_before_number = 200

pub spec fn is_own_file(path: Str) -> Bool {
  path == ledger_file or path == timetable_file or path.ends_with(notes.suffix)
}

pub data BadFile { path: Text, why: Text }

pub BadFile is Shown {
  fn text(self) -> Text { "{@path}: {@why}" }
}

pub type Board { pub readonly top: io.Folder }

pub fn Board.open(path: Path) -> Board { Board { top: io.Folder.open_or_create(path) } }

// Makes what a new board needs. A stage that goes missing later isn't made again, because that
// would look as if all its posts had been deleted.
pub fn Board.set_up(self) {
  if @top.exists(own_folder) { return }

  for stage in Stage.all { @top.make_folders(stage.name) }
  if not @top.exists(channels_file) { @top.save_new(channels_file, channels.starter) }
  @top.make_folders(own_folder, mode: 0o700)
}

pub fn Board.stage(self, stage: Stage) -> io.Folder { @top.subfolder(stage.name) }

pub fn Board.load_channels(self) -> Channels {
  channels.parse(@top.read(channels_file)) catch channels.InvalidChannels(e) {
    fail BadFile { path: @top.name_of(channels_file), why: e.why }
  }
}

// A damaged ledger is an error, since starting afresh would send every post back to draft.
pub fn Board.load_ledger(self) -> Ledger {
  saved = @top.read(ledger_file) catch io.Error { reason: :missing, .. } { return Ledger.new() }
  json.decode_saved<Ledger>(saved) catch e {
    fail BadFile { path: @top.name_of(ledger_file), why: "{e}" }
  }
}

pub fn Board.save_ledger(self, current: Ledger) {
  // File managers don't sync their moves. If a power cut undid a drag from approved to review that
  // the ledger remembered, the post would seem to have been approved again.
  claim before io.Folder.save(_, _, _, _, _) {
    every stage: Stage {
      any io.Folder.sync(_, path) returned _ { path == stage.name }
    }
  }

  claim if succeeds {
    any io.Folder.save(_, path, saved, _, is_durable) returned _ {
      path == ledger_file and saved == json.encode(current).bytes and is_durable
    }
  }

  for stage in Stage.all { @top.sync(stage.name) }
  @top.save(ledger_file, json.encode(current))
}

// Moves a folder back, under a new name if its own is taken there. Returns where it is now, or none
// if someone else has moved it first.
pub fn Board.move_back(self, move: Return) -> Place? {
  // Each try follows a fresh look that found the judged folder. Linux can't do both in one step.
  claim before io.Folder.rename_new(_, from, _, _, _) {
    from == move.from.text()
      and last Board.folder_at(_, place) returned found
      and place == move.from
      and found == move.folder
      and io.Folder.rename_new.calls.size < Board.folder_at.calls.size
  }

  // Nothing that takes longer for a larger folder comes between the two.
  claim io.Folder.walk never called and io.Folder.list never called

  claim if succeeds and result is some(to) { to.stage == move.to }

  var to = Place { stage: move.to, name: move.from.name }, attempt = 1
  loop {
    if @folder_at(move.from) != move.folder { return none }

    @top.rename_new("{move.from}", "{to}") catch io.Error { reason: :exists, .. } {
      attempt += 1
      to.name = "{move.from.name.first_bytes(max_bytes_before_number)} ({attempt})"
      continue
    }

    return to
  }
}

fn Board.folder_at(self, place: Place) -> FolderId? {
  post_folder.id_at(@stage(place.stage), place.name)
}

// Makes the notes on disk match `wanted`. One that can't be written doesn't stop the others.
pub fn Board.update_notes(self, wanted: Map<Place, Text>, on_failure: fn(io.Error)) {
  for stage in Stage.all {
    for name in @top.list_names(stage.name) {
      file = Place { stage, name }
      if name.ends_with(notes.suffix) and not wanted.has(file) and @is_file("{file}") {
        _ = @top.remove("{file}", durable: false) catch e { on_failure(e) }
      }
    }
  }

  for file, text in wanted {
    _ = @update_file("{file}", text) catch e { on_failure(e) }
  }
}

pub fn Board.update_timetable(self, text: Str) { @update_file(timetable_file, text) }

// This works on a full disk, where a save wouldn't.
pub fn Board.withdraw_timetable(self) { @top.remove(timetable_file) }

fn Board.is_file(self, path: Str) -> Bool { @top.stat(path)?.kind == :file }

// Writing only what differs lets the board go quiet. It needn't be durable, since every round
// checks.
fn Board.update_file(self, path: Str, text: Str) {
  is_current = @top.stat(path)?.size == text.size and @top.read(path) == text.bytes
  if not is_current { @top.save(path, text, durable: false) }
}
