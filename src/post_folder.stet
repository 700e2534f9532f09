// Reads one post's folder. Nothing here changes it, and no link is followed.
import codec
import file_details
import io
import sha256
import system
import unix { FileInfo }
import ./contents { Contents, File, Kind }
import ./survey { FolderId }

const text_name = "post.txt"
const max_text_bytes = 1_000_000
const signature_bytes = 12

// A subfolder rules a post out, and is only entered to see whether a copy is still filling it.
const max_depth = 16

// No program can hide a write by putting `changed` back, as it can `modified`.
pub data Stamp {
  path: Text,
  kind: system.FileKind,
  inode: Int = 0,
  size: Int = 0,
  modified: system.FileTime? = none,
  changed: system.FileTime? = none,
}

// What can be learned about a folder without reading its files.
pub data Glance { id: FolderId, stamps: List<Stamp> }

// Removing a file doesn't count, and nor does a new link or mode, which only moves `changed`.
pub fn Glance.has_writes_since(self, earlier: Glance) -> Bool {
  before = Set.of(earlier.stamps.map(stamp => Stamp { ..stamp, changed: none }))
  @stamps.any(stamp => stamp.kind is :file and not before.has(Stamp { ..stamp, changed: none }))
}

// `has_writer` is true if some program was known to have one of the files open for writing. If not,
// any later write changes a stamp.
pub data Reading { contents: Contents, has_writer: Bool }

// A link could pass for a post in a file manager, so it counts as one that meets no requirement.
type Occupant = opened(io.Folder) | unopened(FolderId, system.FileKind)

// Returns none if `name` isn't a folder or a link.
fn occupant(stage: io.Folder, name: Str) -> Occupant? {
  entry = try stage.stat(name)
  if entry.kind is not (:folder | :link) { return none }

  folder = stage.subfolder(name) catch e {
    if e.reason is :missing { return none }
    if e.reason is not (:denied | :link | :not_folder) { fail e }
    id = FolderId { inode: entry.inode, created: none }
    return :unopened(id, if entry.kind is :link { :link } else { :unknown })
  }

  :opened(folder)
}

pub fn id_at(stage: io.Folder, name: Str) -> FolderId? {
  match try occupant(stage, name) {
    :opened(folder) => identify(folder)
    :unopened(id, _) => id
  }
}

pub fn glance(stage: io.Folder, name: Str) -> Glance? {
  match try occupant(stage, name) {
    :opened(folder) => {
      // One folder that's locked, too deep or being deleted mustn't stop the survey of the others.
      stamps = stamps_in(folder) catch e {
        if e.reason is not (:denied | :invalid | :missing | :not_folder | :link) { fail e }
        [Stamp { path: name, kind: :unknown }]
      }

      Glance { id: identify(folder), stamps }
    }
    :unopened(id, kind) => Glance { id, stamps: [Stamp { path: name, kind }] }
  }
}

fn identify(folder: io.Folder) -> FolderId {
  created = match FileInfo.id_of(folder.handle) {
    :ok(identity) => identity.created
    :unsupported => none
    :failed(reason) => fail folder.error("", reason)
  }

  FolderId { inode: file_details.metadata_of(folder).inode, created }
}

fn stamps_in(folder: io.Folder) -> List<Stamp> {
  var stamps = List<Stamp>()
  for entry in folder.walk(enter: below => below.count("/") < max_depth) {
    if entry.stat.kind is not :file {
      stamps.push(Stamp { path: entry.name, kind: entry.stat.kind })
    } else if not is_clutter(entry.name) {
      file = file_details.metadata_in(folder, entry.name) else continue
      stamps.push(Stamp {
        path: entry.name,
        kind: file.kind,
        inode: file.inode,
        size: file.size,
        modified: file.modified,
        changed: file.changed,
      })
    }
  }

  stamps.sorted_by(stamp => stamp.path[..])
}

// File managers and editors leave these behind when someone only looks at a post.
fn is_clutter(name: Str) -> Bool {
  // Nothing that a person would see in the folder is overlooked, but for the two files of Windows.
  claim if result { name.starts_with(".") or name is "Thumbs.db" | "desktop.ini" }

  name is ".DS_Store" | ".directory" | "Thumbs.db" | "desktop.ini"
    or (name.starts_with(".") and name.ends_with(".swp"))
    or (name.starts_with(".~lock.") and name.ends_with("#"))
}

// Reads the files that `seen` found. Returns none if the folder has changed since then.
pub fn read(stage: io.Folder, name: Str, seen: Glance) -> Reading? {
  reading = read_files(stage, name, seen) catch e {
    // A passing fault of the disk says nothing about the post, and mustn't cost it its approval.
    if glance(stage, name) != seen { return none }
    fail e
  }

  if glance(stage, name) == seen { reading } else { none }
}

fn read_files(stage: io.Folder, name: Str, seen: Glance) -> Reading {
  probes = seen.stamps.map(stamp => probe(stage, name, stamp))
  expose_hidden_writers(stage, name, probes)

  var held = Contents { files: [], text: none }
  for file in probes {
    if file.is_worth_reading() {
      add_file(edit held, stage.open("{name}/{file.path}"), file.path)
    } else {
      held.files.push(File { path: file.path, kind: file.kind })
    }
  }

  Reading { contents: held, has_writer: probes.any(file => file.has_writer == true) }
}

// What's known of a file before it's read through. `has_writer` is none if Linux won't say.
data Probe { path: Str, kind: Kind, has_writer: Bool? = false }

fn probe(stage: io.Folder, name: Str, stamp: Stamp) -> Probe {
  var file = Probe {
    path: stamp.path,
    kind: if stamp.kind is :unknown { :unreadable } else { :other },
  }

  if stamp.kind is not :file { return file }

  full_path = "{name}/{stamp.path}"
  {
    file.has_writer = stage.is_open_for_writing(full_path)
    file.kind = kind_of(stamp.path, signature_of(stage.open(full_path)))
  } catch e {
    if e.reason is not (:denied | :invalid) { fail e }
    file.kind = :unreadable
  }

  file
}

fn signature_of(file: io.File) -> List<u8> {
  var signature = List<u8>()
  file.read_with(max_bytes: signature_bytes, chunk => signature.extend(chunk))
  signature
}

// The whole board waits for a reading, so a file that can never be approved isn't synced or read
// through.
fn Probe.is_worth_reading(self) -> Bool { @kind is :text | :picture }

// Linux only tells a file's owner about its writers, and only stamps it for the first write to a
// mapped page. Once that page has been written out, the next write is a first one again.
fn expose_hidden_writers(stage: io.Folder, name: Str, probes: [Probe]) {
  unsure = probes.filter(file => file.is_worth_reading() and file.has_writer is none)
  stage.sync_all(unsure.map(file => "{name}/{file.path}"))
}

// One pass gives the digest, the text and the kind, so they can't disagree. The probe's kind won't
// do, since a write through a mapping may have changed the file since then, and left no stamp.
fn add_file(edit held: Contents, file: io.File, path: Str) {
  wanted = if path == text_name { max_text_bytes + 1 } else { signature_bytes }
  var hash = sha256.Sha256.new(), start = List<u8>()
  file.read_with(chunk => {
    hash.add(chunk)
    start.extend(chunk.first_items(wanted - start.size))
  })

  if path == text_name and start.size <= max_text_bytes { held.text = start.utf8() }
  held.files.push(File { path, kind: kind_of(path, start), digest: codec.hex(hash.digest()) })
}

// A picture is known by its first bytes, whatever its name. Nothing in a subfolder can be posted.
fn kind_of(path: Str, start: [u8]) -> Kind {
  if path.contains("/") { return :other }
  if path.lower_ascii().ends_with(".txt") { return :text }

  is_picture = start.starts_with([0x89, 'P', 'N', 'G', '\r', '\n', 0x1a, '\n'])
    or start.starts_with([0xff, 0xd8, 0xff])
    or start.starts_with("GIF87a")
    or start.starts_with("GIF89a")
    or (start.starts_with("RIFF") and start.slice(8, 12) == "WEBP".bytes)
  if is_picture { :picture } else { :other }
}
