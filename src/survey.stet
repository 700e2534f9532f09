// What one look at the stage folders found.
import ./contents { Contents }
import ./workflow { Stage }

// Identifies a folder through renames and restarts. A copy has another. Linux reuses inode numbers
// at once, so the time of creation is part of it, on every disk that keeps one.
pub data FolderId { inode: Int, created: Int? }

pub data Place { stage: Stage, name: Text }

pub Place is Shown {
  fn text(self) -> Text { "{@stage.name}/{@name}" }
}

// `contents` is none until the folder has settled, which means that nothing has changed for a
// while.
pub data Sighting {
  place: Place,
  contents: Contents?,
  still_for: Duration,
  has_writer: Bool = false,
}

pub data Survey {
  folders: Map<FolderId, Sighting>,
  // The folders that vanished too recently to be sure of. A look can miss a folder that's moved
  // while it's under way.
  just_gone: Set<FolderId> = Set(),
  // The folders, there or gone, in which a file has been written since they were last read.
  rewritten: Set<FolderId> = Set(),
}

pub fn Survey.is_gone_for_good(self, folder: FolderId) -> Bool {
  not @folders.has(folder) and not @just_gone.has(folder)
}

pub fn Survey.is_in(self, folder: FolderId, stage: Stage) -> Bool {
  @folders.get(folder)?.place.stage == stage
}
