// greenlight BOARD
//
// Treats dragging folders between BOARD/draft, review, approved and scheduled as a workflow.
import cli
import io
import sockets
import system
import tasks
import ./board { Board }
import ./watcher { Waits, Watcher }

// The program writes and removes only its own files, and renames only to move a folder back.
claim before io.Folder.save(_, path, _, _, _) { board.is_own_file(path) }
claim before io.Folder.remove(_, path, _) { board.is_own_file(path) }
claim never uses io.Folder.rename_new except [Board.move_back]
claim never uses io.Folder.save_new except [Board.set_up]
claim never uses io.Folder.make_folders except [Board.set_up]

claim never uses files except [
  files.read,
  io.Folder.open_or_create,
  io.Folder.lock,
  io.Folder.sync,
  io.Folder.sync_all,
  io.Folder.make_folders,
  io.Folder.save_new,
  io.Folder.save,
  io.Folder.remove,
  io.Folder.rename_new,
]

// Watches a board of posts, and moves back any that skip a step or change after approval.
data Options {
  board: cli.File,        // the folder that holds the stages; it's set up if it's new
  settle: Wait = 1s,      // how long a folder has to be still before it's judged
  copy_wait: Wait = 10s,  // how long a copy waits for its original to be deleted
}

Options is cli.Cli {
  board as "BOARD"
  settle as "--settle DURATION"
  copy_wait as "--copy-wait DURATION"
}

type Wait = Duration where it >= 100ms, "has to be at least 100ms"

fn watch(options: Options) -> u8 {
  path = options.board.path()
  board = Board.open(path)

  _lock = board.top.lock(wait: 0s) catch io.Error { reason: :busy, .. } {
    return io.report(1, "greenlight: another greenlight is watching {path.display()}")
  }

  board.set_up()
  var running = Watcher.new(board, Waits { settle: options.settle, copy_wait: options.copy_wait })
  running.run(path)
  0
}

fn main() -> u8 {
  options = cli.read<Options>("greenlight") catch e { return cli.report(e) }
  (exit_code, _) = sockets.until_signal([:int, :term, :hup], 5s, () => {
    watch(options) catch e {
      // A signal also makes the file calls fail, which isn't worth reporting.
      if tasks.is_canceled() {
        0
      } else {
        io.report(1, "greenlight: {system.unquoted_line("{e}")}")
      }
    }
  })

  exit_code
}
