// doubtful COMMENTS FOLDER --topics A,B
//
// Asks a person for the topics of the comments that a classifier finds doubtful, and
// keeps the work in FOLDER.
import cli
import io
import extra/term_ui as ui
import ./actions
import ./event_loop
import ./folder { Folder }
import ./input { Input }
import ./options { Options }
import ./startup
import ./store { Store }

// These are the only ways that a file is written, and each has claims about what it writes.
claim never uses files except [files.read, folder.lock, Store.save, Folder.save_export]
claim never uses Store.save except [startup.resume, actions.apply]
claim never uses Folder.save_export except [actions.write_export]

fn run(options: Options) -> ui.Ending {
  // Only `open` makes a Folder, so every save and export of a run goes to the one that it has
  // locked.
  claim Folder.open.calls.size <= 1
  claim before Folder.open(path, _) {
    path == options.folder.path() and folder.lock(path) returned _
  }

  input = Input.read(options.comments, options.column)

  // The saved column is read under the lock, which makes the folder. If there's none yet, the file
  // is checked first, so that a refusal leaves nothing behind.
  path = options.folder.path()
  if not folder.exists(path) { _ = input.parse(options.column) }

  _lock = folder.lock(path)
  opened = Folder.open(path, options.comments)
  (app, store) = startup.resume(input, options, opened)
  event_loop.run(app, store, opened)
}

fn main() -> u8 {
  options = cli.read<Options>("doubtful") catch e { return cli.report(e) }
  ending = run(options) catch failure { return io.report(1, "doubtful: {failure.message}") }
  match ending {
    :quit => 0
    :interrupted => 130  // as a shell reports Ctrl-C
  }
}
