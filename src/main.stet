// The command line of halfway, and its exit codes.
import cli
import io
import ./releases

// Updates a bench's release links one at a time, so that the linked releases always work together.
type Command =
  | seal(release: cli.File)  // record a release folder's contents, once it's complete

Command is cli.Cli

fn run(command: Command) {
  match command {
    :seal(folder) => {
      count = releases.seal(io.Folder.open_to_edit(folder.path()))
      Console.print("sealed {count.with_noun("entry", "entries")}")
    }
  }
}

fn main() -> u8 {
  command = cli.read<Command>("halfway") catch e { return cli.report(e) }
  run(command) catch e {
    io.print_error("halfway: {e}")
    return if e is io.Error(_) { 1 } else { 2 }
  }

  0
}
