// The command line of halfway, and its exit codes.
import cli
import io
import ./commands { Outcome }
import ./lineups { ReleaseId }
import ./releases

// Updates a bench's release links one at a time, so that the linked releases always work together.
type Command =
  | seal(release: cli.File)  // record a release folder's contents, once it's complete
  | init(releases: Wanted, Places)  // make a bench's first links, each as COMPONENT=RELEASE
  | plan(releases: Wanted, Places)  // print an update's flips, and change nothing
  | update(releases: Wanted, Places)  // stage the releases, and flip the links to them
  | resume(Recovery)  // finish an interrupted update, or go home if it can't be finished
  | rollback(Recovery)  // take an interrupted update back to where it began
  | status(BenchOnly)  // check the linked releases

type Wanted = List<ReleaseId>
  where names_each_once(it), "needs a release, and just one for a component"

fn names_each_once(wanted: [ReleaseId]) -> Bool {
  wanted.size > 0 and wanted.all(id => wanted.count(other => other.component == id.component) == 1)
}

data Places {
  bench: cli.File,    // the folder that has the links
  catalog: cli.File,  // the folder that has the available releases
}

data Recovery {
  bench: cli.File,     // the folder that has the links
  catalog: cli.File?,  // more releases than those that the update has staged
}

data BenchOnly {
  bench: cli.File,  // the folder that has the links
}

Command is cli.Cli

Places is cli.Cli {
  bench as "-b --bench FOLDER", catalog as "-c --catalog FOLDER"
}

Recovery is cli.Cli {
  bench as "-b --bench FOLDER", catalog as "-c --catalog FOLDER"
}

BenchOnly is cli.Cli { bench as "-b --bench FOLDER" }

fn run(command: Command) -> Outcome {
  match command {
    :seal(folder) => commands.seal(folder.path())
    :init(wanted, places) => commands.init(places.bench.path(), places.catalog.path(), wanted)
    :plan(wanted, places) => commands.plan(places.bench.path(), places.catalog.path(), wanted)
    :update(wanted, places) => commands.update(places.bench.path(), places.catalog.path(), wanted)
    :resume(places) => commands.resume(places.bench.path(), places.catalog?.path())
    :rollback(places) => commands.rollback(places.bench.path(), places.catalog?.path())
    :status(places) => commands.status(places.bench.path())
  }
}

fn main() -> u8 {
  command = cli.read<Command>("halfway") catch e { return cli.report(e) }
  outcome = run(command) catch e {
    io.print_error("halfway: {e}")
    return 1
  }

  outcome.exit_code
}
