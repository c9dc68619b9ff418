// The command line of halfway, and its exit codes.
import cli
import io
import ./benches
import ./commands { Outcome }
import ./hooks { Hook }
import ./lineups { ReleaseId }
import ./self_tests
import ./updater

// Updates a bench's release links one at a time, so that the linked releases always work together.
type Command =
  | seal(release: cli.File)  // record a release folder's contents, once it's complete
  | init(releases: Wanted, UpdateOptions)  // make a bench's first links, each as COMPONENT=RELEASE
  | plan(releases: Wanted, PlanOptions)  // print an update's flips, and change nothing
  | update(releases: Wanted, UpdateOptions)  // stage the releases, and flip the links to them
  | resume(RecoveryOptions)  // finish an interrupted update, or go home if it can't be finished
  | rollback(RecoveryOptions)  // take an interrupted update back to where it began
  | status(BenchOptions)  // check the linked releases
  | prune(BenchOptions)  // remove the staged releases that aren't linked
  // show, set or clear the shell command that restarts a program after its flip
  | hook(HookOptions)
  | run_self_test(HelperOptions)  // (internal) run a self-test for an update that has a terminal

type Wanted = List<ReleaseId>
  where names_each_once(it), "needs a release, and just one for a component"

fn names_each_once(wanted: [ReleaseId]) -> Bool {
  wanted.size > 0 and wanted.all(id => wanted.count(other => other.component == id.component) == 1)
}

data PlanOptions {
  bench: cli.File,    // the folder that has the links
  catalog: cli.File,  // the folder that has the available releases
}

data UpdateOptions {
  bench: cli.File,         // the folder that has the links
  catalog: cli.File,       // the folder that has the available releases
  test_timeout: Timeout?,  // fail a self-test or restart that takes longer, as in 90s
}

data RecoveryOptions {
  bench: cli.File,         // the folder that has the links
  catalog: cli.File?,      // more releases than those that the update has staged
  test_timeout: Timeout?,  // fail a self-test or restart that takes longer, as in 90s
}

data BenchOptions {
  bench: cli.File,  // the folder that has the links
}

data HookOptions {
  bench: cli.File,  // the folder that has the links
  command: Hook?,   // runs in the bench's folder, with COMPONENT and RELEASE set
  clear: Bool,      // remove the hook, and forget any owed restart
} where command is none or not clear, "--clear takes no command"

data HelperOptions { bench: cli.File, program: Text, test_timeout: Timeout }

type Timeout = Duration where it > 0s, "must be more than 0s"

Command is cli.Cli
PlanOptions is cli.Cli { bench as "-b --bench DIR", catalog as "-c --catalog DIR" }
UpdateOptions is cli.Cli { bench as "-b --bench DIR", catalog as "-c --catalog DIR" }
RecoveryOptions is cli.Cli { bench as "-b --bench DIR", catalog as "-c --catalog DIR" }
BenchOptions is cli.Cli { bench as "-b --bench DIR" }
HookOptions is cli.Cli { bench as "-b --bench DIR", command as "LINE" }
HelperOptions is cli.Cli { bench as "-b --bench DIR" }

// A link is only moved, and an update only ended, by the functions whose claims say when.
claim never uses io.Folder.rename except [benches.Bench.flip]
claim never uses benches.Bench.flip except [updater.Updater.follow]
claim never uses benches.Bench.end_journey except [updater.Updater.follow]

// Every self-test is remembered, and only a pass or a new bench's links clear what's remembered.
claim never uses benches.Bench.remember except [
  benches.Bench.passes_self_test,
  benches.Bench.remember_failure,
]

claim never uses benches.Bench.save_verdicts except [benches.Bench.remember, benches.Bench.link_all]
claim never uses self_tests.run except [benches.Bench.passes_self_test]

// The hook only runs as a restart, on a route that's being followed or after a repair.
claim never uses hooks.run except [benches.Bench.restarts]

claim never uses benches.Bench.restarts except [
  updater.Updater.follow,
  updater.Updater.retest,
  benches.Bench.repair,
]

// The only trees that are ever removed are the scratch folder and, by prune alone, a release.
claim never uses io.Folder.remove_tree except [benches.Bench.remove_tree]

claim never uses benches.Bench.remove_tree except [
  benches.Bench.clear_scratch,
  benches.Bench.remove_release,
]

claim never uses benches.Bench.remove_release except [commands.prune]

// Only one function swaps anything, and only staging and repairs lead to it.
claim never uses benches.Bench.place_copy except [benches.Bench.stage, benches.Bench.repair]
claim never uses io.Folder.swap except [benches.Bench.replace_copy]

fn run(command: Command) -> Outcome {
  match command {
    :seal(folder) => commands.seal(folder.path())
    :init(wanted, UpdateOptions { bench, catalog, test_timeout }) =>
      commands.init(bench.path(), catalog.path(), wanted, test_timeout else forever)
    :plan(wanted, PlanOptions { bench, catalog }) =>
      commands.plan(bench.path(), catalog.path(), wanted)
    :update(wanted, UpdateOptions { bench, catalog, test_timeout }) =>
      commands.update(bench.path(), catalog.path(), wanted, test_timeout else forever)
    :resume(RecoveryOptions { bench, catalog, test_timeout }) =>
      commands.resume(bench.path(), catalog?.path(), test_timeout else forever)
    :rollback(RecoveryOptions { bench, catalog, test_timeout }) =>
      commands.rollback(bench.path(), catalog?.path(), test_timeout else forever)
    :status(BenchOptions { bench }) => commands.status(bench.path())
    :prune(BenchOptions { bench }) => commands.prune(bench.path())
    :hook(HookOptions { bench, command: some(hook), .. }) => commands.set_hook(bench.path(), hook)
    :hook(HookOptions { bench, clear: true, .. }) => commands.clear_hook(bench.path())
    :hook(HookOptions { bench, .. }) => commands.show_hook(bench.path())
    :run_self_test(HelperOptions { bench, program, test_timeout }) => {
      has_passed = self_tests.run_and_report(bench.path(), program, test_timeout)
      if has_passed { :done } else { :needs_attention }
    }
  }
}

fn main() -> u8 {
  // A command that changes or checks the links, prunes or runs a self-test only exits with 0 if it
  // says that it's done.
  claim if result == 0 {
    (not commands.init called or commands.init returned :done)
      and (not commands.update called or commands.update returned :done)
      and (not commands.resume called or commands.resume returned :done)
      and (not commands.rollback called or commands.rollback returned :done)
      and (not commands.status called or commands.status returned :done)
      and (not commands.prune called or commands.prune returned :done)
      and (not self_tests.run_and_report called or self_tests.run_and_report returned true)
  }

  command = cli.read<Command>("halfway") catch e { return cli.report(e) }
  outcome = run(command) catch e {
    if e is benches.RestartFailed(_) { return Outcome.needs_attention.exit_code }
    io.print_error("halfway: {e}")
    return 1
  }

  outcome.exit_code
}
