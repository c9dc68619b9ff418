// Running the hook and the self-tests.
part of benches

// A program whose linked release was replaced has failed to restart. There's nothing to flip back
// to, so this ends the run, with the restart still owed.
pub data RestartFailed {}

// Runs the hook for one of the links, and prints how that ended.
pub fn Bench.restarts(self, id: ReleaseId, timeout: Duration) -> Bool {
  claim if succeeds { result == (last hooks.run(id: id) returned none) }

  hook = @hook() else fail BenchError.hook_removed
  failure = hooks.run(@path, hook, id, timeout)
  match failure {
    none => {
      Console.print("restarted {id}")
      @folder.remove(restart_name)
    }
    some(reason) => Console.print("{id} failed to restart: {reason}")
  }

  failure is none
}

// Runs the self-test of one of the links, and prints and remembers the verdict. A release without
// one passes.
pub fn Bench.passes_self_test(
  self,
  catalog: Catalog,
  links: Lineup,
  id: ReleaseId,
  timeout: Duration,
) -> Bool {
  // It passes only if its own program did, and the links' releases were then found complete.
  claim if succeeds and result and catalog.releases[id].manifest.self_test is some(program) {
    self_tests.run(program: "{staged_path(id)}/{program}") returned none
      and after self_tests.run(_, _, _) returned _ {
        every linked in links {
          not catalog.choices.has(linked) or Bench.defect_of(id: linked) returned none
        }
      }
  }

  // The bench has a test down as owed before it starts, and then remembers how it ended.
  claim before self_tests.run(_, _, _) {
    last Bench.remember(_, release, verdict) returned _ and release == id and verdict is :owed
  }

  claim if succeeds {
    last Bench.remember(_, release, verdict) returned _
      and release == id
      and verdict == if result { :passed } else { :failed }
  }

  claim before Bench.remember(_, release, verdict) {
    release == id
      and (verdict is not :passed
        or catalog.releases[id].manifest.self_test is none
        or last self_tests.run returned none)
  }

  // What it restores is restarted, unless nothing has started from the links yet.
  claim if @is_new { hooks.run never called } else { Bench.stage never called }
  claim if succeeds { Bench.repair never failed }

  program = catalog.releases[id].manifest.self_test else {
    @remember(id, :passed)
    return true
  }

  @remember(id, :owed)  // A kill or an error leaves it so.
  var failure = self_tests.run(@path, "{staged_path(id)}/{program}", timeout)
  @undo_damage(catalog, links, edit failure, timeout) catch RestartFailed(stop) {
    @give_verdict(id, failure)
    fail stop
  }

  @give_verdict(id, failure)
  failure is none
}

// A self-test can write anywhere in the bench, so it may have damaged any of the links' releases.
// That's its `failure`, if it had no other. Each is restored, if the catalog has a complete copy.
fn Bench.undo_damage(
  self,
  catalog: Catalog,
  links: Lineup,
  edit failure: Text?,
  timeout: Duration,
) {
  for id in links {
    if not catalog.choices.has(id) { continue }  // It was damaged already.
    defect = @defect_of(id, catalog.releases[id]) else continue
    failure = failure else "it left {id} incomplete: {defect}"
    if catalog.defect_of(id) is none { @restore(catalog, id, timeout) }
  }
}

fn Bench.give_verdict(self, id: ReleaseId, failure: Text?) {
  match failure {
    none => Console.print("{id} passed its self-test")
    some(reason) => Console.print("{id} failed its self-test: {reason}")
  }

  @remember(id, if failure is none { :passed } else { :failed })
}
