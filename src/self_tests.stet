// Runs the program that a release names as its self-test, and keeps any terminal from it.
//
// Only a new session has no terminal, and only a tree catches what a test leaves running, but a
// child can't be started as both. So in a terminal, this program starts a helper in a new session.
// That's another copy of itself, which runs the test as a tree.
import children { Children }
import exec { Exec }
import io
import unix { Stderr, Terminal }
import ./exits

// Returns why the test failed, or none if it passed. It runs in the bench's folder, so it finds the
// other components in current/, and `program` is relative to that.
pub fn run(bench: Path, program: Str, timeout: Duration) -> Text? {
  claim if succeeds {
    (result is none)
      == (last run_as_tree(program: program) returned none
        or last run_helper(program: program) returned (:exited(0), _))
  }

  if not has_terminal() { return run_as_tree(bench, program, timeout) }
  (status, report) = run_helper(bench, program, timeout)
  if status is :exited(0) { return none }
  if report.is_empty() { "the process that runs it ended with {status}" } else { report }
}

fn has_terminal() -> Bool {
  Terminal.is_terminal(:output)
    or Terminal.is_terminal(:error)
    or Exec.open_stream("/dev/tty", :reads) is :ok(_)
}

fn run_as_tree(bench: Path, program: Str, timeout: Duration) -> Text? {
  claim (result is none) == (last exec.run returned ended and ended.status is :exited(0))

  // As a tree, nothing that it starts outlives it or the updater, to be caught by the next flip.
  options = exec.Start { folder: bench, output: :inherit, error: :inherit, group: :tree(0s) }
  result = exec.run(exec.any_program(program), options, timeout) catch e {
    return if e.reason is :output_incomplete { "it left a process running" } else { "{e.reason}" }
  }

  exits.failure_in(result.status)
}

// Returns how the helper ended, and what it reported on descriptor 3. Output that's bound for a
// terminal goes through a pipe, and is passed on as it comes.
fn run_helper(bench: Path, program: Str, timeout: Duration) -> (exec.ExitStatus, Text) {
  (reader, writer) = match Exec.pipe() {
    :ok(reader, writer) => (reader, writer)
    :failed(cause) => return (:failed(cause), "")
  }

  (shows_output, shows_errors) = (Terminal.is_terminal(:output), Terminal.is_terminal(:error))
  options = exec.Start {
    output: if shows_output { :pipe } else { :inherit },
    error: if not shows_errors { :inherit } else if shows_output { :same_as_output } else { :pipe },
    extra_fds: [writer.id()],
    group: :tree_until_exit,
  }

  command = exec.any_program("/proc/self/exe", [
    "run-self-test",
    "--bench={exec.path_argument(bench)}",
    "--program={program}",
    "--test-timeout={timeout.micros()}us",
  ])
  var helper = Children<Int>.new(max_queued_bytes: 0)

  // A process that couldn't be killed may hold a pipe open for good.
  _ = helper.add(0, exec.start(command, options), stop: exec.StopOptions { read_after: 1s })
  Net.close(writer.id())
  loop {
    match helper.next() {
      none => helper.wait()
      some(:output(_, bytes)) => io.write_stdout(bytes)
      some(:error(_, bytes)) => _ = Stderr.write(bytes)
      some(:writable(_)) => {}
      some(:exited(_, ended)) => return (ended.status, (reader.next() else []).utf8_lossy())
    }
  }
}

// The helper's whole job. Returns whether the test passed, and reports why not on descriptor 3.
pub fn run_and_report(bench: Path, program: Str, timeout: Duration) -> Bool {
  claim if succeeds { result == (last run_as_tree(program: program) returned none) }

  reason = run_as_tree(bench, program, timeout) else return true
  if Exec.inherited("3") is :ok(report) { report.add(reason) }
  false
}
