// Runs the program that a release names as its self-test.
import exec

// Returns why the test failed, or none if it passed. It runs in the bench's folder, so it finds the
// other components in current/, and `program` is relative to that.
pub fn run(bench: Path, program: Str, timeout: Duration) -> Text? {
  claim (result is none) == (last exec.run returned ended and ended.status is :exited(0))

  // As a tree, nothing that it starts outlives it or the updater, to be caught by the next flip.
  options = exec.Start { folder: bench, output: :inherit, error: :inherit, group: :tree(0s) }
  result = exec.run(exec.any_program(program), options, timeout) catch e {
    return if e.reason is :output_incomplete { "it left a process running" } else { "{e.reason}" }
  }

  failure_in(result.status)
}

pub fn failure_in(status: exec.ExitStatus) -> Text? {
  match status {
    :exited(0) => none
    :exited(code) => "it exited with {code}"
    :killed(signal) => "it was killed by signal {signal}"
    else => panic("exec.run fails unless the child ended by itself")
  }
}
