// The shell command line that restarts one of a bench's programs.
import exec
import ./lineups { ReleaseId }
import ./exits

pub type Hook = Text where not it.is_blank(), "can't be empty"

// Returns why the restart failed, or none if the release's program has replaced the old one.
pub fn run(bench: Path, hook: Hook, id: ReleaseId, timeout: Duration) -> Text? {
  claim (result is none) == (last exec.run returned ended and ended.status is :exited(0))

  // Once it has exited, what it started is on its own, in a session that no Ctrl-C reaches. Until
  // then, all of that is killed with it. No pipe is read, so nothing that's left is waited for.
  options = exec.Start {
    folder: bench,
    env: [
      exec.Variable { name: "COMPONENT", value: id.component },
      exec.Variable { name: "RELEASE", value: id.name },
    ],
    output: :inherit,
    error: :inherit,
    group: :tree_until_exit,
  }

  result = exec.run(exec.any_program("/bin/sh", ["-c", "--", hook]), options, timeout) catch e {
    return "{e.reason}"
  }

  exits.failure_in(result.status)
}
