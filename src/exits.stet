// Words for how a self-test or a hook ended.
import exec

// Returns none if the program succeeded.
pub fn failure_in(status: exec.ExitStatus) -> Text? {
  match status {
    :exited(0) => none
    :exited(code) => "it exited with {code}"
    :killed(signal) => "it was killed by signal {signal}"
    else => panic("exec.run fails unless the child ended by itself")
  }
}
