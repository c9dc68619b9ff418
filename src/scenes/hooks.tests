// Saving, showing and clearing the hook.
import io
import server/scenarios { CommandResult, power_loss, write_file }
import ../main { with_machine }
import ./helpers {
  halfway, home, hook, new_journey, no_hook, save_journey, target, with_bench, with_hook,
}

with scenarios

test "a hook is saved, replaced, shown and cleared" {
  with_bench(() => {
    expect hook() == no_hook
    for command in ["restart", `echo "$COMPONENT" \ é`, " two\nlines\n"] {
      saved = CommandResult { stdout: "restart hook: {command}\n" }
      expect hook("'{command}'") == saved and hook() == saved
    }

    for _ in 0..2 { expect hook("--clear") == no_hook and hook() == no_hook }
    expect io.list_names("bench") == ["current", "releases"]
  })
}

test "a hook command that's empty or unclear is refused, and the hook stays" {
  with_bench(() => {
    saved = hook("restart")
    expect hook(each("''", "' '", "--clear other", "--clear ''", "two words")).exit_code == 2
    expect hook() == saved
  })
}

test "a folder with no links gets no hook" {
  with_machine(() => {
    io.make_folders("bench")
    expect hook(each("", "restart", "--clear")) == CommandResult {
      exit_code: 1,
      stderr: "halfway: the bench has no links yet, so use init\n",
    }

    expect io.list_names("bench") == []
  })
}

test "an unfinished update's hook can be replaced or cleared, but it can't get a first one" {
  with_bench(() => {
    expect hook("restart").exit_code == 0
    save_journey(new_journey(home, home))
    expect hook("other").exit_code == 0 and hook("--clear") == no_hook
    expect hook("restart").exit_code == 2 and hook() == no_hook
    expect halfway("resume").exit_code == 0 and hook("restart").exit_code == 0
  })
}

test "whatever fails, the bench has its old hook or its new one" {
  with_bench(() => {
    earlier = hook("restart")
    (arguments, later) =
      each(("other", CommandResult { stdout: "restart hook: other\n" }), ("--clear", no_hook))
    result = simulate(() => hook(arguments))
    power_loss()
    expect hook() == later or (result.exit_code != 0 and hook() == earlier)
  })
}

test "a hook that's been blanked stops an update before any flip, and can be replaced" {
  with_hook(() => {
    write_file("bench/restart-hook", "\n")
    expect halfway("update {target}")
      == CommandResult { exit_code: 1, stderr: "halfway: restart-hook has no command in it\n" }
    expect hook("restart").exit_code == 0 and halfway("update {target}").exit_code == 0
  })
}
