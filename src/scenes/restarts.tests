// The restart that's owed after each flip.
import exec { Script }
import io
import random
import server/scenarios { CommandResult, power_loss, remove_file, write_file }
import ../lineups
import ../samples { choices_of, lineup }
import ./helpers {
  breaks, cannot_start, generations, halfway, hangs, home, hook, is_unfinished, kill_during_restart,
  link_by_hand, linked, no_hook, observe, progress, publish, queue_restarts, restarts, run_or_kill,
  running_at_home, set_restart, set_self_test, start_and_wait, status, target, unsure_components,
  with_bench, with_hook, working_lineups, works, works_slowly,
}

with scenarios

// Replaces the hook with one that does these things first, and then works.
fn set_flaky_hook(name: Str, scripts: [Script]) {
  expect hook(name).exit_code == 0
  for script in scripts { Exec.register_once("/bin/sh", script, [name]) }
}

// The programs that have been started, if each run of the hook got as far as that.
fn started_programs() -> Text {
  var programs = lineup(home)
  for id in lineup(restarts()) {
    programs = lineups.changed(programs, [id])
    expect working_lineups.has(lineups.describe(programs))
  }

  lineups.describe(programs)
}

test "each flip is followed by its restart, and then its self-test" {
  with_hook(() => {
    result = halfway("update {target}")
    flips = lineup("planning=bridge camera=2 radar=2 planning=2")
    steps = flips.flat_map(id => ["flipped to {id}", "restarted {id}", "{id} passed its self-test"])
    expect result.exit_code == 0 and progress(result) == steps + ["updated to {target}"]
    expect restarts() == "planning=bridge camera=2 radar=2 planning=2"
    expect status() == CommandResult { stdout: "linked {target}\n" }
  })
}

test "init, plan and blocked commands restart nothing" {
  with_hook(() => {
    kill_during_restart(1)
    expect halfway("plan {target}").exit_code == 0 and halfway("update camera=2").exit_code == 3
    io.remove_tree("bench/current")
    write_file("bench/releases/radar/1/bin/program", "damaged")
    expect halfway("init {home}").exit_code == 0 and halfway("resume").exit_code == 0
    expect restarts() == "planning=bridge camera=2"
    expect status().exit_code == 0 and hook().stdout == "restart hook: restart\n"
  })
}

test "a restart that a kill cut short is owed, and comes first unless its link flips first" {
  with_hook(() => {
    kill_during_restart(2)
    power_loss()
    expect status() == CommandResult {
      exit_code: 5,
      stdout: """
        linked camera=2 planning=bridge radar=2
          radar=2 is owed its restart
          radar=2 is owed its self-test
          an update is unfinished, heading onward to camera=2 planning=2 radar=2

        """,
    }

    (command, first_steps) = each(
      ("resume", "restarted radar=2, radar=2 passed its self-test, flipped to planning=2"),
      ("rollback", "restarted radar=2, flipped to camera=1, restarted camera=1"),
      (
        "update camera=2 planning=bridge",
        "flipped to radar=1, restarted radar=1, radar=1 passed its self-test",
      ),
    )
    result = halfway(command)
    expect result.exit_code == 0 and progress(result)[..3].join(", ") == first_steps
  })
}

test "a restart that fails on the way home stops the run, until the hook works" {
  with_hook(() => {
    kill_during_restart(1)
    (script, reason) =
      each((breaks, "it exited with 7"), (hangs, "it timed out"), (cannot_start, "it can't be run"))
    set_restart(script)
    failure = "camera=1 failed to restart: {reason}"
    stopped = halfway("rollback --test-timeout 5s")
    expect stopped.exit_code == 5 and progress(stopped) == ["flipped to camera=1", failure]
    again = halfway("{each("resume", "rollback", "update radar=1")} --test-timeout 5s")
    expect again.exit_code == 5 and progress(again) == [failure]
    expect status().stdout.lines()[1] == "  camera=1 is owed its restart"

    set_restart(works)
    expect halfway("rollback").exit_code == 0 and linked() == home
    expect restarts().ends_with("camera=1 camera=1 planning=1")
  })
}

test "clearing the hook forgets an owed restart" {
  with_hook(() => {
    kill_during_restart(0)
    expect hook("--clear") == no_hook and not status().stdout.contains("restart")
    expect halfway("resume").exit_code == 0 and linked() == target
    expect hook("restart").exit_code == 0 and status().exit_code == 0
    expect restarts() == "planning=bridge"
  })
}

test "a flip that isn't made is owed no restart" {
  with_hook(() => {
    queue_restarts([works_slowly])
    update = start_and_wait("update {target}")
    remove_file("bench/releases/camera/2/bin/program")
    expect update.wait_for_exit(1m) == 1 and not status().stdout.contains("restart")
    expect halfway("rollback").exit_code == 0 and restarts() == "planning=bridge planning=1"
  })
}

test "a restart stays owed if its link is changed by hand, and is reported after the conflicts" {
  with_hook(() => {
    kill_during_restart(3)
    link_by_hand("planning", "../releases/planning/1")
    expect status().stdout.lines()[2..4] == [
      "  planning=1 accepts tracks v1, but radar=2 speaks v2",
      "  planning=1 is owed its restart",
    ]
  })
}

test "in any history, nothing else happens while a restart is owed, and the bench can recover" {
  set_time_limit(120s)
  with_hook(() => {
    publish(["planning=spare <objects:1,2 <tracks:1,2"])
    commands: [Str] = [
      "update {target}",
      "update {home}",
      "update planning=spare",
      "update planning=bridge radar=2",
      "resume",
      "rollback",
    ]
    var rng = random.new(u64(each(0..24))), running = running_at_home()
    has_damage = each(false, true)
    for step in 0..10 {
      for id in lineup(linked()) {
        if not has_damage or rng.below(4) > 0 { continue }
        file = if rng.below(2) == 0 { "release.json" } else { "seal.json" }
        write_file("bench/releases/{id.component}/{id.name}/{file}", `{}`)
      }

      set_flaky_hook(
        "flaky-{step}",
        List.filled_by(6, _ => [works, works, works, breaks, hangs][rng.below(5)]),
      )
      for id, _ in choices_of(generations) {
        set_self_test("{id}", if rng.below(10) == 0 { breaks } else { works })
      }

      (code, output) = run_or_kill(commands[rng.below(commands.size)])
      observe(output, edit running)

      unsure = unsure_components(running)
      owed = lineup(linked()).filter(id => unsure.has(id.component))
      report = status()
      expect report.stdout.lines().filter(line => line.contains("restart")).join("\n")
        == owed.map(id => "  {id} is owed its restart").join("\n")
      if not owed.is_empty() { expect code is not some(0 | 4) and report.exit_code == 5 }
    }

    for id, _ in choices_of(generations) { set_self_test("{id}", works) }
    expect hook("restart").exit_code == 0
    recovery = halfway("resume")
    observe(recovery.stdout, edit running)
    if has_damage { observe(halfway("update {linked()}").stdout, edit running) }
    expect recovery.exit_code is 0 | 4 and status().exit_code == 0
    for id in lineup(linked()) { expect running[id.component] == Set.of(["{id}"]) }
  })
}

test "whatever fails, no restart is lost, and the programs stay compatible" {
  set_time_limit(120s)
  with_bench(() => {
    (second_restart, recovery) = each((works, "rollback"), (breaks, "resume"))
    set_restart(works)
    set_flaky_hook("flaky", [works, second_restart])
    _ = simulate(() => halfway("update camera=2 planning=bridge"))
    power_loss()
    (report, programs) = (status(), started_programs())
    for id in linked().words() {
      expect programs.contains(id) or report.stdout.contains("  {id} is owed its restart\n")
    }

    expect hook("restart").exit_code == 0
    if is_unfinished() { expect halfway(recovery).exit_code is 0 | 4 }
    expect status().exit_code == 0 and started_programs() == linked()
  })
}
