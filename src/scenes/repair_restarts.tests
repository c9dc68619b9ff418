// The restart that's owed when a linked release is replaced.
import io
import server/scenarios { CommandResult, power_loss, remove_file, write_file }
import ./helpers {
  breaks, flips_in, halfway, hangs, home, hook, is_unfinished, kill_during_restart, kill_midway,
  linked, no_hook, observe, publish, queue_restarts, restarts, run_with_harmful_test,
  running_at_home, set_restart, set_self_test, start_and_wait, status, target, unsure_components,
  with_bench, with_hook, works, works_slowly,
}

with scenarios

// Has the bench remember that this release failed its self-test, and nothing else.
fn remember_failure(release: Str) {
  write_file("bench/self-tests.json", `{"failed": ["` + release + `"], "owed": []}`)
}

// Returns a command that will find camera=1 and radar=1 linked, and will replace any that's
// damaged.
fn each_repairing_command() -> Text {
  (command, is_unfinished) = each(
    ("update planning=bridge", false),
    ("update {target}", true),
    ("resume", true),
    ("rollback", true),
    ("resume", false),
  )
  if is_unfinished {
    set_self_test("planning=bridge", hangs)
    kill_midway("update {target}")
    set_self_test("planning=bridge", works)
  } else if command == "resume" {
    remember_failure("planning=1")
  }

  command
}

// Leaves radar=1 owed a restart for its repair, with no update unfinished.
fn fail_restart_in_resume() {
  remember_failure("planning=1")
  write_file("bench/releases/radar/1/bin/program", "damaged")
  queue_restarts([breaks])
  expect halfway("resume").exit_code == 5 and not is_unfinished()
  remove_file("bench/self-tests.json")
}

test "a linked release that's repaired is restarted before any flip" {
  with_hook(() => {
    write_file("bench/releases/radar/1/bin/program", "damaged")
    result = halfway("update planning=bridge")
    expect result.stdout.contains("staged radar=1\nrestarted radar=1\n")
    expect result.exit_code == 0 and restarts() == "radar=1 planning=bridge"
  })
}

test "a stand-in is restarted before the flip that relies on it" {
  with_hook(() => {
    publish(["planning=1 <objects:1 <tracks:1,2"])
    remove_file("bench/releases/planning/1/seal.json")
    expect halfway("update radar=2").exit_code == 0 and restarts() == "planning=1 radar=2"
  })
}

test "with no hook, a warning says to restart a linked release that's repaired" {
  with_bench(() => {
    write_file("bench/releases/radar/1/bin/program", "damaged")
    result = halfway("update planning=bridge")
    expect result.exit_code == 0 and result.stderr.contains("restart radar")
  })
}

test "whichever command replaces linked releases, it does nothing else until each has restarted" {
  with_hook(() => {
    command = each_repairing_command()
    for path in ["camera/1", "radar/1"] { remove_file("bench/releases/{path}/bin/program") }
    earlier = restarts()
    first_restarts = each([works, works], [breaks, works], [works, breaks], [works, hangs])
    queue_restarts(first_restarts)

    var running = running_at_home()
    was_unfinished = is_unfinished()
    if was_unfinished { running["planning"] = Set.of(["planning=bridge"]) }
    var result = halfway("{command} --test-timeout 5s")
    observe(result.stdout, edit running)
    if first_restarts != [works, works] {
      failed = if first_restarts[0] == breaks { "camera=1" } else { "radar=1" }
      expect result.exit_code == 5 and flips_in(result) == ""
      expect is_unfinished() == (was_unfinished or command != "resume")
      report = status()
      expect report.exit_code == 5 and report.stdout.contains("  {failed} is owed its restart\n")
      result = halfway(command)
      observe(result.stdout, edit running)
    }

    expect result.exit_code == 0 and unsure_components(running) == []
    expect restarts()[earlier.size..].contains("camera=1 radar=1") and status().exit_code == 0
  })
}

test "whichever command restores what a self-test damaged, it restarts that before anything else" {
  with_hook(() => {
    command = each_repairing_command()
    is_retest = command == "resume" and not is_unfinished()
    tested = if is_retest or command == "rollback" { "planning=1" } else { "planning=bridge" }
    if command == "rollback" { remember_failure("planning=1") }

    set_self_test(tested, works_slowly)
    run = start_and_wait(command)
    for path in ["camera/1", "radar/1"] { remove_file("bench/releases/{path}/bin/program") }
    verdict = "{tested} failed its self-test: it left camera=1 incomplete: bin/program is missing"
    if each(false, true) {
      expect run.wait_for_exit(1m) == if tested == "planning=1" { 5 } else { 4 }
      expect run.stdout().contains(
        "restored camera=1\nrestarted camera=1\nrestored radar=1\nrestarted radar=1\n{verdict}\n"
      )
      return
    }

    queue_restarts([breaks])
    expect run.wait_for_exit(1m) == 5
    expect run.stdout()
      .ends_with("restored camera=1\ncamera=1 failed to restart: it exited with 7\n{verdict}\n")
    expect status().stdout.contains("  camera=1 is owed its restart\n  {tested} failed its self-")

    // The failed self-test still counts.
    recovery = halfway("resume")
    verb = if is_retest { "restored" } else { "staged" }
    expect recovery.stdout.contains("restarted camera=1\n{verb} radar=1\nrestarted radar=1\n")
    expect recovery.exit_code == if is_retest { 0 } else { 4 }
    expect linked() == home and status().exit_code == 0
  })
}

test "whatever fails, a linked release that has been replaced is restarted or owed its restart" {
  set_time_limit(120s)
  with_bench(() => {
    set_restart(works)
    expect hook("restart").exit_code == 0
    command = each("update radar=1", "resume")
    remember_failure("planning=1")
    write_file("bench/releases/radar/1/bin/program", "damaged")
    io.sync_tree("bench")
    result = simulate(() => halfway(command))
    power_loss()
    is_owed = status().stdout.contains("  radar=1 is owed its restart\n")
    if result.exit_code == 0 and result.stderr.contains("going on without the catalog") {
      expect linked() == "camera=1 planning=1 damaged" and not is_owed and restarts() == ""
      return
    }

    if linked() == home { expect is_owed or restarts().contains("radar=1") }
    if result.exit_code == 0 { expect linked() == home and not is_owed }

    earlier = restarts()
    expect halfway(command).exit_code == 0 and linked() == home and status().exit_code == 0
    if is_owed { expect restarts() != earlier }
  })
}

test "a repair waits for another component's owed restart, or for the flip that's its cure" {
  with_hook(() => {
    kill_during_restart(1)
    (command, restart, expected) = each(
      ("resume", works, "camera=2 radar=1 radar=2 planning=2"),
      ("resume", breaks, "camera=2 camera=1 radar=1 planning=1"),
      ("rollback", works, "camera=2 radar=1 camera=1 planning=1"),
      ("rollback", breaks, "camera=2 camera=1 radar=1 planning=1"),
    )
    remove_file("bench/releases/radar/1/{each("bin/program", "seal.json")}")
    queue_restarts([restart])
    expect halfway(command).exit_code
      == if (command, restart) == ("resume", breaks) { 4 } else { 0 }
    expect restarts() == "planning=bridge camera=2 {expected}" and status().exit_code == 0
  })
}

test "the cure for a failed restart may come before a repair, but not before a stand-in" {
  with_hook(() => {
    publish(["radar=1.1 >tracks:1"])
    fail_restart_in_resume()
    (file, code, later) = each(("bin/program", 0, " radar=1.1 planning=1"), ("seal.json", 5, ""))
    remove_file("bench/releases/planning/1/{file}")
    queue_restarts([breaks])
    expect halfway("update radar=1.1").exit_code == code and restarts() == "radar=1 radar=1{later}"
  })
}

test "a restart that's owed with no update unfinished is done first by the next run" {
  with_hook(() => {
    fail_restart_in_resume()
    expect status()
      == CommandResult { exit_code: 5, stdout: "linked {home}\n  radar=1 is owed its restart\n" }
    command = each("resume", "update planning=bridge")
    queue_restarts([breaks])
    expect halfway(command).exit_code == 5 and linked() == home
    expect halfway(command).exit_code == 0 and status().exit_code == 0
    expect restarts().starts_with("radar=1 radar=1 radar=1")
  })
}

test "another release can be the cure for a repaired one that won't restart" {
  with_hook(() => {
    publish(["radar=1.1 >tracks:1"])
    fail_restart_in_resume()
    expect halfway("update radar=1.1").exit_code == 0 and status().exit_code == 0
    expect restarts() == "radar=1 radar=1.1"
  })
}

test "a repair's restart is forgotten with the hook or the links, and a damaged record is reported" {
  with_hook(() => {
    fail_restart_in_resume()
    if each(false, true) {
      write_file("bench/owed-restart", "lidar")
      expect status().exit_code == 1 and halfway(each("resume", "update radar=1")).exit_code == 1
    }

    if each(false, true) {
      expect hook("--clear") == no_hook and hook("restart").exit_code == 0
    } else {
      io.remove_tree("bench/current")
      expect halfway("init {home}").exit_code == 0
    }

    expect status().exit_code == 0 and restarts() == "radar=1"
  })
}

test "init owes no restart for a release that it restores" {
  with_hook(() => {
    io.remove_tree("bench/current")
    expect run_with_harmful_test("init {home}", "radar=1", "bench/releases/radar/1/bin/program")
      == 5
    expect restarts() == "" and status().stdout == "linked {home}\n  radar=1 failed its self-test\n"
  })
}
