// Returning to the earlier release when an onward flip's restart fails.
import server/scenarios { CommandResult, remove_file, run_command, write_file }
import ./helpers {
  breaks, cannot_start, flips_in, halfway, hangs, home, kill_during_restart, kill_midway,
  link_by_hand, linked, lose_home, progress, publish, queue_restarts, restarts, runs_of, status,
  target, with_hook, works,
}

with scenarios

test "a bridge that fails to restart is flipped back untested, and gives way to another" {
  with_hook(() => {
    publish(["planning=spare <objects:1,2 <tracks:1,2"])
    is_later_run = each(false, true)
    if is_later_run { kill_during_restart(0) }
    queue_restarts([breaks])
    result = halfway(if is_later_run { "resume" } else { "update {target}" })
    expect progress(result)[(if is_later_run { 0 } else { 1 })..][..5] == [
      "planning=bridge failed to restart: it exited with 7",
      "flipped to planning=1",
      "restarted planning=1",
      "planning=1 passed its self-test",
      "flipped to planning=spare",
    ]
    expect result.exit_code == 0 and linked() == target and runs_of("planning=bridge") == 0
  })
}

test "a target that fails to restart sends the bench home, where what it left is tested again" {
  with_hook(() => {
    queue_restarts([each(breaks, hangs, cannot_start)])
    result = halfway("update planning=bridge --test-timeout 5s")
    expect result.exit_code == 4 and result.stdout.ends_with("""
      flipped to planning=1
      restarted planning=1
      no safe sequence leads to camera=1 planning=bridge radar=1
        planning=bridge is ruled out by its failed restart
      0 flips to camera=1 planning=1 radar=1
      planning=1 passed its self-test
      went home to camera=1 planning=1 radar=1

      """)
    expect status().exit_code == 0 and halfway("update planning=bridge").exit_code == 0
  })
}

test "going home, an onward flip whose owed restart fails is still flipped back at once" {
  with_hook(() => {
    kill_during_restart(2)
    (command, code) = each(("rollback", 0), ("resume", 4))
    remove_file("bench/releases/planning/2/bin/program")
    queue_restarts([breaks])
    result = run_command("{command} -b bench")
    expect result.stdout.contains(
      "radar=2 failed to restart: it exited with 7\nflipped to radar=1\n"
    )
    expect flips_in(result) == "radar=1 camera=1 planning=1"
    expect result.exit_code == code and status().exit_code == 0
  })
}

test "a restart that fails after a flip back stops the run, and only a takeover gives a fresh try" {
  with_hook(() => {
    queue_restarts([works, breaks, breaks])
    stopped = halfway("update {target}")
    failure = "camera=1 failed to restart: it exited with 7"
    expect stopped.exit_code == 5 and stopped.stdout.ends_with("flipped to camera=1\n{failure}\n")
    expect status().stdout.lines()[1..] == [
      "  camera=1 is owed its restart",
      "  camera=1 is owed its self-test",
      "  an update is unfinished, heading onward to {target}",
    ]

    (command, code, goal) = each(("resume", 4, home), ("update {target}", 0, target))
    if command == "resume" {
      queue_restarts([breaks])
      again = halfway(command)
      expect again.stdout.contains("  camera=2 is ruled out by its failed restart\n")
      expect again.exit_code == 5 and progress(again)[1..] == [failure]
    } else {
      expect halfway("plan {target}").exit_code == 0
    }

    expect halfway(command).exit_code == code and linked() == goal
  })
}

test "a flip back returns to the release that was left last, even one that never restarted" {
  with_hook(() => {
    publish(["planning=spare <objects:1,2 <tracks:1,2"])
    kill_during_restart(0)
    queue_restarts([breaks])
    result = halfway("update planning=spare")
    expect flips_in(result) == "planning=spare planning=bridge planning=1" and result.exit_code == 4
    expect restarts() == "planning=bridge planning=spare planning=bridge planning=1"
  })
}

test "if no flip may return, a failed restart stays linked and owed, and resume carries on" {
  with_hook(() => {
    (is_lost_later, is_incompatible) = each((false, false), (true, false), (false, true))
    wanted = if is_incompatible { "radar=2" } else { "planning=bridge" }
    if is_incompatible {
      expect halfway("update {target}").exit_code == 0
      link_by_hand("radar", "../releases/radar/1")
    } else if is_lost_later {
      queue_restarts([hangs])
      kill_midway("update {wanted}")
    }

    if not is_incompatible { lose_home() }
    queue_restarts([breaks])
    result = halfway(if is_lost_later { "resume" } else { "update {wanted}" })
    expect result.exit_code == 5 and result.stderr.contains("no flip may return to ")
    expect result.stdout.ends_with("{wanted} failed to restart: it exited with 7\n")
    expect status().stdout.lines()[1..3]
      == ["  {wanted} is owed its restart", "  {wanted} is owed its self-test"]
    expect halfway("resume").exit_code == 0 and linked().contains(wanted)
  })
}

test "a release that's damaged by the time of its flip back is repaired first" {
  with_hook(() => {
    kill_during_restart(1)
    write_file("bench/releases/camera/1/{each("bin/program", "seal.json")}", "damaged")
    queue_restarts([breaks])
    result = halfway("resume")
    expect result.stdout.contains("staged camera=1\nflipped to camera=1\nrestarted camera=1\n")
    expect result.exit_code == 4 and status() == CommandResult { stdout: "linked {home}\n" }
  })
}

test "a release at home that has failed to restart isn't taken to have failed its self-test" {
  with_hook(() => {
    kill_during_restart(1)
    queue_restarts([breaks])
    result = halfway("update planning=bridge")
    expect result.stdout.contains("  camera=1 is ruled out by its failed restart\n")
    expect flips_in(result) == "camera=1 camera=2 camera=1 planning=1"
    expect result.exit_code == 4 and status().exit_code == 0
  })
}
