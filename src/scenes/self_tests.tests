// Self-tests that fail, are cut short or do damage during an update.
import io
import json
import system
import server/scenarios { CommandResult, remove_file, run_command }
import ../journeys { Journey }
import ../samples { lineup }
import ./helpers {
  add_failing_test, add_self_test, breaks, cannot_start, flips_in, halfway, hangs, home,
  is_unfinished, linked, lose_home, publish, run_with_harmful_test, runs_of, save_journey,
  set_self_test, start_and_wait, status, stop_halfway, target, with_bench, with_catalog,
  working_lineups, works, works_slowly,
}

with scenarios

// Leaves camera=2 and planning=bridge linked, in an update in which these releases have failed.
fn stop_halfway_after_failures(failed: Str) {
  for id in lineup("camera=2 planning=bridge radar=2") { add_self_test("{id}", works) }
  stop_halfway()
  var journey = json.decode<Journey>(io.read("bench/unfinished-update.json"))
  for id in lineup("camera=2 planning=bridge") { journey.record_test(id, true) }
  for id in lineup(failed) { journey.record_test(id, false) }
  journey.record_test(samples.id("radar=1"), true)
  save_journey(journey)
}

test "a bridge that fails its self-test gives way to another" {
  with_bench(() => {
    publish(["planning=spare <objects:1,2 <tracks:1,2"])
    add_failing_test("planning=bridge")
    result = halfway("update {target}")
    expect flips_in(result) == "planning=bridge planning=spare camera=2 radar=2 planning=2"
    expect result.exit_code == 0 and linked() == target
  })
}

test "a target that fails, hangs or won't start sends the bench home" {
  with_bench(() => {
    script = each(breaks, hangs, cannot_start)
    add_self_test("planning=2", script)
    result = halfway("update {target} --test-timeout 5s")
    expect flips_in(result).ends_with("planning=2 planning=bridge camera=1 radar=1 planning=1")
    expect result.exit_code == 4 and linked() == home and not is_unfinished()
  })
}

test "a failed self-test at home is reported, and the links stay there" {
  with_catalog(() => {
    add_failing_test("camera=1")
    add_failing_test("radar=2")
    expect halfway("init {home}").exit_code == 5
    expect halfway("update {target}").exit_code == 5
    expect linked() == home and not is_unfinished()
  })
}

test "whatever else fails, a release that fails its self-test doesn't stay linked" {
  with_bench(() => {
    add_failing_test("planning=2")
    expect simulate(() => halfway("update {target}")).exit_code != 0
    expect working_lineups.has(linked())
    if is_unfinished() { expect halfway("resume").exit_code == 4 }
    expect linked() == home
  })
}

test "a self-test that a kill cut short is run again, except on the way home" {
  with_bench(() => {
    add_self_test("planning=2", works_slowly)
    update = start_and_wait("update {target}")
    expect linked() == target
    update.signal(:kill)

    (command, runs, goal) = each(
      ("resume", 2, target),
      ("update planning=2 camera=2 radar=2", 2, target),
      ("rollback", 1, home),
    )
    expect halfway(command).exit_code == 0 and linked() == goal
    expect runs_of("planning=2") == runs
  })
}

test "a self-test that damages any linked release has failed, and the bench goes home whole" {
  with_bench(() => {
    damaged = each("planning/bridge", "camera/2", "radar/1")
    file = each("bin/program", "seal.json")
    removed = system.any_path("bench/releases/{damaged}/{file}")
    expect run_with_harmful_test("update {target}", "camera=2", removed) == 4
    expect status() == CommandResult { stdout: "linked {home}\n" }
  })
}

test "the last self-test is checked too, even if the catalog can't undo its damage" {
  with_bench(() => {
    add_self_test("planning=2", works_slowly)
    update = start_and_wait("update {target}")
    expect linked() == target
    remove_file("bench/releases/planning/2/bin/program")
    if each(false, true) { io.remove_tree("catalog/planning") }
    expect update.wait_for_exit(1m) == 4
    expect update.stdout().contains(
      "planning=2 failed its self-test: it left planning=2 incomplete: bin/program is missing\n"
    )
    expect status() == CommandResult { stdout: "linked {home}\n" }
  })
}

test "init restores a release that a self-test damaged, and reports it" {
  with_catalog(() => {
    expect run_with_harmful_test("init {home}", "radar=1", "bench/releases/radar/1/bin/program")
      == 5
    expect status()
      == CommandResult { exit_code: 5, stdout: "linked {home}\n  radar=1 failed its self-test\n" }
  })
}

test "damage that a kill kept a self-test from answering for is found by the next run" {
  with_bench(() => {
    add_self_test("planning=2", works_slowly)
    update = start_and_wait("update {target}")
    expect linked() == target
    remove_file("bench/releases/planning/2/{each("bin/program", "seal.json")}")
    update.signal(:kill)

    (command, code, goal) =
      each(("resume -c catalog", 0, target), ("resume", 4, home), ("rollback", 0, home))
    expect run_command("{command} -b bench").exit_code == code
    expect status() == CommandResult { stdout: "linked {goal}\n" }
  })
}

test "an update that names a failed release tries it again, and so does its plan" {
  with_bench(() => {
    add_failing_test("planning=bridge")
    lose_home()
    expect halfway("update planning=bridge").exit_code == 5
    expect halfway("update planning=bridge").exit_code == 5 and runs_of("planning=bridge") == 2

    set_self_test("planning=bridge", works)
    mended = "camera=1 planning=bridge radar=1"
    expect halfway("plan planning=bridge") == CommandResult { stdout: "0 flips to {mended}\n" }
    expect halfway("update planning=bridge") == CommandResult {
      stdout: "0 flips to {mended}\nplanning=bridge passed its self-test\nupdated to {mended}\n",
    }

    expect status().exit_code == 0
  })
}

test "whichever release has failed, only an update that names it tries it again" {
  with_bench(() => {
    failed = each("camera=2", "planning=bridge", "radar=2")
    stop_halfway_after_failures(failed)
    is_cured = each(true, false)
    if not is_cured { set_self_test(failed, breaks) }
    earlier_runs = runs_of(failed)
    wanted = each(target, "camera=2 planning=bridge radar=2", "")
    is_named = wanted.contains(failed)
    if wanted != "" { expect (halfway("plan {wanted}").exit_code == 0) == is_named }

    result = halfway(if wanted == "" { "resume" } else { "update {wanted}" })
    expect runs_of(failed) - earlier_runs == if is_named { 1 } else { 0 }
    expect result.exit_code
      == if is_named and is_cured { 0 } else if is_named or wanted == "" { 4 } else { 3 }

    // If it was linked, its test came before any flip.
    (before_flips, _) = result.stdout.cut_text("flipped to")
    expect (before_flips.contains("\n{failed} passed")
        or before_flips.contains("\n{failed} failed"))
      == (is_named and failed != "radar=2")
  })
}
