// The self-tests that a bench remembers from one run to the next.
import exec { Script }
import io
import random
import system
import server/scenarios {
  CommandResult, power_loss, read_file, remove_file, run_command, write_file,
}
import ../samples { choices_of, lineup }
import ./helpers {
  add_failing_test, add_self_test, breaks, breaks_slowly, generations, halfway, hangs, home,
  is_unfinished, kill_midway, link_by_hand, linked, new_journey, run_or_kill, runs_of, save_journey,
  self_test_path, set_self_test, status, target, with_catalog, with_failed_radar, works,
  works_slowly,
}

with scenarios

// What an observer of the self-tests knows: for each release whose latest one didn't pass, the
// words that status has for that.
type Doubts = Map<Text, Text>

// Runs a command with a drawn end for each self-test, and kills it if one hangs.
fn run_observed(arguments: Str, edit rng: random.Rng, edit doubts: Doubts) -> Int? {
  ends = Map.of(choices_of(generations).keys(), id => (id, rng.below(8)))
  for id, end in ends {
    set_self_test("{id}", match end {
      0 => hangs
      1 | 2 => breaks
      else => works
    })
  }

  earlier_calls = Exec.calls.size
  (code, _) = run_or_kill(arguments)
  for call in Exec.calls[earlier_calls..] {
    id = ends.keys().first_where(id => call[0] == self_test_path("{id}")) else continue
    match ends[id] {
      0 => doubts["{id}"] = "is owed its self-test"
      1 | 2 => doubts["{id}"] = "failed its self-test"
      else => _ = doubts.swap_remove("{id}")
    }
  }

  code
}

test "a self-test that failed in init or at home is remembered until it passes" {
  with_catalog(() => {
    add_failing_test("radar=2")
    add_self_test("camera=1", works)
    is_at_init = each(true, false)
    if not is_at_init { expect halfway("init {home}").exit_code == 0 }
    set_self_test("camera=1", breaks)
    expect halfway(if is_at_init { "init {home}" } else { "update {target}" }).exit_code == 5
    expect status()
      == CommandResult { exit_code: 5, stdout: "linked {home}\n  camera=1 failed its self-test\n" }

    (command, before, after) = each(
      ("update camera=1", "0 flips to {home}\n", "updated to {home}\n"),
      ("resume", "no update is unfinished, and the links are {home}\n", ""),
    )
    expect halfway(command) == CommandResult {
      exit_code: 5,
      stdout: "{before}camera=1 failed its self-test: it exited with 7\n",
    }

    set_self_test("camera=1", works)
    expect halfway(command)
      == CommandResult { stdout: "{before}camera=1 passed its self-test\n{after}" }
    expect halfway(command) == CommandResult { stdout: before + after }
    expect status() == CommandResult { stdout: "linked {home}\n" }
  })
}

test "the self-tests that a kill cut short in init are still owed" {
  with_catalog(() => {
    add_self_test("camera=1", works_slowly)
    add_self_test("radar=1", works)
    kill_midway("init {home}")
    expect status() == CommandResult {
      exit_code: 5,
      stdout: "linked {home}\n  camera=1 is owed its self-test\n  radar=1 is owed its self-test\n",
    }

    expect halfway("resume").stdout.lines()[1..]
      == ["camera=1 passed its self-test", "radar=1 passed its self-test"]
    expect status().exit_code == 0
  })
}

test "in any history, a bench is only called good if each link's latest self-test passed" {
  set_time_limit(120s)
  with_catalog(() => {
    for id, _ in choices_of(generations) { add_self_test("{id}", works) }
    commands: [Str] = [
      "update {target}",
      "update {home}",
      "update planning=bridge",
      "update camera=2",
      "resume",
      "rollback",
    ]
    var rng = random.new(u64(each(0..24))), doubts = Doubts()
    for id in lineup(home) { doubts["{id}"] = "is owed its self-test" }
    for step in 0..10 {
      command = if step == 0 { "init {home}" } else { commands[rng.below(commands.size)] }
      code = run_observed(command, edit rng, edit doubts)
      lines = linked().words().filter_map(id => doubts.get(id).map(doubt => "  {id} {doubt}"))
      if code is some(0 | 4) { expect lines == [] }

      // An unfinished update may also owe tests that it hasn't begun.
      report = status()
      if is_unfinished() {
        expect report.exit_code == 5 and lines.all(line => report.stdout.lines().has(line))
      } else {
        expect report.stdout.lines()[1..].join("\n") == lines.join("\n")
        expect report.exit_code == if lines.is_empty() { 0 } else { 5 }
      }
    }
  })
}

test "whatever fails, a linked release that can't pass its self-test is never called good" {
  with_catalog(() => {
    add_failing_test("planning=1")
    add_failing_test("planning=bridge")
    command = each("init {home}", "resume", "update camera=1", "update planning=bridge")
    if not command.starts_with("init") { expect halfway("init {home}").exit_code == 5 }
    expect simulate(() => halfway(command)).exit_code != 0
    power_loss()
    if not io.exists("bench/current") { return }
    expect status().exit_code == 5
    for _ in 0..2 { expect halfway("resume").exit_code == 5 }
    expect status().stdout == "linked {home}\n  planning=1 failed its self-test\n"
  })
}

test "a remembered failure holds up no flip, and is tested once at the end if it's still linked" {
  with_failed_radar(() => {
    is_cured = each(false, true)
    if is_cured { set_self_test("radar=1", works) }
    result = halfway("update camera=2 planning=bridge")
    expect result.stdout.ends_with(
      if is_cured {
        "radar=1 passed its self-test\nupdated to camera=2 planning=bridge radar=1\n"
      } else {
        "flipped to camera=2\nradar=1 failed its self-test: it exited with 7\n"
      }
    )
    expect result.exit_code == (if is_cured { 0 } else { 5 }) and not is_unfinished()
    expect linked() == "camera=2 planning=bridge radar=1" and runs_of("radar=1") == 2

    expect halfway("update {target}").exit_code == 0 and runs_of("radar=1") == 2
    expect status().exit_code == 0
  })
}

test "a remembered test is run once at home, and not at all by a blocked command" {
  with_failed_radar(() => {
    expect halfway("update camera=2").exit_code == 3 and runs_of("radar=1") == 1
    add_failing_test(each("camera=2", "planning=2"))
    (code, expected) = each((0, 4), (1, 5))
    set_self_test("radar=1", Script { code })
    expect halfway("update {target}").exit_code == expected
    expect linked() == home and runs_of("radar=1") == 2
  })
}

test "a remembered test that a kill cuts short is owed, and still doesn't turn the update back" {
  with_failed_radar(() => {
    set_self_test("radar=1", breaks_slowly)
    kill_midway("update planning=bridge")
    expect status().stdout.lines()[1..] == [
      "  radar=1 is owed its self-test",
      "  an update is unfinished, heading onward to camera=1 planning=bridge radar=1",
    ]
    (command, links) = each(("resume", "camera=1 planning=bridge radar=1"), ("rollback", home))
    expect halfway(command).exit_code == 5 and linked() == links and not is_unfinished()
  })
}

test "a failed release that's linked again by hand is reported, after the conflicts" {
  with_failed_radar(() => {
    expect halfway("update {target}").exit_code == 0
    link_by_hand("radar", "../releases/radar/1")
    expect status().stdout.lines()[1..]
      == ["  planning=2 accepts tracks v2, but radar=1 speaks v1", "  radar=1 failed its self-test"]
  })
}

test "a bench from before verdicts were kept has passed, unless its unfinished update says not" {
  with_failed_radar(() => {
    remove_file("bench/self-tests.json")
    expect status().exit_code == 0

    var journey = new_journey(home, home)
    has_failed = each(true, false)
    if has_failed {
      journey.failed[samples.id("radar=1")] = :self_test
    } else {
      journey.tested = []
    }

    save_journey(journey)
    expect status().stdout.lines()[1..] == [
      if has_failed { "  radar=1 failed its self-test" } else { "  radar=1 is owed its self-test" },
      "  an update is unfinished, heading onward to {home}",
    ]
    expect halfway("rollback").exit_code == 5
    expect status().stdout == "linked {home}\n  radar=1 failed its self-test\n"
  })
}

test "a damaged record of verdicts is reported before any flip, and not replaced" {
  with_failed_radar(() => {
    write_file("bench/self-tests.json", "[")
    expect status().exit_code == 1
    expect halfway(each("resume", "plan {target}", "update {target}")).exit_code == 1
    expect linked() == home and read_file("bench/self-tests.json") == "["
  })
}

test "resume only runs a remembered test on a whole release, and doesn't blame it for old damage" {
  with_failed_radar(() => {
    set_self_test("radar=1", works)
    (damaged, file) =
      (each("radar/1", "camera/1"), each("bin/program", "release.json", "seal.json"))
    io.remove(system.any_path("bench/releases/{damaged}/{file}"))
    catalog = each("-c catalog", "")
    result = run_command("resume -b bench {catalog}")
    is_repaired = catalog != "" and file != "seal.json"
    if is_repaired or damaged == "camera/1" {
      expect result.exit_code == 0 and runs_of("radar=1") == 2
    } else {
      expect result.exit_code == 5 and runs_of("radar=1") == 1
      expect result.stdout.ends_with("radar=1 can't be tested, as it's incomplete\n")
    }

    expect (status().exit_code == 0) == is_repaired
  })
}
