// Resuming, rolling back and taking over an unfinished update.
import file_details
import io
import system
import server/scenarios {
  CommandResult, power_loss, read_file, remove_file, run_command, write_file,
}
import ./helpers {
  bench_files, halfway, home, is_unfinished, linked, new_journey, publish, runs_of, save_journey,
  set_self_test, status, stop_halfway, target, with_bench, with_failed_radar, working_lineups,
  works,
}

with scenarios

// Returns the path of a catalog that can't be opened, for one reason or another.
fn each_unusable_catalog() -> Text {
  (path, denied) = each(
    ("unmounted", ""),
    ("catalog/radar/1/seal.json", ""),
    ("catalog", "catalog"),
    ("catalog", "catalog/radar"),
  )
  if denied != "" { file_details.chmod(system.any_path(denied), 0) }
  path
}

test "whatever fails, an update can be resumed or rolled back" {
  with_bench(() => {
    (command, goal) = each(("resume", target), ("rollback", home))
    _ = simulate(() => halfway("update {target}"))
    if not is_unfinished() {
      expect linked() == home or linked() == target
      return
    }

    // Once a link has flipped, the catalog isn't needed.
    catalog = if linked() == home { "-c catalog" } else { "" }
    expect run_command("{command} -b bench {catalog}").exit_code == 0
    power_loss()
    expect linked() == goal
    expect status() == CommandResult { stdout: "linked {goal}\n" }
  })
}

test "a recovery can itself be interrupted" {
  with_bench(() => {
    stop_halfway()
    (command, goal) = each(("resume", target), ("rollback", home))
    _ = simulate(() => run_command("{command} -b bench"))
    expect working_lineups.has(linked())
    if is_unfinished() { expect run_command("{command} -b bench").exit_code == 0 }
    expect linked() == goal
  })
}

test "a rollback that was killed is resumed homeward" {
  with_bench(() => {
    stop_halfway()
    _ = simulate(only: [:crash], () => halfway("rollback"))
    if linked().contains("camera=1") {
      _ = halfway("resume")
      expect linked() == home
    }
  })
}

test "resume goes home if the target has become incomplete" {
  with_bench(() => {
    stop_halfway()
    expect status().stdout.ends_with("  an update is unfinished, heading onward to {target}\n")
    remove_file("bench/releases/radar/2/bin/program")
    expect run_command("resume -b bench").exit_code == 4
    expect linked() == home
  })
}

test "with no way onward or home, the links stay until a catalog gives one" {
  with_bench(() => {
    stop_halfway()
    for name in ["1", "2"] { remove_file("bench/releases/planning/{name}/bin/program") }
    expect run_command("resume -b bench").exit_code == 5
    before = bench_files()
    expect run_command("rollback -b bench").exit_code == 3
    expect bench_files() == before
    expect linked() == "camera=2 planning=bridge radar=1"
    expect halfway("resume").exit_code == 0
    expect linked() == target
  })
}

test "a new target takes over from an unfinished update, and the rest go home" {
  with_bench(() => {
    stop_halfway()
    publish(["radar=1.1 >tracks:1"])
    expect halfway("update radar=1.1").exit_code == 0
    expect linked() == "camera=1 planning=1 radar=1.1"
  })
}

test "with no unfinished update, there's nothing to resume or roll back" {
  with_bench(() => {
    expect halfway("update {target}").exit_code == 0
    expect halfway("resume").exit_code == 0 and halfway("rollback").exit_code == 2
    expect linked() == target
  })
}

test "a damaged record of an update is reported, and not replaced" {
  with_bench(() => {
    write_file("bench/unfinished-update.json", "[")
    expect halfway(each("resume", "rollback", "update radar=1")).exit_code == 1
    expect read_file("bench/unfinished-update.json") == "["
  })
}

test "a recorded target for other components is an error, and not a dead end with no conflict" {
  with_bench(() => {
    save_journey(new_journey(home, each("camera=1", "radar=1 planning=1 camera=1")))
    expect halfway("resume") == CommandResult {
      exit_code: 1,
      stderr: "halfway: the links aren't for the same components as the update\n",
    }

    expect halfway("rollback").exit_code == 0
  })
}

test "an update that was recorded before there were hooks can be resumed" {
  with_bench(() => {
    write_file(
      "bench/unfinished-update.json",
      `{"home": ["camera=1", "planning=1", "radar=1"], "heading": "onward", "staged": [],`
        + ` "target": ["camera=2", "planning=2", "radar=2"], "tested": [], "failed": ["radar=2"]}`,
    )
    result = halfway("resume")
    expect result.exit_code == 4
    expect result.stdout.contains("  radar=2 is ruled out by its failed self-test\n")
  })
}

test "a catalog that isn't mounted yet doesn't stop resume or rollback" {
  with_bench(() => {
    stop_halfway()
    (command, goal) = each(("resume", target), ("rollback", home))
    result = run_command("{command} -b bench -c unmounted")
    expect result.exit_code == 0 and linked() == goal
    expect result.stderr
      == "halfway: going on without the catalog: \"unmounted\": no such file or folder\n"
  })
}

test "whyever the catalog can't be opened, recovery warns and does as it would without one" {
  with_bench(() => {
    (command, lost, code, goal) = each(
      ("resume", "", 0, target),
      ("resume", "radar/2", 4, home),
      ("rollback", "", 0, home),
      ("rollback", "camera/1", 3, "camera=2 planning=bridge radar=1"),
    )
    stop_halfway()
    if lost != "" { io.remove_tree(system.any_path("bench/releases/{lost}")) }
    catalog = each_unusable_catalog()
    result = run_command("{command} -b bench -c {catalog}")
    expect result.exit_code == code and linked() == goal
    expect result.stderr.starts_with("halfway: going on without the catalog: \"{catalog}")
  })
}

test "whyever the catalog can't be opened, remembered tests are run and no update begins" {
  with_failed_radar(() => {
    set_self_test("radar=1", works)
    catalog = each_unusable_catalog()
    for command in ["init {home} -b new", "plan {target} -b bench", "update {target} -b bench"] {
      expect run_command("{command} -c {catalog}").exit_code == 1
    }

    result = run_command("resume -b bench -c {catalog}")
    expect result.exit_code == 0 and runs_of("radar=1") == 2
    expect result.stderr.starts_with("halfway: going on without the catalog: \"{catalog}")
  })
}

test "with nothing to recover, a missing catalog is still named, and none is read" {
  with_bench(() => {
    remove_file("catalog/radar/2/seal.json")
    (command, code) = each(("resume", 0), ("rollback", 2))
    result = run_command("{command} -b bench -c unmounted")
    expect result.exit_code == code and result.stderr.contains("unmounted")
    expect halfway(command) == run_command("{command} -b bench")
  })
}
