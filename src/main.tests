// These tests run the real main on a simulated machine.
import exec { Script }
import file_details
import io
import random
import system
import server/scenarios {
  CommandResult, check_concurrent, main_host, power_loss, read_file, remove_file, run_command,
  write_file,
}
import ./journeys { Restart }
import ./lineups
import ./samples { choices_of, lineup }
import ./scenes/helpers {
  add_own_entries, bench_files, breaks, cannot_start, flips_in, generations, halfway, hangs, home,
  hook, is_unfinished, kill_during_restart, kill_midway, link_by_hand, linked, lose_home,
  new_journey, no_hook, observe, own_entries, progress, publish, queue_restarts, restarts,
  run_or_kill, running_at_home, runs_of, save_journey, set_restart, set_self_test, start_and_wait,
  status, target, unsure_components, with_bench, with_failed_radar, with_hook, working_lineups,
  works, works_slowly,
}

with scenarios

pub fn with_machine(scene: fn()) { scenarios.run(main, autostart: false, scene) }

test "a hook is saved, replaced, shown and cleared" {
  with_bench(() => {
    expect hook() == no_hook
    for command in ["restart", `echo "$COMPONENT" \ é`, " two\nlines\n"] {
      saved = CommandResult { stdout: "restart hook: {command}\n" }
      expect hook("'{command}'") == saved and hook() == saved
    }

    for _ in 0..2 { expect hook("--clear") == no_hook and hook() == no_hook }
    expect io.list_names("bench") == ["current", "releases"]
  })
}

test "a hook command that's empty or unclear is refused, and the hook stays" {
  with_bench(() => {
    saved = hook("restart")
    expect hook(each("''", "' '", "--clear other", "--clear ''", "two words")).exit_code == 2
    expect hook() == saved
  })
}

test "a folder with no links gets no hook" {
  with_machine(() => {
    io.make_folders("bench")
    expect hook(each("", "restart", "--clear")) == CommandResult {
      exit_code: 1,
      stderr: "halfway: the bench has no links yet, so use init\n",
    }

    expect io.list_names("bench") == []
  })
}

test "an unfinished update's hook can be replaced or cleared, but it can't get a first one" {
  with_bench(() => {
    expect hook("restart").exit_code == 0
    save_journey(new_journey(home, home))
    expect hook("other").exit_code == 0 and hook("--clear") == no_hook
    expect hook("restart").exit_code == 2 and hook() == no_hook
    expect halfway("resume").exit_code == 0 and hook("restart").exit_code == 0
  })
}

test "whatever fails, the bench has its old hook or its new one" {
  with_bench(() => {
    earlier = hook("restart")
    (arguments, later) =
      each(("other", CommandResult { stdout: "restart hook: other\n" }), ("--clear", no_hook))
    result = simulate(() => hook(arguments))
    power_loss()
    expect hook() == later or (result.exit_code != 0 and hook() == earlier)
  })
}

test "each flip is followed by its restart, and then its self-test" {
  with_hook(() => {
    result = halfway("update {target}")
    flips = lineup("planning=bridge camera=2 radar=2 planning=2")
    steps = flips.flat_map(id => ["flipped to {id}", "restarted {id}", "{id} passed its self-test"])
    expect result.exit_code == 0 and progress(result) == steps + ["updated to {target}"]
    expect restarts() == "planning=bridge camera=2 radar=2 planning=2"
    expect status() == CommandResult { stdout: "linked {target}\n" }
  })
}

test "init, plan and blocked commands restart nothing" {
  with_hook(() => {
    kill_during_restart(1)
    expect halfway("plan {target}").exit_code == 0 and halfway("update camera=2").exit_code == 3
    io.remove_tree("bench/current")
    write_file("bench/releases/radar/1/bin/program", "damaged")
    expect halfway("init {home}").exit_code == 0 and halfway("resume").exit_code == 0
    expect restarts() == "planning=bridge camera=2"
    expect status().exit_code == 0 and hook().stdout == "restart hook: restart\n"
  })
}

test "a restart that a kill cut short is owed, and comes first unless its link flips first" {
  with_hook(() => {
    kill_during_restart(2)
    power_loss()
    expect status() == CommandResult {
      exit_code: 5,
      stdout: """
        linked camera=2 planning=bridge radar=2
          radar=2 is owed its restart
          radar=2 is owed its self-test
          an update is unfinished, heading onward to camera=2 planning=2 radar=2

        """,
    }

    (command, first_steps) = each(
      ("resume", "restarted radar=2, radar=2 passed its self-test, flipped to planning=2"),
      ("rollback", "restarted radar=2, flipped to camera=1, restarted camera=1"),
      (
        "update camera=2 planning=bridge",
        "flipped to radar=1, restarted radar=1, radar=1 passed its self-test",
      ),
    )
    result = halfway(command)
    expect result.exit_code == 0 and progress(result)[..3].join(", ") == first_steps
  })
}

test "a restart that fails on the way home stops the run, until the hook works" {
  with_hook(() => {
    kill_during_restart(1)
    (script, reason) =
      each((breaks, "it exited with 7"), (hangs, "it timed out"), (cannot_start, "it can't be run"))
    set_restart(script)
    failure = "camera=1 failed to restart: {reason}"
    stopped = halfway("rollback --test-timeout 5s")
    expect stopped.exit_code == 5 and progress(stopped) == ["flipped to camera=1", failure]
    again = halfway("{each("resume", "rollback", "update radar=1")} --test-timeout 5s")
    expect again.exit_code == 5 and progress(again) == [failure]
    expect status().stdout.lines()[1] == "  camera=1 is owed its restart"

    set_restart(works)
    expect halfway("rollback").exit_code == 0 and linked() == home
    expect restarts().ends_with("camera=1 camera=1 planning=1")
  })
}

test "clearing the hook forgets an owed restart" {
  with_hook(() => {
    kill_during_restart(0)
    expect hook("--clear") == no_hook and not status().stdout.contains("restart")
    expect halfway("resume").exit_code == 0 and linked() == target
    expect hook("restart").exit_code == 0 and status().exit_code == 0
    expect restarts() == "planning=bridge"
  })
}

test "a flip that isn't made is owed no restart" {
  with_hook(() => {
    queue_restarts([works_slowly])
    update = start_and_wait("update {target}")
    remove_file("bench/releases/camera/2/bin/program")
    expect update.wait_for_exit(1m) == 1 and not status().stdout.contains("restart")
    expect halfway("rollback").exit_code == 0 and restarts() == "planning=bridge planning=1"
  })
}

test "a restart stays owed if its link is changed by hand, and is reported after the conflicts" {
  with_hook(() => {
    kill_during_restart(3)
    link_by_hand("planning", "../releases/planning/1")
    expect status().stdout.lines()[2..4] == [
      "  planning=1 accepts tracks v1, but radar=2 speaks v2",
      "  planning=1 is owed its restart",
    ]
  })
}

test "a hook that's been blanked stops an update before any flip, and can be replaced" {
  with_hook(() => {
    write_file("bench/restart-hook", "\n")
    expect halfway("update {target}")
      == CommandResult { exit_code: 1, stderr: "halfway: restart-hook has no command in it\n" }
    expect hook("restart").exit_code == 0 and halfway("update {target}").exit_code == 0
  })
}

test "a bridge that fails to restart is flipped back untested, and gives way to another" {
  with_hook(() => {
    publish(["planning=spare <objects:1,2 <tracks:1,2"])
    is_later_run = each(false, true)
    if is_later_run { kill_during_restart(0) }
    queue_restarts([breaks])
    result = halfway(if is_later_run { "resume" } else { "update {target}" })
    expect progress(result)[(if is_later_run { 0 } else { 1 })..][..5] == [
      "planning=bridge failed to restart: it exited with 7",
      "flipped to planning=1",
      "restarted planning=1",
      "planning=1 passed its self-test",
      "flipped to planning=spare",
    ]
    expect result.exit_code == 0 and linked() == target and runs_of("planning=bridge") == 0
  })
}

test "a target that fails to restart sends the bench home, where what it left is tested again" {
  with_hook(() => {
    queue_restarts([each(breaks, hangs, cannot_start)])
    result = halfway("update planning=bridge --test-timeout 5s")
    expect result.exit_code == 4 and result.stdout.ends_with("""
      flipped to planning=1
      restarted planning=1
      no safe sequence leads to camera=1 planning=bridge radar=1
        planning=bridge is ruled out by its failed restart
      0 flips to camera=1 planning=1 radar=1
      planning=1 passed its self-test
      went home to camera=1 planning=1 radar=1

      """)
    expect status().exit_code == 0 and halfway("update planning=bridge").exit_code == 0
  })
}

test "going home, an onward flip whose owed restart fails is still flipped back at once" {
  with_hook(() => {
    kill_during_restart(2)
    (command, code) = each(("rollback", 0), ("resume", 4))
    remove_file("bench/releases/planning/2/bin/program")
    queue_restarts([breaks])
    result = run_command("{command} -b bench")
    expect result.stdout.contains(
      "radar=2 failed to restart: it exited with 7\nflipped to radar=1\n"
    )
    expect flips_in(result) == "radar=1 camera=1 planning=1"
    expect result.exit_code == code and status().exit_code == 0
  })
}

test "a restart that fails after a flip back stops the run, and only a takeover gives a fresh try" {
  with_hook(() => {
    queue_restarts([works, breaks, breaks])
    stopped = halfway("update {target}")
    failure = "camera=1 failed to restart: it exited with 7"
    expect stopped.exit_code == 5 and stopped.stdout.ends_with("flipped to camera=1\n{failure}\n")
    expect status().stdout.lines()[1..] == [
      "  camera=1 is owed its restart",
      "  camera=1 is owed its self-test",
      "  an update is unfinished, heading onward to {target}",
    ]

    (command, code, goal) = each(("resume", 4, home), ("update {target}", 0, target))
    if command == "resume" {
      queue_restarts([breaks])
      again = halfway(command)
      expect again.stdout.contains("  camera=2 is ruled out by its failed restart\n")
      expect again.exit_code == 5 and progress(again)[1..] == [failure]
    } else {
      expect halfway("plan {target}").exit_code == 0
    }

    expect halfway(command).exit_code == code and linked() == goal
  })
}

test "a flip back returns to the release that was left last, even one that never restarted" {
  with_hook(() => {
    publish(["planning=spare <objects:1,2 <tracks:1,2"])
    kill_during_restart(0)
    queue_restarts([breaks])
    result = halfway("update planning=spare")
    expect flips_in(result) == "planning=spare planning=bridge planning=1" and result.exit_code == 4
    expect restarts() == "planning=bridge planning=spare planning=bridge planning=1"
  })
}

test "if no flip may return, a failed restart stays linked and owed, and resume carries on" {
  with_hook(() => {
    (is_lost_later, is_incompatible) = each((false, false), (true, false), (false, true))
    wanted = if is_incompatible { "radar=2" } else { "planning=bridge" }
    if is_incompatible {
      expect halfway("update {target}").exit_code == 0
      link_by_hand("radar", "../releases/radar/1")
    } else if is_lost_later {
      queue_restarts([hangs])
      kill_midway("update {wanted}")
    }

    if not is_incompatible { lose_home() }
    queue_restarts([breaks])
    result = halfway(if is_lost_later { "resume" } else { "update {wanted}" })
    expect result.exit_code == 5 and result.stderr.contains("no flip may return to ")
    expect result.stdout.ends_with("{wanted} failed to restart: it exited with 7\n")
    expect status().stdout.lines()[1..3]
      == ["  {wanted} is owed its restart", "  {wanted} is owed its self-test"]
    expect halfway("resume").exit_code == 0 and linked().contains(wanted)
  })
}

test "a release that's damaged by the time of its flip back is repaired first" {
  with_hook(() => {
    kill_during_restart(1)
    write_file("bench/releases/camera/1/{each("bin/program", "seal.json")}", "damaged")
    queue_restarts([breaks])
    result = halfway("resume")
    expect result.stdout.contains("staged camera=1\nflipped to camera=1\nrestarted camera=1\n")
    expect result.exit_code == 4 and status() == CommandResult { stdout: "linked {home}\n" }
  })
}

test "a release at home that has failed to restart isn't taken to have failed its self-test" {
  with_hook(() => {
    kill_during_restart(1)
    queue_restarts([breaks])
    result = halfway("update planning=bridge")
    expect result.stdout.contains("  camera=1 is ruled out by its failed restart\n")
    expect flips_in(result) == "camera=1 camera=2 camera=1 planning=1"
    expect result.exit_code == 4 and status().exit_code == 0
  })
}

// Replaces the hook with one that does these things first, and then works.
fn set_flaky_hook(name: Str, scripts: [Script]) {
  expect hook(name).exit_code == 0
  for script in scripts { Exec.register_once("/bin/sh", script, [name]) }
}

test "in any history, nothing else happens while a restart is owed, and the bench can recover" {
  set_time_limit(120s)
  with_hook(() => {
    publish(["planning=spare <objects:1,2 <tracks:1,2"])
    commands: [Str] = [
      "update {target}",
      "update {home}",
      "update planning=spare",
      "update planning=bridge radar=2",
      "resume",
      "rollback",
    ]
    var rng = random.new(u64(each(0..24))), running = running_at_home()
    has_damage = each(false, true)
    for step in 0..10 {
      for id in lineup(linked()) {
        if not has_damage or rng.below(4) > 0 { continue }
        file = if rng.below(2) == 0 { "release.json" } else { "seal.json" }
        write_file("bench/releases/{id.component}/{id.name}/{file}", `{}`)
      }

      set_flaky_hook(
        "flaky-{step}",
        List.filled_by(6, _ => [works, works, works, breaks, hangs][rng.below(5)]),
      )
      for id, _ in choices_of(generations) {
        set_self_test("{id}", if rng.below(10) == 0 { breaks } else { works })
      }

      (code, output) = run_or_kill(commands[rng.below(commands.size)])
      observe(output, edit running)

      unsure = unsure_components(running)
      owed = lineup(linked()).filter(id => unsure.has(id.component))
      report = status()
      expect report.stdout.lines().filter(line => line.contains("restart")).join("\n")
        == owed.map(id => "  {id} is owed its restart").join("\n")
      if not owed.is_empty() { expect code is not some(0 | 4) and report.exit_code == 5 }
    }

    for id, _ in choices_of(generations) { set_self_test("{id}", works) }
    expect hook("restart").exit_code == 0
    recovery = halfway("resume")
    observe(recovery.stdout, edit running)
    if has_damage { observe(halfway("update {linked()}").stdout, edit running) }
    expect recovery.exit_code is 0 | 4 and status().exit_code == 0
    for id in lineup(linked()) { expect running[id.component] == Set.of(["{id}"]) }
  })
}

// The programs that have been started, if each run of the hook got as far as that.
fn started_programs() -> Text {
  var programs = lineup(home)
  for id in lineup(restarts()) {
    programs = lineups.changed(programs, [id])
    expect working_lineups.has(lineups.describe(programs))
  }

  lineups.describe(programs)
}

test "whatever fails, no restart is lost, and the programs stay compatible" {
  set_time_limit(120s)
  with_bench(() => {
    (second_restart, recovery) = each((works, "rollback"), (breaks, "resume"))
    set_restart(works)
    set_flaky_hook("flaky", [works, second_restart])
    _ = simulate(() => halfway("update camera=2 planning=bridge"))
    power_loss()
    (report, programs) = (status(), started_programs())
    for id in linked().words() {
      expect programs.contains(id) or report.stdout.contains("  {id} is owed its restart\n")
    }

    expect hook("restart").exit_code == 0
    if is_unfinished() { expect halfway(recovery).exit_code is 0 | 4 }
    expect status().exit_code == 0 and started_programs() == linked()
  })
}

fn prune() -> CommandResult { run_command("prune -b bench") }

// The paths two levels below bench/releases, written as releases.
fn staged() -> Text {
  folder = io.Folder.open_to_read("bench/releases")
  folder.list_names()
    .flat_map(component => folder.list_names(component).map(name => "{component}={name}"))
    .join(" ")
}

// A bench that has crossed the bridge to the target, and so has four old releases.
fn with_old_releases(scene: fn()) {
  with_bench(() => {
    expect halfway("update {target}").exit_code == 0
    scene()
  })
}

const pruned_old_releases = CommandResult {
  stdout: """
    removed camera=1
    removed planning=1
    removed planning=bridge
    removed radar=1
    pruned 4 releases

    """,
}

test "prune removes the releases that aren't linked, and an update stages them again" {
  with_old_releases(() => {
    expect prune() == pruned_old_releases and staged() == target
    expect prune() == CommandResult { stdout: "nothing to prune\n" }
    expect status() == CommandResult { stdout: "linked {target}\n" }

    result = halfway("update {home}")
    expect result.exit_code == 0 and result.stderr == "" and linked() == home
    expect result.stdout.count("staged ") == 4
  })
}

test "prune goes in order of component and then of release, as text, whatever is in them" {
  with_bench(() => {
    for path in ["lidar/9", "lidar-2/1", "lidar/10", "Sonar/1"] {
      write_file("bench/releases/{path}/logs/today", "")
    }

    expect prune().stdout.lines() == [
      "removed Sonar=1",
      "removed lidar=10",
      "removed lidar=9",
      "removed lidar-2=1",
      "pruned 4 releases",
    ]
    io.make_folders("bench/releases/radar/0")
    expect prune() == CommandResult { stdout: "removed radar=0\npruned 1 release\n" }
    expect staged() == home
  })
}

test "prune silently leaves what isn't a release's folder" {
  with_bench(() => {
    for path in ["notes", "radar/notes", "radar/.upload/run", "radar/a=b/run", "old stuff/1/run"] {
      write_file("bench/releases/{path}", "mine")
    }

    write_file("bench/replaced/radar/0/copy-1/run", "mine")
    bench = io.Folder.open_to_edit("bench")
    file_details.make_symlink_below(bench, "releases/lidar", "../replaced/radar")
    file_details.make_symlink_below(bench, "releases/radar/0", "../../replaced/radar/0")
    file_details.make_symlink_below(bench, "releases/radar/dangling", "gone")
    before = bench_files()
    expect prune() == CommandResult { stdout: "nothing to prune\n" } and bench_files() == before
  })
}

test "prune removes nothing unless it can tell what's linked and what an update needs" {
  with_old_releases(() => {
    match each("no folder", "no links", "stray link", "bad record") {
      "no folder" => io.remove_tree("bench/current")
      "no links" => for name in io.list_names("bench/current") {
        io.Folder.open_to_edit("bench").remove("current/{name}")
      }
      "stray link" => link_by_hand("radar", "../releases/camera/1")
      else => write_file("bench/unfinished-update.json", "[")
    }

    before = bench_files()
    result = prune()
    expect result.exit_code == 1 and result.stdout == "" and bench_files() == before
    expect result.stderr
      == if status().exit_code == 1 {
        status().stderr
      } else {
        "halfway: the bench has no links yet, so use init\n"
      }
  })
}

test "prune keeps what an unfinished update may need, so it can end with no catalog" {
  with_hook(() => {
    write_file("bench/releases/radar/0/bin/program", "old")
    kill_during_restart(each(0..4))
    calls = Exec.calls.size
    unlinked = staged().words().filter(id => id != "radar=0" and not linked().contains(id))
    expect unlinked.size == 4
      and prune() == CommandResult {
        stdout: "removed radar=0\npruned 1 release\n",
        stderr: unlinked
          .map(id => "halfway: keeping {id}, as the unfinished update may need it\n")
          .join(""),
      }

    expect Exec.calls.size == calls
    (command, restart, code, goal) =
      each(("resume", works, 0, target), ("resume", breaks, 4, home), ("rollback", works, 0, home))
    queue_restarts([restart])
    expect run_command("{command} -b bench").exit_code == code and linked() == goal
    expect prune().exit_code == 0 and staged() == goal
  })
}

test "prune keeps the home, target and flip back of an update that hasn't staged them" {
  with_old_releases(() => {
    expect hook("restart").exit_code == 0
    var journey = new_journey("camera=1 planning=2 radar=2", "camera=2 planning=2 radar=1")
    journey.owed_restart = Restart {
      release: samples.id("planning=2"),
      fallback: samples.id("planning=1"),
    }

    save_journey(journey)
    expect prune().stdout == "removed planning=bridge\npruned 1 release\n"
  })
}

test "prune runs no self-test, and forgets no verdict" {
  with_failed_radar(() => {
    expect halfway("update {target}").exit_code == 0
    verdicts = read_file("bench/self-tests.json")
    expect prune() == pruned_old_releases and runs_of("radar=1") == 1
    expect verdicts is not none and read_file("bench/self-tests.json") == verdicts
  })
}

test "prune doesn't mix with an update to an old release, or with another prune" {
  with_bench(() => {
    expect halfway("update planning=bridge").exit_code == 0
    (first, second) = each(
      ("prune -b bench", "update planning=1 -b bench -c catalog"),
      ("update planning=1 -b bench -c catalog", "prune -b bench"),
      ("prune -b bench", "prune -b bench"),
    )
    check_concurrent(first, second, reads: ["status -b bench"], busy: [
      "another run is using the bench",
    ])
  })
}

// Each entry's path, kind, mode and contents, outside the folders of the four old releases.
fn all_but_old_releases() -> List<Text> {
  old_paths = lineup("{home} planning=bridge").map(id => "releases/{id.path()}")
  own_entries("").filter(line => not old_paths.any(path => line.starts_with(path)))
}

// Gives the old radar=1 folders that are hard to remove, and links to things that have to stay.
fn add_awkward_entries() {
  _ = add_own_entries("releases/radar/1")
  bench = io.Folder.open_to_edit("bench")
  write_file("bench/shared/maps", "mine")
  file_details.chmod("bench/shared", 0o555)
  file_details.chmod("bench/releases/radar/2/bin/program", 0o444)
  file_details.make_symlink_below(bench, "releases/radar/1/maps/new", "../../2")
  file_details.make_hard_link_in(
    bench,
    "releases/radar/2/bin/program",
    "releases/radar/1/maps/same",
  )
}

test "prune removes read-only folders, and changes nothing that a link in them leads to" {
  with_old_releases(() => {
    add_awkward_entries()
    before = all_but_old_releases()
    mode = each(0o555, 0o444, 0o111, 0)
    for path in each(["/maps/old", "/maps", ""], ["/maps", "/bin", "/empty"]) {
      file_details.chmod(system.any_path("bench/releases/radar/1{path}"), mode)
    }

    expect prune() == pruned_old_releases
    expect staged() == target and all_but_old_releases() == before
  })
}

test "prune names what it can't remove or list, and the others still go" {
  with_old_releases(() => {
    (mode, message) = each(
      (0o555, "can't remove camera=1: \"bench/releases/camera/1\""),
      (0o111, "can't list the releases of camera: \"bench/releases/camera\""),
    )
    file_details.chmod("bench/releases/camera", mode)
    stderr = "halfway: {message}: access is denied\n"
    expect prune() == CommandResult {
      exit_code: 1,
      stdout: "removed planning=1\nremoved planning=bridge\nremoved radar=1\npruned 3 releases\n",
      stderr,
    }

    expect prune() == CommandResult { exit_code: 1, stdout: "pruned 0 releases\n", stderr }
    file_details.chmod("bench/releases/camera", 0o755)
    expect prune() == CommandResult { stdout: "removed camera=1\npruned 1 release\n" }
  })
}

test "prune leaves a disk that's mounted in an old release as it is, and can still update" {
  with_old_releases(() => {
    write_file("bench/releases/radar/1/data/recordings/monday", "mine")
    main_host().edit_disk(disk => disk.mount("bench/releases/radar/1/data"))
    for path in ["1/data/recordings", "1/data", "1/bin", "1"] {
      file_details.chmod(system.any_path("bench/releases/radar/{path}"), 0o555)
    }

    before = own_entries("releases/radar/1/data")
    result = prune()
    expect result.exit_code == 1 and result.stdout.ends_with("pruned 3 releases\n")
    expect result.stderr.starts_with("halfway: can't remove radar=1: ")
    expect own_entries("releases/radar/1/data") == before
    expect halfway("update planning=bridge").exit_code == 0
  })
}

test "whatever fails, prune changes only the old releases, and running it again finishes the job" {
  set_time_limit(120s)
  with_old_releases(() => {
    add_awkward_entries()
    file_details.chmod("bench/releases/radar/1", 0o555)
    io.sync_tree("bench")
    before = all_but_old_releases()
    result = simulate(() => prune())
    if each(false, true) { power_loss() }
    expect all_but_old_releases() == before
    if result.exit_code == 0 { expect result == pruned_old_releases }
    for id in result.stdout.lines().filter_map(line => line.strip_prefix("removed ")) {
      expect not staged().words().has(id)
    }

    expect prune().exit_code == 0
    power_loss()
    expect staged() == target and all_but_old_releases() == before
  })
}

test "whatever fails in prune, a later update gives a program all of its own entries or none" {
  set_time_limit(120s)
  with_bench(() => {
    expect halfway("update planning=bridge").exit_code == 0
    own = add_own_entries("releases/planning/1")
    io.sync_tree("bench")
    _ = simulate(() => prune())
    expect halfway("update planning=1").exit_code == 0 and linked() == home
    expect own_entries("releases/planning/1") == own or own_entries("releases/planning/1") == []
  })
}

test "wherever an update was cut short, it can be resumed or rolled back after a prune" {
  set_time_limit(120s)
  with_bench(() => {
    bridged = "camera=2 planning=bridge radar=1"
    (command, goal) = each(("resume", bridged), ("rollback", home))
    _ = simulate(only: [:crash], () => halfway("update {bridged}"))
    expect prune().exit_code == 0
    power_loss()
    expect working_lineups.has(linked())
    if not is_unfinished() { return }
    catalog = if linked() == home { "-c catalog" } else { "" }
    expect run_command("{command} -b bench {catalog}").exit_code == 0 and linked() == goal
  })
}

const indirect_radar = CommandResult {
  exit_code: 1,
  stderr: "halfway: current/radar reaches its release through another symbolic link\n",
}

test "prune removes nothing if a link goes by another name, wherever that leads" {
  with_old_releases(() => {
    bench = io.Folder.open_to_edit("bench")
    write_file("bench/releases/radar/10/bin/program", "radar=10")
    file_details.make_symlink_below(bench, "releases/radar/1/next", "../2")
    to = each("1", "10", "../camera/1/bin", "latest", "gone", "1/next")
    file_details.make_symlink_below(bench, "releases/radar/latest", to)
    link_by_hand("radar", "../releases/radar/latest")
    before = bench_files()
    expect prune() == indirect_radar and bench_files() == before
  })
}

test "prune removes nothing if a linked release's component's folder has been moved" {
  with_old_releases(() => {
    bench = io.Folder.open_to_edit("bench")
    moved = each("releases/sensor", "elsewhere")
    bench.rename("releases/radar", moved)
    file_details.make_symlink_below(bench, "releases/radar", "../{moved}")
    before = bench_files()
    expect prune() == indirect_radar and bench_files() == before
  })
}

test "prune removes nothing if it may not look where a link leads" {
  with_old_releases(() => {
    before = bench_files()
    file_details.chmod("bench/releases/radar", 0)
    result = prune()
    expect result.exit_code == 1 and result.stdout == "" and result.stderr.contains("radar")
    file_details.chmod("bench/releases/radar", 0o755)
    expect bench_files() == before
  })
}

test "prune doesn't go through a link that's in place of the releases' folder" {
  with_old_releases(() => {
    bench = io.Folder.open_to_edit("bench")
    bench.rename("releases", "elsewhere")
    file_details.make_symlink_below(bench, "releases", "elsewhere")
    before = bench_files()
    expect prune().exit_code == 1 and bench_files() == before
  })
}

test "wherever a link's way has another symbolic link, prune names it and removes nothing" {
  with_old_releases(() => {
    bench = io.Folder.open_to_edit("bench")
    component = each("camera", "planning", "radar")
    (path, up) =
      each(("releases", ""), ("releases/{component}", "../"), ("releases/{component}/2", "../../"))
    (moved, to) = each(
      ("kept", "kept"),
      ("kept", "../bench/kept"),
      ("kept", "gone"),
      ("kept", path),
      ("old/1/kept", "old/1/kept"),
    )
    bench.make_folders("old/1")
    bench.rename(path, moved)
    file_details.make_symlink_below(io.Folder.open_to_edit("."), "bench/{path}", "{up}{to}")

    before = bench_files()
    result = prune()
    expect result.exit_code == 1 and result.stdout == "" and bench_files() == before
    for name in ["camera", "planning", "radar"] {
      expect result.stderr.contains("current/{name} ") == (name == component or path == "releases")
    }
  })
}
