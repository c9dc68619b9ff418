// Removing the releases that aren't linked.
import file_details
import io
import system
import server/scenarios {
  CommandResult, check_concurrent, main_host, power_loss, read_file, run_command, write_file,
}
import ../journeys { Restart }
import ../samples { lineup }
import ./helpers {
  add_own_entries, bench_files, breaks, halfway, home, hook, is_unfinished, kill_during_restart,
  link_by_hand, linked, new_journey, own_entries, queue_restarts, runs_of, save_journey, status,
  target, with_bench, with_failed_radar, with_hook, working_lineups, works,
}

with scenarios

fn prune() -> CommandResult { run_command("prune -b bench") }

// The paths two levels below bench/releases, written as releases.
fn staged() -> Text {
  folder = io.Folder.open_to_read("bench/releases")
  folder.list_names()
    .flat_map(component => folder.list_names(component).map(name => "{component}={name}"))
    .join(" ")
}

// A bench that has crossed the bridge to the target, and so has four old releases.
fn with_old_releases(scene: fn()) {
  with_bench(() => {
    expect halfway("update {target}").exit_code == 0
    scene()
  })
}

const pruned_old_releases = CommandResult {
  stdout: """
    removed camera=1
    removed planning=1
    removed planning=bridge
    removed radar=1
    pruned 4 releases

    """,
}

// Each entry's path, kind, mode and contents, outside the folders of the four old releases.
fn all_but_old_releases() -> List<Text> {
  old_paths = lineup("{home} planning=bridge").map(id => "releases/{id.path()}")
  own_entries("").filter(line => not old_paths.any(path => line.starts_with(path)))
}

// Gives the old radar=1 folders that are hard to remove, and links to things that have to stay.
fn add_awkward_entries() {
  _ = add_own_entries("releases/radar/1")
  bench = io.Folder.open_to_edit("bench")
  write_file("bench/shared/maps", "mine")
  file_details.chmod("bench/shared", 0o555)
  file_details.chmod("bench/releases/radar/2/bin/program", 0o444)
  file_details.make_symlink_below(bench, "releases/radar/1/maps/new", "../../2")
  file_details.make_hard_link_in(
    bench,
    "releases/radar/2/bin/program",
    "releases/radar/1/maps/same",
  )
}

const indirect_radar = CommandResult {
  exit_code: 1,
  stderr: "halfway: current/radar reaches its release through another symbolic link\n",
}

test "prune removes the releases that aren't linked, and an update stages them again" {
  with_old_releases(() => {
    expect prune() == pruned_old_releases and staged() == target
    expect prune() == CommandResult { stdout: "nothing to prune\n" }
    expect status() == CommandResult { stdout: "linked {target}\n" }

    result = halfway("update {home}")
    expect result.exit_code == 0 and result.stderr == "" and linked() == home
    expect result.stdout.count("staged ") == 4
  })
}

test "prune goes in order of component and then of release, as text, whatever is in them" {
  with_bench(() => {
    for path in ["lidar/9", "lidar-2/1", "lidar/10", "Sonar/1"] {
      write_file("bench/releases/{path}/logs/today", "")
    }

    expect prune().stdout.lines() == [
      "removed Sonar=1",
      "removed lidar=10",
      "removed lidar=9",
      "removed lidar-2=1",
      "pruned 4 releases",
    ]
    io.make_folders("bench/releases/radar/0")
    expect prune() == CommandResult { stdout: "removed radar=0\npruned 1 release\n" }
    expect staged() == home
  })
}

test "prune silently leaves what isn't a release's folder" {
  with_bench(() => {
    for path in ["notes", "radar/notes", "radar/.upload/run", "radar/a=b/run", "old stuff/1/run"] {
      write_file("bench/releases/{path}", "mine")
    }

    write_file("bench/replaced/radar/0/copy-1/run", "mine")
    bench = io.Folder.open_to_edit("bench")
    file_details.make_symlink_below(bench, "releases/lidar", "../replaced/radar")
    file_details.make_symlink_below(bench, "releases/radar/0", "../../replaced/radar/0")
    file_details.make_symlink_below(bench, "releases/radar/dangling", "gone")
    before = bench_files()
    expect prune() == CommandResult { stdout: "nothing to prune\n" } and bench_files() == before
  })
}

test "prune removes nothing unless it can tell what's linked and what an update needs" {
  with_old_releases(() => {
    match each("no folder", "no links", "stray link", "bad record") {
      "no folder" => io.remove_tree("bench/current")
      "no links" => for name in io.list_names("bench/current") {
        io.Folder.open_to_edit("bench").remove("current/{name}")
      }
      "stray link" => link_by_hand("radar", "../releases/camera/1")
      else => write_file("bench/unfinished-update.json", "[")
    }

    before = bench_files()
    result = prune()
    expect result.exit_code == 1 and result.stdout == "" and bench_files() == before
    expect result.stderr
      == if status().exit_code == 1 {
        status().stderr
      } else {
        "halfway: the bench has no links yet, so use init\n"
      }
  })
}

test "prune removes nothing if a link goes by another name, wherever that leads" {
  with_old_releases(() => {
    bench = io.Folder.open_to_edit("bench")
    write_file("bench/releases/radar/10/bin/program", "radar=10")
    file_details.make_symlink_below(bench, "releases/radar/1/next", "../2")
    to = each("1", "10", "../camera/1/bin", "latest", "gone", "1/next")
    file_details.make_symlink_below(bench, "releases/radar/latest", to)
    link_by_hand("radar", "../releases/radar/latest")
    before = bench_files()
    expect prune() == indirect_radar and bench_files() == before
  })
}

test "prune removes nothing if a linked release's component's folder has been moved" {
  with_old_releases(() => {
    bench = io.Folder.open_to_edit("bench")
    moved = each("releases/sensor", "elsewhere")
    bench.rename("releases/radar", moved)
    file_details.make_symlink_below(bench, "releases/radar", "../{moved}")
    before = bench_files()
    expect prune() == indirect_radar and bench_files() == before
  })
}

test "prune removes nothing if it may not look where a link leads" {
  with_old_releases(() => {
    before = bench_files()
    file_details.chmod("bench/releases/radar", 0)
    result = prune()
    expect result.exit_code == 1 and result.stdout == "" and result.stderr.contains("radar")
    file_details.chmod("bench/releases/radar", 0o755)
    expect bench_files() == before
  })
}

test "prune doesn't go through a link that's in place of the releases' folder" {
  with_old_releases(() => {
    bench = io.Folder.open_to_edit("bench")
    bench.rename("releases", "elsewhere")
    file_details.make_symlink_below(bench, "releases", "elsewhere")
    before = bench_files()
    expect prune().exit_code == 1 and bench_files() == before
  })
}

test "wherever a link's way has another symbolic link, prune names it and removes nothing" {
  with_old_releases(() => {
    bench = io.Folder.open_to_edit("bench")
    component = each("camera", "planning", "radar")
    (path, up) =
      each(("releases", ""), ("releases/{component}", "../"), ("releases/{component}/2", "../../"))
    (moved, to) = each(
      ("kept", "kept"),
      ("kept", "../bench/kept"),
      ("kept", "gone"),
      ("kept", path),
      ("old/1/kept", "old/1/kept"),
    )
    bench.make_folders("old/1")
    bench.rename(path, moved)
    file_details.make_symlink_below(io.Folder.open_to_edit("."), "bench/{path}", "{up}{to}")

    before = bench_files()
    result = prune()
    expect result.exit_code == 1 and result.stdout == "" and bench_files() == before
    for name in ["camera", "planning", "radar"] {
      expect result.stderr.contains("current/{name} ") == (name == component or path == "releases")
    }
  })
}

test "prune keeps what an unfinished update may need, so it can end with no catalog" {
  with_hook(() => {
    write_file("bench/releases/radar/0/bin/program", "old")
    kill_during_restart(each(0..4))
    calls = Exec.calls.size
    unlinked = staged().words().filter(id => id != "radar=0" and not linked().contains(id))
    expect unlinked.size == 4
      and prune() == CommandResult {
        stdout: "removed radar=0\npruned 1 release\n",
        stderr: unlinked
          .map(id => "halfway: keeping {id}, as the unfinished update may need it\n")
          .join(""),
      }

    expect Exec.calls.size == calls
    (command, restart, code, goal) =
      each(("resume", works, 0, target), ("resume", breaks, 4, home), ("rollback", works, 0, home))
    queue_restarts([restart])
    expect run_command("{command} -b bench").exit_code == code and linked() == goal
    expect prune().exit_code == 0 and staged() == goal
  })
}

test "prune keeps the home, target and flip back of an update that hasn't staged them" {
  with_old_releases(() => {
    expect hook("restart").exit_code == 0
    var journey = new_journey("camera=1 planning=2 radar=2", "camera=2 planning=2 radar=1")
    journey.owed_restart = Restart {
      release: samples.id("planning=2"),
      fallback: samples.id("planning=1"),
    }

    save_journey(journey)
    expect prune().stdout == "removed planning=bridge\npruned 1 release\n"
  })
}

test "prune runs no self-test, and forgets no verdict" {
  with_failed_radar(() => {
    expect halfway("update {target}").exit_code == 0
    verdicts = read_file("bench/self-tests.json")
    expect prune() == pruned_old_releases and runs_of("radar=1") == 1
    expect verdicts is not none and read_file("bench/self-tests.json") == verdicts
  })
}

test "prune doesn't mix with an update to an old release, or with another prune" {
  with_bench(() => {
    expect halfway("update planning=bridge").exit_code == 0
    (first, second) = each(
      ("prune -b bench", "update planning=1 -b bench -c catalog"),
      ("update planning=1 -b bench -c catalog", "prune -b bench"),
      ("prune -b bench", "prune -b bench"),
    )
    check_concurrent(first, second, reads: ["status -b bench"], busy: [
      "another run is using the bench",
    ])
  })
}

test "prune removes read-only folders, and changes nothing that a link in them leads to" {
  with_old_releases(() => {
    add_awkward_entries()
    before = all_but_old_releases()
    mode = each(0o555, 0o444, 0o111, 0)
    for path in each(["/maps/old", "/maps", ""], ["/maps", "/bin", "/empty"]) {
      file_details.chmod(system.any_path("bench/releases/radar/1{path}"), mode)
    }

    expect prune() == pruned_old_releases
    expect staged() == target and all_but_old_releases() == before
  })
}

test "prune names what it can't remove or list, and the others still go" {
  with_old_releases(() => {
    (mode, message) = each(
      (0o555, "can't remove camera=1: \"bench/releases/camera/1\""),
      (0o111, "can't list the releases of camera: \"bench/releases/camera\""),
    )
    file_details.chmod("bench/releases/camera", mode)
    stderr = "halfway: {message}: access is denied\n"
    expect prune() == CommandResult {
      exit_code: 1,
      stdout: "removed planning=1\nremoved planning=bridge\nremoved radar=1\npruned 3 releases\n",
      stderr,
    }

    expect prune() == CommandResult { exit_code: 1, stdout: "pruned 0 releases\n", stderr }
    file_details.chmod("bench/releases/camera", 0o755)
    expect prune() == CommandResult { stdout: "removed camera=1\npruned 1 release\n" }
  })
}

test "prune leaves a disk that's mounted in an old release as it is, and can still update" {
  with_old_releases(() => {
    write_file("bench/releases/radar/1/data/recordings/monday", "mine")
    main_host().edit_disk(disk => disk.mount("bench/releases/radar/1/data"))
    for path in ["1/data/recordings", "1/data", "1/bin", "1"] {
      file_details.chmod(system.any_path("bench/releases/radar/{path}"), 0o555)
    }

    before = own_entries("releases/radar/1/data")
    result = prune()
    expect result.exit_code == 1 and result.stdout.ends_with("pruned 3 releases\n")
    expect result.stderr.starts_with("halfway: can't remove radar=1: ")
    expect own_entries("releases/radar/1/data") == before
    expect halfway("update planning=bridge").exit_code == 0
  })
}

test "whatever fails, prune changes only the old releases, and running it again finishes the job" {
  set_time_limit(120s)
  with_old_releases(() => {
    add_awkward_entries()
    file_details.chmod("bench/releases/radar/1", 0o555)
    io.sync_tree("bench")
    before = all_but_old_releases()
    result = simulate(() => prune())
    if each(false, true) { power_loss() }
    expect all_but_old_releases() == before
    if result.exit_code == 0 { expect result == pruned_old_releases }
    for id in result.stdout.lines().filter_map(line => line.strip_prefix("removed ")) {
      expect not staged().words().has(id)
    }

    expect prune().exit_code == 0
    power_loss()
    expect staged() == target and all_but_old_releases() == before
  })
}

test "whatever fails in prune, a later update gives a program all of its own entries or none" {
  set_time_limit(120s)
  with_bench(() => {
    expect halfway("update planning=bridge").exit_code == 0
    own = add_own_entries("releases/planning/1")
    io.sync_tree("bench")
    _ = simulate(() => prune())
    expect halfway("update planning=1").exit_code == 0 and linked() == home
    expect own_entries("releases/planning/1") == own or own_entries("releases/planning/1") == []
  })
}

test "wherever an update was cut short, it can be resumed or rolled back after a prune" {
  set_time_limit(120s)
  with_bench(() => {
    bridged = "camera=2 planning=bridge radar=1"
    (command, goal) = each(("resume", bridged), ("rollback", home))
    _ = simulate(only: [:crash], () => halfway("update {bridged}"))
    expect prune().exit_code == 0
    power_loss()
    expect working_lineups.has(linked())
    if not is_unfinished() { return }
    catalog = if linked() == home { "-c catalog" } else { "" }
    expect run_command("{command} -b bench {catalog}").exit_code == 0 and linked() == goal
  })
}
