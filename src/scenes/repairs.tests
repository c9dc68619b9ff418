// Replacing a damaged copy, and what becomes of a program's own files.
import file_details
import io
import system
import server/scenarios { main_host, power_loss, read_file, remove_file, write_file }
import ./helpers {
  add_own_entries, bench_files, halfway, home, linked, own_entries, publish, run_with_harmful_test,
  status, stop_halfway, target, with_bench,
}

with scenarios

// Whether any file on the bench has this text, wherever it is.
fn bench_holds(text: Str) -> Bool {
  bench = io.Folder.open_to_read("bench")
  bench_files().any(entry => entry.stat.kind is :file and bench.read_text(entry.name) == text)
}

test "an update repairs a damaged copy, without ever leaving its link dangling" {
  with_bench(() => {
    write_file("bench/releases/radar/1/bin/program", "damaged")
    io.sync_tree("bench")
    _ = simulate(() => halfway("update radar=1"))
    expect linked() == home or linked() == "camera=1 planning=1 damaged"
    expect halfway("update radar=1").exit_code == 0
    expect linked() == home
  })
}

test "a disk that can't exchange two names refuses a repair, and keeps no spare copy" {
  with_bench(() => {
    write_file("bench/releases/camera/1/bin/program", "edited")
    main_host().edit_disk(disk => { disk.supports_swaps = false })
    expect halfway("update camera=1").exit_code == 1
    expect linked() == "edited planning=1 radar=1" and not bench_holds("camera=1")
  })
}

test "whyever a copy is replaced and whatever fails, nothing that was in it is lost" {
  with_bench(() => {
    expect halfway("update planning=bridge").exit_code == 0
    (release, edited, command) = each(
      ("camera/1", "bin/program", "update camera=1"),
      ("camera/1", "seal.json", "update camera=1"),
      ("planning/1", "notes", "update planning=1"),
    )
    publish(["planning=1 <objects:1 <tracks:1,2"])
    write_file("bench/releases/{release}/{edited}", "an edit")
    write_file("bench/releases/{release}/data/calibration", "a day's work")
    io.sync_tree("bench")
    _ = simulate(() => halfway(command))
    expect halfway(command).exit_code == 0
    power_loss()
    expect bench_holds("an edit") and bench_holds("a day's work")
  })
}

test "each copy that's restored after a self-test is kept, however often that happens" {
  with_bench(() => {
    for attempt in 0..2 {
      write_file("bench/releases/radar/1/log", "attempt {attempt}")
      removed: Path = "bench/releases/radar/1/bin/program"
      expect run_with_harmful_test("update {target}", "camera=2", removed) == 4
    }

    expect bench_holds("attempt 0") and bench_holds("attempt 1")
  })
}

test "a repair doesn't destroy a file that a program keeps in its release" {
  with_bench(() => {
    write_file("bench/releases/camera/1/calibration", "a day's work")
    write_file("bench/releases/camera/1/bin/program", "edited")
    result = halfway("update planning=bridge")
    expect result.exit_code == 0 and linked() == "camera=1 planning=bridge radar=1"
    expect result.stderr.lines() == [
      "halfway: replacing the linked camera=1, so restart camera afterward",
      "halfway: the bench's earlier copy of camera=1 is now in replaced/camera/1/copy-1",
    ]
    expect read_file("bench/replaced/camera/1/copy-1/calibration") == "a day's work"
  })
}

test "a repair leaves a program's own file where the program looks for it" {
  with_bench(() => {
    write_file("bench/releases/camera/1/calibration", "a day's work")
    write_file("bench/releases/camera/1/bin/program", "edited")
    expect halfway("update planning=bridge").exit_code == 0
    expect read_file("bench/releases/camera/1/bin/program") == "camera=1"
    expect read_file("bench/releases/camera/1/calibration") == "a day's work"
  })
}

test "whichever command repairs a copy from the same seal, both copies have all its own entries" {
  with_bench(() => {
    (release, command) =
      each(("radar/1", "update planning=bridge"), ("radar/1", "rollback"), ("radar/2", "resume"))
    if not command.starts_with("update") { stop_halfway() }
    own = add_own_entries("releases/{release}")
    io.remove_tree(
      system.any_path("bench/releases/{release}/{each("bin/program", "release.json")}")
    )
    expect halfway(command).exit_code == 0 and status().exit_code == 0
    expect own_entries("releases/{release}") == own
    expect own_entries("replaced/{release}/copy-1") == own
  })
}

test "a copy that's restored after a self-test has its own entries" {
  with_bench(() => {
    own = add_own_entries("releases/radar/1")
    removed: Path = "bench/releases/radar/1/bin/program"
    expect run_with_harmful_test("update {target}", "camera=2", removed) == 4
    expect own_entries("releases/radar/1") == own
  })
}

test "whatever fails, a repair never leaves a program without its own entries" {
  set_time_limit(120s)
  with_bench(() => {
    own = add_own_entries("releases/radar/1")
    write_file("bench/releases/radar/1/bin/program", "edited")
    io.sync_tree("bench")
    _ = simulate(() => halfway("update radar=1"))
    expect own_entries("releases/radar/1") == own
    if each(false, true) { power_loss() }
    expect own_entries("releases/radar/1") == own

    expect halfway("update radar=1").exit_code == 0
    power_loss()
    expect own_entries("releases/radar/1") == own and linked() == home
  })
}

test "a sealed entry that's in the way wins, and what it displaces is kept in the old copy" {
  with_bench(() => {
    write_file("bench/releases/radar/1/calibration", "a day's work")
    own = own_entries("releases/radar/1")
    (sealed, displaced) = each(
      ("bin/program", "bin/program/notes"),
      ("release.json", "release.json/deep/notes"),
      ("bin", "bin"),
    )
    io.remove_tree(system.any_path("bench/releases/radar/1/{sealed}"))
    write_file("bench/releases/radar/1/{displaced}", "displaced")
    expect halfway("update radar=1").exit_code == 0 and linked() == home
    expect own_entries("releases/radar/1") == own
    expect read_file("bench/replaced/radar/1/copy-1/{displaced}") == "displaced"
  })
}

test "a copy whose seal is lost or differs passes nothing on, as it may be another program's" {
  with_bench(() => {
    expect halfway("update planning=bridge").exit_code == 0
    own = add_own_entries("releases/planning/1")
    if each(false, true) {
      remove_file("bench/releases/planning/1/seal.json")
    } else {
      publish(["planning=1 <objects:1 <tracks:1,2"])
    }

    expect halfway("update planning=1").exit_code == 0
    expect own_entries("releases/planning/1") == []
    expect own_entries("replaced/planning/1/copy-1") == own
  })
}

test "a repair that can't be made changes no own entry, and leaves no draft in the way" {
  with_bench(() => {
    own = add_own_entries("releases/radar/1")
    write_file("bench/releases/radar/1/bin/program", "edited")
    if each(false, true) {
      main_host().edit_disk(disk => { disk.supports_swaps = false })
      expect halfway("update radar=1").exit_code == 1
    } else {
      file_details.chmod("bench/releases/radar/1/empty", 0)
      expect halfway("update radar=1").exit_code == 1
      file_details.chmod("bench/releases/radar/1/empty", 0o700)
    }

    expect own_entries("releases/radar/1") == own and not io.exists("bench/.halfway-scratch")
  })
}

test "an own file that may not be linked is copied, with its mode" {
  with_bench(() => {
    write_file("bench/releases/radar/1/calibration", "a day's work")
    file_details.chmod("bench/releases/radar/1/calibration", 0o666)
    own = own_entries("releases/radar/1")
    write_file("bench/releases/radar/1/bin/program", "edited")
    main_host().edit_disk(disk => { disk.supports_links = false })
    expect halfway("update radar=1").exit_code == 0 and linked() == home
    expect own_entries("releases/radar/1") == own
  })
}
