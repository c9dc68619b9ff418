// When the catalog's copy may take the place of a linked release whose seal is lost.
import exec { Script }
import io
import system
import server/scenarios { read_file, remove_file, run_command, write_file }
import ./helpers {
  add_failing_test, add_self_test, bench_files, flips_in, halfway, linked, publish, runs_of, status,
  stop_halfway, with_bench, works,
}

with scenarios

// Reseals the catalog's radar=1 as another program, with this self-test.
fn reseal_radar(version: Int, script: Script) {
  publish(["radar=1 >tracks:{version}"])
  write_file("catalog/radar/1/bin/program", "stranger")
  add_self_test("radar=1", script)
}

fn has_stranger() -> Bool {
  read_file("bench/releases/radar/1/bin/program") == "stranger"
}

test "an edited manifest doesn't let a resealed release take a linked one's place" {
  with_bench(() => {
    add_failing_test("radar=1")
    write_file("bench/releases/radar/1/release.json", "edited")
    before = bench_files()
    result = halfway("update planning=bridge")
    expect result.exit_code == 3 and bench_files() == before
    expect result.stderr.contains("keeping the bench's radar=1, though the catalog's is different")
  })
}

test "the release that stands in for one whose seal is lost has to pass its self-test" {
  with_bench(() => {
    add_failing_test("radar=1")
    remove_file("bench/releases/radar/1/seal.json")
    expect halfway("update radar=1").exit_code == 5
  })
}

test "a repair doesn't make the links incompatible" {
  with_bench(() => {
    publish(["radar=1 >tracks:2", "radar=1.1 >tracks:1"])
    remove_file("bench/releases/radar/1/seal.json")
    before = bench_files()
    expect halfway("update planning=bridge").exit_code == 3 and bench_files() == before
    expect flips_in(halfway("update radar=1.1")) == "radar=1.1"
    expect status().exit_code == 0
  })
}

test "however a linked copy is damaged, another program only replaces it if it fits and is tested" {
  with_bench(() => {
    (is_halfway, command) =
      each((false, "update planning=bridge"), (true, "update planning=bridge"), (true, "rollback"))
    if is_halfway { stop_halfway() }
    (version, test_code) = each((1, 0), (1, 1), (2, 0), (3, 0))
    reseal_radar(version, Script { code: test_code })
    damaged = each("1/bin/program", "1/release.json", "1/seal.json", "1")
    io.remove_tree(system.any_path("bench/releases/radar/{damaged}"))

    is_done = halfway(command).exit_code is 0 | 4
    has_lost_seal = damaged is "1/seal.json" | "1"
    if has_stranger() {
      expect has_lost_seal and (version == 1 or (version == 2 and is_halfway))
      if is_done { expect test_code == 0 and runs_of("radar=1") > 0 }
    }

    if has_lost_seal and version == 1 and test_code == 0 { expect is_done and has_stranger() }
  })
}

test "whatever fails, a program that has replaced a linked one is still owed its self-test" {
  with_bench(() => {
    reseal_radar(1, works)
    remove_file("bench/releases/radar/1/seal.json")
    io.sync_tree("bench")
    first = simulate(() => halfway("update radar=1"))
    if first.exit_code == 5 {  // A fault made the self-test fail, which was reported.
      expect first.stdout.contains("radar=1 failed its self-test")
      return
    }

    expect halfway("update radar=1").exit_code == 0
    expect has_stranger() and runs_of("radar=1") > 0
  })
}

test "the catalog's copy doesn't stand in beside a link that nothing is known about" {
  with_bench(() => {
    publish(["planning=1 <objects:1 <tracks:2"])
    io.remove_tree("catalog/radar/1")
    for path in ["planning/1", "radar/1"] { remove_file("bench/releases/{path}/seal.json") }
    before = bench_files()
    result = halfway("update radar=2")
    expect result.exit_code == 3 and bench_files() == before
    expect result.stdout
      == "no safe sequence leads to camera=1 planning=1 radar=2\n  planning=1 isn't available\n"
  })
}

test "whatever is lost of another link, a replaced program fits what's left under the links" {
  with_bench(() => {
    version = each(1, 2)
    publish(["planning=1 <objects:1 <tracks:{version}", "radar=1.1 >tracks:1"])
    write_file("catalog/planning/1/bin/program", "stranger")
    expect run_command("seal catalog/planning/1").exit_code == 0
    remove_file("bench/releases/planning/1/seal.json")

    (on_bench, in_catalog) = (each("", "seal.json", "release.json"), each("", "1", "1/bin"))
    if on_bench != "" { remove_file("bench/releases/radar/1/{on_bench}") }
    is_resealed = each(false, true)
    if is_resealed { publish(["radar=1 >tracks:2"]) }
    if in_catalog != "" {
      io.remove_tree(system.any_path("catalog/radar/{in_catalog}"))
    }

    // Radar's messages are known by its own seal, or by the whole copy that takes its place.
    radar_version = match on_bench {
      "" => 1
      "release.json" => if is_resealed or in_catalog == "1" { 0 } else { 1 }
      else => if in_catalog != "" { 0 } else if is_resealed { 2 } else { 1 }
    }

    before = bench_files()
    code = halfway("update radar={if version == 1 { "1.1" } else { "2" }}").exit_code
    if version == radar_version {
      expect code == 0 and linked().contains("stranger")
    } else {
      expect code == 3 and bench_files() == before
    }
  })
}
