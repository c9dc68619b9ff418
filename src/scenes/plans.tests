// Which releases a plan may use, and what it says when it's blocked.
import file_details
import io
import system
import server/scenarios { CommandResult, remove_file }
import ../samples { lineup }
import ./helpers {
  add_failing_test, bench_files, breaks, bridged_plan, flips_in, halfway, home, linked, new_journey,
  publish, queue_restarts, save_journey, set_self_test, target, with_bench, with_catalog, with_hook,
  works,
}

with scenarios

test "plan prints the flips, even if the catalog has dropped the linked releases" {
  with_bench(() => {
    if each(false, true) { io.remove_tree("catalog/radar/1") }
    expect halfway("plan {target}") == CommandResult { stdout: bridged_plan }
    expect linked() == home
  })
}

test "a component that the bench lacks is an error" {
  with_bench(() => {
    expect halfway("plan lidar=1")
      == CommandResult { exit_code: 1, stderr: "halfway: the bench has no link for lidar\n" }
  })
}

test "a linked release is judged by the bench's copy, whatever the catalog now says" {
  with_bench(() => {
    publish(["planning=1 <objects:1,2 <tracks:1,2"])
    expect halfway("plan {target}") == CommandResult {
      stdout: bridged_plan,
      stderr: "halfway: keeping the bench's planning=1, though the catalog's is different\n",
    }
  })
}

test "a plan goes around a bridge that's incomplete" {
  with_bench(() => {
    publish(["planning=spare <objects:1,2 <tracks:1,2"])
    file = each("bin/program", "seal.json")
    remove_file("catalog/planning/bridge/{file}")
    expect halfway("plan {target}") == CommandResult {
      stdout: bridged_plan.replace(" bridge", " spare"),
      stderr: "halfway: leaving out planning=bridge: {file} is missing\n",
    }
  })
}

test "a plan goes around a release in the catalog, whichever part of it can't be read" {
  with_bench(() => {
    publish(["planning=spare <objects:1,2 <tracks:1,2"])
    part = each("", "/seal.json", "/release.json", "/bin", "/bin/program")
    file_details.chmod(system.any_path("catalog/planning/bridge{part}"), 0)
    result = halfway("update {target}")
    expect result.exit_code == 0 and flips_in(result).starts_with("planning=spare ")
    expect result.stderr.starts_with("halfway: leaving out planning=bridge: ")
    expect result.stderr.ends_with("access is denied\n")
  })
}

test "a spare bridge that can't be read doesn't keep a failed one linked" {
  with_bench(() => {
    publish(["planning=spare <objects:1,2 <tracks:1,2"])
    add_failing_test("planning=bridge")
    file_details.chmod("catalog/planning/spare/bin/program", 0)
    expect halfway("update {target}").exit_code == 4 and linked() == home
  })
}

test "a bridge that has been withdrawn from the catalog isn't used again" {
  with_bench(() => {
    expect halfway("update {target}").exit_code == 0
    io.remove_tree("catalog/planning/bridge")
    expect halfway("update {home}").exit_code == 3
  })
}

test "a bridge that has failed is still crossed, if it's the only way home" {
  with_catalog(() => {
    publish([
      "camera=3 >objects:3",
      "planning=3 <objects:3 <tracks:1",
      "planning=late <objects:2,3 <tracks:1",
    ])
    expect halfway("init {home}").exit_code == 0
    expect halfway("update camera=3 planning=3").exit_code == 0
    var journey = new_journey(home, home)
    journey.failed[samples.id("planning=bridge")] = :self_test
    save_journey(journey)

    has_spare = each(false, true)
    if has_spare { publish(["planning=spare <objects:1,2 <tracks:1"]) }
    expect flips_in(halfway("rollback")).contains("planning=bridge") == not has_spare
    expect linked() == home
  })
}

test "with no safe sequence, nothing changes and the requirements are named" {
  with_bench(() => {
    remove_file("catalog/planning/bridge/bin/program")
    before = bench_files()
    expect halfway("update {target}") == CommandResult {
      exit_code: 3,
      stdout: """
        no safe sequence leads to camera=2 planning=2 radar=2
          the closest that the links can get is camera=1 planning=1 radar=1
          camera=2 is blocked: planning=1 accepts objects v1, but camera=2 speaks v2
          planning=2 is blocked: planning=2 accepts objects v2, but camera=1 speaks v1
          planning=2 is blocked: planning=2 accepts tracks v2, but radar=1 speaks v1
          radar=2 is blocked: planning=1 accepts tracks v1, but radar=2 speaks v2

        """,
      stderr: "halfway: leaving out planning=bridge: bin/program is missing\n",
    }

    expect bench_files() == before
  })
}

test "a target that has failed is ruled out, and isn't called unavailable" {
  with_bench(() => {
    add_failing_test("radar=2")
    expect halfway("update {target}").stdout.contains(
      "no safe sequence leads to {target}\n  radar=2 is ruled out by its failed self-test\n"
    )
  })
}

test "whichever release fails and however, only one that's missing is called unavailable" {
  with_hook(() => {
    flips = lineup("planning=bridge camera=2 radar=2 planning=2")
    (at, cause) = (each(0..4), each("self-test", "restart"))
    if cause == "restart" {
      queue_restarts(List.filled(at, works) + [breaks])
    } else {
      set_self_test("{flips[at]}", breaks)
    }

    result = halfway("update {target}")
    expect result.stdout.contains("  {flips[at]} is ruled out by its failed {cause}\n")
    expect result.exit_code == 4 and not result.stdout.contains("available")
    expect halfway("update radar=9").stdout.ends_with("\n  radar=9 isn't available\n")
  })
}
