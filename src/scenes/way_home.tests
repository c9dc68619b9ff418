// An update only sets out if it can get back.
import io
import system
import server/scenarios {
  CommandResult, power_loss, read_file, remove_file, run_command, write_file,
}
import ./helpers {
  add_failing_test, add_self_test, bench_files, breaks_slowly, bridged_plan, flips_in, halfway,
  home, is_unfinished, link_by_hand, linked, lose_home, new_journey, publish, save_journey,
  start_and_wait, status, stop_halfway, target, with_bench,
}

with scenarios

const no_way_home = """
  there would be no way home to camera=1 planning=1 radar=1
    planning=1 isn't available

  """

test "an update with no way home is refused, and changes nothing" {
  with_bench(() => {
    add_failing_test("radar=2")
    lose_home(each("bin/program", "seal.json"))
    before = bench_files()
    result = halfway("{each("plan", "update")} {target}")
    expect result.exit_code == 3
    expect result.stdout
      == bridged_plan
        + no_way_home
        + "  put that right, or first make the one flip to camera=1 planning=bridge radar=1\n"
    expect bench_files() == before
  })
}

test "one flip may mend a home that's lost, and the next update has that as its home" {
  with_bench(() => {
    add_failing_test("radar=2")
    lose_home()
    mended = halfway("update planning=bridge")
    expect mended.exit_code == 0 and mended.stdout.contains(no_way_home)
    expect halfway("update {target}").exit_code == 4
    expect status() == CommandResult { stdout: "linked camera=1 planning=bridge radar=1\n" }
  })
}

test "sealing the bench's edited copy makes it a home again" {
  with_bench(() => {
    add_failing_test("radar=2")
    lose_home()
    expect run_command("seal bench/releases/planning/1").exit_code == 0
    expect halfway("update {target}").exit_code == 4 and linked() == "camera=1 damaged radar=1"
  })
}

test "links that are incompatible are no home to set out from" {
  with_bench(() => {
    expect halfway("update {target}").exit_code == 0
    link_by_hand("radar", "../releases/radar/1")
    expect halfway("update {home}").exit_code == 3
    expect linked() == "camera=2 planning=2 radar=1"
  })
}

test "resume doesn't set out from a home that has been lost since" {
  with_bench(() => {
    save_journey(new_journey(home, target))
    lose_home()
    result = halfway("resume")
    expect result.exit_code == 5 and flips_in(result) == ""
  })
}

test "an update that has left home goes on, even if home is then lost" {
  with_bench(() => {
    stop_halfway()
    lose_home()
    expect halfway("resume").exit_code == 0 and linked() == target
  })
}

test "a damaged home is repaired before the first flip, so the way back needs no catalog" {
  with_bench(() => {
    write_file("bench/releases/planning/1/{each("bin/program", "seal.json")}", "damaged")
    add_self_test("radar=2", breaks_slowly)
    update = start_and_wait("update {target}")
    for component in ["camera", "planning", "radar"] { io.remove_tree("catalog/{component}") }
    expect update.wait_for_exit(1m) == 4
    expect status() == CommandResult { stdout: "linked {home}\n" }
  })
}

test "whichever release at home is damaged and whichever self-test fails, no bench is stranded" {
  with_bench(() => {
    damaged = each("camera/1", "planning/1", "radar/1")
    is_withdrawn = each(false, true)
    add_failing_test(each("planning=bridge", "camera=2", "radar=2", "planning=2"))
    remove_file("bench/releases/{damaged}/bin/program")
    if is_withdrawn { io.remove_tree(system.any_path("catalog/{damaged}")) }
    before = bench_files()
    code = halfway("update {target}").exit_code
    if is_withdrawn {
      expect code == 3 and bench_files() == before
    } else {
      expect code == 4 and status() == CommandResult { stdout: "linked {home}\n" }
    }
  })
}

test "if the one flip that mends a lost home fails, that's reported and another may be tried" {
  with_bench(() => {
    publish(["planning=spare <objects:1,2 <tracks:1,2"])
    add_failing_test("planning=bridge")
    lose_home()
    expect halfway("update planning=bridge").exit_code == 5 and is_unfinished()
    expect halfway("update planning=spare").exit_code == 0
    expect status() == CommandResult { stdout: "linked camera=1 planning=spare radar=1\n" }
  })
}

test "whatever fails, a damaged home is whole and durable before its link is flipped" {
  with_bench(() => {
    write_file("bench/releases/planning/1/bin/program", "damaged")
    io.sync_tree("bench")
    _ = simulate(() => halfway("update planning=bridge"))
    power_loss()
    if linked().contains("planning=bridge") {
      expect read_file("bench/releases/planning/1/bin/program") == "planning=1"
    }

    expect halfway("update planning=bridge").exit_code == 0
  })
}
