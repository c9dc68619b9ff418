// Staging and flipping, through faults and meddling.
import io
import system
import server/scenarios {
  CommandResult, check_concurrent, main_host, remove_file, run_command, write_file,
}
import ./helpers {
  add_self_test, bridged_plan, flips_in, halfway, home, link_by_hand, linked, start_and_wait,
  target, with_bench, with_catalog, working_lineups, works_slowly,
}

with scenarios

test "an update stages everything, and then flips one link at a time" {
  with_bench(() => {
    progress = """
      staged planning=bridge
      staged camera=2
      staged radar=2
      staged planning=2
      flipped to planning=bridge
      flipped to camera=2
      flipped to radar=2
      flipped to planning=2
      updated to camera=2 planning=2 radar=2

      """
    expect halfway("update {target}") == CommandResult { stdout: bridged_plan + progress }
    expect linked() == target
    expect io.list_names("bench") == ["current", "releases"]
    expect halfway("update {target}")
      == CommandResult { stdout: "0 flips to {target}\nupdated to {target}\n" }
  })
}

test "a link reads back under any name that a release may have, even one that isn't UTF-8" {
  with_bench(() => {
    name = each(system.decode_file_name(concat(["br", [u8(0xfc)], "cke"])), "brücke", `a\b`)
    io.Folder.open_to_edit("catalog").rename("planning/bridge", "planning/{name}")
    result = halfway("update {target}")
    expect flips_in(result).starts_with("planning={name} ")
    expect result.exit_code == 0 and linked() == target
  })
}

test "whatever fails, the links are complete and compatible" {
  with_bench(() => {
    result = simulate(() => halfway("update {target}"))
    expect if result.exit_code == 0 { linked() == target } else { working_lineups.has(linked()) }
    expect halfway("update {target}").exit_code == 0
    expect linked() == target
  })
}

test "two updates that are each safe alone don't mix" {
  with_catalog(() => {
    expect halfway("init camera=1 planning=bridge radar=1").exit_code == 0
    check_concurrent(
      "update camera=2 -b bench -c catalog",
      each("update planning=1 -b bench -c catalog", "status -b bench"),
      reads: ["status -b bench"],
      busy: ["another run is using the bench"],
    )
  })
}

test "a release that doesn't fit flips nothing, and gives its space back" {
  with_bench(() => {
    write_file("catalog/planning/2/map", "x".repeat(100_000))
    expect run_command("seal catalog/planning/2").exit_code == 0
    main_host().edit_disk(disk => { disk.free_bytes = 50_000 })
    expect halfway("update {target}").exit_code == 1
    expect linked() == home and not io.exists("bench/.halfway-scratch")
    expect halfway("rollback").exit_code == 0
  })
}

test "meddling during an update stops it before the next flip" {
  with_bench(() => {
    add_self_test("radar=2", works_slowly)
    update = start_and_wait("update {target}")
    message = if each(false, true) {
      link_by_hand("camera", "../releases/camera/1")
      "something else changed the links during the update"
    } else {
      remove_file("bench/releases/planning/2/bin/program")
      "planning=2 was damaged after it was staged: bin/program is missing"
    }

    expect update.wait_for_exit(1m) == 1 and update.stderr() == "halfway: {message}\n"
    expect linked().contains("planning=bridge")
    expect halfway("resume").exit_code == 0 and linked() == target
  })
}

test "a link that's changed during the last self-test isn't reported as done" {
  with_catalog(() => {
    add_self_test("planning=2", works_slowly)
    verb = each("init", "update")
    if verb == "update" { expect halfway("init {home}").exit_code == 0 }
    command = start_and_wait("{verb} {target}")
    expect linked() == target
    link_by_hand("radar", "../releases/radar/1")
    expect command.wait_for_exit(1m) == 1
    expect command.stderr() == "halfway: something else changed the links during the update\n"
  })
}
