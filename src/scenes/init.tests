// Making a bench's first links.
import io
import server/scenarios { CommandResult, power_loss, remove_file, write_file }
import ../main { with_machine }
import ./helpers { halfway, home, linked, status, stop_halfway, with_bench, with_catalog }

with scenarios

test "init stages and links the first releases, once" {
  with_catalog(() => {
    expect halfway("init radar=1 camera=1 planning=1").exit_code == 0
    expect linked() == home
    expect status() == CommandResult { stdout: "linked {home}\n" }
    expect halfway("init camera=2") == CommandResult {
      exit_code: 1,
      stderr: "halfway: the bench already has links, so use update\n",
    }
  })
}

test "init makes nothing unless the releases are complete and compatible" {
  with_catalog(() => {
    remove_file("catalog/radar/2/bin/program")
    expect halfway("init {each("camera=2 planning=1 radar=1", "radar=2", "lidar=1")}").exit_code
      == 3
    expect not io.exists("bench")
  })
}

test "a command line names each component once" {
  with_machine(() => {
    expect halfway("init {each("", "camera", "camera=../1", "camera=1 camera=2")}").exit_code == 2
  })
}

test "whatever fails, init makes all of the links or none" {
  with_catalog(() => {
    result = simulate(() => halfway("init {home}"))
    if result.exit_code != 0 and not io.exists("bench/current") {
      expect halfway("init {home}").exit_code == 0
    }

    expect linked() == home
  })
}

test "a bench that's set up again doesn't resume its earlier update" {
  with_bench(() => {
    stop_halfway()
    io.remove_tree("bench/current")
    expect halfway("init {home}").exit_code == 0
    expect halfway("resume").exit_code == 0
    expect linked() == home
  })
}

test "whatever was left and whatever fails, new links never have an unfinished update" {
  with_bench(() => {
    stop_halfway()
    if each(false, true) { write_file("bench/unfinished-update.json", "[") }
    io.remove_tree("bench/current")
    io.sync_tree("bench")
    _ = simulate(() => halfway("init {home}"))
    power_loss()
    if not io.exists("bench/current") { expect halfway("init {home}").exit_code == 0 }
    expect status() == CommandResult { stdout: "linked {home}\n" }
  })
}
