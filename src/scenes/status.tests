// What status says of links that are damaged or were changed by hand.
import server/scenarios { CommandResult, write_file }
import ./helpers { flips_in, halfway, home, link_by_hand, status, target, with_bench }

with scenarios

test "status names a linked release that's damaged" {
  with_bench(() => {
    write_file("bench/releases/radar/1/bin/program", "")
    expect status() == CommandResult {
      exit_code: 5,
      stdout: "linked {home}\n  radar=1 is incomplete: bin/program doesn't match the seal\n",
    }
  })
}

test "a link to another component's release isn't trusted" {
  with_bench(() => {
    link_by_hand("radar", "../releases/camera/1")
    expect status() == CommandResult {
      exit_code: 1,
      stderr: "halfway: current/radar isn't a link to ../releases/radar/RELEASE\n",
    }
  })
}

test "links that were made incompatible by hand are reported, and one flip mends them" {
  with_bench(() => {
    expect halfway("update {target}").exit_code == 0
    link_by_hand("radar", "../releases/radar/1")
    expect status().exit_code == 5
    expect status().stdout.ends_with("  planning=2 accepts tracks v2, but radar=1 speaks v1\n")
    expect flips_in(halfway("update {target}")) == "radar=2"
  })
}
