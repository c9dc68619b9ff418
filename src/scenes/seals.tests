// Sealing a release.
import file_details
import io
import server/scenarios { CommandResult, read_file, run_command, write_file }
import ../main { with_machine }

with scenarios

fn refusal(message: Str) -> CommandResult {
  CommandResult { exit_code: 2, stderr: "halfway: {message}\n" }
}

test "a seal lists every file's checksum, but not its own" {
  with_machine(() => {
    write_file("r/release.json", `{"speaks": {}, "accepts": {}}`)
    write_file("r/bin/run", "abc")
    for _ in 0..2 {
      expect run_command("seal r") == CommandResult { stdout: "sealed 3 entries\n" }
    }

    expect read_file("r/seal.json") is some(seal) and seal.contains("ba7816bf8f01cfea414140de5dae")
  })
}

test "a release with a mistake in its manifest isn't sealed" {
  with_machine(() => {
    write_file(
      "r/release.json",
      each(
        `{"speaks": {}}`,
        `{"speaks": {}, "accepts": {"objects": []}}`,
        `{"speaks": {}, "accepts": {"objects": [1], "objects": [2]}}`,
        `{"speaks": {}, "accepts": {}, "selftest": "check"}`,
        `{"speaks": {}, "accepts": {}, "self_test": "../check"}`,
        `{"speaks": {}, "accepts": {}, "self_test": "release.json"}`,
      ),
    )
    expect run_command("seal r").exit_code == 2
    expect read_file("r/seal.json") is none
  })
}

test "a release's links have to lead to something in it" {
  with_machine(() => {
    write_file("r/release.json", `{"speaks": {}, "accepts": {}}`)
    write_file("outside", "")
    file_details.make_symlink_below(
      io.Folder.open_to_edit("."),
      "r/lib",
      each("../outside", "gone"),
    )
    expect run_command("seal r")
      == refusal("lib: a link needs a plain relative path to something in the release")
  })
}

test "a release's link is judged by where it ends, through any others" {
  with_machine(() => {
    write_file("r/release.json", `{"speaks": {}, "accepts": {}}`)
    write_file("r/lib/libradar.so", "")
    write_file("r/.partial-tree-of-maps", "")  // A seal skips this, so no copy would have it.
    (to, exit_code) = each(
      ("../lib64/libradar.so", 0),
      ("../lib64/gone", 2),
      ("../lib64/link", 2),
      ("link", 2),
      ("../.partial-tree-of-maps", 2),
    )
    release = io.Folder.open_to_edit("r")
    file_details.make_symlink_below(release, "lib64", "lib")
    file_details.make_symlink_below(release, "lib/link", to)
    expect run_command("seal r").exit_code == exit_code
  })
}

test "a folder with no manifest is a release that can't be sealed" {
  with_machine(() => {
    write_file("r/bin/run", "")
    expect run_command("seal r") == refusal("release.json is missing")
  })
}
