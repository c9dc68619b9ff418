import system { FakeDisk }

with Fs, Disk, FileInfo, FileControl = FakeDisk.new()

// Returns a folder in which "r" is a sealed release with every kind of entry.
fn sealed_sample() -> io.Folder {
  top = io.Folder.open_to_edit(".")
  top.make_folders("r/bin")
  top.make_folders("r/empty", mode: 0o700)
  top.save("r/release.json", `{"speaks": {"objects": [1]}, "accepts": {}}`)
  top.save("r/bin/run", "program", mode: 0o755)
  file_details.make_symlink_below(top, "r/bin/start", "../bin/run")
  _ = seal("r")
  top
}

test "a copy has what was sealed, and nothing else" {
  top = sealed_sample()
  top.save("r/cache", "")
  top.make_folders("copy")
  release = load(top, "r")
  release.verify(top, "r")
  release.copy_files(top.subfolder("r"), top.subfolder("copy"))
  release.verify(top, "copy")
  expect release.identify(top, "copy") is :same
  expect not top.exists("copy/cache")
  expect file_details.metadata_in(top, "copy/empty")?.mode == 0o700
}

test "a release that lacks any entry is incomplete" {
  top = sealed_sample()
  release = load(top, "r")
  path = each("seal.json", "release.json", "bin", "bin/run", "bin/start", "empty")
  top.remove_tree("r/{path}")
  expect release.defect_in(top, "r") == :missing(path)
}

test "a program that's cut short, altered or not executable is noticed" {
  top = sealed_sample()
  (contents, mode) = each(("prog", 0o755), ("pr0gram", 0o755), ("program", 0o644))
  top.remove("r/bin/run")
  top.save("r/bin/run", contents, mode: mode)
  expect load(top, "r").defect_in(top, "r") == :differs("bin/run")
}

test "a link that leads elsewhere is noticed" {
  top = sealed_sample()
  top.remove("r/bin/start")
  file_details.make_symlink_below(top, "r/bin/start", "other")
  expect load(top, "r").defect_in(top, "r") == :differs("bin/start")
}

test "a manifest that was edited after sealing isn't believed" {
  top = sealed_sample()
  top.save("r/release.json", `{"speaks": {"objects": [2]}, "accepts": {}}`)
  expect load(top, "r") fails Defect.differs("release.json")
}

test "a seal that's cut short isn't believed" (position: u16) {
  top = sealed_sample()
  whole = top.read("r/seal.json")
  top.save("r/seal.json", whole[..Int(position) % whole.trim_end().size])
  expect load(top, "r") fails Defect.invalid("seal.json", _)
}
