// Carries the files that a program keeps in its release over to a repaired copy. Paths are below
// the bench's folder, and `names` are below each copy, with a folder before what's in it.
import file_details
import io

// Gives `to` the entries that `from` has, and leaves `from` as it is. Hard links keep a file's
// owner and mode, and let a running program go on writing to one that it has open.
pub fn share(bench: io.Folder, names: [Text], from: Str, to: Str) {
  for name in names {
    found = file_details.metadata_in(bench, "{from}/{name}") else continue
    if found.kind is :folder {
      bench.make_folders("{to}/{name}", mode: 0o700, durable: false)
      continue
    }

    file_details.make_hard_link_in(bench, "{from}/{name}", "{to}/{name}") catch e {
      if e.reason is :missing { continue }  // The program has just removed it.

      // A disk may have no hard links, and only root may link to any other user's file.
      if not (e.reason is :denied | :unsupported and found.kind is :file) { fail e }
      bench.copy_file("{from}/{name}", "{to}/{name}", durable: false)
      file_details.set_metadata(bench, "{to}/{name}", mode: found.mode & 0o777)
    }
  }

  // A folder may be read-only, so it gets its mode once it has been filled.
  for name in names.reversed() {
    found = file_details.metadata_in(bench, "{from}/{name}") else continue
    if found.kind is not :folder { continue }
    folder = bench.subfolder("{to}/{name}")
    _ = file_details.copy_permissions(bench.subfolder("{from}/{name}"), folder)
    file_details.set_metadata(folder, mode: found.mode)
  }
}

// Gives the old copy files of its own, so that it doesn't change as the program goes on. The repair
// is done by now, so a failure is only a warning.
pub fn unshare(bench: io.Folder, names: [Text], old_copy: Str) {
  var failure: io.Error? = none
  for name in names {
    replace_with_copy(bench, "{old_copy}/{name}") catch e { failure = e }
  }

  if failure is some(e) {
    io.print_error("halfway: {old_copy} still shares files with the repaired copy: {e}")
  }
}

fn replace_with_copy(bench: io.Folder, path: Str) {
  found = file_details.metadata_in(bench, path) else return
  has_plain_mode = found.mode <= 0o777  // A copy would lose any set-id bit.
  if found.kind is :file and found.links > 1 and has_plain_mode { bench.copy_file(path, path) }
}
