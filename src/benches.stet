// A bench's folder. Each program starts from current/COMPONENT, which is a link to a staged copy
// in releases/COMPONENT/RELEASE. This file opens and locks it, and has what the parts share.
part benches/links, benches/records, benches/copies, benches/programs, benches/pruning

import file_details
import io
import json
import system
import ./catalogs { Catalog }
import ./compatibility { is_safe }
import ./hooks { Hook }
import ./journeys { Journey, Restart }
import ./lineups { Lineup, Name, ReleaseId }
import ./own_files
import ./planner { is_flip }
import ./releases { Defect, Identity, Release }
import ./self_tests
import ./verdicts { Verdict, Verdicts }

// Everything is built here and then renamed into place, so a kill leaves nothing else half made.
const scratch = ".halfway-scratch"
const draft = "{scratch}/release"

// Long enough for a status to finish, or for a killed run to be cleaned up.
const lock_wait = 2s

pub type Bench {
  path: Path,
  folder: io.Folder,
  lock: io.Lock,
  pub readonly is_new: Bool = false,  // This run makes its links, so nothing has started from them.
}

pub type BenchError =
  | busy
  | has_links
  | has_no_links
  | stray_entry(name: Text)
  | indirect_links(components: List<Name>)
  | no_such_component(name: Text)
  | blank_hook
  | hook_removed
  | bad_journey(reason: Text)
  | bad_verdicts(reason: Text)
  | bad_restart
  | links_changed
  | other_components
  | damaged(ReleaseId, Defect)

pub BenchError is Shown {
  fn text(self) -> Text {
    match self {
      :busy => "another run is using the bench"
      :has_links => "the bench already has links, so use update"
      :has_no_links => "the bench has no links yet, so use init"
      :no_such_component(name) => "the bench has no link for {name}"
      :blank_hook => "{hook_name} has no command in it"
      :hook_removed => "something else removed the hook during the update"
      :bad_journey(reason) => "{journey_name} can't be used: {reason}"
      :bad_verdicts(reason) => "{verdicts_name} can't be used: {reason}"
      :bad_restart => "{restart_name} doesn't name a linked component"
      :links_changed => "something else changed the links during the update"
      :other_components => "the links aren't for the same components as the update"
      :damaged(id, defect) => "{id} was damaged after it was staged: {defect}"
      :stray_entry(name) => "current/{name} isn't a link to ../releases/{name}/RELEASE"
      :indirect_links(components) => components
        .map(name => "current/{name} reaches its release through another symbolic link")
        .join(", and ")
    }
  }
}

fn Bench.locked(path: Path, take folder: io.Folder, shared: Bool) -> Bench {
  lock = folder.lock(lock_wait, shared) catch io.Error { reason: :busy, .. } {
    fail BenchError.busy
  }

  Bench { path, folder, lock }
}

pub fn Bench.create(path: Path) -> Bench {
  io.make_folders(path)
  var bench = Bench.locked(path, io.Folder.open_to_edit(path), shared: false)
  if bench.folder.exists("current") { fail BenchError.has_links }
  bench.is_new = true
  bench
}

pub fn Bench.open_to_read(path: Path) -> Bench {
  Bench.locked(path, io.Folder.open_to_read(path), shared: true)
}

pub fn Bench.open_to_edit(path: Path) -> Bench {
  claim never uses files except [files.read, io.Folder.open_to_edit, io.Folder.lock, io.Folder.sync]

  bench = Bench.locked(path, io.Folder.open_to_edit(path), shared: false)

  // A killed run may not have synced its last rename. Plans build on the links that they find, so a
  // power cut mustn't be able to take one back.
  bench.folder.sync()
  bench.folder.sync("current")
  bench
}

fn staged_path(id: ReleaseId) -> Text { "releases/{id.path()}" }

fn Bench.clear_scratch(self) { @remove_tree(scratch) }

// A release or a draft may have read-only folders. No call here follows a link, and another disk
// that's mounted below `path` is left as it is.
fn Bench.remove_tree(self, path: Str) {
  @folder.remove_tree(path) catch io.Error { reason: :denied, .. } {
    @make_writable(path)
    device = @device_of(path)
    _ = @folder.walk(
      path,
      enter: below => {
        if @device_of("{path}/{below}") != device { return false }
        @make_writable("{path}/{below}")
        true
      },
      on_failure: (_, _) => {},  // The removal reports a folder that's still in the way.
    )

    @folder.remove_tree(path)
  }
}

fn Bench.device_of(self, path: Str) -> Int? { file_details.metadata_in(@folder, path)?.device }

// Lets a folder's owner empty it. A file's mode is left alone, as a linked release may share it.
fn Bench.make_writable(self, path: Str) {
  found = file_details.metadata_in(@folder, path) else return
  if found.kind is not :folder or (found.mode & 0o700) == 0o700 { return }
  file_details.set_metadata(@folder, path, mode: found.mode | 0o700) catch e {
    if e.reason is not :denied { fail e }  // Another user's folder may be empty, and so still go.
  }
}
