// Checking, staging and replacing the copies in releases/.
part of benches

pub fn Bench.has_copy(self, id: ReleaseId) -> Bool { @folder.exists(staged_path(id)) }

pub fn Bench.load(self, id: ReleaseId) -> Release { releases.load(@folder, staged_path(id)) }

pub fn Bench.identify(self, id: ReleaseId, release: Release) -> Identity {
  release.identify(@folder, staged_path(id))
}

pub fn Bench.defect_of(self, id: ReleaseId, release: Release) -> Defect? {
  release.defect_in(@folder, staged_path(id))
}

// Why the bench needs a complete copy, and the line that it prints if it had none.
pub table Purpose | verb: Str {
  route           | "staged"
  undo_damage     | "restored"
}

// Gives the bench a complete and durable copy of a release, unless it has one. It restarts nothing,
// so it's for a release that isn't running, or whose component is owed a restart anyway.
pub fn Bench.stage(self, catalog: Catalog, id: ReleaseId, purpose: Purpose) {
  own = @draft_copy(catalog, id) else return
  @place_copy(id, own, purpose)
}

// Stages a linked release whose program may be running. If that replaces the bench's copy, it
// restarts the program, which would otherwise go on in the old one.
pub fn Bench.repair(self, catalog: Catalog, id: ReleaseId, purpose: Purpose, timeout: Duration) {
  // With a hook, the restart is on record before the copy is replaced, and done before it returns.
  claim before Bench.place_copy(_, _, _, _) {
    last Bench.has_hook returned false or io.Folder.save(path: restart_name) returned _
  }

  claim if succeeds {
    last Bench.has_hook returned false
      or after Bench.place_copy(_, _, _, _) returned _ { last Bench.restarts(id: id) returned true }
  }

  own = @draft_copy(catalog, id) else return
  has_hook = @has_hook()
  if has_hook {
    @folder.save(restart_name, id.component)
  } else {
    io.print_error("halfway: replacing the linked {id}, so restart {id.component} afterward")
  }

  @place_copy(id, own, purpose)
  if has_hook and not @restarts(id, timeout) { fail RestartFailed {} }
}

// Replaces a linked copy that a self-test has damaged.
fn Bench.restore(self, catalog: Catalog, id: ReleaseId, timeout: Duration) {
  if @is_new {
    @stage(catalog, id, :undo_damage)
  } else {
    @repair(catalog, id, :undo_damage, timeout)
  }
}

// Makes a copy in the scratch folder, and returns the names of the program's own entries in it.
// Returns none if the bench's copy is complete.
fn Bench.draft_copy(self, catalog: Catalog, id: ReleaseId) -> List<Text>? {
  release = catalog.releases[id]
  @make_folders_above(id, "releases")
  if @defect_of(id, release) is none {
    @folder.sync_tree(staged_path(id))
    @folder.sync("releases/{id.component}")
    return none
  }

  @clear_scratch()
  @folder.make_folders(draft)
  catalog.copy_release(id, @folder.subfolder(draft)) catch e {
    @clear_scratch()  // The programs need their disk back, if this copy has filled it.
    fail e
  }

  @folder.sync_tree(draft)
  release.verify(@folder, draft)
  @carry_own_files(id, release) catch e {
    @clear_scratch()
    fail e
  }
}

// Gives the draft what a program has put in the bench's copy, and returns those entries' names.
fn Bench.carry_own_files(self, id: ReleaseId, release: Release) -> List<Text> {
  // Under a lost or different seal, there's no telling which files are the program's own.
  if @identify(id, release) is not :same { return [] }
  own = release.own_entries(@folder, staged_path(id))
  own_files.share(@folder, own, from: staged_path(id), to: draft)
  if not own.is_empty() { @folder.sync_tree(draft) }
  own
}

fn Bench.place_copy(self, id: ReleaseId, own: [Text], purpose: Purpose) {
  if @has_copy(id) { @replace_copy(id, own) } else { @folder.rename_new(draft, staged_path(id)) }
  @clear_scratch()
  Console.print("{purpose.verb} {id}")
}

// The old copy is kept, as it may hold someone's edits. It may also be linked, so the two change
// places in one step, when both have the program's own files.
fn Bench.replace_copy(self, id: ReleaseId, own: [Text]) {
  // A copy that's replaced never ends up in the scratch folder, where it would be removed.
  claim before io.Folder.swap(_, from, to, _) {
    not from.starts_with(scratch) and not to.starts_with(scratch)
  }

  @make_folders_above(id, "replaced")
  @folder.make_folders("replaced/{id.path()}")
  var number = 1
  while @folder.exists("replaced/{id.path()}/copy-{number}") { number += 1 }
  aside = "replaced/{id.path()}/copy-{number}"

  @folder.rename_new(draft, aside)
  if not @folder.swap(aside, staged_path(id)) {
    @folder.rename_new(aside, draft)
    @clear_scratch()
    fail @folder.error(staged_path(id), :unsupported)
  }

  io.print_error("halfway: the bench's earlier copy of {id} is now in {aside}")
  own_files.unshare(@folder, own, aside)
}

// This also syncs each folder's name, in case the run that made it was killed first.
fn Bench.make_folders_above(self, id: ReleaseId, top: Str) {
  @folder.make_folders(top)
  @folder.make_folders("{top}/{id.component}")
}
