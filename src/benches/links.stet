// Reading, making and flipping the links in current/.
part of benches

fn link_target(id: ReleaseId) -> Text { "../{staged_path(id)}" }

pub fn Bench.links(self) -> Lineup {
  names = @folder.list_names("current") catch io.Error { reason: :missing, .. } {
    fail BenchError.has_no_links
  }

  names.map(name => @read_link(name) else fail BenchError.stray_entry(name))
}

// Fails unless the folder is a bench, which init has given its links.
pub fn Bench.check_is_set_up(self) { _ = @links() }

fn Bench.read_link(self, component: Str) -> ReleaseId? {
  path = "current/{component}"
  if file_details.metadata_in(@folder, path)?.kind != :link { return none }
  target = system.decode_file_name(file_details.link_target_in(@folder, path))
  name = try target.strip_prefix("../releases/{component}/")
  ReleaseId { component: try Name.of(component), name: try Name.of(name) }
}

// The lock only keeps out other runs, and not a person or a self-test that changes a link.
pub fn Bench.check_links(self, expected: Lineup) {
  if @links() != expected { fail BenchError.links_changed }
}

// Makes a new bench's links. Nothing has started from them yet, so they can all appear at once.
pub fn Bench.link_all(self, catalog: Catalog, lineup: Lineup) {
  proved require is_safe(catalog.choices, lineup)

  // No link appears until its self-test is on record as owed.
  claim before io.Folder.rename_new(_, _, _, _, _) {
    last Bench.save_verdicts(_, saved) returned _ and every id in lineup {
      catalog.releases[id].manifest.self_test is none or saved.get(id) is :owed
    }
  }

  @clear_scratch()
  @folder.make_folders(scratch)
  for id in lineup { @draft_link(catalog.releases[id], id) }
  @folder.remove(journey_name)  // Any that's here was for links that have since been removed.
  @folder.remove(restart_name)
  testable = lineup.filter(id => catalog.releases[id].manifest.self_test is not none)
  @save_verdicts(Verdicts { owed: Set.of(testable) })
  @folder.rename_new(scratch, "current")
}

// Replaces one link in a single rename, and returns the release that it now points to.
pub fn Bench.flip(self, catalog: Catalog, from: Lineup, to: Lineup) -> ReleaseId {
  proved require is_flip(from, to), is_safe(catalog.choices, to)

  claim if succeeds { result == lineups.flip_between(from, to).1 }

  // A link only moves once its release has been found complete, and the links are as planned.
  claim io.Folder.rename.calls.size <= 1
  claim before io.Folder.rename(_, _, _, _, _) {
    (last Bench.links(_) returned found and found == from)
      and last Bench.draft_link(_, _, drafted) returned _
      and drafted == lineups.flip_between(from, to).1
  }

  (_, id) = lineups.flip_between(from, to)
  @clear_scratch()
  @folder.make_folders(scratch)
  @draft_link(catalog.releases[id], id)
  @check_links(from)
  @folder.rename("{scratch}/{id.component}", "current/{id.component}")
  @clear_scratch()
  id
}

// The scratch folder is as deep as current/, so the link leads to the same place from both.
fn Bench.draft_link(self, release: Release, id: ReleaseId) {
  claim if succeeds { file_details.make_symlink_below returned _ }
  claim before file_details.make_symlink_below(_, _, to) {
    to == link_target(id) and last Release.verify(_, _, path) returned _ and path == staged_path(id)
  }

  release.verify(@folder, staged_path(id)) catch Defect(defect) {
    fail BenchError.damaged(id, defect)
  }

  file_details.make_symlink_below(@folder, "{scratch}/{id.component}", link_target(id))
  @folder.sync(scratch)
}
