// Finding and removing the staged releases that are no longer needed.
part of benches

// The links, each of which leads straight to the folder that it names. One that goes through
// another symbolic link, such as radar/latest, could depend on any release.
pub fn Bench.direct_links(self) -> Lineup {
  claim if succeeds {
    last Bench.links(_) returned links
      and result == links
      and every link in links { Bench.is_indirect(id: link) returned false }
  }

  links = @links()
  var indirect = List<Name>()
  for id in links {
    if @is_indirect(id) { indirect.push(id.component) }
  }

  if not indirect.is_empty() { fail BenchError.indirect_links(indirect) }
  links
}

fn Bench.is_indirect(self, id: ReleaseId) -> Bool {
  for path in ["releases", "releases/{id.component}", staged_path(id)] {
    kind = file_details.metadata_in(@folder, path)?.kind
    if kind != :folder { return kind == :link }
  }

  false
}

// The lock doesn't keep a person from changing a link during a long prune. So this reads them all
// again, and fails if one has become stray or indirect, as it could then depend on any release.
pub fn Bench.is_linked_now(self, id: ReleaseId) -> Bool { @direct_links().has(id) }

pub fn Bench.staged_components(self) -> List<Name> { @named_folders("releases") }

pub fn Bench.staged_releases(self, component: Name) -> List<ReleaseId> {
  @folder.sync("releases/{component}")  // A killed prune may not have synced its last removal.
  @named_folders("releases/{component}").map(name => ReleaseId { component, name })
}

// The folders at `path` that could be a component's or a release's, in order. A link isn't one.
fn Bench.named_folders(self, path: Str) -> List<Name> {
  entries = @folder.list(path) catch io.Error { reason: :missing, .. } { return [] }
  entries.filter(entry => entry.stat.kind is :folder).filter_map(entry => Name.of(entry.name))
}

spec fn is_in_release(path: Str, id: ReleaseId) -> Bool {
  folder = "releases/{id.component}/{id.name}"
  path == folder or path.starts_with("{folder}/")
}

// The seal goes first, so that what a kill leaves can't pass for a copy with all of its own files.
pub fn Bench.remove_release(self, id: ReleaseId) {
  // All that it removes or unlocks is this release's folder, or is below that.
  claim never uses files except [files.read, io.Folder.remove_tree, file_details.set_metadata]
  claim before io.Folder.remove_tree(_, removed, _) { is_in_release(removed, id) }
  claim before file_details.set_metadata(_, changed, _, _, _, _, _) { is_in_release(changed, id) }
  claim if succeeds { io.Folder.remove_tree(path: staged_path(id)) returned _ }

  path = staged_path(id)
  @make_writable(path)
  @remove_tree("{path}/{releases.seal_name}")
  @remove_tree(path)
}
