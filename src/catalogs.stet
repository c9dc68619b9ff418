// The releases that one run may use. A catalog's folder has each at COMPONENT/RELEASE.
import io
import ./compatibility { Choices }
import ./lineups { Name, ReleaseId }
import ./releases { Defect, Release }

pub type Catalog {
  folder: io.Folder? = none,
  pub readonly releases: Map<ReleaseId, Release> = Map(),
  pub readonly choices: Choices = Map(),
}
  // Plans are made from the manifests of the very releases that get staged.
  claim every id, messages in @choices {
    @releases.has(id) and identical(messages, @releases[id].manifest.messages())
  }

// Reads the seals and manifests of the releases for the lineup's components.
pub fn Catalog.open(path: Path, lineup: [ReleaseId]) -> Catalog {
  var catalog = Catalog {}
  folder = io.Folder.open_to_read(path)
  for linked in lineup {
    names = folder.list_names(linked.component) catch io.Error { reason: :missing, .. } { continue }
    for name in names {
      id = ReleaseId { component: linked.component, name: Name.of(name) else continue }
      release = releases.load(folder, id.path()) catch e {
        if e is io.Error(failure) and failure.reason is not :denied { fail failure }
        catalog.leave_out(id, "{e}")
        continue
      }

      catalog.add(id, release)
    }
  }

  catalog.folder = folder
  catalog
}

// Recovery can make do with what's staged, so it goes on without a catalog that can't be opened.
pub fn Catalog.open_if_possible(path: Path?, lineup: [ReleaseId]) -> Catalog {
  Catalog.open(path else return Catalog {}, lineup) catch e {
    warn_of_absence(e)
    Catalog {}
  }
}

// A run with nothing to recover needs no catalog. It still names one whose folder can't be opened,
// so that a wrong path is noticed before it matters.
pub fn warn_if_absent(path: Path?) {
  some(folder) = path else return
  _ = io.Folder.open_to_read(folder) catch e { warn_of_absence(e) }
}

fn warn_of_absence(failure: io.Error) {
  io.print_error("halfway: going on without the catalog: {failure}")
}

pub fn Catalog.add(edit self, id: ReleaseId, take release: Release) {
  @choices[id] = release.manifest.messages()
  @releases[id] = release
}

pub fn Catalog.leave_out(edit self, id: ReleaseId, reason: Str) {
  io.print_error("halfway: leaving out {id}: {reason}")
  @choices.retain((other, _) => other != id)
}

// Reads all of the catalog's copy of a release. One that may not be read can't be staged either.
pub fn Catalog.defect_of(self, id: ReleaseId) -> Defect? {
  some(folder) = @folder else return :missing(id.path())
  @releases[id].defect_in(folder, id.path()) catch e {
    if e.reason is not :denied { fail e }
    :invalid(id.path(), "{e}")
  }
}

pub fn Catalog.copy_release(self, id: ReleaseId, to: io.Folder) {
  some(folder) = @folder else fail Defect.missing(id.path())
  @releases[id].copy_files(folder.subfolder(id.path()), to)
}
