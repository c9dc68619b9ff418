// A release is a folder. Its manifest says what it speaks and accepts, and its seal lists its
// contents, so that a complete copy can be told from any other.
import codec
import file_details
import file_trees
import io
import json { Json }
import sha256
import system
import ./compatibility { Messages, Versions }

const manifest_name = "release.json"
const seal_name = "seal.json"

pub data Manifest is Json {
  speaks: Map<Text, Versions>,
  accepts: Map<Text, Versions>,
  self_test: InnerPath? = none,
}

pub fn Manifest.messages(self) -> Messages { Messages { speaks: @speaks, accepts: @accepts } }

// A path below a release's folder.
pub type InnerPath = Text where is_inner_path(it), "must be a path such as bin/run"

fn is_inner_path(path: Str) -> Bool {
  not path.has(0) and path.split('/').all(name => name is not "" | "." | "..")
}

// A folder comes before the entries inside it.
data Seal { entries: Map<InnerPath, Entry> }

type Entry = folder(FolderEntry) | file(FileEntry) | link(LinkEntry)
data FolderEntry { mode: Mode }
data FileEntry { mode: Mode, sha256: Text }
data LinkEntry { target: Text }
type Mode = Int where 0 <= it <= 0o777

Seal is Json { is_saved = true }
Entry is Json { tag = :member("type") }

fn is_executable(mode: Mode) -> Bool { (mode & 0o100) != 0 }

// What's wrong with a release. A disk that fails is an io.Error instead, since the release may be
// fine.
pub type Defect = missing(path: Text) | differs(path: Text) | invalid(path: Text, reason: Text)

pub Defect is Shown {
  fn text(self) -> Text {
    match self {
      :missing(path) => "{path} is missing"
      :differs(path) => "{path} doesn't match the seal"
      :invalid(path, reason) => "{path}: {reason}"
    }
  }
}

// Records all that's in the folder now, and returns the number of entries.
pub fn seal(folder: io.Folder) -> Int {
  manifest = parse_manifest(folder.read(manifest_name))
  var entries = Map<InnerPath, Entry>()
  for found in folder.walk(enter: _ => true) {
    if found.name == seal_name or file_trees.is_unfinished(found.name) { continue }
    entry = inspect(folder, found.name)
    if entry is :link(link) { check_link(folder, found.name, link.target) }
    entries[found.name] = entry
  }

  if manifest.self_test is some(path)
      and not (entries.get(path) is some(:file(file)) and is_executable(file.mode)) {
    fail Defect.invalid(path, "a self-test has to be an executable file")
  }

  folder.save(seal_name, json.pretty(json.encode(Seal { entries })))
  entries.size
}

fn parse_manifest(bytes: [u8]) -> Manifest {
  json.decode_strict<Manifest>(bytes) catch e { fail Defect.invalid(manifest_name, "{e}") }
}

// Describes what's at the path now, as a seal would.
fn inspect(folder: io.Folder, path: Str) -> Entry {
  metadata = file_details.metadata_in(folder, path) else fail Defect.missing(path)
  mode = metadata.mode & 0o777
  match metadata.kind {
    :folder => :folder(FolderEntry { mode })
    :link => :link(LinkEntry {
      target: system.decode_file_name(file_details.link_target_in(folder, path)),
    })
    :file => {
      var hash = sha256.Sha256.new()
      folder.open(path).read_with(chunk => hash.add(chunk))
      :file(FileEntry { mode, sha256: codec.hex(hash.digest()) })
    }
    else => fail Defect.invalid(path, "it isn't a file, a folder or a link")
  }
}

// A link that leads out of a release, or to nothing, would leave its copies incomplete.
fn check_link(folder: io.Folder, path: Str, target: Str) {
  var parent = path.split('/').list(), rest = target
  _ = parent.pop()
  while rest.starts_with("../") and parent.pop() is not none { rest = rest[3..] }
  resolved = (parent + [rest]).join("/")
  if not is_inner_path(resolved) or file_details.metadata_in(folder, resolved) is none {
    fail Defect.invalid(path, "a link needs a plain relative path to something in the release")
  }
}
