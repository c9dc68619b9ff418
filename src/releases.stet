// A release is a folder. Its manifest says what it speaks and accepts, and its seal lists its
// contents, so that a complete copy can be told from any other.
import codec
import file_details
import file_trees
import io
import json { Json }
import sha256
import system
import ./compatibility { Messages, Versions }

const manifest_name = "release.json"
pub const seal_name = "seal.json"

pub data Manifest is Json {
  speaks: Map<Text, Versions>,
  accepts: Map<Text, Versions>,
  self_test: InnerPath? = none,
}

pub fn Manifest.messages(self) -> Messages { Messages { speaks: @speaks, accepts: @accepts } }

// A path below a release's folder.
pub type InnerPath = Text where is_inner_path(it), "must be a path such as bin/run"

fn is_inner_path(path: Str) -> Bool {
  not path.has(0) and path.split('/').all(name => name is not "" | "." | "..")
}

// A folder comes before the entries inside it.
data Seal { entries: Map<InnerPath, Entry> }

type Entry = folder(FolderEntry) | file(FileEntry) | link(LinkEntry)
data FolderEntry { mode: Mode }
data FileEntry { mode: Mode, sha256: Text }
data LinkEntry { target: Text }
type Mode = Int where 0 <= it <= 0o777

Seal is Json { is_saved = true }
Entry is Json { tag = :member("type") }

fn is_executable(mode: Mode) -> Bool { (mode & 0o100) != 0 }

// What's wrong with a release. A disk that fails is an io.Error instead, since the release may be
// fine.
pub type Defect = missing(path: Text) | differs(path: Text) | invalid(path: Text, reason: Text)

pub Defect is Shown {
  fn text(self) -> Text {
    match self {
      :missing(path) => "{path} is missing"
      :differs(path) => "{path} doesn't match the seal"
      :invalid(path, reason) => "{path}: {reason}"
    }
  }
}

// Records all that's in the folder now, and returns the number of entries.
pub fn seal(release: Path) -> Int {
  folder = io.Folder.open_to_edit(release)
  manifest = parse_manifest(read_part(folder, "", manifest_name))
  var entries = Map<InnerPath, Entry>()
  for found in folder.walk(enter: _ => true) {
    if found.name == seal_name or file_trees.is_unfinished(found.name) { continue }
    entries[found.name] = inspect(folder, found.name)
  }

  check_links(release, entries)
  if manifest.self_test is some(path)
      and not (entries.get(path) is some(:file(file)) and is_executable(file.mode)) {
    fail Defect.invalid(path, "a self-test has to be an executable file")
  }

  folder.save(seal_name, json.pretty(json.encode(Seal { entries })))
  entries.size
}

// What a sealed release is, wherever its copies are.
pub type Release { pub readonly manifest: Manifest, seal: Seal, seal_bytes: List<u8> }

// Reads the seal and the manifest of the release at `path`. Its other files may still be missing.
pub fn load(parent: io.Folder, path: Str) -> Release {
  (contents, seal_bytes) = read_seal(parent, path)
  manifest_bytes = read_part(parent, path, manifest_name)
  checksum = codec.hex(sha256.sha256(manifest_bytes))
  if not (contents.entries.get(InnerPath(manifest_name)) is some(:file(file))
      and file.sha256 == checksum) {
    fail Defect.differs(manifest_name)
  }

  Release { manifest: parse_manifest(manifest_bytes), seal: contents, seal_bytes }
}

fn read_seal(parent: io.Folder, path: Str) -> (Seal, List<u8>) {
  bytes = read_part(parent, path, seal_name)
  contents = json.decode_saved<Seal>(bytes) catch e { fail Defect.invalid(seal_name, "{e}") }
  (contents, bytes)
}

fn read_part(parent: io.Folder, path: Str, name: Str) -> List<u8> {
  parent.read(if path.is_empty() { "{name}" } else { "{path}/{name}" }) catch e {
    if e.reason is :missing { fail Defect.missing(name) }
    if e.reason is :link | :not_folder | :is_folder | :not_file {
      fail Defect.invalid(name, "it isn't a plain file in a plain folder")
    }

    fail e
  }
}

// Whether a copy is of a given release. Only its seal can say, so it's unknown if that's lost.
pub type Identity = same | different | unknown

pub fn Release.identify(self, parent: io.Folder, path: Str) -> Identity {
  (_, seal_bytes) = read_seal(parent, path) catch Defect(_) { return :unknown }
  if seal_bytes == @seal_bytes { :same } else { :different }
}

// Reads the whole copy at `path`, and fails with a Defect unless it's complete. Files that the seal
// doesn't list, such as a program's cache, are ignored.
pub fn Release.verify(self, parent: io.Folder, path: Str) {
  if read_part(parent, path, seal_name) != @seal_bytes {
    fail Defect.invalid(seal_name, "it has been replaced")
  }

  folder = parent.subfolder(path)
  for name, entry in @seal.entries {
    if not entry.is_met_by(inspect(folder, name)) { fail Defect.differs(name) }
  }
}

pub fn Release.defect_in(self, parent: io.Folder, path: Str) -> Defect? {
  @verify(parent, path) catch Defect(defect) { return defect }
  none
}

// Modes vary with the umask of whoever copies a release, so all that counts is that a program can
// still be run.
fn Entry.is_met_by(self, found: Entry) -> Bool {
  match self {
    :folder(_) => found is :folder(_)
    :link(_) => found == self
    :file(sealed) => found is :file(file)
      and file.sha256 == sealed.sha256
      and (is_executable(file.mode) or not is_executable(sealed.mode))
  }
}

// Copies what the seal lists into an empty folder. The copy is neither checked nor synced.
pub fn Release.copy_files(self, from: io.Folder, to: io.Folder) {
  for name, entry in @seal.entries {
    match entry {
      :folder(folder) => to.make_folders(name, mode: folder.mode | 0o700, durable: false)
      :link(link) => file_details.make_symlink_below(to, name, link.target)
      :file(file) => {
        var output = to.create_new(name, replacing: none, mode: file.mode)
        from.open(name).read_with(chunk => output.add(chunk))
        output.close()
      }
    }
  }

  to.save(seal_name, @seal_bytes, durable: false)
}

// What a program has put in the copy at `path`: the entries that the seal doesn't list, and that no
// sealed file or link is in the way of. A folder comes before the entries inside it.
pub fn Release.own_entries(self, parent: io.Folder, path: Str) -> List<Text> {
  parent
    .walk(path, enter: name => name != seal_name and @entry(name) is none | some(:folder(_)))
    .map(found => found.name)
    .filter(name => name != seal_name and @entry(name) is none)
}

fn Release.entry(self, name: Str) -> Entry? { @seal.entries.get(try InnerPath.of(name)) }

fn parse_manifest(bytes: [u8]) -> Manifest {
  json.decode_strict<Manifest>(bytes) catch e { fail Defect.invalid(manifest_name, "{e}") }
}

// Describes what's at the path now, as a seal would.
fn inspect(folder: io.Folder, path: Str) -> Entry {
  metadata = file_details.metadata_in(folder, path) else fail Defect.missing(path)
  mode = metadata.mode & 0o777
  match metadata.kind {
    :folder => :folder(FolderEntry { mode })
    :link => :link(LinkEntry {
      target: system.decode_file_name(file_details.link_target_in(folder, path)),
    })
    :file => {
      var hash = sha256.Sha256.new()
      folder.open(path).read_with(chunk => hash.add(chunk))
      :file(FileEntry { mode, sha256: codec.hex(hash.digest()) })
    }
    else => fail Defect.invalid(path, "it isn't a file, a folder or a link")
  }
}

// A link that leads out of a release, or to nothing, would leave its copies incomplete.
fn check_links(release: Path, entries: Map<InnerPath, Entry>) {
  for path, entry in entries {
    :link(link) = entry else continue
    if not (stays_inside(path, link.target)
        and end_of_link(release, path) is some(end)
        and entries.has(end)) {
      fail Defect.invalid(path, "a link needs a plain relative path to something in the release")
    }
  }
}

fn stays_inside(path: Str, target: Str) -> Bool {
  var parent = path.split('/').list(), rest = target
  _ = parent.pop()
  while rest.starts_with("../") and parent.pop() is not none { rest = rest[3..] }
  is_inner_path(rest)
}

// Follows the link and any others. Returns none if they dangle, loop or leave the release.
fn end_of_link(release: Path, path: Str) -> InnerPath? {
  end = file_details.resolve_inside_text(release, path, :follow) catch e {
    if e.reason is :missing | :not_folder | :invalid | :denied { return none }
    fail e
  }

  InnerPath.of(end)
}
