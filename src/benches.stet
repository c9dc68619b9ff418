// A bench's folder. Each program starts from current/COMPONENT, which is a link to a staged copy
// in releases/COMPONENT/RELEASE.
import file_details
import io
import json
import system
import ./catalogs { Catalog }
import ./compatibility { is_safe }
import ./hooks { Hook }
import ./journeys { Journey, Restart }
import ./lineups { Lineup, Name, ReleaseId }
import ./own_files
import ./planner { is_flip }
import ./releases { Defect, Identity, Release }
import ./self_tests
import ./verdicts { Verdict, Verdicts }

// Everything is built here and then renamed into place, so a kill leaves nothing else half made.
const scratch = ".halfway-scratch"
const draft = "{scratch}/release"

const hook_name = "restart-hook"
const journey_name = "unfinished-update.json"
const restart_name = "owed-restart"
const verdicts_name = "self-tests.json"

// Long enough for a status to finish, or for a killed run to be cleaned up.
const lock_wait = 2s

pub type Bench {
  path: Path,
  folder: io.Folder,
  lock: io.Lock,
  pub readonly is_new: Bool = false,  // This run makes its links, so nothing has started from them.
}

pub type BenchError =
  | busy
  | has_links
  | has_no_links
  | stray_entry(name: Text)
  | indirect_links(components: List<Name>)
  | no_such_component(name: Text)
  | blank_hook
  | hook_removed
  | bad_journey(reason: Text)
  | bad_verdicts(reason: Text)
  | bad_restart
  | links_changed
  | other_components
  | damaged(ReleaseId, Defect)

pub BenchError is Shown {
  fn text(self) -> Text {
    match self {
      :busy => "another run is using the bench"
      :has_links => "the bench already has links, so use update"
      :has_no_links => "the bench has no links yet, so use init"
      :no_such_component(name) => "the bench has no link for {name}"
      :blank_hook => "{hook_name} has no command in it"
      :hook_removed => "something else removed the hook during the update"
      :bad_journey(reason) => "{journey_name} can't be used: {reason}"
      :bad_verdicts(reason) => "{verdicts_name} can't be used: {reason}"
      :bad_restart => "{restart_name} doesn't name a linked component"
      :links_changed => "something else changed the links during the update"
      :other_components => "the links aren't for the same components as the update"
      :damaged(id, defect) => "{id} was damaged after it was staged: {defect}"
      :stray_entry(name) => "current/{name} isn't a link to ../releases/{name}/RELEASE"
      :indirect_links(components) => components
        .map(name => "current/{name} reaches its release through another symbolic link")
        .join(", and ")
    }
  }
}

// A program whose linked release was replaced has failed to restart. There's nothing to flip back
// to, so this ends the run, with the restart still owed.
pub data RestartFailed {}

fn Bench.locked(path: Path, take folder: io.Folder, shared: Bool) -> Bench {
  lock = folder.lock(lock_wait, shared) catch io.Error { reason: :busy, .. } {
    fail BenchError.busy
  }

  Bench { path, folder, lock }
}

pub fn Bench.create(path: Path) -> Bench {
  io.make_folders(path)
  var bench = Bench.locked(path, io.Folder.open_to_edit(path), shared: false)
  if bench.folder.exists("current") { fail BenchError.has_links }
  bench.is_new = true
  bench
}

pub fn Bench.open_to_read(path: Path) -> Bench {
  Bench.locked(path, io.Folder.open_to_read(path), shared: true)
}

pub fn Bench.open_to_edit(path: Path) -> Bench {
  claim never uses files except [files.read, io.Folder.open_to_edit, io.Folder.lock, io.Folder.sync]

  bench = Bench.locked(path, io.Folder.open_to_edit(path), shared: false)

  // A killed run may not have synced its last rename. Plans build on the links that they find, so a
  // power cut mustn't be able to take one back.
  bench.folder.sync()
  bench.folder.sync("current")
  bench
}

fn staged_path(id: ReleaseId) -> Text { "releases/{id.path()}" }
fn link_target(id: ReleaseId) -> Text { "../{staged_path(id)}" }

pub fn Bench.links(self) -> Lineup {
  names = @folder.list_names("current") catch io.Error { reason: :missing, .. } {
    fail BenchError.has_no_links
  }

  names.map(name => @read_link(name) else fail BenchError.stray_entry(name))
}

// Fails unless the folder is a bench, which init has given its links.
pub fn Bench.check_is_set_up(self) { _ = @links() }

fn Bench.read_link(self, component: Str) -> ReleaseId? {
  path = "current/{component}"
  if file_details.metadata_in(@folder, path)?.kind != :link { return none }
  target = system.decode_file_name(file_details.link_target_in(@folder, path))
  name = try target.strip_prefix("../releases/{component}/")
  ReleaseId { component: try Name.of(component), name: try Name.of(name) }
}

// The links, each of which leads straight to the folder that it names. One that goes through
// another symbolic link, such as radar/latest, could depend on any release.
pub fn Bench.direct_links(self) -> Lineup {
  claim if succeeds {
    last Bench.links(_) returned links
      and result == links
      and every link in links { Bench.is_indirect(id: link) returned false }
  }

  links = @links()
  var indirect = List<Name>()
  for id in links {
    if @is_indirect(id) { indirect.push(id.component) }
  }

  if not indirect.is_empty() { fail BenchError.indirect_links(indirect) }
  links
}

fn Bench.is_indirect(self, id: ReleaseId) -> Bool {
  for path in ["releases", "releases/{id.component}", staged_path(id)] {
    kind = file_details.metadata_in(@folder, path)?.kind
    if kind != :folder { return kind == :link }
  }

  false
}

// The lock doesn't keep a person from changing a link during a long prune. So this reads them all
// again, and fails if one has become stray or indirect, as it could then depend on any release.
pub fn Bench.is_linked_now(self, id: ReleaseId) -> Bool { @direct_links().has(id) }

pub fn Bench.has_hook(self) -> Bool { @folder.exists(hook_name) }

pub fn Bench.hook(self) -> Hook? {
  text = @folder.read_text(hook_name) catch io.Error { reason: :missing, .. } { return none }
  hook = Hook.of(text) else fail BenchError.blank_hook
  hook
}

pub fn Bench.save_hook(self, hook: Hook) { @folder.save(hook_name, hook) }

pub fn Bench.clear_hook(self) {
  @folder.remove(hook_name)
  @folder.remove(restart_name)
}

// The restart that's owed, whichever record has it. A flip's is in the unfinished update. A
// repair's has a file of its own, as there may be no update, until a run takes it into its journey.
pub fn Bench.owed_restart(self, unfinished: read Journey?) -> Restart? {
  claim if succeeds {
    if unfinished?.owed_restart is some(owed) {
      result == owed
    } else {
      last Bench.link_owed_for_repair returned id and result?.release == id
    }
  }

  unfinished?.owed_restart else @link_owed_for_repair().map(release => Restart { release })
}

fn Bench.link_owed_for_repair(self) -> ReleaseId? {
  if not @has_hook() { return none }
  component = @folder.read_text(restart_name) catch io.Error { reason: :missing, .. } {
    return none
  }

  id = @links().first_where(id => id.component == component) else fail BenchError.bad_restart
  id
}

pub fn Bench.journey(self) -> Journey? {
  bytes = @folder.read(journey_name) catch io.Error { reason: :missing, .. } { return none }
  var journey = json.decode_saved<Journey>(bytes) catch e { fail BenchError.bad_journey("{e}") }
  links = @links()
  if journey.home.map(id => id.component) != links.map(id => id.component) {
    fail BenchError.bad_journey("a link has been added or removed since it was saved")
  }

  // Clearing the hook forgets an owed restart for good, as this update can't be given another.
  journey.settle_restart(links)
  if not @has_hook() { journey.owed_restart = none }
  journey
}

pub fn Bench.save_journey(self, journey: Journey) {
  @clear_scratch()  // A killed run's half-made copy may be filling the disk.
  @folder.save(journey_name, json.pretty(json.encode(journey)))
}

pub fn Bench.verdicts(self) -> Verdicts {
  bytes = @folder.read(verdicts_name) catch io.Error { reason: :missing, .. } { return Verdicts {} }
  json.decode_saved<Verdicts>(bytes) catch e { fail BenchError.bad_verdicts("{e}") }
}

pub fn Bench.verdict(self, id: ReleaseId) -> Verdict { @verdicts().get(id) }

pub fn Bench.remember_failure(self, id: ReleaseId) { @remember(id, :failed) }

fn Bench.remember(self, id: ReleaseId, verdict: Verdict) {
  // It records this verdict, and changes no other.
  claim before Bench.save_verdicts(_, saved) {
    last Bench.verdicts(_) returned known and every other: ReleaseId {
      saved.get(other) == if other == id { verdict } else { known.get(other) }
    }
  }

  claim if succeeds {
    Bench.save_verdicts returned _
      or (last Bench.verdicts(_) returned known and known.get(id) == verdict)
  }

  var known = @verdicts()
  if known.get(id) == verdict { return }
  known.set(id, verdict)
  @save_verdicts(known)
}

fn Bench.save_verdicts(self, known: Verdicts) {
  if known == Verdicts {} {
    @folder.remove(verdicts_name)
  } else {
    @folder.save(verdicts_name, json.pretty(json.encode(known)))
  }
}

// The lock only keeps out other runs, and not a person or a self-test that changes a link.
pub fn Bench.check_links(self, expected: Lineup) {
  if @links() != expected { fail BenchError.links_changed }
}

pub fn Bench.end_journey(self, goal: Lineup) {
  @check_links(goal)
  @folder.remove(journey_name)
}

pub fn Bench.has_copy(self, id: ReleaseId) -> Bool { @folder.exists(staged_path(id)) }

pub fn Bench.load(self, id: ReleaseId) -> Release { releases.load(@folder, staged_path(id)) }

pub fn Bench.identify(self, id: ReleaseId, release: Release) -> Identity {
  release.identify(@folder, staged_path(id))
}

pub fn Bench.defect_of(self, id: ReleaseId, release: Release) -> Defect? {
  release.defect_in(@folder, staged_path(id))
}

pub fn Bench.staged_components(self) -> List<Name> { @named_folders("releases") }

pub fn Bench.staged_releases(self, component: Name) -> List<ReleaseId> {
  @folder.sync("releases/{component}")  // A killed prune may not have synced its last removal.
  @named_folders("releases/{component}").map(name => ReleaseId { component, name })
}

// The folders at `path` that could be a component's or a release's, in order. A link isn't one.
fn Bench.named_folders(self, path: Str) -> List<Name> {
  entries = @folder.list(path) catch io.Error { reason: :missing, .. } { return [] }
  entries.filter(entry => entry.stat.kind is :folder).filter_map(entry => Name.of(entry.name))
}

spec fn is_in_release(path: Str, id: ReleaseId) -> Bool {
  folder = "releases/{id.component}/{id.name}"
  path == folder or path.starts_with("{folder}/")
}

// The seal goes first, so that what a kill leaves can't pass for a copy with all of its own files.
pub fn Bench.remove_release(self, id: ReleaseId) {
  // All that it removes or unlocks is this release's folder, or is below that.
  claim never uses files except [files.read, io.Folder.remove_tree, file_details.set_metadata]
  claim before io.Folder.remove_tree(_, removed, _) { is_in_release(removed, id) }
  claim before file_details.set_metadata(_, changed, _, _, _, _, _) { is_in_release(changed, id) }
  claim if succeeds { io.Folder.remove_tree(path: staged_path(id)) returned _ }

  path = staged_path(id)
  @make_writable(path)
  @remove_tree("{path}/{releases.seal_name}")
  @remove_tree(path)
}

// Why the bench needs a complete copy, and the line that it prints if it had none.
pub table Purpose | verb: Str {
  route           | "staged"
  undo_damage     | "restored"
}

// Gives the bench a complete and durable copy of a release, unless it has one. It restarts nothing,
// so it's for a release that isn't running, or whose component is owed a restart anyway.
pub fn Bench.stage(self, catalog: Catalog, id: ReleaseId, purpose: Purpose) {
  own = @draft_copy(catalog, id) else return
  @place_copy(id, own, purpose)
}

// Stages a linked release whose program may be running. If that replaces the bench's copy, it
// restarts the program, which would otherwise go on in the old one.
pub fn Bench.repair(self, catalog: Catalog, id: ReleaseId, purpose: Purpose, timeout: Duration) {
  // With a hook, the restart is on record before the copy is replaced, and done before it returns.
  claim before Bench.place_copy(_, _, _, _) {
    last Bench.has_hook returned false or io.Folder.save(path: restart_name) returned _
  }

  claim if succeeds {
    last Bench.has_hook returned false
      or after Bench.place_copy(_, _, _, _) returned _ { last Bench.restarts(id: id) returned true }
  }

  own = @draft_copy(catalog, id) else return
  has_hook = @has_hook()
  if has_hook {
    @folder.save(restart_name, id.component)
  } else {
    io.print_error("halfway: replacing the linked {id}, so restart {id.component} afterward")
  }

  @place_copy(id, own, purpose)
  if has_hook and not @restarts(id, timeout) { fail RestartFailed {} }
}

// Makes a copy in the scratch folder, and returns the names of the program's own entries in it.
// Returns none if the bench's copy is complete.
fn Bench.draft_copy(self, catalog: Catalog, id: ReleaseId) -> List<Text>? {
  release = catalog.releases[id]
  @make_folders_above(id, "releases")
  if @defect_of(id, release) is none {
    @folder.sync_tree(staged_path(id))
    @folder.sync("releases/{id.component}")
    return none
  }

  @clear_scratch()
  @folder.make_folders(draft)
  catalog.copy_release(id, @folder.subfolder(draft)) catch e {
    @clear_scratch()  // The programs need their disk back, if this copy has filled it.
    fail e
  }

  @folder.sync_tree(draft)
  release.verify(@folder, draft)
  @carry_own_files(id, release) catch e {
    @clear_scratch()
    fail e
  }
}

fn Bench.place_copy(self, id: ReleaseId, own: [Text], purpose: Purpose) {
  if @has_copy(id) { @replace_copy(id, own) } else { @folder.rename_new(draft, staged_path(id)) }
  @clear_scratch()
  Console.print("{purpose.verb} {id}")
}

// The old copy is kept, as it may hold someone's edits. It may also be linked, so the two change
// places in one step, when both have the program's own files.
fn Bench.replace_copy(self, id: ReleaseId, own: [Text]) {
  // A copy that's replaced never ends up in the scratch folder, where it would be removed.
  claim before io.Folder.swap(_, from, to, _) {
    not from.starts_with(scratch) and not to.starts_with(scratch)
  }

  @make_folders_above(id, "replaced")
  @folder.make_folders("replaced/{id.path()}")
  var number = 1
  while @folder.exists("replaced/{id.path()}/copy-{number}") { number += 1 }
  aside = "replaced/{id.path()}/copy-{number}"

  @folder.rename_new(draft, aside)
  if not @folder.swap(aside, staged_path(id)) {
    @folder.rename_new(aside, draft)
    @clear_scratch()
    fail @folder.error(staged_path(id), :unsupported)
  }

  io.print_error("halfway: the bench's earlier copy of {id} is now in {aside}")
  own_files.unshare(@folder, own, aside)
}

// Gives the draft what a program has put in the bench's copy, and returns those entries' names.
fn Bench.carry_own_files(self, id: ReleaseId, release: Release) -> List<Text> {
  // Under a lost or different seal, there's no telling which files are the program's own.
  if @identify(id, release) is not :same { return [] }
  own = release.own_entries(@folder, staged_path(id))
  own_files.share(@folder, own, from: staged_path(id), to: draft)
  if not own.is_empty() { @folder.sync_tree(draft) }
  own
}

// This also syncs each folder's name, in case the run that made it was killed first.
fn Bench.make_folders_above(self, id: ReleaseId, top: Str) {
  @folder.make_folders(top)
  @folder.make_folders("{top}/{id.component}")
}

// Makes a new bench's links. Nothing has started from them yet, so they can all appear at once.
pub fn Bench.link_all(self, catalog: Catalog, lineup: Lineup) {
  proved require is_safe(catalog.choices, lineup)

  // No link appears until its self-test is on record as owed.
  claim before io.Folder.rename_new(_, _, _, _, _) {
    last Bench.save_verdicts(_, saved) returned _ and every id in lineup {
      catalog.releases[id].manifest.self_test is none or saved.get(id) is :owed
    }
  }

  @clear_scratch()
  @folder.make_folders(scratch)
  for id in lineup { @draft_link(catalog.releases[id], id) }
  @folder.remove(journey_name)  // Any that's here was for links that have since been removed.
  @folder.remove(restart_name)
  testable = lineup.filter(id => catalog.releases[id].manifest.self_test is not none)
  @save_verdicts(Verdicts { owed: Set.of(testable) })
  @folder.rename_new(scratch, "current")
}

// Replaces one link in a single rename, and returns the release that it now points to.
pub fn Bench.flip(self, catalog: Catalog, from: Lineup, to: Lineup) -> ReleaseId {
  proved require is_flip(from, to), is_safe(catalog.choices, to)

  claim if succeeds { result == lineups.flip_between(from, to).1 }

  // A link only moves once its release has been found complete, and the links are as planned.
  claim io.Folder.rename.calls.size <= 1
  claim before io.Folder.rename(_, _, _, _, _) {
    (last Bench.links(_) returned found and found == from)
      and last Bench.draft_link(_, _, drafted) returned _
      and drafted == lineups.flip_between(from, to).1
  }

  (_, id) = lineups.flip_between(from, to)
  @clear_scratch()
  @folder.make_folders(scratch)
  @draft_link(catalog.releases[id], id)
  @check_links(from)
  @folder.rename("{scratch}/{id.component}", "current/{id.component}")
  @clear_scratch()
  id
}

// The scratch folder is as deep as current/, so the link leads to the same place from both.
fn Bench.draft_link(self, release: Release, id: ReleaseId) {
  claim if succeeds { file_details.make_symlink_below returned _ }
  claim before file_details.make_symlink_below(_, _, to) {
    to == link_target(id) and last Release.verify(_, _, path) returned _ and path == staged_path(id)
  }

  release.verify(@folder, staged_path(id)) catch Defect(defect) {
    fail BenchError.damaged(id, defect)
  }

  file_details.make_symlink_below(@folder, "{scratch}/{id.component}", link_target(id))
  @folder.sync(scratch)
}

// Runs the hook for one of the links, and prints how that ended.
pub fn Bench.restarts(self, id: ReleaseId, timeout: Duration) -> Bool {
  claim if succeeds { result == (last hooks.run(id: id) returned none) }

  hook = @hook() else fail BenchError.hook_removed
  failure = hooks.run(@path, hook, id, timeout)
  match failure {
    none => {
      Console.print("restarted {id}")
      @folder.remove(restart_name)
    }
    some(reason) => Console.print("{id} failed to restart: {reason}")
  }

  failure is none
}

// Runs the self-test of one of the links, and prints and remembers the verdict. A release without
// one passes.
pub fn Bench.passes_self_test(
  self,
  catalog: Catalog,
  links: Lineup,
  id: ReleaseId,
  timeout: Duration,
) -> Bool {
  // It passes only if its own program did, and the links' releases were then found complete.
  claim if succeeds and result and catalog.releases[id].manifest.self_test is some(program) {
    self_tests.run(program: "{staged_path(id)}/{program}") returned none
      and after self_tests.run(_, _, _) returned _ {
        every linked in links {
          not catalog.choices.has(linked) or Bench.defect_of(id: linked) returned none
        }
      }
  }

  // The bench has a test down as owed before it starts, and then remembers how it ended.
  claim before self_tests.run(_, _, _) {
    last Bench.remember(_, release, verdict) returned _ and release == id and verdict is :owed
  }

  claim if succeeds {
    last Bench.remember(_, release, verdict) returned _
      and release == id
      and verdict == if result { :passed } else { :failed }
  }

  claim before Bench.remember(_, release, verdict) {
    release == id
      and (verdict is not :passed
        or catalog.releases[id].manifest.self_test is none
        or last self_tests.run returned none)
  }

  // What it restores is restarted, unless nothing has started from the links yet.
  claim if @is_new { hooks.run never called } else { Bench.stage never called }
  claim if succeeds { Bench.repair never failed }

  program = catalog.releases[id].manifest.self_test else {
    @remember(id, :passed)
    return true
  }

  @remember(id, :owed)  // A kill or an error leaves it so.
  var failure = self_tests.run(@path, "{staged_path(id)}/{program}", timeout)
  @undo_damage(catalog, links, edit failure, timeout) catch RestartFailed(stop) {
    @give_verdict(id, failure)
    fail stop
  }

  @give_verdict(id, failure)
  failure is none
}

// A self-test can write anywhere in the bench, so it may have damaged any of the links' releases.
// That's its `failure`, if it had no other. Each is restored, if the catalog has a complete copy.
fn Bench.undo_damage(
  self,
  catalog: Catalog,
  links: Lineup,
  edit failure: Text?,
  timeout: Duration,
) {
  for id in links {
    if not catalog.choices.has(id) { continue }  // It was damaged already.
    defect = @defect_of(id, catalog.releases[id]) else continue
    failure = failure else "it left {id} incomplete: {defect}"
    if catalog.defect_of(id) is none { @restore(catalog, id, timeout) }
  }
}

fn Bench.restore(self, catalog: Catalog, id: ReleaseId, timeout: Duration) {
  if @is_new {
    @stage(catalog, id, :undo_damage)
  } else {
    @repair(catalog, id, :undo_damage, timeout)
  }
}

fn Bench.give_verdict(self, id: ReleaseId, failure: Text?) {
  match failure {
    none => Console.print("{id} passed its self-test")
    some(reason) => Console.print("{id} failed its self-test: {reason}")
  }

  @remember(id, if failure is none { :passed } else { :failed })
}

fn Bench.clear_scratch(self) { @remove_tree(scratch) }

// A release or a draft may have read-only folders. No call here follows a link, and another disk
// that's mounted below `path` is left as it is.
fn Bench.remove_tree(self, path: Str) {
  @folder.remove_tree(path) catch io.Error { reason: :denied, .. } {
    @make_writable(path)
    device = @device_of(path)
    _ = @folder.walk(
      path,
      enter: below => {
        if @device_of("{path}/{below}") != device { return false }
        @make_writable("{path}/{below}")
        true
      },
      on_failure: (_, _) => {},  // The removal reports a folder that's still in the way.
    )

    @folder.remove_tree(path)
  }
}

fn Bench.device_of(self, path: Str) -> Int? { file_details.metadata_in(@folder, path)?.device }

// Lets a folder's owner empty it. A file's mode is left alone, as a linked release may share it.
fn Bench.make_writable(self, path: Str) {
  found = file_details.metadata_in(@folder, path) else return
  if found.kind is not :folder or (found.mode & 0o700) == 0o700 { return }
  file_details.set_metadata(@folder, path, mode: found.mode | 0o700) catch e {
    if e.reason is not :denied { fail e }  // Another user's folder may be empty, and so still go.
  }
}
