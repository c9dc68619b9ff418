// What the scenes share. A helper that only one subject needs is at the top of that one's file.
import exec { Script }
import file_details
import io
import json
import system
import server/scenarios { CommandResult, HostProcess, run_command, start_command, write_file }
import ../journeys { Journey }
import ../main { with_machine }
import ../releases
import ../samples { choices_of, lineup }

with scenarios

// The catalog.

// Both sensors change their messages in generation 2, and only planning=bridge understands both.
pub const generations: [Str] = [
  "camera=1 >objects:1",
  "camera=2 >objects:2",
  "radar=1 >tracks:1",
  "radar=2 >tracks:2",
  "planning=1 <objects:1 <tracks:1",
  "planning=2 <objects:2 <tracks:2",
  "planning=bridge <objects:1,2 <tracks:1,2",
]

pub const home = "camera=1 planning=1 radar=1"
pub const target = "camera=2 planning=2 radar=2"

// Worked out by hand from `generations`.
pub const working_lineups: [Str] = [
  home,
  "camera=1 planning=bridge radar=1",
  "camera=1 planning=bridge radar=2",
  "camera=2 planning=bridge radar=1",
  "camera=2 planning=bridge radar=2",
  target,
]

pub const bridged_plan = """
  4 flips to camera=2 planning=2 radar=2
    1. planning: 1 -> bridge (bridge)
    2. camera: 1 -> 2
    3. radar: 1 -> 2
    4. planning: bridge -> 2

  """

// Adds releases to the catalog, written as for `choices_of`.
pub fn publish(lines: [Str]) {
  for id, messages in choices_of(lines) {
    manifest = releases.Manifest { speaks: messages.speaks, accepts: messages.accepts }
    write_file("catalog/{id.path()}/release.json", json.encode(manifest))
    write_file("catalog/{id.path()}/bin/program", "{id}")
    expect run_command("seal catalog/{id.path()}").exit_code == 0
  }
}

// What a self-test or the hook does.

pub const works = Script {}
pub const breaks = Script { code: 7 }
pub const hangs = Script { steps: [:sleep(1h)] }
pub const cannot_start = Script { runnable: false }
pub const works_slowly = Script { steps: [:sleep(20s)] }
pub const breaks_slowly = Script { steps: [:sleep(20s)], code: 7 }

// The path that a bench runs a release's self-test by.
pub fn self_test_path(release: Str) -> Text { "releases/{samples.id(release).path()}/check" }

// Gives a release in the catalog a self-test.
pub fn add_self_test(release: Str, script: Script) {
  path = samples.id(release).path()
  folder = io.Folder.open_to_edit("catalog").subfolder(path)
  manifest = json.decode<releases.Manifest>(folder.read("release.json"))
  folder.save("release.json", json.encode(releases.Manifest { ..manifest, self_test: "check" }))
  folder.save("check", "", mode: 0o755)
  expect run_command("seal catalog/{path}").exit_code == 0
  set_self_test(release, script)
}

pub fn add_failing_test(release: Str) { add_self_test(release, breaks) }

// Changes what the release's self-test does from now on, as plugging in a cable would.
pub fn set_self_test(release: Str, script: Script) {
  Exec.register(self_test_path(release), script)
}

pub fn runs_of(release: Str) -> Int { Exec.calls.count(call => call[0] == self_test_path(release)) }

// Says what the hook does from now on.
pub fn set_restart(script: Script) { Exec.register("/bin/sh", script) }

// Says what the hook does the next few times.
pub fn queue_restarts(scripts: [Script]) {
  for script in scripts { Exec.register_once("/bin/sh", script) }
}

// The release that a child was started to restart, if it was the hook.
fn restarted_by(call: Size) -> Text? {
  if Exec.calls[call][0] != "/bin/sh" { return none }
  Exec.start_settings[call].env.map(variable => variable.value).join("=")
}

pub fn restarts() -> Text {
  List.filled_by(Exec.calls.size, call => restarted_by(call)).filter_map(id => id).join(" ")
}

// Running commands.

pub fn halfway(arguments: Str) -> CommandResult { run_command("{arguments} -b bench -c catalog") }

pub fn status() -> CommandResult { run_command("status -b bench") }

pub fn hook(arguments: Str = "") -> CommandResult { run_command("hook -b bench {arguments}") }

pub const no_hook = CommandResult { stdout: "no restart hook\n" }

// Returns a command that's in the middle of its first slow or hanging self-test or restart.
pub fn start_and_wait(arguments: Str) -> HostProcess {
  command = start_command("{arguments} -b bench -c catalog")
  expect command.wait_for_exit(10s) is none
  command
}

pub fn kill_midway(arguments: Str) { start_and_wait(arguments).signal(:kill) }

// Kills an update to the target during the restart that follows this many others.
pub fn kill_during_restart(earlier: Size) {
  queue_restarts(List.filled(earlier, works) + [hangs])
  kill_midway("update {target}")
}

// Returns a command's exit code and output. If it hangs, it's killed, and has no code.
pub fn run_or_kill(arguments: Str) -> (Int?, Text) {
  command = start_command("{arguments} -b bench -c catalog")
  code = command.wait_for_exit(1m)
  if code is none { command.signal(:kill) }
  (code, command.stdout())
}

// Runs a command in which the release's self-test exits with 0, but removes a file the first time.
pub fn run_with_harmful_test(arguments: Str, release: Str, removed: Path) -> Int? {
  add_self_test(release, works_slowly)
  command = start_and_wait(arguments)
  io.remove(removed)
  command.wait_for_exit(1m)
}

// Reading what a command printed or left.

pub fn flips_in(result: CommandResult) -> Text {
  result.stdout.lines().filter_map(line => line.strip_prefix("flipped to ")).join(" ")
}

// The lines that a command printed, apart from its routes, blockages and staging.
pub fn progress(result: CommandResult) -> List<Text> {
  result.stdout.lines()
    .filter(line => not (line[0].is_digit() or line[0] == ' ' or line.starts_with("staged")))
    .map(line => "{line}")
}

// What the programs would start, read through the links without the updater's help.
pub fn linked() -> Text {
  components: [Str] = ["camera", "planning", "radar"]
  components
    .map(component => {
      for name in ["seal.json", "release.json"] {
        _ = json.parse(io.read(system.any_path("bench/current/{component}/{name}")))
      }

      io.read_text(system.any_path("bench/current/{component}/bin/program"))
    })
    .join(" ")
}

pub fn is_unfinished() -> Bool { io.exists("bench/unfinished-update.json") }

pub fn bench_files() -> List<io.Entry> { io.Folder.open_to_read("bench").walk(enter: _ => true) }

// Each entry's path, kind, mode and contents, apart from what `publish` put there.
pub fn own_entries(release: Str) -> List<Text> {
  folder = io.Folder.open_to_read(system.any_path("bench/{release}"))
  var lines = List<Text>()
  for entry in folder.walk(enter: _ => true) {
    if entry.name is "bin" | "bin/program" | "release.json" | "seal.json" { continue }
    metadata = file_details.metadata_in(folder, entry.name) else panic("it was just listed")
    contents = match metadata.kind {
      :file => folder.read(entry.name)
      :link => file_details.link_target_in(folder, entry.name)
      else => []
    }

    mode = metadata.mode.to_radix(8, 4)
    lines.push("{entry.name} {metadata.kind} {mode} {contents.utf8_lossy()}")
  }

  lines
}

// Changing a bench by hand.

pub fn link_by_hand(component: Str, to: Str) {
  bench = io.Folder.open_to_edit("bench")
  bench.remove("current/{component}")
  file_details.make_symlink_below(bench, "current/{component}", to)
}

// Damages the only copy of planning=1, which is the first release that an update flips away from.
pub fn lose_home(file: Str = "bin/program") {
  write_file("bench/releases/planning/1/{file}", "damaged")
  io.remove_tree("catalog/planning/1")
}

pub fn add_own_entries(release: Str) -> List<Text> {
  bench = io.Folder.open_to_edit("bench")
  folder = bench.subfolder(release)
  for (path, mode) in [("bin/state", 0o2775), ("empty", 0o700), ("maps/old", 0o555)] {
    folder.make_folders(path)
    if path != "empty" { folder.save("{path}/seal.json", path) }
    file_details.set_metadata(folder, path, mode: mode)
  }

  for (path, mode) in [(".key", 0o400), ("bin/helper", 0o4755), ("calibration", 0o666)] {
    folder.save(path, path)
    file_details.set_metadata(folder, path, mode: mode)
  }

  for (path, to) in [("dangling", "gone"), ("latest", "maps"), ("shared", "../../../shared")] {
    file_details.make_symlink_below(bench, "{release}/{path}", to)
  }

  own_entries(release)
}

pub fn new_journey(from: Str, to: Str) -> Journey {
  Journey { ..Journey.new(lineup(from)), target: lineup(to) }
}

pub fn save_journey(journey: Journey) {
  io.save("bench/unfinished-update.json", json.encode(journey))
}

// Leaves the bench as a kill after the second flip would.
pub fn stop_halfway() {
  expect halfway("update {target}").exit_code == 0
  expect halfway("update planning=bridge radar=1").exit_code == 0
  var journey = new_journey(home, target)
  journey.staged = Set.of(choices_of(generations).keys())
  save_journey(journey)
}

// The scenes that tests begin with.

pub fn with_catalog(scene: fn()) {
  with_machine(() => {
    publish(generations)
    scene()
  })
}

pub fn with_bench(scene: fn()) {
  with_catalog(() => {
    expect halfway("init {home}").exit_code == 0
    scene()
  })
}

// A bench whose radar=1 failed its self-test in init.
pub fn with_failed_radar(scene: fn()) {
  with_catalog(() => {
    add_failing_test("radar=1")
    expect halfway("init {home}").exit_code == 5
    scene()
  })
}

// A bench at home with a hook that works, where every release has a self-test that passes.
pub fn with_hook(scene: fn()) {
  with_catalog(() => {
    for id, _ in choices_of(generations) { add_self_test("{id}", works) }
    expect halfway("init {home}").exit_code == 0 and hook("restart").exit_code == 0
    set_restart(works)
    scene()
  })
}

// Watching the running programs.

// What an observer of the hook knows: for each component, the releases that may be running.
pub type Running = Map<Text, Set<Text>>

pub fn running_at_home() -> Running {
  Map.of(lineup(home), id => ("{id.component}", Set.of(["{id}"])))
}

pub fn unsure_components(running: Running) -> List<Text> {
  running.filter((_, releases) => releases.size > 1).keys()
}

// Follows a command's progress, and checks that the programs stay compatible.
pub fn observe(output: Str, edit running: Running) {
  for line in output.lines() {
    words = line.words().list()
    unsure = unsure_components(running)
    if line.starts_with("flipped to ") or line.starts_with("restarted ") {
      id = samples.id(words[words.size - 1])
      expect unsure.all(component => component == id.component)
      edit releases = running.get(id.component) else panic("not a component")
      if words[0] == "restarted" { releases = Set() } else { releases.add("the old program") }
      releases.add("{id}")
    } else if words[0] is "staged" | "restored" {
      component = samples.id(words[1]).component
      edit releases = running.get(component) else panic("not a component")
      if not releases.has(words[1]) { continue }
      expect unsure.all(other => other == component)
      releases.add("the old program")
    } else if line.contains(" failed to restart") {
      expect unsure == [samples.id(words[0]).component]
    } else if line.contains("ed its self-test") {
      expect unsure == [] and running[samples.id(words[0]).component].has(words[0])
    }
  }
}
