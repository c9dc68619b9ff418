// The four files in which a bench remembers things between runs: its hook, an owed restart, an
// unfinished update and the self-tests' verdicts.
part of benches

const hook_name = "restart-hook"
const journey_name = "unfinished-update.json"
const restart_name = "owed-restart"
const verdicts_name = "self-tests.json"

pub fn Bench.has_hook(self) -> Bool { @folder.exists(hook_name) }

pub fn Bench.hook(self) -> Hook? {
  text = @folder.read_text(hook_name) catch io.Error { reason: :missing, .. } { return none }
  hook = Hook.of(text) else fail BenchError.blank_hook
  hook
}

pub fn Bench.save_hook(self, hook: Hook) { @folder.save(hook_name, hook) }

pub fn Bench.clear_hook(self) {
  @folder.remove(hook_name)
  @folder.remove(restart_name)
}

// The restart that's owed, whichever record has it. A flip's is in the unfinished update. A
// repair's has a file of its own, as there may be no update, until a run takes it into its journey.
pub fn Bench.owed_restart(self, unfinished: read Journey?) -> Restart? {
  claim if succeeds {
    if unfinished?.owed_restart is some(owed) {
      result == owed
    } else {
      last Bench.link_owed_for_repair returned id and result?.release == id
    }
  }

  unfinished?.owed_restart else @link_owed_for_repair().map(release => Restart { release })
}

fn Bench.link_owed_for_repair(self) -> ReleaseId? {
  if not @has_hook() { return none }
  component = @folder.read_text(restart_name) catch io.Error { reason: :missing, .. } {
    return none
  }

  id = @links().first_where(id => id.component == component) else fail BenchError.bad_restart
  id
}

pub fn Bench.journey(self) -> Journey? {
  bytes = @folder.read(journey_name) catch io.Error { reason: :missing, .. } { return none }
  var journey = json.decode_saved<Journey>(bytes) catch e { fail BenchError.bad_journey("{e}") }
  links = @links()
  if journey.home.map(id => id.component) != links.map(id => id.component) {
    fail BenchError.bad_journey("a link has been added or removed since it was saved")
  }

  // Clearing the hook forgets an owed restart for good, as this update can't be given another.
  journey.settle_restart(links)
  if not @has_hook() { journey.owed_restart = none }
  journey
}

pub fn Bench.save_journey(self, journey: Journey) {
  @clear_scratch()  // A killed run's half-made copy may be filling the disk.
  @folder.save(journey_name, json.pretty(json.encode(journey)))
}

pub fn Bench.end_journey(self, goal: Lineup) {
  @check_links(goal)
  @folder.remove(journey_name)
}

pub fn Bench.verdicts(self) -> Verdicts {
  bytes = @folder.read(verdicts_name) catch io.Error { reason: :missing, .. } { return Verdicts {} }
  json.decode_saved<Verdicts>(bytes) catch e { fail BenchError.bad_verdicts("{e}") }
}

pub fn Bench.verdict(self, id: ReleaseId) -> Verdict { @verdicts().get(id) }

pub fn Bench.remember_failure(self, id: ReleaseId) { @remember(id, :failed) }

fn Bench.remember(self, id: ReleaseId, verdict: Verdict) {
  // It records this verdict, and changes no other.
  claim before Bench.save_verdicts(_, saved) {
    last Bench.verdicts(_) returned known and every other: ReleaseId {
      saved.get(other) == if other == id { verdict } else { known.get(other) }
    }
  }

  claim if succeeds {
    Bench.save_verdicts returned _
      or (last Bench.verdicts(_) returned known and known.get(id) == verdict)
  }

  var known = @verdicts()
  if known.get(id) == verdict { return }
  known.set(id, verdict)
  @save_verdicts(known)
}

fn Bench.save_verdicts(self, known: Verdicts) {
  if known == Verdicts {} {
    @folder.remove(verdicts_name)
  } else {
    @folder.save(verdicts_name, json.pretty(json.encode(known)))
  }
}
