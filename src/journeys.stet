// What a bench remembers about an unfinished update. How far it got isn't here, since only the
// links can say that.
import json { Json }
import ./lineups { Lineup, Name, ReleaseId }
import ./verdicts { Verdict }

pub type Heading = onward | homeward

// A restart that's owed from the flip that links this release, or from the repair that replaces its
// linked copy. After an onward flip, the fallback is the release that the link left, and flips back
// to if the restart fails.
pub data Restart { release: ReleaseId, fallback: ReleaseId? = none }
  where if fallback is some(left) { left.component == release.component and left != release }

// What a release failed.
pub table Cause | noun: Str {
  self_test     | "self-test"
  restart       | "restart"
}

// The releases whose latest self-test or onward restart failed, and which of the two it was.
pub type Failures = Map<ReleaseId, Cause>

pub data Journey {
  home: Lineup,
  target: Lineup,
  heading: Heading = :onward,
  staged: Set<ReleaseId> = Set(),  // These can be used again without a catalog.
  // For each component, the release that was tested last, if any. A link that isn't here is owed a
  // self-test, which is how one that a kill cut short gets run again.
  tested: List<ReleaseId>,
  failed: Failures = Map(),
  owed_restart: Restart? = none,
  // This is saved just before its flip, and is only owed if the links show that the flip was made.
  next_restart: Restart? = none,
}

// A journey as it's saved. Its failures are two sets, since `failed` is older than restarts.
pub data SavedJourney {
  home: Lineup,
  target: Lineup,
  heading: Heading = :onward,
  staged: Set<ReleaseId> = Set(),
  tested: List<ReleaseId>,
  failed: Set<ReleaseId> = Set(),
  failed_restarts: Set<ReleaseId> = Set(),  // Those of `failed` for which it was the restart.
  owed_restart: Restart? = none,
  next_restart: Restart? = none,
}

pub Journey is Json { is_saved = true }

pub Journey is StandIn {
  fn stand_in(self) -> SavedJourney {
    SavedJourney {
      home: @home,
      target: @target,
      heading: @heading,
      staged: @staged,
      tested: @tested,
      failed: Set.of(@failed.keys()),
      failed_restarts: Set.of(@failed.filter((_, cause) => cause is :restart).keys()),
      owed_restart: @owed_restart,
      next_restart: @next_restart,
    }
  }

  fn from_stand_in(take saved: SavedJourney) -> Journey? {
    SavedJourney { home, target, heading, staged, tested, owed_restart, next_restart, .. } = saved
    var failed = Failures()
    for id in saved.failed {
      failed[id] = if saved.failed_restarts.has(id) { :restart } else { :self_test }
    }

    Journey { home, target, heading, staged, tested, failed, owed_restart, next_restart }
  }
}

pub fn Journey.new(links: Lineup) -> Journey {
  Journey { home: links, target: links, tested: links }
}

pub fn Journey.goal(self, heading: Heading) -> Lineup {
  match heading {
    :onward => @target
    :homeward => @home
  }
}

// Whether getting to the target or back home may take the bench's copy of a release. Even one that
// has failed may be the only way home.
pub fn Journey.may_need(self, id: ReleaseId) -> Bool {
  @home.has(id) or @target.has(id) or @staged.has(id) or @owed_restart?.fallback == id
}

// What this update knows of a linked release's self-test.
pub fn Journey.verdict(self, id: ReleaseId) -> Verdict {
  match @failed.get(id) {
    some(:self_test) => :failed
    some(:restart) => :owed
    none => if @tested.has(id) { :passed } else { :owed }
  }
}

pub fn Journey.record_test(edit self, id: ReleaseId, has_passed: Bool) {
  claim every other in @tested { other == id or (old @tested).has(other) }
  claim every other: ReleaseId {
    @failed.has(other) == if other == id { not has_passed } else { (old @failed).has(other) }
  }

  @tested.retain(other => other.component != id.component)
  @tested.push(id)
  if has_passed { @failed.swap_remove(id) } else { @failed[id] = :self_test }
}

// Whichever of the component's releases is linked next is owed its self-test.
pub fn Journey.record_failed_restart(edit self, id: ReleaseId) {
  claim every other in @tested { other.component != id.component and (old @tested).has(other) }
  claim every other: ReleaseId {
    @failed.has(other) == (other == id or (old @failed).has(other))
  }

  @tested.retain(other => other.component != id.component)
  @failed[id] = :restart
}

pub fn Journey.owed_component(self) -> Name? { @owed_restart?.release.component }

// Works out which restart is owed, now that these are the links.
pub fn Journey.settle_restart(edit self, links: Lineup) {
  // A flip that was made is owed its restart, and otherwise no linked component's is forgotten.
  claim if old @next_restart is some(next) and links.has(next.release) {
    @owed_restart == next
  } else {
    every id in links {
      (@owed_component() == id.component) == ((old self).owed_component() == id.component)
    }
  }

  if @next_restart is some(next) and links.has(next.release) { @owed_restart = next }
  @next_restart = none

  // A link that was changed by hand says nothing about what's running.
  if @owed_restart is some(owed) and not links.has(owed.release) {
    linked = links.first_where(id => id.component == owed.release.component)
    @owed_restart = linked.map(release => Restart { release })
  }
}

// The sets of releases that a route may be made from, best first.
pub fn Journey.preferences(
  self,
  heading: Heading,
  available: [ReleaseId],
) -> List<List<ReleaseId>> {
  // A release that has failed is never used to go on, and never bars the way home.
  claim result.size > 0 and every id in available {
    result[result.size - 1].has(id) or (heading is :onward and @failed.has(id))
  }

  claim if heading is :onward {
    every allowed in result {
      every id in allowed { not @failed.has(id) }
    }
  }

  claim if heading is :onward { result.size == 1 }

  match heading {
    :onward => [available.filter(id => not @failed.has(id))]
    :homeward => {
      healthy = available.filter(id => @home.has(id) or not @failed.has(id))

      // A full disk may be the reason for going home.
      staged = healthy.filter(id => @home.has(id) or @staged.has(id))
      [staged, healthy, available]
    }
  }
}
