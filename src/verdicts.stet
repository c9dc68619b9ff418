// What a bench remembers about self-tests, whichever run they were in.
import json { Json }
import ./lineups { ReleaseId }

// How a release's latest self-test ended. It's owed until it has ended.
pub type Verdict = passed | failed | owed

// A release that isn't here counts as having passed. One that's unlinked stays, as it may be linked
// again without a test, by a rollback or by hand.
pub data Verdicts { failed: Set<ReleaseId> = Set(), owed: Set<ReleaseId> = Set() }

pub Verdicts is Json { is_saved = true }

pub fn Verdicts.get(self, id: ReleaseId) -> Verdict {
  if @owed.has(id) { :owed } else if @failed.has(id) { :failed } else { :passed }
}

pub fn Verdicts.set(edit self, id: ReleaseId, verdict: Verdict) {
  claim every other: ReleaseId {
    @get(other) == if other == id { verdict } else { (old self).get(other) }
  }

  if verdict is :failed { @failed.add(id) } else { @failed.swap_remove(id) }
  if verdict is :owed { @owed.add(id) } else { @owed.swap_remove(id) }
}
