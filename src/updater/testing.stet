// Runs the self-tests that an update owes, and those that the bench remembers from earlier.
part of updater

// The release's latest self-test passed. If this run hasn't tested it, the journey that the run
// began with says so, which it also does of a release that has been linked all along.
pub spec fn has_passed(earlier: Journey, release: ReleaseId) -> Bool {
  last Bench.passes_self_test(id: release) returned true
    or (Bench.passes_self_test(id: release) never called
      and earlier.tested.has(release)
      and not earlier.failed.has(release))
}

// The later journey doesn't excuse a release from its self-test, or forget a failure.
pub spec fn has_true_verdicts(earlier: Journey, later: Journey) -> Bool {
  every id in later.tested { later.failed.has(id) or has_passed(earlier, id) }
}

// The release's latest self-test passed. If this run hasn't tested it, the bench remembers nothing
// against it.
pub spec fn is_cleared(release: ReleaseId) -> Bool {
  last Bench.passes_self_test(id: release) returned true
    or (Bench.passes_self_test(id: release) never called
      and Bench.verdict(id: release) returned :passed)
}

// Each of the links has passed its self-test, unless it's damaged or is known to have failed.
spec fn were_tested(earlier: Journey, run: Updater, links: Lineup) -> Bool {
  every id in links {
    not run.catalog.choices.has(id) or run.journey.failed.has(id) or has_passed(earlier, id)
  }
}

fn Updater.passes_owed_tests(edit self, links: Lineup, timeout: Duration) -> Bool {
  claim identical(@catalog, old @catalog)
  claim identical(@journey, Journey {
    ..old @journey,
    tested: @journey.tested,
    failed: @journey.failed,
  })

  claim @has_hook == old @has_hook
  claim if succeeds { keeps_record(old @journey) }
  claim before Bench.save_journey(_, saved) { saved.owed_restart == old @journey.owed_restart }

  claim before Bench.save_journey(_, saved) { has_true_verdicts(old @journey, saved) }
  claim if succeeds { has_true_verdicts(old @journey, @journey) }
  claim if succeeds { result == (Bench.passes_self_test never returned false) }
  claim if succeeds { Bench.repair never failed }
  claim Bench.stage never called
  claim if succeeds and result {
    every id, _ in @journey.failed { (old @journey.failed).has(id) }
  }

  claim if succeeds {
    every id in links {
      not @catalog.choices.has(id) or @journey.failed.has(id) or has_passed(old @journey, id)
    }
  }

  var have_passed = true
  for id in links {
    invariant has_true_verdicts(old @journey, @journey)

    // A linked release that isn't among the choices is damaged, and the next flip replaces it.
    if @journey.tested.has(id) or not @catalog.choices.has(id) { continue }
    is_pass = @bench.passes_self_test(@catalog, links, id, timeout) catch RestartFailed(failure) {
      @journey.record_test(id, false)  // It had damaged that program's release.
      @bench.save_journey(@journey)
      fail failure
    }

    @journey.record_test(id, is_pass)
    @bench.save_journey(@journey)
    if not is_pass { have_passed = false }
  }

  have_passed
}

// Runs the links' self-tests that failed or were cut short before this update. A failure here stays
// out of the journey, where it would rule the release out.
fn Updater.passes_remembered_tests(self, links: Lineup, timeout: Duration) -> Bool {
  claim if succeeds { Bench.repair never failed }
  claim if succeeds and result {
    Bench.passes_self_test never returned false
      and every id in links { not @journey.failed.has(id) and is_cleared(id) }
  }

  claim if succeeds and not result {
    Bench.passes_self_test returned false
      or any id in links { @journey.failed.has(id) or not @catalog.choices.has(id) }
  }

  var have_passed = true
  for at, id in links {
    invariant if have_passed {
      Bench.passes_self_test never returned false
        and every other in links[..at] { not @journey.failed.has(other) and is_cleared(other) }
    }

    invariant if have_passed {
      every other in links {
        Bench.passes_self_test(id: other) never called
          or last Bench.passes_self_test(id: other) returned true
      }
    }

    if @journey.failed.has(id) {
      @bench.remember_failure(id)  // An older halfway recorded this only in the journey.
      have_passed = false
    } else if @bench.verdict(id) is :passed {
      continue
    } else if not @catalog.choices.has(id) {
      Console.print("{id} can't be tested, as it's incomplete")
      have_passed = false
    } else if not @bench.passes_self_test(@catalog, links, id, timeout) {
      have_passed = false
    }
  }

  have_passed
}

spec fn has_done_restarts(run: Updater) -> Bool {
  Bench.repair never failed
    and if run.journey.owed_restart is some(owed) { is_restarted(owed.release.component) }
}

// Does the restart and runs the tests that the bench remembers, when no update is unfinished.
pub fn Updater.retest(edit self, links: Lineup, timeout: Duration) -> Bool {
  claim never uses Bench.save_journey

  // An owed restart comes before any repair or test, and it's only content once all are done.
  claim before Bench.repair(_, _, _, _, _) { has_done_restarts(old self) }
  claim before Bench.passes_self_test(_, _, _, _, _) { has_done_restarts(old self) }
  claim if succeeds and result { has_done_restarts(old self) }
  claim before Bench.stage(_, _, id, _) {
    Bench.restarts never called and old @journey.owed_restart?.release == id
  }

  claim if succeeds and result {
    (last Bench.links(_) returned found and found == links) and every id in links { is_cleared(id) }
  }

  if copy @journey.owed_restart is some(Restart { release, .. }) {
    @restore_link(release, timeout)  // A kill may have come before its release was replaced.
    if not @bench.restarts(release, timeout) { return false }
    @journey.owed_restart = none
  }

  // A test isn't to blame for earlier damage.
  for id in links { @restore_link(id, timeout) }

  have_passed = @passes_remembered_tests(links, timeout)
  @bench.check_links(links)
  have_passed
}

// Restores a linked release that's damaged. One that it can't restore is left out, and not tested.
fn Updater.restore_link(edit self, id: ReleaseId, timeout: Duration) {
  if not @catalog.choices.has(id) { return }
  defect = @bench.defect_of(id, @catalog.releases[id]) else return
  if not @can_restore(id) {
    @catalog.leave_out(id, "on the bench, {defect}")
  } else if @journey.owed_restart?.release == id {
    @bench.stage(@catalog, id, :undo_damage)
  } else {
    @bench.repair(@catalog, id, :undo_damage, timeout)
  }
}

// Only an update puts another program under a link, so the catalog's copy needs the same seal.
fn Updater.can_restore(self, id: ReleaseId) -> Bool {
  @bench.identify(id, @catalog.releases[id]) is :same and @catalog.defect_of(id) is none
}
