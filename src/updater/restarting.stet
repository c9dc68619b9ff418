// Does the restart that a route is owed, and flips back if it fails.
part of updater

// Of all the components that were owed a restart when the run began to follow its route, or that it
// has flipped since, only this one may not have been restarted by now.
spec fn owes_only(run: Updater, component: Name?) -> Bool {
  (if run.journey.owed_restart is some(owed) {
    component == owed.release.component or is_restarted(owed.release.component)
  })
    and (not run.has_hook
      or after Bench.flip(_, _, _, _) returned id {
        component == id.component or is_restarted(id.component)
      })
}

spec fn is_restarted(component: Name) -> Bool {
  any Bench.restarts(_, id, _) returned true { id.component == component }
}

spec fn excuses_nothing(earlier: Journey, later: Journey) -> Bool {
  (every id in later.tested { earlier.tested.has(id) })
    and every id, _ in earlier.failed { later.failed.has(id) }
}

// Does the restart that's owed, if there is one. Returns false if it's still owed.
fn Updater.restart(edit self, timeout: Duration) -> Bool {
  claim identical(@catalog, old @catalog) and @has_hook == old @has_hook
  claim identical(@journey, Journey { ..old @journey, owed_restart: @journey.owed_restart })
  claim if succeeds { keeps_record(old @journey) }
  claim if succeeds and result {
    @journey.owed_restart is none
      and if old @journey.owed_restart is some(owed) { is_restarted(owed.release.component) }
  }

  claim if succeeds and not result {
    @journey.owed_restart is not none
      and @journey.owed_restart == old @journey.owed_restart
      and last Bench.restarts returned false
  }

  owed = @journey.owed_restart else return true
  if not @bench.restarts(owed.release, timeout) { return false }
  @journey.owed_restart = none
  @bench.save_journey(@journey)
  true
}

// Deals with a restart that's owed before the route begins, and returns the number of flips that it
// has made. If the restart fails, it's still owed afterward.
//
// Another release may be the cure for one that won't restart. So if the route's first flip is of
// the same component, that flip and its restart take the owed one's place.
fn Updater.restart_or_cure(
  edit self,
  route: Route,
  waiting: [ReleaseId],
  timeout: Duration,
) -> Int {
  proved require @can_follow(@journey.heading, route)

  claim only_owes_more(old @journey, @journey)
  claim if succeeds and @journey.owed_restart is not none {
    Bench.restarts returned false and last Bench.restarts returned false
  }

  if route.size == 1 or not flips_owed(@journey, route[0], route[1]) {
    _ = @restart(timeout)
    return 0
  }

  // Damaged links should be repaired before any flip, so the owed restart is tried for their sake.
  // If it fails, they wait for the cure, unless that flip would rely on a stand-in.
  if not @are_complete(waiting) {
    if @restart(timeout) or not @have_seals(waiting) { return 0 }
  }

  @flip(route[0], route[1], is_onward: @journey.heading is :onward)
  _ = @restart(timeout)
  1
}

fn Updater.are_complete(self, ids: [ReleaseId]) -> Bool {
  claim if succeeds and result {
    every release in ids { Bench.defect_of(id: release) returned none }
  }

  ids.all(id => @bench.defect_of(id, @catalog.releases[id]) is none)
}

fn Updater.have_seals(self, ids: [ReleaseId]) -> Bool {
  ids.all(id => @bench.identify(id, @catalog.releases[id]) is :same)
}

// The flip is of a component that the journey owes a restart.
fn flips_owed(journey: Journey, from: Lineup, to: Lineup) -> Bool {
  journey.owed_component() == lineups.flip_between(from, to).1.component
}

// Rules out a release whose restart has failed, and returns to the one that its onward flip left.
fn Updater.flip_back(edit self, links: Lineup, timeout: Duration) -> Ending {
  proved require @journey.owed_restart is not none

  claim @journey.home == old @journey.home and @journey.target == old @journey.target
  claim @journey.heading == old @journey.heading
  claim before Bench.flip(_, _, _, _) { keeps_record(old @journey) }
  claim if succeeds { result is :turned_back | :stopped }
  claim excuses_nothing(old @journey, @journey)
  claim Bench.passes_self_test never called
  claim before Bench.save_journey(_, saved) { excuses_nothing(old @journey, saved) }
  claim if succeeds and result is :stopped {
    Bench.restarts never called or last Bench.restarts returned false
  }

  // It only moves and restarts the component that's owed.
  claim before Bench.flip(_, _, from, to) {
    Bench.restarts never called and flips_owed(old @journey, from, to)
  }

  claim every Bench.flip(_, _, _, _) returned id { (old @journey).owed_component() == id.component }
  claim before Bench.restarts(_, id, _) { (old @journey).owed_component() == id.component }
  claim before Bench.save_journey(_, saved) { owes_only(old self, saved.owed_component()) }
  claim if succeeds and result is :turned_back { owes_only(old self, none) }
  claim if succeeds and result is :turned_back {
    old @journey.owed_restart is some(owed) and is_restarted(owed.release.component)
  }

  some(Restart { release, fallback: some(left) }) = copy @journey.owed_restart else return :stopped
  at = links.find(release) else fail BenchError.links_changed
  var back = links
  back[at] = left

  if why_no_return(@bench, @catalog, back, left) is some(reason) {
    io.print_error("halfway: no flip may return to {left}: {reason}")
    return :stopped
  }

  @bench.stage(@catalog, left, :route)
  @journey.record_failed_restart(release)
  prove excuses_nothing(old @journey, @journey)
  @flip(links, back, is_onward: false)
  if @restart(timeout) { :turned_back } else { :stopped }
}

fn why_no_return(bench: Bench, catalog: Catalog, back: Lineup, left: ReleaseId) -> Text? {
  claim if succeeds and result is none { is_safe(catalog.choices, back) }

  if conflicts(catalog.choices, back).first() is some(conflict) { return "{conflict}" }
  (_, reason) = try find_incomplete(bench, catalog, Set.of([left]))
  reason
}
