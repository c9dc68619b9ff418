// Takes the bench along a route that has been chosen.
part of updater

// How a route ended. At its end the update is over, whether or not all of the links have passed.
// One that's stopped leaves the update unfinished, with a restart owed.
pub type Ending = passed | failed_at_end | turned_back | stopped

// The links were last read as the goal, and each has passed its self-test.
pub spec fn has_arrived(earlier: Journey, goal: Lineup) -> Bool {
  (last Bench.links(_) returned links and links == goal)
    and every id in goal { has_passed(earlier, id) and is_cleared(id) }
}

spec fn is_staged(release: ReleaseId, links: Lineup) -> Bool {
  Bench.stage(id: release) returned _
    or Bench.repair(id: release) returned _
    or (links.has(release) and Bench.defect_of(id: release) returned none)
}

spec fn is_same_update(a: Journey, b: Journey) -> Bool {
  a.home == b.home
    and a.target == b.target
    and a.heading == b.heading
    and identical(a.staged, b.staged)
}

spec fn is_recorded(journey: Journey) -> Bool {
  last Bench.save_journey(_, saved) returned _ and is_same_update(journey, saved)
}

// The record that was saved last, if any has been, is of this update and what it has staged.
spec fn keeps_record(journey: Journey) -> Bool {
  Bench.save_journey never called or is_recorded(journey)
}

// The later journey is the same, apart from its restarts, and self-tests that it owes again.
spec fn only_owes_more(earlier: Journey, later: Journey) -> Bool {
  identical(later, Journey {
    ..earlier,
    tested: later.tested,
    owed_restart: later.owed_restart,
    next_restart: later.next_restart,
  }) and every id in later.tested { earlier.tested.has(id) }
}

// All that the route and the way back along it need is staged. Only a link's repair may have had to
// wait, for a restart that has failed.
spec fn has_staged_route(run: Updater, heading: Heading, route: Route) -> Bool {
  every id in releases_needed(run.catalog.choices, heading, route) {
    is_staged(id, route[0])
      or (route[0].has(id)
        and run.journey.owed_restart is not none
        and last Bench.restarts returned false)
  }
}

// The bench has a record of the update's home and target, and of what the route needs.
spec fn has_recorded_route(run: Updater, heading: Heading, route: Route) -> Bool {
  last Bench.save_journey(_, saved) returned _
    and saved.home == run.journey.home
    and saved.target == run.journey.target
    and saved.heading == heading
    and every id in releases_needed(run.catalog.choices, heading, route) { saved.staged.has(id) }
}

// A release that's damaged or has failed earlier isn't owed a self-test, as a flip is what replaces
// it. No test can run while a restart is owed, so none holds up a flip of that component.
spec fn awaits_no_test(run: Updater, links: Lineup) -> Bool {
  last Bench.restarts returned false
    or (run.journey.owed_restart is not none and Bench.restarts never called)
    or every id in links {
      not run.catalog.choices.has(id) or run.journey.failed.has(id) or has_passed(run.journey, id)
    }
}

// Going onward it tests after each flip, and turns back at a failure. Going home it only tests once
// it's there. Either way, the tests that the bench remembers from earlier wait until the end.
// With a hook, each flip is followed by its restart before anything else.
pub fn Updater.follow(edit self, heading: Heading, route: Route, timeout: Duration) -> Ending {
  proved require @can_follow(heading, route), heading is :homeward or @keeps_way_home(route)

  // No link moves until the route is staged and recorded.
  claim before Bench.flip(_, _, _, _) { has_staged_route(old self, heading, route) }
  claim before Bench.flip(_, _, _, _) { has_recorded_route(old self, heading, route) }

  claim @journey.home == old @journey.home and @journey.target == old @journey.target
  claim @journey.heading == heading
  claim if succeeds and result is :passed { has_arrived(old @journey, @journey.goal(heading)) }

  // What's saved is true whenever a kill comes, so the next run repeats a test that was cut short.
  claim before Bench.save_journey(_, saved) { has_true_verdicts(old @journey, saved) }
  claim if succeeds and result is :turned_back { has_true_verdicts(old @journey, @journey) }

  // No flip follows a failed self-test, or one that's still owed on the way onward.
  claim before Bench.flip(_, _, _, _) { Bench.passes_self_test never returned false }
  claim before Bench.flip(_, _, from, _) { heading is :homeward or awaits_no_test(old self, from) }

  // Only a failed self-test or restart turns it back, and only a failed restart stops it.
  claim if succeeds and heading is :onward and result is not :passed {
    Bench.passes_self_test returned false or Bench.restarts returned false
  }

  claim if succeeds and result is :stopped { last Bench.restarts returned false }

  // While a component is owed a restart, no other is flipped or restarted, no self-test runs, and
  // the update doesn't end.
  claim before Bench.flip(_, _, from, to) {
    owes_only(old self, lineups.flip_between(from, to).1.component)
  }

  claim before Bench.restarts(_, id, _) { owes_only(old self, id.component) }
  claim before Bench.passes_self_test(_, _, _, _, _) { owes_only(old self, none) }
  claim before Bench.end_journey(_, _) { owes_only(old self, none) }
  claim if succeeds and result is not :stopped { owes_only(old self, none) }
  claim if succeeds and result is :stopped | :turned_back { Bench.end_journey never called }

  // A release that it found linked is only replaced by a repair, which restarts it or ends the run,
  // unless its component is owed a restart anyway, or it's about to be flipped back to.
  claim before Bench.stage(_, _, id, _) {
    not route[0].has(id)
      or (Bench.restarts never called and (old @journey).owed_component() == id.component)
      or last Bench.restarts returned false
  }

  claim before Bench.repair(_, _, _, _, _) {
    owes_only(old self, none) and Bench.repair never failed
  }

  claim before Bench.flip(_, _, _, _) { Bench.repair never failed }
  claim before Bench.passes_self_test(_, _, _, _, _) { Bench.repair never failed }
  claim if succeeds { Bench.repair never failed }

  // Whenever a kill comes, the record has the restart that's owed, or the one that's about to be.
  claim before Bench.save_journey(_, saved) { owes_only(old self, saved.owed_component()) }
  claim before Bench.flip(_, _, from, to) {
    not old @has_hook
      or (last Bench.save_journey(_, saved) returned _
        and saved.next_restart?.release == lineups.flip_between(from, to).1)
  }

  waiting = @stage_route(heading, route, timeout)
  start = @restart_or_cure(route, waiting, timeout)
  prove has_true_verdicts(old @journey, @journey)
  if @journey.owed_restart is not none { return @flip_back(route[start], timeout) }
  @repair_all(waiting, timeout)
  prove every id in releases_needed(old @catalog.choices, heading, route) {
    is_staged(id, route[0])
  }

  for step in start + 1..route.size {
    invariant is_recorded(@journey) and has_true_verdicts(old @journey, @journey)
    invariant @journey.owed_restart is none and owes_only(old self, none)
    invariant Bench.passes_self_test never returned false and Bench.repair never failed
    invariant every id, _ in @journey.failed { (old @journey.failed).has(id) }

    (from, to) = (route[step - 1], route[step])
    if heading is :onward and not @passes_owed_tests(from, timeout) { return :turned_back }
    prove has_true_verdicts(old @journey, @journey)
    @flip(from, to, is_onward: heading is :onward)
    prove has_true_verdicts(old @journey, @journey)
    if not @restart(timeout) { return @flip_back(to, timeout) }
  }

  goal = route[route.size - 1]
  if not @passes_owed_tests(goal, timeout) and heading is :onward { return :turned_back }
  prove were_tested(old @journey, self, goal)
  prove every id in goal { @catalog.choices.has(id) }
  @finish(goal, timeout)
}

// Everything is staged before the first flip, so that a lost catalog can't strand the bench.
// Returns the links whose repair has to wait.
fn Updater.stage_route(
  edit self,
  heading: Heading,
  route: Route,
  timeout: Duration,
) -> List<ReleaseId> {
  @journey.heading = heading
  @bench.save_journey(@journey)

  needed = releases_needed(@catalog.choices, heading, route)
  waiting = @stage_all(needed, route[0], timeout)
  @journey.staged.add_all(needed)
  @bench.save_journey(@journey)
  waiting
}

// A link's repair ends with a restart, so it has to wait while another component is owed one.
// Returns those links, and stages the rest.
fn Updater.stage_all(
  self,
  ids: Set<ReleaseId>,
  links: Lineup,
  timeout: Duration,
) -> List<ReleaseId> {
  claim if @journey.owed_restart is not none {
    Bench.repair never called and Bench.restarts never called
  }

  claim before Bench.stage(_, _, id, _) {
    not links.has(id) or (Bench.restarts never called and @journey.owed_component() == id.component)
  }

  claim if succeeds { Bench.repair never failed }
  claim if succeeds {
    every id in ids {
      is_staged(id, links)
        or (result.has(id) and links.has(id) and @journey.owed_restart is not none)
    }
  }

  var waiting = List<ReleaseId>()
  for id in ids {
    invariant @journey.owed_restart is none or Bench.restarts never called

    if not links.has(id) or @journey.owed_component() == id.component {
      @bench.stage(@catalog, id, :route)
    } else if @journey.owed_restart is none {
      @bench.repair(@catalog, id, :route, timeout)
    } else {
      waiting.push(id)
    }
  }

  waiting
}

fn Updater.repair_all(self, ids: [ReleaseId], timeout: Duration) {
  claim if succeeds {
    Bench.repair never failed and every release in ids { Bench.repair(id: release) returned _ }
  }

  for id in ids { @bench.repair(@catalog, id, :route, timeout) }
}

// With a hook, the restart is on record before the link moves, so that no kill can lose it.
fn Updater.flip(edit self, from: Lineup, to: Lineup, is_onward: Bool) {
  proved require planner.is_flip(from, to), is_safe(@catalog.choices, to)

  claim identical(@catalog, old @catalog) and @has_hook == old @has_hook
  claim only_owes_more(old @journey, @journey)
  claim before Bench.save_journey(_, saved) { only_owes_more(old @journey, saved) }
  claim before Bench.flip(_, _, _, _) { keeps_record(old @journey) }
  claim if succeeds { keeps_record(old @journey) }
  claim every Bench.flip(_, _, _, _) returned id { id == lineups.flip_between(from, to).1 }
  claim if succeeds and @has_hook {
    @journey.owed_component() == lineups.flip_between(from, to).1.component
  }

  claim if not @has_hook { @journey.owed_restart == old @journey.owed_restart }

  (left, id) = lineups.flip_between(from, to)
  restart = Restart { release: id, fallback: if is_onward { left } else { none } }
  if @has_hook {
    @journey.next_restart = restart

    // It may still be down as tested, if the release that it replaces never got as far as a test.
    if is_onward { @journey.tested.retain(other => other != id) }
    @bench.save_journey(@journey)
  }

  _ = @bench.flip(@catalog, from, to)
  Console.print("flipped to {id}")
  if @has_hook {
    @journey.owed_restart = restart
    @journey.next_restart = none
    @bench.save_journey(@journey)
  }
}

// Runs the remembered self-tests at the goal, and ends the update, whether or not they pass.
fn Updater.finish(self, goal: Lineup, timeout: Duration) -> Ending {
  claim if succeeds { result is :passed | :failed_at_end }
  claim if succeeds and result is :passed {
    Bench.passes_self_test never returned false
      and (last Bench.links(_) returned links and links == goal)
      and every id in goal { not @journey.failed.has(id) and is_cleared(id) }
  }

  claim if succeeds and result is :failed_at_end {
    Bench.passes_self_test returned false
      or any id in goal { @journey.failed.has(id) or not @catalog.choices.has(id) }
  }

  have_passed = @passes_remembered_tests(goal, timeout)
  @bench.end_journey(goal)
  match @journey.heading {
    :onward => if have_passed { Console.print("updated to {describe(goal)}") }
    :homeward => Console.print("went home to {describe(goal)}")
  }

  if have_passed { :passed } else { :failed_at_end }
}
