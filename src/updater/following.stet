// Takes the bench along a route that has been chosen.
part of updater

// How a route ended. At its end the update is over, whether or not all of the links have passed.
// One that's stopped leaves the update unfinished, with a restart owed.
pub type Ending = passed | failed_at_end | turned_back | stopped

// The links were last read as the goal, and each has passed its self-test.
pub spec fn has_arrived(earlier: Journey, goal: Lineup) -> Bool {
  (last Bench.links(_) returned links and links == goal)
    and every id in goal { has_passed(earlier, id) and is_cleared(id) }
}

spec fn is_staged(release: ReleaseId, links: Lineup) -> Bool {
  Bench.stage(id: release) returned _
    or Bench.repair(id: release) returned _
    or (links.has(release) and Bench.defect_of(id: release) returned none)
}

spec fn is_same_update(a: Journey, b: Journey) -> Bool {
  a.home == b.home
    and a.target == b.target
    and a.heading == b.heading
    and identical(a.staged, b.staged)
}

// The record that was saved last, if any has been, is of this update and what it has staged.
spec fn keeps_record(journey: Journey) -> Bool {
  Bench.save_journey never called
    or (last Bench.save_journey(_, saved) returned _ and is_same_update(journey, saved))
}

// The later journey is the same, apart from its restarts, and self-tests that it owes again.
spec fn only_owes_more(earlier: Journey, later: Journey) -> Bool {
  identical(later, Journey {
    ..earlier,
    tested: later.tested,
    owed_restart: later.owed_restart,
    next_restart: later.next_restart,
  }) and every id in later.tested { earlier.tested.has(id) }
}

// Going onward it tests after each flip, and turns back at a failure. Going home it only tests once
// it's there. Either way, the tests that the bench remembers from earlier wait until the end.
// With a hook, each flip is followed by its restart before anything else.
pub fn Updater.follow(edit self, heading: Heading, route: Route, test_timeout: Duration) -> Ending {
  proved require @can_follow(heading, route), heading is :homeward or @keeps_way_home(route)

  // No link moves until the route and the way back along it are staged, and the bench has a record
  // of that and of its home. Only a link's repair may have to wait, for a restart that has failed.
  claim before Bench.flip(_, _, _, _) {
    every id in releases_needed(old @catalog.choices, heading, route) {
      is_staged(id, route[0])
        or (route[0].has(id)
          and old @journey.owed_restart is not none
          and last Bench.restarts returned false)
    }
  }

  claim before Bench.flip(_, _, _, _) {
    last Bench.save_journey(_, saved) returned _
      and saved.home == old @journey.home
      and saved.target == old @journey.target
      and saved.heading == heading
      and every id in releases_needed(old @catalog.choices, heading, route) { saved.staged.has(id) }
  }

  claim @journey.home == old @journey.home and @journey.target == old @journey.target
  claim @journey.heading == heading
  claim if succeeds and result is :passed { has_arrived(old @journey, @journey.goal(heading)) }

  // What's saved is true whenever a kill comes, so the next run repeats a test that was cut short.
  claim before Bench.save_journey(_, saved) { has_true_verdicts(old @journey, saved) }
  claim if succeeds and result is :turned_back { has_true_verdicts(old @journey, @journey) }

  // No flip follows a failed self-test, or one that's still owed on the way onward. A release
  // that's damaged or has failed earlier isn't owed one, as the flip is what replaces it. No test
  // can run while a restart is owed, so none holds up a flip of that component.
  claim before Bench.flip(_, _, _, _) { Bench.passes_self_test never returned false }
  claim before Bench.flip(_, _, from, _) {
    heading is :homeward
      or last Bench.restarts returned false
      or (old @journey.owed_restart is not none and Bench.restarts never called)
      or every id in from {
        not (old @catalog.choices).has(id)
          or (old @journey.failed).has(id)
          or has_passed(old @journey, id)
      }
  }

  // Only a failed self-test or restart turns it back, and only a failed restart stops it.
  claim if succeeds and heading is :onward and result is not :passed {
    Bench.passes_self_test returned false or Bench.restarts returned false
  }

  claim if succeeds and result is :stopped { last Bench.restarts returned false }

  // While a component is owed a restart, no other is flipped or restarted, no self-test runs, and
  // the update doesn't end.
  claim before Bench.flip(_, _, from, to) {
    owes_only(old self, lineups.flip_between(from, to).1.component)
  }

  claim before Bench.restarts(_, id, _) { owes_only(old self, id.component) }
  claim before Bench.passes_self_test(_, _, _, _, _) { owes_only(old self, none) }
  claim before Bench.end_journey(_, _) { owes_only(old self, none) }
  claim if succeeds and result is not :stopped { owes_only(old self, none) }
  claim if succeeds and result is :stopped | :turned_back { Bench.end_journey never called }

  // A release that it found linked is only replaced by a repair, which restarts it or ends the run,
  // unless its component is owed a restart anyway, or it's about to be flipped back to.
  claim before Bench.stage(_, _, id, _) {
    not route[0].has(id)
      or (Bench.restarts never called and (old @journey).owed_component() == id.component)
      or last Bench.restarts returned false
  }

  claim before Bench.repair(_, _, _, _, _) {
    owes_only(old self, none) and Bench.repair never failed
  }

  claim before Bench.flip(_, _, _, _) { Bench.repair never failed }
  claim before Bench.passes_self_test(_, _, _, _, _) { Bench.repair never failed }
  claim if succeeds { Bench.repair never failed }

  // Whenever a kill comes, the record has the restart that's owed, or the one that's about to be.
  claim before Bench.save_journey(_, saved) { owes_only(old self, saved.owed_component()) }
  claim before Bench.flip(_, _, from, to) {
    not old @has_hook
      or (last Bench.save_journey(_, saved) returned _
        and saved.next_restart?.release == lineups.flip_between(from, to).1)
  }

  @journey.heading = heading
  @bench.save_journey(@journey)

  // Everything is staged before the first flip, so that a lost catalog can't strand the bench.
  needed = releases_needed(@catalog.choices, heading, route)
  var waiting = @stage_all(needed, route[0], test_timeout)
  @journey.staged.add_all(needed)
  @bench.save_journey(@journey)
  for step, lineup in route {
    invariant @journey.staged.has_all(needed)
    invariant last Bench.save_journey(_, saved) returned _ and is_same_update(@journey, saved)
    invariant has_true_verdicts(old @journey, @journey)
    invariant Bench.passes_self_test never returned false
    invariant every id, _ in @journey.failed { (old @journey.failed).has(id) }
    invariant owes_only(old self, @journey.owed_component())
    invariant if step > 0 and @journey.owed_restart is not none {
      step == 1
        and route.size > 1
        and flips_owed(@journey, route[0], route[1])
        and old @journey.owed_restart is not none
        and (Bench.restarts never called or last Bench.restarts returned false)
    }

    invariant if step == 0 {
      @journey.owed_restart == old @journey.owed_restart
        and (@journey.owed_restart is none or Bench.restarts never called)
    }

    invariant Bench.repair never failed
    invariant every id in needed {
      is_staged(id, route[0])
        or (waiting.has(id)
          and route[0].has(id)
          and @journey.owed_restart is not none
          and (step == 0 or last Bench.restarts returned false))
    }

    invariant if heading is :onward and step > 0 and @journey.owed_restart is none {
      were_tested(old @journey, self, route[step - 1])
    }

    if step > 0 {
      prove @has_hook == old @has_hook
      prove planner.is_flip(route[step - 1], lineup)
      prove route[step - 1].size == lineup.size
      prove @journey.owed_restart is none or flips_owed(@journey, route[step - 1], lineup)
      prove owes_only(old self, lineups.flip_between(route[step - 1], lineup).1.component)
      @flip(route[step - 1], lineup, is_onward: heading is :onward)
      prove owes_only(old self, @journey.owed_component())
    }

    // Another release may be the cure. The owed self-tests then wait for its restart too.
    is_cure_next = step == 0 and route.size > 1 and flips_owed(@journey, lineup, route[1])
    if is_cure_next and @are_complete(waiting) { continue }
    if not @restart(test_timeout) {
      // A repair can wait for the cure as well, unless that flip would rely on a stand-in.
      if is_cure_next and @have_seals(waiting) { continue }
      prove has_true_verdicts(old @journey, @journey)
      prove last Bench.save_journey(_, saved) returned _ and is_same_update(@journey, saved)
      return @flip_back(lineup, test_timeout)
    }

    @repair_all(waiting, test_timeout)
    waiting.clear()
    prove every id in needed { is_staged(id, route[0]) }
    prove owes_only(old self, none)
    prove has_true_verdicts(old @journey, @journey)
    if heading is :onward and not @passes_owed_tests(lineup, test_timeout) { return :turned_back }
    prove if heading is :onward { were_tested(old @journey, self, lineup) }
  }

  goal = route[route.size - 1]
  prove @journey.owed_restart is none
  prove owes_only(old self, none)
  if heading is :homeward { _ = @passes_owed_tests(goal, test_timeout) }
  prove were_tested(old @journey, self, goal)
  prove every id in goal { @catalog.choices.has(id) }
  have_passed = @passes_remembered_tests(goal, test_timeout)
  @bench.end_journey(goal)
  match heading {
    :onward => if have_passed { Console.print("updated to {describe(goal)}") }
    :homeward => Console.print("went home to {describe(goal)}")
  }

  if have_passed { :passed } else { :failed_at_end }
}

// A link's repair ends with a restart, so it has to wait while another component is owed one.
// Returns those links, and stages the rest.
fn Updater.stage_all(
  self,
  ids: Set<ReleaseId>,
  links: Lineup,
  timeout: Duration,
) -> List<ReleaseId> {
  claim if @journey.owed_restart is not none {
    Bench.repair never called and Bench.restarts never called
  }

  claim before Bench.stage(_, _, id, _) {
    not links.has(id) or (Bench.restarts never called and @journey.owed_component() == id.component)
  }

  claim if succeeds { Bench.repair never failed }
  claim if succeeds {
    every id in ids {
      is_staged(id, links)
        or (result.has(id) and links.has(id) and @journey.owed_restart is not none)
    }
  }

  var waiting = List<ReleaseId>()
  for id in ids {
    invariant @journey.owed_restart is none or Bench.restarts never called

    if not links.has(id) or @journey.owed_component() == id.component {
      @bench.stage(@catalog, id, :route)
    } else if @journey.owed_restart is none {
      @bench.repair(@catalog, id, :route, timeout)
    } else {
      waiting.push(id)
    }
  }

  waiting
}

fn Updater.repair_all(self, ids: [ReleaseId], timeout: Duration) {
  claim if succeeds {
    Bench.repair never failed and every release in ids { Bench.repair(id: release) returned _ }
  }

  for id in ids { @bench.repair(@catalog, id, :route, timeout) }
}

// With a hook, the restart is on record before the link moves, so that no kill can lose it.
fn Updater.flip(edit self, from: Lineup, to: Lineup, is_onward: Bool) {
  proved require planner.is_flip(from, to), is_safe(@catalog.choices, to)

  claim identical(@catalog, old @catalog) and @has_hook == old @has_hook
  claim only_owes_more(old @journey, @journey)
  claim before Bench.save_journey(_, saved) { only_owes_more(old @journey, saved) }
  claim before Bench.flip(_, _, _, _) { keeps_record(old @journey) }
  claim if succeeds { keeps_record(old @journey) }
  claim every Bench.flip(_, _, _, _) returned id { id == lineups.flip_between(from, to).1 }
  claim if succeeds and @has_hook {
    @journey.owed_component() == lineups.flip_between(from, to).1.component
  }

  claim if not @has_hook { @journey.owed_restart == old @journey.owed_restart }

  (left, id) = lineups.flip_between(from, to)
  restart = Restart { release: id, fallback: if is_onward { left } else { none } }
  if @has_hook {
    @journey.next_restart = restart

    // It may still be down as tested, if the release that it replaces never got as far as a test.
    if is_onward { @journey.tested.retain(other => other != id) }
    @bench.save_journey(@journey)
  }

  _ = @bench.flip(@catalog, from, to)
  Console.print("flipped to {id}")
  if @has_hook {
    @journey.owed_restart = restart
    @journey.next_restart = none
    @bench.save_journey(@journey)
  }
}
