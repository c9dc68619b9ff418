// Plans routes for a real bench, and takes the bench along them.
import io
import ./benches { Bench, BenchError, RestartFailed }
import ./blockages { Blockage, explains }
import ./catalogs { Catalog }
import ./compatibility { Choices, conflicts, is_safe, narrow }
import ./journeys { Failures, Heading, Journey, Restart }
import ./lineups { Lineup, Name, ReleaseId, describe }
import ./planner { Plan, Route, has_no_bridge, is_reversible, is_route, is_route_among }
import ./releases { Defect }

// How a route ended. At its end the update is over, whether or not all of the links have passed.
// One that's stopped leaves the update unfinished, with a restart owed.
pub type Ending = passed | failed_at_end | turned_back | stopped

pub type Updater {
  bench: Bench,
  has_hook: Bool,
  pub readonly catalog: Catalog,
  pub readonly journey: Journey,
}
  claim not @bench.is_new  // Its programs may be running, so they're restarted after a repair.

// Besides the catalog's releases, plans may use the bench's own copies of those that are linked,
// that were linked at home, or that this update has staged.
pub fn Updater.new(take bench: Bench, take catalog: Catalog, take journey: Journey) -> Updater {
  proved require not bench.is_new

  // It may owe more than the journey did, and is otherwise the same.
  claim if succeeds { only_owes_more(journey, result.journey) }
  claim if succeeds {
    if journey.owed_restart is some(owed) {
      result.journey.owed_restart == owed
    } else {
      last Bench.link_owed_for_repair returned repaired
        and result.journey.owed_restart?.release == repaired
    }
  }

  claim if succeeds {
    last Bench.hook returned hook and result.has_hook == (hook is not none)
  }

  // The catalog's copy only stands in for a linked release if all the links then work together.
  claim if succeeds {
    last Bench.links(_) returned links and every release in links {
      if Bench.identify(id: release) returned :unknown and result.catalog.choices.has(release) {
        is_safe(result.catalog.choices, links)
      }
    }
  }

  // If any of these can't be read, the run stops before it flips anything.
  _ = bench.verdicts()
  has_hook = bench.hook() is not none
  owed_restart = bench.owed_restart(journey)
  links = bench.links()

  // With no seal on the bench, the catalog's release stands in, though it may be another program.
  var stand_ins = List<ReleaseId>()
  for id in Set.of(links + journey.home).union(journey.staged) {
    invariant every release in links {
      if Bench.identify(id: release) returned :unknown { stand_ins.has(release) }
    }

    identity = catalog.releases.get(id).map(offered => bench.identify(id, offered))
    if identity == :unknown { stand_ins.push(id) }
    if identity == :different {
      io.print_error("halfway: keeping the bench's {id}, though the catalog's is different")
    }

    release = bench.load(id) catch Defect(defect) {
      if identity == :different { catalog.leave_out(id, "on the bench, {defect}") }
      continue
    }

    catalog.add(id, release)
  }

  // Putting one under a link is like a flip, so it has to fit, and is owed a self-test.
  leave_out_misfits(edit catalog, links, stand_ins.filter(id => links.has(id)))
  tested = journey.tested.filter(id => not stand_ins.has(id))
  Updater { bench, has_hook, catalog, journey: Journey { ..journey, tested, owed_restart } }
}

// Leaves out the stand-ins, unless the links are known to be compatible with all of them in place.
fn leave_out_misfits(edit catalog: Catalog, links: Lineup, stand_ins: [ReleaseId]) {
  claim if succeeds {
    is_safe(catalog.choices, links) or every id in stand_ins { not catalog.choices.has(id) }
  }

  // An incomplete copy will never be put in place, so the others can't be judged by it.
  if stand_ins.size > 1 {
    for id in stand_ins {
      defect = catalog.defect_of(id) else continue
      catalog.leave_out(id, "its seal is lost, and in the catalog, {defect}")
    }
  }

  doubt = match conflicts(catalog.choices, links).first() {
    none => return
    some(:unavailable(other)) => "there's no telling whether the catalog's copy fits {other}"
    some(misfit) => "with the catalog's copy, {misfit}"
  }

  for at, id in stand_ins {
    invariant every other in stand_ins[..at] { not catalog.choices.has(other) }

    if catalog.choices.has(id) { catalog.leave_out(id, "its seal is lost, and {doubt}") }
  }
}

// The releases that rule out a route by being on it: going onward, those that have failed.
spec fn is_ruled_out(journey: Journey, heading: Heading, id: ReleaseId) -> Bool {
  heading is :onward and journey.failed.has(id)
}

// A safe route from the links to the target or to home, with no flip that links a release which
// has been ruled out or leaves one linked.
pub spec fn is_way(
  choices: Choices,
  journey: Journey,
  heading: Heading,
  links: Lineup,
  route: [Lineup],
) -> Bool {
  goal = if heading is :onward { journey.target } else { journey.home }
  is_route(choices, links, goal, route)
    and (every id in goal { not is_ruled_out(journey, heading, id) })
    and every i in 1..route.size {
      every id in route[i] { not is_ruled_out(journey, heading, id) }
    }
}

pub spec fn Updater.can_follow(self, heading: Heading, route: [Lineup]) -> Bool {
  route.size > 0 and is_way(@catalog.choices, @journey, heading, route[0], route)
}

// A route that sets out from home can be followed back, unless it has at most one flip.
pub spec fn Updater.keeps_way_home(self, route: [Lineup]) -> Bool {
  route.first() != @journey.home or route.size <= 2 or is_reversible(@catalog.choices, route)
}

spec fn begins_at_links(route: [Lineup]) -> Bool {
  last Bench.links(_) returned links and route.first() == links
}

spec fn has_no_way(run: Updater, heading: Heading) -> Bool {
  last Bench.links(_) returned links and every route: Route {
    not is_way(run.catalog.choices, run.journey, heading, links, route)
  }
}

// Plans to the target, and refuses a route that would leave home with no way back. No flip may
// return to a home that's damaged or incompatible, so all that it allows from one is a single flip
// that mends it.
pub fn Updater.plan_onward(edit self) -> Route? {
  claim identical(@journey, old @journey)
  claim if succeeds and result is some(route) { @can_follow(:onward, route) }
  claim if succeeds and result is some(route) { begins_at_links(route) }
  claim if succeeds and result is some(route) { @keeps_way_home(route) }

  // A route that was found is passed on as it is. It's only refused at a home that isn't safe.
  claim if succeeds and result is some(route) {
    last Updater.plan(heading: :onward) returned some(route)
  }

  claim if succeeds and result is none {
    has_no_way(self, :onward)
      or (last Bench.links(_) returned links
        and links == @journey.home
        and not is_safe(@catalog.choices, links))
  }

  route = try @plan(:onward)
  if route[0] != @journey.home { return route }
  found = conflicts(@catalog.choices, @journey.home)
  if found.is_empty() {
    proof planner.safe_start_is_reversible(@catalog.choices, @journey.target, route)
    return route
  }

  Console.print("there would be no way home to {describe(@journey.home)}")
  for conflict in found { Console.print("  {conflict}") }
  if route.size <= 2 { return route }
  Console.print("  put that right, or first make the one flip to {describe(route[1])}")
  none
}

// Plans from the links to the target or to home. Prints the route, or else what blocks it.
pub fn Updater.plan(edit self, heading: Heading) -> Route? {
  claim identical(@journey, old @journey)

  // The route begins at the links and ends at the target or at home, and "no route" means that
  // there is none.
  claim if succeeds and result is some(route) { @can_follow(heading, route) }
  claim if succeeds and result is some(route) { begins_at_links(route) }
  claim if succeeds and result is none { has_no_way(self, heading) }

  // It then prints conflicts that are real, among all the releases that aren't ruled out.
  claim if succeeds and result is none {
    last print_blockage(goal, blockage, _) returned _
      and goal == @journey.goal(heading)
      and any allowed: List<ReleaseId> {
        allows_all(@catalog.choices, @journey, heading, allowed)
          and explains(narrow(@catalog.choices, allowed), goal, blockage)
      }
  }

  // It only goes onward by a bridge if every way needs one.
  claim if succeeds and heading is :onward and result is some(chosen) {
    every route: Route {
      if is_way(@catalog.choices, @journey, heading, chosen[0], route)
          and has_no_bridge(chosen[0], @journey.target, route) {
        has_no_bridge(chosen[0], @journey.target, chosen)
      }
    }
  }

  // Each release that the route needs was read and found complete, and no such one was left out.
  claim if succeeds and result is some(route) {
    were_found_complete(releases_needed(@catalog.choices, heading, route))
  }

  claim if succeeds {
    keeps_complete_releases(old @catalog.choices, @catalog.choices)
  }

  goal = @journey.goal(heading)
  preferences = @journey.preferences(heading, @catalog.choices.keys())
  for at, allowed in preferences {
    invariant every id, _ in @catalog.choices { (old @catalog.choices).has(id) }
    invariant at < preferences.size

    proposal = @plan_among(allowed, heading)
    if at == preferences.size - 1 {
      proof allows_every_way(@catalog.choices, @journey, heading, allowed)
    }

    match proposal {
      :found(route) => {
        print_route(route)
        return route
      }
      :blocked(blockage) => if at == preferences.size - 1 {
        print_blockage(goal, blockage, if heading is :onward { @journey.failed } else { Map() })
        return none
      }
    }
  }

  panic("the last preference ends with a route or a blockage")
}

spec fn allows_all(
  choices: Choices,
  journey: Journey,
  heading: Heading,
  allowed: [ReleaseId],
) -> Bool {
  every id, _ in choices { allowed.has(id) or is_ruled_out(journey, heading, id) }
}

proof fn allows_every_way(
  choices: Choices,
  journey: Journey,
  heading: Heading,
  allowed: [ReleaseId],
) {
  require allows_all(choices, journey, heading, allowed)
  claim every links: Lineup {
    every route: Route {
      if is_way(choices, journey, heading, links, route) {
        is_route_among(choices, allowed, links, journey.goal(heading), route)
      }
    }
  }
}

// A release is only left out once both the bench's copy and the catalog's were found incomplete.
spec fn keeps_complete_releases(earlier: Choices, later: Choices) -> Bool {
  every id, _ in earlier { later.has(id) or was_found_incomplete(id) }
}

spec fn was_found_incomplete(release: ReleaseId) -> Bool {
  Bench.defect_of(id: release) returned some(_) and Catalog.defect_of(id: release) returned some(_)
}

spec fn were_found_complete(ids: Set<ReleaseId>) -> Bool {
  every release in ids {
    Bench.defect_of(id: release) returned none or Catalog.defect_of(id: release) returned none
  }
}

// Plans a route on which every release has a complete copy to stage. Reading a release is slow, so
// only those on a route are read, and it plans again without one that turns out to be incomplete.
fn Updater.plan_among(edit self, allowed: [ReleaseId], heading: Heading) -> Plan {
  claim identical(@journey, old @journey)
  claim every id, _ in @catalog.choices { (old @catalog.choices).has(id) }
  claim if succeeds {
    keeps_complete_releases(old @catalog.choices, @catalog.choices)
  }

  claim if succeeds {
    last Bench.links(_) returned links
      and planner.is_best(@catalog.choices, allowed, links, @journey.goal(heading), result)
  }

  claim if succeeds and result is :blocked(blockage) {
    explains(narrow(@catalog.choices, allowed), @journey.goal(heading), blockage)
  }

  claim if succeeds and result is :found(route) {
    were_found_complete(releases_needed(@catalog.choices, heading, route))
  }

  (links, goal) = (@bench.links(), @journey.goal(heading))
  if not lineups.have_same_components(links, goal) { fail BenchError.other_components }
  loop {
    invariant keeps_complete_releases(old @catalog.choices, @catalog.choices)

    proposal = planner.plan_among(@catalog.choices, allowed, links, goal)
    :found(route) = proposal else return proposal
    needed = releases_needed(@catalog.choices, heading, route)
    (id, reason) = find_incomplete(@bench, @catalog, needed) else return proposal
    @catalog.leave_out(id, reason)
  }
}

fn find_incomplete(bench: Bench, catalog: Catalog, ids: Set<ReleaseId>) -> (ReleaseId, Text)? {
  claim if succeeds and result is some((id, _)) { was_found_incomplete(id) }
  claim if succeeds and result is none { were_found_complete(ids) }

  for id in ids {
    on_bench = bench.defect_of(id, catalog.releases[id]) else continue
    in_catalog = catalog.defect_of(id) else continue
    return (id, if bench.has_copy(id) { "on the bench, {on_bench}" } else { "{in_catalog}" })
  }

  none
}

// The releases that are linked after any flip, or at the end. The way back along an onward route
// also needs those at its start, unless no flip may return there.
fn releases_needed(choices: Choices, heading: Heading, route: Route) -> Set<ReleaseId> {
  claim every at, lineup in route {
    if at > 0 or (heading is :onward and is_safe(choices, lineup)) {
      every id in lineup { result.has(id) }
    }
  }

  may_return = heading is :onward and conflicts(choices, route[0]).is_empty()
  first = if may_return { 0 } else { min(1, route.size - 1) }
  Set.of(route[first..].flat_map(lineup => lineup))
}

// The release's latest self-test passed. If this run hasn't tested it, the journey that the run
// began with says so, which it also does of a release that has been linked all along.
pub spec fn has_passed(earlier: Journey, release: ReleaseId) -> Bool {
  last Bench.passes_self_test(id: release) returned true
    or (Bench.passes_self_test(id: release) never called
      and earlier.tested.has(release)
      and not earlier.failed.has(release))
}

// The later journey doesn't excuse a release from its self-test, or forget a failure.
pub spec fn has_true_verdicts(earlier: Journey, later: Journey) -> Bool {
  every id in later.tested { later.failed.has(id) or has_passed(earlier, id) }
}

// The release's latest self-test passed. If this run hasn't tested it, the bench remembers nothing
// against it.
pub spec fn is_cleared(release: ReleaseId) -> Bool {
  last Bench.passes_self_test(id: release) returned true
    or (Bench.passes_self_test(id: release) never called
      and Bench.verdict(id: release) returned :passed)
}

// The links were last read as the goal, and each has passed its self-test.
pub spec fn has_arrived(earlier: Journey, goal: Lineup) -> Bool {
  (last Bench.links(_) returned links and links == goal)
    and every id in goal { has_passed(earlier, id) and is_cleared(id) }
}

// Of all the components that were owed a restart when the run began to follow its route, or that it
// has flipped since, only this one may not have been restarted by now.
spec fn owes_only(run: Updater, component: Name?) -> Bool {
  (if run.journey.owed_restart is some(owed) {
    component == owed.release.component or is_restarted(owed.release.component)
  })
    and (not run.has_hook
      or after Bench.flip(_, _, _, _) returned id {
        component == id.component or is_restarted(id.component)
      })
}

spec fn is_restarted(component: Name) -> Bool {
  any Bench.restarts(_, id, _) returned true { id.component == component }
}

// Each of the links has passed its self-test, unless it's damaged or is known to have failed.
spec fn were_tested(earlier: Journey, run: Updater, links: Lineup) -> Bool {
  every id in links {
    not run.catalog.choices.has(id) or run.journey.failed.has(id) or has_passed(earlier, id)
  }
}

spec fn is_staged(release: ReleaseId, links: Lineup) -> Bool {
  Bench.stage(id: release) returned _
    or Bench.repair(id: release) returned _
    or (links.has(release) and Bench.defect_of(id: release) returned none)
}

// Going onward it tests after each flip, and turns back at a failure. Going home it only tests once
// it's there. Either way, the tests that the bench remembers from earlier wait until the end.
// With a hook, each flip is followed by its restart before anything else.
pub fn Updater.follow(edit self, heading: Heading, route: Route, test_timeout: Duration) -> Ending {
  proved require @can_follow(heading, route), heading is :homeward or @keeps_way_home(route)

  // No link moves until the route and the way back along it are staged, and the bench has a record
  // of that and of its home. Only a link's repair may have to wait, for a restart that has failed.
  claim before Bench.flip(_, _, _, _) {
    every id in releases_needed(old @catalog.choices, heading, route) {
      is_staged(id, route[0])
        or (route[0].has(id)
          and old @journey.owed_restart is not none
          and last Bench.restarts returned false)
    }
  }

  claim before Bench.flip(_, _, _, _) {
    last Bench.save_journey(_, saved) returned _
      and saved.home == old @journey.home
      and saved.target == old @journey.target
      and saved.heading == heading
      and every id in releases_needed(old @catalog.choices, heading, route) { saved.staged.has(id) }
  }

  claim @journey.home == old @journey.home and @journey.target == old @journey.target
  claim @journey.heading == heading
  claim if succeeds and result is :passed { has_arrived(old @journey, @journey.goal(heading)) }

  // What's saved is true whenever a kill comes, so the next run repeats a test that was cut short.
  claim before Bench.save_journey(_, saved) { has_true_verdicts(old @journey, saved) }
  claim if succeeds and result is :turned_back { has_true_verdicts(old @journey, @journey) }

  // No flip follows a failed self-test, or one that's still owed on the way onward. A release
  // that's damaged or has failed earlier isn't owed one, as the flip is what replaces it. No test
  // can run while a restart is owed, so none holds up a flip of that component.
  claim before Bench.flip(_, _, _, _) { Bench.passes_self_test never returned false }
  claim before Bench.flip(_, _, from, _) {
    heading is :homeward
      or last Bench.restarts returned false
      or (old @journey.owed_restart is not none and Bench.restarts never called)
      or every id in from {
        not (old @catalog.choices).has(id)
          or (old @journey.failed).has(id)
          or has_passed(old @journey, id)
      }
  }

  // Only a failed self-test or restart turns it back, and only a failed restart stops it.
  claim if succeeds and heading is :onward and result is not :passed {
    Bench.passes_self_test returned false or Bench.restarts returned false
  }

  claim if succeeds and result is :stopped { last Bench.restarts returned false }

  // While a component is owed a restart, no other is flipped or restarted, no self-test runs, and
  // the update doesn't end.
  claim before Bench.flip(_, _, from, to) {
    owes_only(old self, lineups.flip_between(from, to).1.component)
  }

  claim before Bench.restarts(_, id, _) { owes_only(old self, id.component) }
  claim before Bench.passes_self_test(_, _, _, _, _) { owes_only(old self, none) }
  claim before Bench.end_journey(_, _) { owes_only(old self, none) }
  claim if succeeds and result is not :stopped { owes_only(old self, none) }
  claim if succeeds and result is :stopped | :turned_back { Bench.end_journey never called }

  // A release that it found linked is only replaced by a repair, which restarts it or ends the run,
  // unless its component is owed a restart anyway, or it's about to be flipped back to.
  claim before Bench.stage(_, _, id, _) {
    not route[0].has(id)
      or (Bench.restarts never called and (old @journey).owed_component() == id.component)
      or last Bench.restarts returned false
  }

  claim before Bench.repair(_, _, _, _, _) {
    owes_only(old self, none) and Bench.repair never failed
  }

  claim before Bench.flip(_, _, _, _) { Bench.repair never failed }
  claim before Bench.passes_self_test(_, _, _, _, _) { Bench.repair never failed }
  claim if succeeds { Bench.repair never failed }

  // Whenever a kill comes, the record has the restart that's owed, or the one that's about to be.
  claim before Bench.save_journey(_, saved) { owes_only(old self, saved.owed_component()) }
  claim before Bench.flip(_, _, from, to) {
    not old @has_hook
      or (last Bench.save_journey(_, saved) returned _
        and saved.next_restart?.release == lineups.flip_between(from, to).1)
  }

  @journey.heading = heading
  @bench.save_journey(@journey)

  // Everything is staged before the first flip, so that a lost catalog can't strand the bench.
  needed = releases_needed(@catalog.choices, heading, route)
  var waiting = @stage_all(needed, route[0], test_timeout)
  @journey.staged.add_all(needed)
  @bench.save_journey(@journey)
  for step, lineup in route {
    invariant @journey.staged.has_all(needed)
    invariant last Bench.save_journey(_, saved) returned _ and is_same_update(@journey, saved)
    invariant has_true_verdicts(old @journey, @journey)
    invariant Bench.passes_self_test never returned false
    invariant every id, _ in @journey.failed { (old @journey.failed).has(id) }
    invariant owes_only(old self, @journey.owed_component())
    invariant if step > 0 and @journey.owed_restart is not none {
      step == 1
        and route.size > 1
        and flips_owed(@journey, route[0], route[1])
        and old @journey.owed_restart is not none
        and (Bench.restarts never called or last Bench.restarts returned false)
    }

    invariant if step == 0 {
      @journey.owed_restart == old @journey.owed_restart
        and (@journey.owed_restart is none or Bench.restarts never called)
    }

    invariant Bench.repair never failed
    invariant every id in needed {
      is_staged(id, route[0])
        or (waiting.has(id)
          and route[0].has(id)
          and @journey.owed_restart is not none
          and (step == 0 or last Bench.restarts returned false))
    }

    invariant if heading is :onward and step > 0 and @journey.owed_restart is none {
      were_tested(old @journey, self, route[step - 1])
    }

    if step > 0 {
      prove @has_hook == old @has_hook
      prove planner.is_flip(route[step - 1], lineup)
      prove route[step - 1].size == lineup.size
      prove @journey.owed_restart is none or flips_owed(@journey, route[step - 1], lineup)
      prove owes_only(old self, lineups.flip_between(route[step - 1], lineup).1.component)
      @flip(route[step - 1], lineup, is_onward: heading is :onward)
      prove owes_only(old self, @journey.owed_component())
    }

    // Another release may be the cure. The owed self-tests then wait for its restart too.
    is_cure_next = step == 0 and route.size > 1 and flips_owed(@journey, lineup, route[1])
    if is_cure_next and @are_complete(waiting) { continue }
    if not @restart(test_timeout) {
      // A repair can wait for the cure as well, unless that flip would rely on a stand-in.
      if is_cure_next and @have_seals(waiting) { continue }
      prove has_true_verdicts(old @journey, @journey)
      prove last Bench.save_journey(_, saved) returned _ and is_same_update(@journey, saved)
      return @flip_back(lineup, test_timeout)
    }

    @repair_all(waiting, test_timeout)
    waiting.clear()
    prove every id in needed { is_staged(id, route[0]) }
    prove owes_only(old self, none)
    prove has_true_verdicts(old @journey, @journey)
    if heading is :onward and not @passes_owed_tests(lineup, test_timeout) { return :turned_back }
    prove if heading is :onward { were_tested(old @journey, self, lineup) }
  }

  goal = route[route.size - 1]
  prove @journey.owed_restart is none
  prove owes_only(old self, none)
  if heading is :homeward { _ = @passes_owed_tests(goal, test_timeout) }
  prove were_tested(old @journey, self, goal)
  prove every id in goal { @catalog.choices.has(id) }
  have_passed = @passes_remembered_tests(goal, test_timeout)
  @bench.end_journey(goal)
  match heading {
    :onward => if have_passed { Console.print("updated to {describe(goal)}") }
    :homeward => Console.print("went home to {describe(goal)}")
  }

  if have_passed { :passed } else { :failed_at_end }
}

// A link's repair ends with a restart, so it has to wait while another component is owed one.
// Returns those links, and stages the rest.
fn Updater.stage_all(
  self,
  ids: Set<ReleaseId>,
  links: Lineup,
  timeout: Duration,
) -> List<ReleaseId> {
  claim if @journey.owed_restart is not none {
    Bench.repair never called and Bench.restarts never called
  }

  claim before Bench.stage(_, _, id, _) {
    not links.has(id) or (Bench.restarts never called and @journey.owed_component() == id.component)
  }

  claim if succeeds { Bench.repair never failed }
  claim if succeeds {
    every id in ids {
      is_staged(id, links)
        or (result.has(id) and links.has(id) and @journey.owed_restart is not none)
    }
  }

  var waiting = List<ReleaseId>()
  for id in ids {
    invariant @journey.owed_restart is none or Bench.restarts never called

    if not links.has(id) or @journey.owed_component() == id.component {
      @bench.stage(@catalog, id, :route)
    } else if @journey.owed_restart is none {
      @bench.repair(@catalog, id, :route, timeout)
    } else {
      waiting.push(id)
    }
  }

  waiting
}

fn Updater.repair_all(self, ids: [ReleaseId], timeout: Duration) {
  claim if succeeds {
    Bench.repair never failed and every release in ids { Bench.repair(id: release) returned _ }
  }

  for id in ids { @bench.repair(@catalog, id, :route, timeout) }
}

fn Updater.are_complete(self, ids: [ReleaseId]) -> Bool {
  claim if succeeds and result {
    every release in ids { Bench.defect_of(id: release) returned none }
  }

  ids.all(id => @bench.defect_of(id, @catalog.releases[id]) is none)
}

fn Updater.have_seals(self, ids: [ReleaseId]) -> Bool {
  ids.all(id => @bench.identify(id, @catalog.releases[id]) is :same)
}

// The flip is of a component that the journey owes a restart.
fn flips_owed(journey: Journey, from: Lineup, to: Lineup) -> Bool {
  journey.owed_component() == lineups.flip_between(from, to).1.component
}

spec fn is_same_update(a: Journey, b: Journey) -> Bool {
  a.home == b.home
    and a.target == b.target
    and a.heading == b.heading
    and identical(a.staged, b.staged)
}

// The record that was saved last, if any has been, is of this update and what it has staged.
spec fn keeps_record(journey: Journey) -> Bool {
  Bench.save_journey never called
    or (last Bench.save_journey(_, saved) returned _ and is_same_update(journey, saved))
}

// The later journey is the same, apart from its restarts, and self-tests that it owes again.
spec fn only_owes_more(earlier: Journey, later: Journey) -> Bool {
  identical(later, Journey {
    ..earlier,
    tested: later.tested,
    owed_restart: later.owed_restart,
    next_restart: later.next_restart,
  }) and every id in later.tested { earlier.tested.has(id) }
}

// With a hook, the restart is on record before the link moves, so that no kill can lose it.
fn Updater.flip(edit self, from: Lineup, to: Lineup, is_onward: Bool) {
  proved require planner.is_flip(from, to), is_safe(@catalog.choices, to)

  claim identical(@catalog, old @catalog) and @has_hook == old @has_hook
  claim only_owes_more(old @journey, @journey)
  claim before Bench.save_journey(_, saved) { only_owes_more(old @journey, saved) }
  claim before Bench.flip(_, _, _, _) { keeps_record(old @journey) }
  claim if succeeds { keeps_record(old @journey) }
  claim every Bench.flip(_, _, _, _) returned id { id == lineups.flip_between(from, to).1 }
  claim if succeeds and @has_hook {
    @journey.owed_component() == lineups.flip_between(from, to).1.component
  }

  claim if not @has_hook { @journey.owed_restart == old @journey.owed_restart }

  (left, id) = lineups.flip_between(from, to)
  restart = Restart { release: id, fallback: if is_onward { left } else { none } }
  if @has_hook {
    @journey.next_restart = restart

    // It may still be down as tested, if the release that it replaces never got as far as a test.
    if is_onward { @journey.tested.retain(other => other != id) }
    @bench.save_journey(@journey)
  }

  _ = @bench.flip(@catalog, from, to)
  Console.print("flipped to {id}")
  if @has_hook {
    @journey.owed_restart = restart
    @journey.next_restart = none
    @bench.save_journey(@journey)
  }
}

// Does the restart that's owed, if there is one. Returns false if it's still owed.
fn Updater.restart(edit self, timeout: Duration) -> Bool {
  claim identical(@catalog, old @catalog) and @has_hook == old @has_hook
  claim identical(@journey, Journey { ..old @journey, owed_restart: @journey.owed_restart })
  claim if succeeds { keeps_record(old @journey) }
  claim if succeeds and result {
    @journey.owed_restart is none
      and if old @journey.owed_restart is some(owed) { is_restarted(owed.release.component) }
  }

  claim if succeeds and not result {
    @journey.owed_restart is not none
      and @journey.owed_restart == old @journey.owed_restart
      and last Bench.restarts returned false
  }

  owed = @journey.owed_restart else return true
  if not @bench.restarts(owed.release, timeout) { return false }
  @journey.owed_restart = none
  @bench.save_journey(@journey)
  true
}

spec fn excuses_nothing(earlier: Journey, later: Journey) -> Bool {
  (every id in later.tested { earlier.tested.has(id) })
    and every id, _ in earlier.failed { later.failed.has(id) }
}

// Rules out a release whose restart has failed, and returns to the one that its onward flip left.
fn Updater.flip_back(edit self, links: Lineup, timeout: Duration) -> Ending {
  proved require @journey.owed_restart is not none

  claim @journey.home == old @journey.home and @journey.target == old @journey.target
  claim @journey.heading == old @journey.heading
  claim before Bench.flip(_, _, _, _) { keeps_record(old @journey) }
  claim if succeeds { result is :turned_back | :stopped }
  claim excuses_nothing(old @journey, @journey)
  claim before Bench.save_journey(_, saved) { excuses_nothing(old @journey, saved) }
  claim if succeeds and result is :stopped {
    Bench.restarts never called or last Bench.restarts returned false
  }

  // It only moves and restarts the component that's owed.
  claim before Bench.flip(_, _, from, to) {
    Bench.restarts never called and flips_owed(old @journey, from, to)
  }

  claim every Bench.flip(_, _, _, _) returned id { (old @journey).owed_component() == id.component }
  claim before Bench.restarts(_, id, _) { (old @journey).owed_component() == id.component }
  claim before Bench.save_journey(_, saved) { owes_only(old self, saved.owed_component()) }
  claim if succeeds and result is :turned_back { owes_only(old self, none) }
  claim if succeeds and result is :turned_back {
    old @journey.owed_restart is some(owed) and is_restarted(owed.release.component)
  }

  some(Restart { release, fallback: some(left) }) = copy @journey.owed_restart else return :stopped
  at = links.find(release) else fail BenchError.links_changed
  var back = links
  back[at] = left

  if why_no_return(@bench, @catalog, back, left) is some(reason) {
    io.print_error("halfway: no flip may return to {left}: {reason}")
    return :stopped
  }

  @bench.stage(@catalog, left, :route)
  @journey.record_failed_restart(release)
  prove excuses_nothing(old @journey, @journey)
  @flip(links, back, is_onward: false)
  if @restart(timeout) { :turned_back } else { :stopped }
}

fn why_no_return(bench: Bench, catalog: Catalog, back: Lineup, left: ReleaseId) -> Text? {
  claim if succeeds and result is none { is_safe(catalog.choices, back) }

  if conflicts(catalog.choices, back).first() is some(conflict) { return "{conflict}" }
  (_, reason) = try find_incomplete(bench, catalog, Set.of([left]))
  reason
}

spec fn has_done_restarts(run: Updater) -> Bool {
  Bench.repair never failed
    and if run.journey.owed_restart is some(owed) { is_restarted(owed.release.component) }
}

// Does the restart and runs the tests that the bench remembers, when no update is unfinished.
pub fn Updater.retest(edit self, links: Lineup, timeout: Duration) -> Bool {
  claim never uses Bench.save_journey

  // An owed restart comes before any repair or test, and it's only content once all are done.
  claim before Bench.repair(_, _, _, _, _) { has_done_restarts(old self) }
  claim before Bench.passes_self_test(_, _, _, _, _) { has_done_restarts(old self) }
  claim if succeeds and result { has_done_restarts(old self) }
  claim before Bench.stage(_, _, id, _) {
    Bench.restarts never called and old @journey.owed_restart?.release == id
  }

  claim if succeeds and result {
    (last Bench.links(_) returned found and found == links) and every id in links { is_cleared(id) }
  }

  if copy @journey.owed_restart is some(Restart { release, .. }) {
    @restore_link(release, timeout)  // A kill may have come before its release was replaced.
    if not @bench.restarts(release, timeout) { return false }
    @journey.owed_restart = none
  }

  // A test isn't to blame for earlier damage.
  for id in links { @restore_link(id, timeout) }

  have_passed = @passes_remembered_tests(links, timeout)
  @bench.check_links(links)
  have_passed
}

// Restores a linked release that's damaged. One that it can't restore is left out, and not tested.
fn Updater.restore_link(edit self, id: ReleaseId, timeout: Duration) {
  if not @catalog.choices.has(id) { return }
  defect = @bench.defect_of(id, @catalog.releases[id]) else return
  if not @can_restore(id) {
    @catalog.leave_out(id, "on the bench, {defect}")
  } else if @journey.owed_restart?.release == id {
    @bench.stage(@catalog, id, :undo_damage)
  } else {
    @bench.repair(@catalog, id, :undo_damage, timeout)
  }
}

// Only an update puts another program under a link, so the catalog's copy needs the same seal.
fn Updater.can_restore(self, id: ReleaseId) -> Bool {
  @bench.identify(id, @catalog.releases[id]) is :same and @catalog.defect_of(id) is none
}

// Runs the links' self-tests that failed or were cut short before this update. A failure here stays
// out of the journey, where it would rule the release out.
fn Updater.passes_remembered_tests(self, links: Lineup, timeout: Duration) -> Bool {
  claim if succeeds { Bench.repair never failed }
  claim if succeeds and result {
    Bench.passes_self_test never returned false
      and every id in links { not @journey.failed.has(id) and is_cleared(id) }
  }

  claim if succeeds and not result {
    Bench.passes_self_test returned false
      or any id in links { @journey.failed.has(id) or not @catalog.choices.has(id) }
  }

  var have_passed = true
  for at, id in links {
    invariant if have_passed {
      Bench.passes_self_test never returned false
        and every other in links[..at] { not @journey.failed.has(other) and is_cleared(other) }
    }

    invariant if have_passed {
      every other in links {
        Bench.passes_self_test(id: other) never called
          or last Bench.passes_self_test(id: other) returned true
      }
    }

    if @journey.failed.has(id) {
      @bench.remember_failure(id)  // An older halfway recorded this only in the journey.
      have_passed = false
    } else if @bench.verdict(id) is :passed {
      continue
    } else if not @catalog.choices.has(id) {
      Console.print("{id} can't be tested, as it's incomplete")
      have_passed = false
    } else if not @bench.passes_self_test(@catalog, links, id, timeout) {
      have_passed = false
    }
  }

  have_passed
}

fn Updater.passes_owed_tests(edit self, links: Lineup, timeout: Duration) -> Bool {
  claim identical(@catalog, old @catalog)
  claim identical(@journey, Journey {
    ..old @journey,
    tested: @journey.tested,
    failed: @journey.failed,
  })

  claim @has_hook == old @has_hook
  claim if succeeds { keeps_record(old @journey) }
  claim before Bench.save_journey(_, saved) { saved.owed_restart == old @journey.owed_restart }

  claim before Bench.save_journey(_, saved) { has_true_verdicts(old @journey, saved) }
  claim if succeeds { has_true_verdicts(old @journey, @journey) }
  claim if succeeds { result == (Bench.passes_self_test never returned false) }
  claim if succeeds { Bench.repair never failed }
  claim Bench.stage never called
  claim if succeeds and result {
    every id, _ in @journey.failed { (old @journey.failed).has(id) }
  }

  claim if succeeds {
    every id in links {
      not @catalog.choices.has(id) or @journey.failed.has(id) or has_passed(old @journey, id)
    }
  }

  var have_passed = true
  for id in links {
    invariant has_true_verdicts(old @journey, @journey)

    // A linked release that isn't among the choices is damaged, and the next flip replaces it.
    if @journey.tested.has(id) or not @catalog.choices.has(id) { continue }
    is_pass = @bench.passes_self_test(@catalog, links, id, timeout) catch RestartFailed(failure) {
      @journey.record_test(id, false)  // It had damaged that program's release.
      @bench.save_journey(@journey)
      fail failure
    }

    @journey.record_test(id, is_pass)
    @bench.save_journey(@journey)
    if not is_pass { have_passed = false }
  }

  have_passed
}

fn print_route(route: [Lineup]) {
  (start, goal) = (route[0], route[route.size - 1])
  Console.print("{(route.size - 1).with_noun("flip", "flips")} to {describe(goal)}")
  for step in 1..route.size {
    (left, id) = lineups.flip_between(route[step - 1], route[step])
    note = if start.has(id) or goal.has(id) { "" } else { " (bridge)" }
    Console.print("  {step}. {id.component}: {left.name} -> {id.name}{note}")
  }
}

pub fn print_blockage(goal: Lineup, blockage: Blockage, ruled_out: Failures = Map()) {
  claim every line in blockage.lines(ruled_out) { Console.print(line) called }

  Console.print("no safe sequence leads to {describe(goal)}")
  for line in blockage.lines(ruled_out) { Console.print(line) }
}
