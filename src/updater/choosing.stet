// Chooses a route through the releases that are complete, and prints it or what blocks it.
part of updater

// The releases that rule out a route by being on it: going onward, those that have failed.
spec fn is_ruled_out(journey: Journey, heading: Heading, id: ReleaseId) -> Bool {
  heading is :onward and journey.failed.has(id)
}

// A safe route from the links to the target or to home, with no flip that links a release which
// has been ruled out or leaves one linked.
pub spec fn is_way(
  choices: Choices,
  journey: Journey,
  heading: Heading,
  links: Lineup,
  route: [Lineup],
) -> Bool {
  goal = if heading is :onward { journey.target } else { journey.home }
  is_route(choices, links, goal, route)
    and (every id in goal { not is_ruled_out(journey, heading, id) })
    and every i in 1..route.size {
      every id in route[i] { not is_ruled_out(journey, heading, id) }
    }
}

pub spec fn Updater.can_follow(self, heading: Heading, route: [Lineup]) -> Bool {
  route.size > 0 and is_way(@catalog.choices, @journey, heading, route[0], route)
}

// A route that sets out from home can be followed back, unless it has at most one flip.
pub spec fn Updater.keeps_way_home(self, route: [Lineup]) -> Bool {
  route.first() != @journey.home or route.size <= 2 or is_reversible(@catalog.choices, route)
}

spec fn begins_at_links(route: [Lineup]) -> Bool {
  last Bench.links(_) returned links and route.first() == links
}

spec fn has_no_way(run: Updater, heading: Heading) -> Bool {
  last Bench.links(_) returned links and every route: Route {
    not is_way(run.catalog.choices, run.journey, heading, links, route)
  }
}

// Plans to the target, and refuses a route that would leave home with no way back. No flip may
// return to a home that's damaged or incompatible, so all that it allows from one is a single flip
// that mends it.
pub fn Updater.plan_onward(edit self) -> Route? {
  claim identical(@journey, old @journey)
  claim if succeeds and result is some(route) { @can_follow(:onward, route) }
  claim if succeeds and result is some(route) { begins_at_links(route) }
  claim if succeeds and result is some(route) { @keeps_way_home(route) }

  // A route that was found is passed on as it is. It's only refused at a home that isn't safe.
  claim if succeeds and result is some(route) {
    last Updater.plan(heading: :onward) returned some(route)
  }

  claim if succeeds and result is none {
    has_no_way(self, :onward)
      or (last Bench.links(_) returned links
        and links == @journey.home
        and not is_safe(@catalog.choices, links))
  }

  route = try @plan(:onward)
  if route[0] != @journey.home { return route }
  found = conflicts(@catalog.choices, @journey.home)
  if found.is_empty() {
    proof planner.safe_start_is_reversible(@catalog.choices, @journey.target, route)
    return route
  }

  Console.print("there would be no way home to {describe(@journey.home)}")
  for conflict in found { Console.print("  {conflict}") }
  if route.size <= 2 { return route }
  Console.print("  put that right, or first make the one flip to {describe(route[1])}")
  none
}

// Plans from the links to the target or to home. Prints the route, or else what blocks it.
pub fn Updater.plan(edit self, heading: Heading) -> Route? {
  claim identical(@journey, old @journey)

  // The route begins at the links and ends at the target or at home, and "no route" means that
  // there is none.
  claim if succeeds and result is some(route) { @can_follow(heading, route) }
  claim if succeeds and result is some(route) { begins_at_links(route) }
  claim if succeeds and result is none { has_no_way(self, heading) }

  // It then prints conflicts that are real, among all the releases that aren't ruled out.
  claim if succeeds and result is none {
    last print_blockage(goal, blockage, _) returned _
      and goal == @journey.goal(heading)
      and any allowed: List<ReleaseId> {
        allows_all(@catalog.choices, @journey, heading, allowed)
          and explains(narrow(@catalog.choices, allowed), goal, blockage)
      }
  }

  // It only goes onward by a bridge if every way needs one.
  claim if succeeds and heading is :onward and result is some(chosen) {
    every route: Route {
      if is_way(@catalog.choices, @journey, heading, chosen[0], route)
          and has_no_bridge(chosen[0], @journey.target, route) {
        has_no_bridge(chosen[0], @journey.target, chosen)
      }
    }
  }

  // Each release that the route needs was read and found complete, and no such one was left out.
  claim if succeeds and result is some(route) {
    were_found_complete(releases_needed(@catalog.choices, heading, route))
  }

  claim if succeeds {
    keeps_complete_releases(old @catalog.choices, @catalog.choices)
  }

  goal = @journey.goal(heading)
  preferences = @journey.preferences(heading, @catalog.choices.keys())
  for at, allowed in preferences {
    invariant every id, _ in @catalog.choices { (old @catalog.choices).has(id) }
    invariant at < preferences.size

    proposal = @plan_among(allowed, heading)
    if at == preferences.size - 1 {
      proof allows_every_way(@catalog.choices, @journey, heading, allowed)
    }

    match proposal {
      :found(route) => {
        print_route(route)
        return route
      }
      :blocked(blockage) => if at == preferences.size - 1 {
        print_blockage(goal, blockage, if heading is :onward { @journey.failed } else { Map() })
        return none
      }
    }
  }

  panic("the last preference ends with a route or a blockage")
}

spec fn allows_all(
  choices: Choices,
  journey: Journey,
  heading: Heading,
  allowed: [ReleaseId],
) -> Bool {
  every id, _ in choices { allowed.has(id) or is_ruled_out(journey, heading, id) }
}

proof fn allows_every_way(
  choices: Choices,
  journey: Journey,
  heading: Heading,
  allowed: [ReleaseId],
) {
  require allows_all(choices, journey, heading, allowed)
  claim every links: Lineup {
    every route: Route {
      if is_way(choices, journey, heading, links, route) {
        is_route_among(choices, allowed, links, journey.goal(heading), route)
      }
    }
  }
}

// A release is only left out once both the bench's copy and the catalog's were found incomplete.
spec fn keeps_complete_releases(earlier: Choices, later: Choices) -> Bool {
  every id, _ in earlier { later.has(id) or was_found_incomplete(id) }
}

spec fn was_found_incomplete(release: ReleaseId) -> Bool {
  Bench.defect_of(id: release) returned some(_) and Catalog.defect_of(id: release) returned some(_)
}

spec fn were_found_complete(ids: Set<ReleaseId>) -> Bool {
  every release in ids {
    Bench.defect_of(id: release) returned none or Catalog.defect_of(id: release) returned none
  }
}

// Plans a route on which every release has a complete copy to stage. Reading a release is slow, so
// only those on a route are read, and it plans again without one that turns out to be incomplete.
fn Updater.plan_among(edit self, allowed: [ReleaseId], heading: Heading) -> Plan {
  claim identical(@journey, old @journey)
  claim every id, _ in @catalog.choices { (old @catalog.choices).has(id) }
  claim if succeeds {
    keeps_complete_releases(old @catalog.choices, @catalog.choices)
  }

  claim if succeeds {
    last Bench.links(_) returned links
      and planner.is_best(@catalog.choices, allowed, links, @journey.goal(heading), result)
  }

  claim if succeeds and result is :blocked(blockage) {
    explains(narrow(@catalog.choices, allowed), @journey.goal(heading), blockage)
  }

  claim if succeeds and result is :found(route) {
    were_found_complete(releases_needed(@catalog.choices, heading, route))
  }

  (links, goal) = (@bench.links(), @journey.goal(heading))
  if not lineups.have_same_components(links, goal) { fail BenchError.other_components }
  loop {
    invariant keeps_complete_releases(old @catalog.choices, @catalog.choices)

    proposal = planner.plan_among(@catalog.choices, allowed, links, goal)
    :found(route) = proposal else return proposal
    needed = releases_needed(@catalog.choices, heading, route)
    (id, reason) = find_incomplete(@bench, @catalog, needed) else return proposal
    @catalog.leave_out(id, reason)
  }
}

fn find_incomplete(bench: Bench, catalog: Catalog, ids: Set<ReleaseId>) -> (ReleaseId, Text)? {
  claim if succeeds and result is some((id, _)) { was_found_incomplete(id) }
  claim if succeeds and result is none { were_found_complete(ids) }

  for id in ids {
    on_bench = bench.defect_of(id, catalog.releases[id]) else continue
    in_catalog = catalog.defect_of(id) else continue
    return (id, if bench.has_copy(id) { "on the bench, {on_bench}" } else { "{in_catalog}" })
  }

  none
}

// The releases that are linked after any flip, or at the end. The way back along an onward route
// also needs those at its start, unless no flip may return there.
fn releases_needed(choices: Choices, heading: Heading, route: Route) -> Set<ReleaseId> {
  claim every at, lineup in route {
    if at > 0 or (heading is :onward and is_safe(choices, lineup)) {
      every id in lineup { result.has(id) }
    }
  }

  may_return = heading is :onward and conflicts(choices, route[0]).is_empty()
  first = if may_return { 0 } else { min(1, route.size - 1) }
  Set.of(route[first..].flat_map(lineup => lineup))
}

fn print_route(route: [Lineup]) {
  (start, goal) = (route[0], route[route.size - 1])
  Console.print("{(route.size - 1).with_noun("flip", "flips")} to {describe(goal)}")
  for step in 1..route.size {
    (left, id) = lineups.flip_between(route[step - 1], route[step])
    note = if start.has(id) or goal.has(id) { "" } else { " (bridge)" }
    Console.print("  {step}. {id.component}: {left.name} -> {id.name}{note}")
  }
}

pub fn print_blockage(goal: Lineup, blockage: Blockage, ruled_out: Failures = Map()) {
  claim every line in blockage.lines(ruled_out) { Console.print(line) called }

  Console.print("no safe sequence leads to {describe(goal)}")
  for line in blockage.lines(ruled_out) { Console.print(line) }
}
