// Plans routes for a real bench, and takes the bench along them.
import io
import ./benches { Bench }
import ./blockages { Blockage }
import ./catalogs { Catalog }
import ./compatibility { Choices, narrow }
import ./journeys { Heading, Journey }
import ./lineups { Lineup, ReleaseId, describe }
import ./planner { Plan, Route, is_route }
import ./releases { Defect }

pub type Updater { bench: Bench, pub readonly catalog: Catalog, pub readonly journey: Journey }

// Besides the catalog's releases, plans may use the bench's own copies of those that are linked,
// that were linked at home, or that this update has staged.
pub fn Updater.new(take bench: Bench, catalog_path: Path?, take journey: Journey) -> Updater {
  links = bench.links()
  var catalog = Catalog.open(catalog_path, links)
  for id in Set.of(links + journey.home).union(journey.staged) {
    release = bench.load(id) catch Defect(_) { continue }  // Only the catalog can supply it then.
    if catalog.releases.get(id) is some(offered) and not offered.is_same_as(release) {
      io.print_error("halfway: keeping the bench's {id}, though the catalog's is different")
    }

    catalog.add(id, release)
  }

  Updater { bench, catalog, journey }
}

pub spec fn is_safe_route(choices: Choices, route: [Lineup]) -> Bool {
  route.size > 0 and is_route(choices, route[0], route[route.size - 1], route)
}

// Prints the route from the links to the target, or else what blocks it.
pub fn Updater.plan_onward(edit self) -> Route? {
  claim if succeeds and result is some(route) { is_safe_route(@catalog.choices, route) }

  target = @journey.target
  announce(target, @plan(target, @catalog.choices.keys()))
}

// The same, for home. It tries the releases that are already staged first, since a full disk may be
// the reason for going home.
pub fn Updater.plan_homeward(edit self) -> Route? {
  claim if succeeds and result is some(route) { is_safe_route(@catalog.choices, route) }

  home = @journey.home
  var found = @plan(home, home + @journey.staged.keys())
  if found is :blocked(_) { found = @plan(home, @catalog.choices.keys()) }
  announce(home, found)
}

// Plans a route on which every release has a complete copy to stage. Reading a release is slow, so
// only those on a route are read, and it plans again without one that turns out to be incomplete.
fn Updater.plan(edit self, goal: Lineup, allowed: [ReleaseId]) -> Plan {
  claim if succeeds and result is :found(route) { is_safe_route(@catalog.choices, route) }

  links = @bench.links()
  loop {
    proposal = planner.plan(narrow(@catalog.choices, allowed), links, goal)
    :found(route) = proposal else return proposal
    (id, reason) = find_incomplete(@bench, @catalog, route) else return proposal
    @catalog.leave_out(id, reason)
  }
}

fn find_incomplete(bench: Bench, catalog: Catalog, route: Route) -> (ReleaseId, Text)? {
  for id in releases_on(route) {
    on_bench = bench.defect_of(id, catalog.releases[id]) else continue
    in_catalog = catalog.defect_of(id) else continue
    return (id, if bench.has_copy(id) { "on the bench, {on_bench}" } else { "{in_catalog}" })
  }

  none
}

// The releases that are linked after any flip, or at the end.
fn releases_on(route: Route) -> Set<ReleaseId> {
  Set.of(route[min(1, route.size - 1)..].flat_map(lineup => lineup))
}

// Stages everything before the first flip, so that a lost catalog can't strand the bench halfway.
pub fn Updater.follow(edit self, heading: Heading, route: Route) {
  proved require is_safe_route(@catalog.choices, route)

  @journey.heading = heading
  @bench.save_journey(@journey)
  for id in releases_on(route) {
    if @bench.stage(@catalog, id) { Console.print("staged {id}") }
    @journey.staged.add(id)
  }

  @bench.save_journey(@journey)
  for step in 1..route.size {
    id = @bench.flip(@catalog, route[step - 1], route[step])
    Console.print("flipped to {id}")
  }

  @bench.end_journey(@journey.goal())
  verb = if heading is :onward { "updated" } else { "went home" }
  Console.print("{verb} to {describe(@journey.goal())}")
}

fn announce(goal: Lineup, take plan: Plan) -> Route? {
  match take plan {
    :found(route) => {
      print_route(route)
      route
    }
    :blocked(blockage) => {
      print_blockage(goal, blockage)
      none
    }
  }
}

fn print_route(route: [Lineup]) {
  (start, goal) = (route[0], route[route.size - 1])
  Console.print("{(route.size - 1).with_noun("flip", "flips")} to {describe(goal)}")
  for step in 1..route.size {
    (left, id) = lineups.flip_between(route[step - 1], route[step])
    note = if start.has(id) or goal.has(id) { "" } else { " (bridge)" }
    Console.print("  {step}. {id.component}: {left.name} -> {id.name}{note}")
  }
}

pub fn print_blockage(goal: Lineup, blockage: Blockage) {
  Console.print("no safe sequence leads to {describe(goal)}")
  for line in blockage.lines() { Console.print(line) }
}
