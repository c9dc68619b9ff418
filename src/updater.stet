// Plans a route for a real bench, and takes the bench along it.
import io
import ./benches { Bench }
import ./catalogs { Catalog }
import ./lineups { Lineup, ReleaseId }
import ./planner { Plan, Route, is_route }
import ./releases { Defect }

// Lets plans use the bench's own copies of these releases, even if the catalog has dropped them.
pub fn add_staged(bench: Bench, edit catalog: Catalog, ids: [ReleaseId]) {
  for id in Set.of(ids) {
    release = bench.load(id) catch Defect(_) { continue }  // Only the catalog can supply it then.
    if catalog.releases.get(id) is some(offered) and not offered.is_same_as(release) {
      io.print_error("halfway: keeping the bench's {id}, though the catalog's is different")
    }

    catalog.add(id, release)
  }
}

// Plans a route on which every release has a complete copy to stage. Reading a release is slow, so
// only those on a route are read, and it plans again without one that turns out to be incomplete.
pub fn plan(bench: Bench, edit catalog: Catalog, start: Lineup, goal: Lineup) -> Plan {
  claim if succeeds and result is :found(route) { is_route(catalog.choices, start, goal, route) }

  loop {
    proposal = planner.plan(catalog.choices, start, goal)
    :found(route) = proposal else return proposal
    (id, reason) = find_incomplete(bench, catalog, route) else return proposal
    catalog.leave_out(id, reason)
  }
}

fn find_incomplete(bench: Bench, catalog: Catalog, route: Route) -> (ReleaseId, Text)? {
  for id in releases_on(route) {
    on_bench = bench.defect_of(id, catalog.releases[id]) else continue
    in_catalog = catalog.defect_of(id) else continue
    return (id, if bench.has_copy(id) { "on the bench, {on_bench}" } else { "{in_catalog}" })
  }

  none
}

// The releases that are linked after any flip, or at the end.
fn releases_on(route: Route) -> Set<ReleaseId> {
  Set.of(route[min(1, route.size - 1)..].flat_map(lineup => lineup))
}

// Stages everything before the first flip, so that a lost catalog can't strand the bench halfway.
pub fn follow(bench: Bench, catalog: Catalog, route: Route) {
  proved require route.size > 0
    and is_route(catalog.choices, route[0], route[route.size - 1], route)

  for id in releases_on(route) {
    if bench.stage(catalog, id) { Console.print("staged {id}") }
  }

  for step in 1..route.size {
    id = bench.flip(catalog, route[step - 1], route[step])
    Console.print("flipped to {id}")
  }
}
