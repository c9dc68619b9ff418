// Searches for an order of flips in which every lineup is safe.
import ./blockages { Blockage, explains }
import ./compatibility { Choices, conflicts, is_safe, narrow }
import ./lineups { Lineup, ReleaseId, have_same_components }

// The lineups that a bench goes through, beginning with the one that it has.
pub type Route = List<Lineup>

pub type Plan = found(Route) | blocked(Blockage)

// One component has changed to another of its releases, and the rest are as they were.
pub spec fn is_flip(from: [ReleaseId], to: [ReleaseId]) -> Bool {
  opaque
  from.size == to.size and any at in 0..from.size {
    to[at].component == from[at].component
      and to[at] != from[at]
      and to == from.with_item_at(at, to[at])
  }
}

// The start needn't be safe, so that one flip can rescue a bench that's found in a bad state.
pub spec fn is_route(choices: Choices, start: Lineup, goal: Lineup, route: [Lineup]) -> Bool {
  route.size > 0
    and route[0] == start
    and route[route.size - 1] == goal
    and is_safe(choices, goal)
    and every i in 1..route.size {
      is_flip(route[i - 1], route[i]) and is_safe(choices, route[i])
    }
}

pub spec fn can_reach(choices: Choices, start: Lineup, end: Lineup) -> Bool {
  opaque
  start == end or any route: Route { is_route(choices, start, end, route) }
}

// From anywhere on the route, undoing its flips is a safe route back to its start.
pub spec fn is_reversible(choices: Choices, route: [Lineup]) -> Bool {
  opaque
  every at in 0..route.size {
    is_route(choices, route[at], route[0], route[..at + 1].reversed())
  }
}

// A bridge is a release that's in neither the start nor the goal.
pub spec fn has_no_bridge(start: Lineup, goal: Lineup, route: [Lineup]) -> Bool {
  every lineup in route {
    every id in lineup { start.has(id) or goal.has(id) }
  }
}

// A route on which only the start may have releases that aren't allowed.
pub spec fn is_route_among(
  choices: Choices,
  allowed: [ReleaseId],
  start: Lineup,
  goal: Lineup,
  route: [Lineup],
) -> Bool {
  is_route(choices, start, goal, route)
    and (every id in goal { allowed.has(id) })
    and every i in 1..route.size {
      every id in route[i] { allowed.has(id) }
    }
}

// The plan has a route if there is one, and no bridge unless every route has one.
pub spec fn is_best(
  choices: Choices,
  allowed: [ReleaseId],
  start: Lineup,
  goal: Lineup,
  proposal: Plan,
) -> Bool {
  match proposal {
    :found(chosen) => is_route_among(choices, allowed, start, goal, chosen) and every route: Route {
      if is_route_among(choices, allowed, start, goal, route)
          and has_no_bridge(start, goal, route) {
        has_no_bridge(start, goal, chosen)
      }
    }
    :blocked(_) => every route: Route { not is_route_among(choices, allowed, start, goal, route) }
  }
}

pub fn plan_among(choices: Choices, allowed: [ReleaseId], start: Lineup, goal: Lineup) -> Plan {
  proved require have_same_components(start, goal)
  claim is_best(choices, allowed, start, goal, result)
  claim if result is :blocked(blockage) { explains(narrow(choices, allowed), goal, blockage) }

  plan(narrow(choices, allowed), start, goal)
}

// Finds the shortest route without bridges, or failing that, the shortest with them.
pub fn plan(choices: Choices, start: Lineup, goal: Lineup) -> Plan {
  proved require have_same_components(start, goal)
  claim if result is :blocked(blockage) { explains(choices, goal, blockage) }
  claim if result is :blocked(:dead_end(closest, _)) { can_reach(choices, start, closest) }
  claim if result is :found(route) { is_route(choices, start, goal, route) }
  claim every route: Route {
    if is_route(choices, start, goal, route) { result is :found(_) }
  }

  claim every route: Route {
    if is_route(choices, start, goal, route) and has_no_bridge(start, goal, route) {
      result is :found(chosen) and has_no_bridge(start, goal, chosen)
    }
  }

  ends = narrow(choices, start + goal)
  prove every route: Route {
    is_route(ends, start, goal, route)
      == (is_route(choices, start, goal, route) and has_no_bridge(start, goal, route))
  }

  direct = search(ends, start, goal)
  if direct is :found(_) { direct } else { search(choices, start, goal) }
}

// Finds a route with the fewest flips.
fn search(choices: Choices, start: Lineup, goal: Lineup) -> Plan {
  proved require have_same_components(start, goal)
  claim if result is :blocked(blockage) { explains(choices, goal, blockage) }
  claim if result is :blocked(:dead_end(closest, _)) { can_reach(choices, start, closest) }
  claim if result is :found(route) { is_route(choices, start, goal, route) }
  claim every route: Route {
    if is_route(choices, start, goal, route) { result is :found(_) }
  }

  goal_conflicts = conflicts(choices, goal)
  if not goal_conflicts.is_empty() { return :blocked(:unsafe_goal(goal_conflicts)) }

  reached = explore(choices, start, goal)
  if reached.position(goal) is some(end) {
    return :found(trace_back(proof_only(choices), reached, end))
  }

  prove every route: Route { not is_route(choices, start, goal, route) } by {
    if is_route(choices, start, goal, route) {
      stays_inside(choices, start, goal, reached, route, route.size - 1)
    }
  }

  prove every i in 0..reached.size { have_same_components(reached.key_at(i), goal) } by {
    keeps_components(choices, reached, goal, i)
  }

  prove every i in 0..reached.size {
    every at in 0..goal.size {
      if reached.key_at(i)[at] != goal[at] {
        is_flip(reached.key_at(i), reached.key_at(i).with_item_at(at, goal[at]))
      }
    }
  }

  prove every i in 0..reached.size { can_reach(choices, start, reached.key_at(i)) } by {
    is_reached(choices, reached, i)
  }

  :blocked(blockages.dead_end(choices, reached.keys(), goal))
}

// Lineups in the order that they were reached, each with the position of the one that it came from.
type Reached = Map<Lineup, Size>

spec fn is_tree(choices: Choices, reached: Reached) -> Bool {
  every i in 1..reached.size {
    reached.value_at(i) < i
      and is_safe(choices, reached.key_at(i))
      and is_flip(reached.key_at(reached.value_at(i)), reached.key_at(i))
  }
}

// No safe flip leads from the first `count` lineups to one that hasn't been reached.
spec fn is_explored(choices: Choices, reached: Reached, count: Int) -> Bool {
  count <= reached.size and every i in 0..count {
    every to: Lineup {
      if is_flip(reached.key_at(i), to) and is_safe(choices, to) { reached.has(to) }
    }
  }
}

// Searches breadth first. The Map keeps its order, so it serves as the queue too.
fn explore(choices: Choices, start: Lineup, goal: Lineup) -> Reached {
  claim result.size > 0 and result.key_at(0) == start and is_tree(choices, result)
  claim result.has(goal) or is_explored(choices, result, result.size)

  var reached = Reached(), next: Size = 0
  reached[start] = 0
  while next < reached.size and not reached.has(goal) {
    // This is why no route is missed: if the queue runs out, no safe flip leads anywhere new.
    invariant is_explored(choices, reached, next)

    expand(choices, edit reached, next)
    next += 1
  }

  reached
}

fn expand(choices: Choices, edit reached: Reached, position: Size) {
  proved require position < reached.size, is_tree(choices, reached)
  claim is_tree(choices, reached) and reached.size >= (old reached).size
  claim every i in 0..(old reached).size { reached.key_at(i) == (old reached).key_at(i) }
  claim every to: Lineup {
    if (old reached).has(to) { reached.has(to) }
  }

  claim every to: Lineup {
    if is_flip((old reached).key_at(position), to) and is_safe(choices, to) { reached.has(to) }
  }

  candidates = flips_from(choices, reached.key_at(position))
  for candidate in candidates {
    invariant is_tree(choices, reached) and reached.size >= (old reached).size
    invariant every i in 0..(old reached).size { reached.key_at(i) == (old reached).key_at(i) }

    if not reached.has(candidate) and conflicts(choices, candidate).is_empty() {
      reached[candidate] = position
    }
  }
}

fn flips_from(choices: Choices, from: Lineup) -> List<Lineup> {
  claim every to in result { is_flip(from, to) }
  claim every to: Lineup {
    if is_flip(from, to) and is_safe(choices, to) { result.has(to) }
  }

  var found = List<Lineup>()
  for at in 0..from.size {
    invariant every i in 0..at {
      every id, _ in choices {
        if id.component == from[i].component and id != from[i] {
          found.has(from.with_item_at(i, id))
        }
      }
    }

    found.append(flips_at(choices, from, at))
  }

  found
}

fn flips_at(choices: Choices, from: Lineup, at: Size) -> List<Lineup> {
  require at < from.size
  claim every to in result { is_flip(from, to) }
  claim every id, _ in choices {
    if id.component == from[at].component and id != from[at] {
      result.has(from.with_item_at(at, id))
    }
  }

  var found = List<Lineup>()
  for id, _ in choices {
    if id.component != from[at].component or id == from[at] { continue }
    var to = from
    to[at] = id
    found.push(to)
  }

  found
}

fn trace_back(choices: ProofOnly<Choices>, reached: Reached, end: Int) -> Route {
  proved require 0 <= end < reached.size, is_tree(choices, reached)
  claim result.size > 0
    and result[0] == reached.key_at(0)
    and result[result.size - 1] == reached.key_at(end)
  claim every i in 1..result.size {
    is_flip(result[i - 1], result[i]) and is_safe(choices, result[i])
  }

  var route: Route = if end == 0 { [] } else { trace_back(choices, reached, reached.value_at(end)) }
  route.push(reached.key_at(end))
  route
}

// A route can't leave a set of lineups that has been explored to its end.
proof fn stays_inside(
  choices: Choices,
  start: Lineup,
  goal: Lineup,
  reached: Reached,
  route: Route,
  at: Int,
) {
  require is_route(choices, start, goal, route), 0 <= at < route.size
  require reached.has(start), is_explored(choices, reached, reached.size)
  claim reached.has(route[at])

  if at > 0 { stays_inside(choices, start, goal, reached, route, at - 1) }
}

// No flip changes which components a lineup has.
proof fn keeps_components(choices: Choices, reached: Reached, goal: Lineup, at: Int) {
  require is_tree(choices, reached), 0 <= at < reached.size
  require have_same_components(reached.key_at(0), goal)
  claim have_same_components(reached.key_at(at), goal)
  decreases at

  if at > 0 {
    keeps_components(choices, reached, goal, reached.value_at(at))
  }
}

spec fn can_reach_within(choices: Choices, start: Lineup, end: Lineup, flips: Int) -> Bool {
  opaque
  start == end or any route: Route {
    route.size <= flips + 1 and is_route(choices, start, end, route)
  }
}

proof fn is_reached(choices: Choices, reached: Reached, at: Int) {
  require is_tree(choices, reached), 0 <= at < reached.size
  claim can_reach_within(choices, reached.key_at(0), reached.key_at(at), at)
  decreases at

  if at > 0 {
    (start, end, parent) = (reached.key_at(0), reached.key_at(at), reached.value_at(at))
    is_reached(choices, reached, parent)
    if reached.key_at(parent) == start { route_reaches(choices, start, end, [start, end], at) }
    prove every route: Route {
      if route.size <= parent + 1 and is_route(choices, start, reached.key_at(parent), route) {
        can_reach_within(choices, start, end, at)
      }
    } by {
      route_reaches(choices, start, end, route + [end], at)
    }
  }
}

proof fn route_reaches(choices: Choices, start: Lineup, end: Lineup, route: Route, flips: Int) {
  require is_route(choices, start, end, route), route.size <= flips + 1
  claim can_reach_within(choices, start, end, flips)
}

pub proof fn safe_start_is_reversible(choices: Choices, goal: Lineup, route: Route) {
  require route.size > 0, is_route(choices, route[0], goal, route), is_safe(choices, route[0])
  claim is_reversible(choices, route)
}
