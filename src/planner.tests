import ./lineups
import ./samples { Ring, choices_of, lineup, random_ring, ring_choices }

fn route_of(outcome: Plan) -> List<Text>? {
  if outcome is :found(route) { route.map(step => lineups.describe(step)) } else { none }
}

fn explanation_of(outcome: Plan) -> List<Text> {
  if outcome is :blocked(blockage) { blockage.lines(ruled_out: Map()) } else { [] }
}

test "a listener that accepts both versions goes first" {
  choices = choices_of(["a=1 >m:1", "a=2 >m:2", "b=1 <m:1", "b=2 <m:1,2"])
  expect route_of(search(choices, lineup("a=1 b=1"), lineup("a=2 b=2")))
    == ["a=1 b=1", "a=1 b=2", "a=2 b=2"]
}

test "a bridge joins two generations" {
  releases: [Str] = ["a=1 >m:1", "a=2 >m:2", "b=1 <m:1", "b=2 <m:2", "b=bridge <m:1,2"]
  (start, goal) = (lineup("a=1 b=1"), lineup("a=2 b=2"))
  expect route_of(search(choices_of(releases), start, goal))
    == ["a=1 b=1", "a=1 b=bridge", "a=2 b=bridge", "a=2 b=2"]
  expect explanation_of(search(choices_of(releases[..4]), start, goal)) == [
    "  the closest that the links can get is a=1 b=1",
    "  a=2 is blocked: b=1 accepts m v1, but a=2 speaks v2",
    "  b=2 is blocked: b=2 accepts m v2, but a=1 speaks v1",
  ]
}

test "a component that can reach its goal isn't blamed" {
  choices = choices_of(["a=1 >m:1", "a=2 >n:1", "b=1 <m:1", "b=2 <n:1", "c=1", "c=2"])
  expect explanation_of(plan(choices, lineup("a=1 b=1 c=1"), lineup("a=2 b=2 c=2"))) == [
    "  the closest that the links can get is a=1 b=1 c=2",
    "  a=2 is blocked: b=1 accepts m v1, but no other release speaks it",
    "  b=2 is blocked: b=2 accepts n v1, but no other release speaks it",
  ]
}

test "each flip that's left at a dead end has a named conflict" (seed: u64) {
  choices = ring_choices(random_ring(seed))
  if plan(choices, lineup("c0=0 c1=0 c2=0"), lineup("c0=2 c1=2 c2=2")) is :blocked(blockage) {
    expect blockage is :dead_end(_, flips)
      and flips.size > 0
      and flips.all(flip => flip.conflicts.size > 0)
  }
}

test "a bridge is used only if it's needed" {
  others: [Str] = ["b=bridge <m:1,2", "a=1 >m:1", "a=2 >m:2", "b=1 <m:1"]
  (start, goal) = (lineup("a=1 b=1"), lineup("a=2 b=2"))
  expect route_of(plan(choices_of(others + ["b=2 <m:1,2"]), start, goal))?.size == 3
  expect route_of(plan(choices_of(others + ["b=2 <m:2"]), start, goal))?.size == 4
}

test "an unsafe lineup can be left, but is never a goal" {
  choices = choices_of(["a=1 >m:1", "a=2 >m:2", "b=1 <m:1"])
  broken = lineup("a=2 b=1")
  expect route_of(search(choices, broken, lineup("a=1 b=1"))) == ["a=2 b=1", "a=1 b=1"]
  expect explanation_of(search(choices, broken, broken))
    == ["  b=1 accepts m v1, but a=2 speaks v2"]
}

// The model numbers a ring's 27 lineups in base 3, and relaxes every pair of them until it's done.
fn fewest_flips(ring: Ring) -> Int? {
  var distances = Map.of_pairs([(0, 0)])
  for round in 0..27 {
    for from in 0..27 {
      if distances.get(from) != round { continue }
      for to in 0..27 {
        changes = [0, 1, 2].count(c => digit(from, c) != digit(to, c))
        works = [0, 1, 2].all(c => {
          next = (c + 1) % 3
          (ring[c][digit(to, c)].accepts & ring[next][digit(to, next)].speaks) != 0
        })

        if changes == 1 and works and not distances.has(to) { distances[to] = round + 1 }
      }
    }
  }

  distances.get(26)
}

fn digit(number: Int, place: Int) -> Int { number / [1, 3, 9][place] % 3 }

test "a route is as short as the model's" (seed: u64) {
  ring = random_ring(seed)
  found = search(ring_choices(ring), lineup("c0=0 c1=0 c2=0"), lineup("c0=2 c1=2 c2=2"))
  expect route_of(found).map(route => route.size - 1) == fewest_flips(ring)
}

test "the random rings include direct, bridged and blocked ones" {
  lengths = List.filled_by(100, seed => fewest_flips(random_ring(u64(seed))))
  expect lengths.has(3) and lengths.has(5) and lengths.has(none)
}
