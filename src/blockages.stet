// Explains why there's no route to a goal.
import ./compatibility { Choices, Conflict, are_real, conflicts, is_safe }
import ./journeys { Failures }
import ./lineups { Lineup, ReleaseId, describe }

// The goal isn't safe itself, or it's out of reach. Then `closest` is a reachable lineup that has
// most of the goal, and `flips` are those that are still to be made from there.
pub type Blockage =
  | unsafe_goal(List<Conflict>)
  | dead_end(closest: Lineup, flips: List<BlockedFlip>)

pub data BlockedFlip { to: ReleaseId, conflicts: List<Conflict> }

// At least one conflict is named, and each is real: in the goal, or in the lineup that a flip
// toward the goal would make. A dead end names one for every flip that's left.
pub spec fn explains(choices: Choices, goal: Lineup, blockage: Blockage) -> Bool {
  match blockage {
    :unsafe_goal(found) => found.size > 0 and are_real(choices, goal, found)
    :dead_end(closest, flips) => flips.size > 0
      and closest.size == goal.size
      and (every at, id in goal {
        closest[at] == id or any flip in flips { flip.to == id }
      })
      and every flip in flips { is_blocked(choices, closest, goal, flip) }
  }
}

pub spec fn is_blocked(choices: Choices, from: Lineup, goal: Lineup, flip: BlockedFlip) -> Bool {
  flip.conflicts.size > 0 and any at in 0..min(from.size, goal.size) {
    flip.to == goal[at]
      and flip.to != from[at]
      and are_real(choices, from.with_item_at(at, flip.to), flip.conflicts)
  }
}

// `reachable` has all the lineups that safe flips lead to, and the goal isn't among them.
pub fn dead_end(choices: Choices, reachable: [Lineup], goal: Lineup) -> Blockage {
  proved require not reachable.has(goal),
    every from in reachable {
      from.size == goal.size and every at in 0..goal.size {
        if from[at] != goal[at] and is_safe(choices, from.with_item_at(at, goal[at])) {
          reachable.has(from.with_item_at(at, goal[at]))
        }
      }
    }

  claim explains(choices, goal, result)
  claim result is :dead_end(closest, _) and reachable.has(closest)

  closest =
    reachable.min_by(lineup => flips_left(lineup, goal)) else panic("the start is always reachable")
  var flips = List<BlockedFlip>()
  for at, id in goal {
    if closest[at] == id { continue }
    var next = closest
    next[at] = id

    // If this flip were safe, it would lead to a lineup that's closer than the closest.
    proof flip_gets_closer(closest, goal, at)
    prove not is_safe(choices, next)
    flips.push(BlockedFlip { to: id, conflicts: conflicts(choices, next) })
  }

  :dead_end(closest, flips)
}

fn flips_left(from: Lineup, goal: Lineup) -> Int {
  claim result == distance(from, goal)

  var count = 0
  for at, id in goal {
    if from.get(at) != id { count += 1 }
  }

  count
}

spec fn distance(from: [ReleaseId], goal: [ReleaseId]) -> Int {
  range_list(0, goal.size).count(at => from.get(at) != goal[at])
}

proof fn flip_gets_closer(from: Lineup, goal: Lineup, at: Int) {
  require from.size == goal.size, 0 <= at < goal.size, from[at] != goal[at]
  claim distance(from.with_item_at(at, goal[at]), goal) < distance(from, goal)
}

// The search takes a release that's ruled out for one that's missing.
fn is_only_ruled_out(conflict: Conflict, ruled_out: Failures) -> Bool {
  conflict is :unavailable(id) and ruled_out.has(id)
}

pub fn Blockage.lines(self, ruled_out: Failures) -> List<Text> {
  // Every conflict has its line, or else is a release whose line says that it's ruled out.
  claim match self {
    :unsafe_goal(found) => every conflict in found {
      is_only_ruled_out(conflict, ruled_out) or result.has("  {conflict}")
    }
    :dead_end(_, flips) => every flip in flips {
      every conflict in flip.conflicts {
        is_only_ruled_out(conflict, ruled_out) or result.has("  {flip.to} is blocked: {conflict}")
      }
    }
  }

  claim every id, cause in ruled_out {
    result.has("  {id} is ruled out by its failed {cause.noun}")
  }

  var lines = List<Text>()
  match self {
    :unsafe_goal(found) => for conflict in found {
      if not is_only_ruled_out(conflict, ruled_out) { lines.push("  {conflict}") }
    }
    :dead_end(closest, flips) => {
      lines.push("  the closest that the links can get is {describe(closest)}")
      for flip in flips {
        for conflict in flip.conflicts {
          if is_only_ruled_out(conflict, ruled_out) { continue }
          lines.push("  {flip.to} is blocked: {conflict}")
        }
      }
    }
  }

  for id, cause in ruled_out { lines.push("  {id} is ruled out by its failed {cause.noun}") }
  lines
}
