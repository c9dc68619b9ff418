// Explains why there's no route to a goal.
import ./compatibility { Choices, Conflict, conflicts }
import ./lineups { Lineup, ReleaseId, describe }

// The goal isn't safe itself, or it's out of reach. Then `closest` is a reachable lineup that has
// most of the goal, and `flips` are those that are still to be made from there.
pub type Blockage =
  | unsafe_goal(List<Conflict>)
  | dead_end(closest: Lineup, flips: List<BlockedFlip>)

pub data BlockedFlip { to: ReleaseId, conflicts: List<Conflict> }

pub fn dead_end(choices: Choices, reachable: [Lineup], goal: Lineup) -> Blockage {
  closest = reachable.min_by(lineup => goal.count(id => not lineup.has(id)))
    else panic("the start is always reachable")
  flips = goal.filter(id => not closest.has(id)).map(id => {
    BlockedFlip { to: id, conflicts: conflicts(choices, lineups.changed(closest, [id])) }
  })

  :dead_end(closest, flips)
}

pub fn Blockage.lines(self) -> List<Text> {
  match self {
    :unsafe_goal(found) => found.map(conflict => "  {conflict}")
    :dead_end(closest, flips) => {
      var lines: List<Text> = ["  the closest that the links can get is {describe(closest)}"]
      for flip in flips {
        for conflict in flip.conflicts { lines.push("  {flip.to} is blocked: {conflict}") }
      }

      lines
    }
  }
}
