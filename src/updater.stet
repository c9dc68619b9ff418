// One run on a bench that has links. This file works out which releases it may use.
part updater/choosing, updater/following, updater/restarting, updater/testing

import io
import ./benches { Bench, BenchError, RestartFailed }
import ./blockages { Blockage, explains }
import ./catalogs { Catalog }
import ./compatibility { Choices, conflicts, is_safe, narrow }
import ./journeys { Failures, Heading, Journey, Restart }
import ./lineups { Lineup, Name, ReleaseId, describe }
import ./planner { Plan, Route, has_no_bridge, is_reversible, is_route, is_route_among }
import ./releases { Defect }

pub type Updater {
  bench: Bench,
  has_hook: Bool,
  pub readonly catalog: Catalog,
  pub readonly journey: Journey,
}
  claim not @bench.is_new  // Its programs may be running, so they're restarted after a repair.

// Besides the catalog's releases, plans may use the bench's own copies of those that are linked,
// that were linked at home, or that this update has staged.
pub fn Updater.new(take bench: Bench, take catalog: Catalog, take journey: Journey) -> Updater {
  proved require not bench.is_new

  // It may owe more than the journey did, and is otherwise the same.
  claim if succeeds { only_owes_more(journey, result.journey) }
  claim if succeeds {
    if journey.owed_restart is some(owed) {
      result.journey.owed_restart == owed
    } else {
      last Bench.link_owed_for_repair returned repaired
        and result.journey.owed_restart?.release == repaired
    }
  }

  claim if succeeds {
    last Bench.hook returned hook and result.has_hook == (hook is not none)
  }

  // The catalog's copy only stands in for a linked release if all the links then work together.
  claim if succeeds {
    last Bench.links(_) returned links and every release in links {
      if Bench.identify(id: release) returned :unknown and result.catalog.choices.has(release) {
        is_safe(result.catalog.choices, links)
      }
    }
  }

  // If any of these can't be read, the run stops before it flips anything.
  _ = bench.verdicts()
  has_hook = bench.hook() is not none
  owed_restart = bench.owed_restart(journey)
  links = bench.links()

  // With no seal on the bench, the catalog's release stands in, though it may be another program.
  var stand_ins = List<ReleaseId>()
  for id in Set.of(links + journey.home).union(journey.staged) {
    invariant every release in links {
      if Bench.identify(id: release) returned :unknown { stand_ins.has(release) }
    }

    identity = catalog.releases.get(id).map(offered => bench.identify(id, offered))
    if identity == :unknown { stand_ins.push(id) }
    if identity == :different {
      io.print_error("halfway: keeping the bench's {id}, though the catalog's is different")
    }

    release = bench.load(id) catch Defect(defect) {
      if identity == :different { catalog.leave_out(id, "on the bench, {defect}") }
      continue
    }

    catalog.add(id, release)
  }

  // Putting one under a link is like a flip, so it has to fit, and is owed a self-test.
  leave_out_misfits(edit catalog, links, stand_ins.filter(id => links.has(id)))
  tested = journey.tested.filter(id => not stand_ins.has(id))
  Updater { bench, has_hook, catalog, journey: Journey { ..journey, tested, owed_restart } }
}

// Leaves out the stand-ins, unless the links are known to be compatible with all of them in place.
fn leave_out_misfits(edit catalog: Catalog, links: Lineup, stand_ins: [ReleaseId]) {
  claim if succeeds {
    is_safe(catalog.choices, links) or every id in stand_ins { not catalog.choices.has(id) }
  }

  // An incomplete copy will never be put in place, so the others can't be judged by it.
  if stand_ins.size > 1 {
    for id in stand_ins {
      defect = catalog.defect_of(id) else continue
      catalog.leave_out(id, "its seal is lost, and in the catalog, {defect}")
    }
  }

  doubt = match conflicts(catalog.choices, links).first() {
    none => return
    some(:unavailable(other)) => "there's no telling whether the catalog's copy fits {other}"
    some(misfit) => "with the catalog's copy, {misfit}"
  }

  for at, id in stand_ins {
    invariant every other in stand_ins[..at] { not catalog.choices.has(other) }

    if catalog.choices.has(id) { catalog.leave_out(id, "its seal is lost, and {doubt}") }
  }
}
