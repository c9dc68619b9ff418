// What each command does with a bench.
import io
import ./benches { Bench, BenchError }
import ./blockages
import ./catalogs { Catalog }
import ./compatibility { conflicts }
import ./hooks { Hook }
import ./journeys { Journey }
import ./lineups { Lineup, ReleaseId, describe }
import ./releases { Defect }
import ./updater { Updater, has_arrived, has_true_verdicts, is_cleared, print_blockage }

pub table Outcome | exit_code: u8 {
  done            | 0
  partly_done     | 1
  refused         | 2
  blocked         | 3
  went_home       | 4
  needs_attention | 5
}

claim every outcome: Outcome { (outcome.exit_code == 0) == (outcome is :done) }

pub fn seal(release_path: Path) -> Outcome {
  count = releases.seal(release_path) catch Defect(defect) {
    io.print_error("halfway: {defect}")
    return :refused
  }

  Console.print("sealed {count.with_noun("entry", "entries")}")
  :done
}

pub fn init(
  bench_path: Path,
  catalog_path: Path,
  wanted: [ReleaseId],
  test_timeout: Duration,
) -> Outcome {
  // A blocked init has only read files. It hasn't even made the bench's folder.
  claim never uses files except [
    files.read,
    Bench.create,
    Bench.stage,
    Bench.link_all,
    Bench.passes_self_test,
  ]
  claim never uses programs except [Bench.passes_self_test]
  claim hooks.run never called
  claim if succeeds and result is :blocked {
    Bench.create never called
      and Bench.stage never called
      and Bench.link_all never called
      and Bench.passes_self_test never called
  }

  // It prints at least one conflict, and each is real.
  claim if succeeds and result is :blocked { print_blockage called }
  claim before print_blockage(goal, blockage, _) {
    last compatibility.conflicts(choices, _) returned _
      and blockages.explains(choices, goal, blockage)
  }

  // It's done only if the links are the wanted releases, and each has passed its self-test.
  claim if succeeds and result is :done {
    last Bench.links(_) returned links
      and is_permutation(links, wanted)
      and every release in links { last Bench.passes_self_test(id: release) returned true }
  }

  lineup = wanted.sorted_by(id => id.component[..])
  var catalog = Catalog.open(catalog_path, lineup)
  for id in lineup {
    if catalog.choices.has(id) and catalog.defect_of(id) is some(defect) {
      catalog.leave_out(id, "{defect}")
    }
  }

  found = conflicts(catalog.choices, lineup)
  if not found.is_empty() {
    print_blockage(lineup, :unsafe_goal(found))
    return :blocked
  }

  bench = Bench.create(bench_path)
  for id in lineup { bench.stage(catalog, id, :route) }
  bench.link_all(catalog, lineup)
  Console.print("linked {describe(lineup)}")
  var have_passed = true
  for at, id in lineup {
    invariant if have_passed {
      every release in lineup[..at] { last Bench.passes_self_test(id: release) returned true }
    }

    if not bench.passes_self_test(catalog, lineup, id, test_timeout) { have_passed = false }
  }

  bench.check_links(lineup)
  if have_passed { :done } else { :needs_attention }
}

pub fn plan(bench_path: Path, catalog_path: Path, wanted: [ReleaseId]) -> Outcome {
  claim never uses files except [files.read, io.Folder.lock]
  claim never uses programs
  claim if succeeds {
    (result is :blocked) == (last Updater.plan_onward returned none)
  }

  bench = Bench.open_to_read(bench_path)
  journey = journey_to(bench, wanted)
  var run = Updater.new(bench, Catalog.open(catalog_path, journey.home), journey)
  if run.plan_onward() is none { :blocked } else { :done }
}

pub fn update(
  bench_path: Path,
  catalog_path: Path,
  wanted: [ReleaseId],
  test_timeout: Duration,
) -> Outcome {
  // All changes are made by following a route, and a blocked update follows none.
  claim never uses files except [files.read, Bench.open_to_edit, Updater.follow]
  claim never uses programs except [Updater.follow]
  claim if succeeds and result is :blocked { Updater.follow never called }
  claim if succeeds and result is :blocked {
    Bench.flip never called and Bench.stage never called and Bench.save_journey never called
  }

  // It's only blocked if the plan says so.
  claim if succeeds and result is :blocked { last Updater.plan_onward returned none }

  // It's done only if no restart is owed, the links are the target, and each has passed its
  // self-test.
  claim if succeeds and result is :done | :went_home { last Updater.follow returned :passed }
  claim if succeeds and result is :done {
    last journey_to(wanted: wanted) returned journey and has_arrived(journey, journey.target)
  }

  claim if succeeds and result is :went_home {
    last journey_to(wanted: wanted) returned journey and has_arrived(journey, journey.home)
  }

  bench = Bench.open_to_edit(bench_path)
  journey = journey_to(bench, wanted)
  spec planned = journey
  var run = Updater.new(bench, Catalog.open(catalog_path, journey.home), journey)
  route = run.plan_onward() else return :blocked
  match run.follow(:onward, route, test_timeout) {
    :passed => :done
    :failed_at_end | :stopped => :needs_attention
    :turned_back => {
      prove has_true_verdicts(planned, run.journey)
      carry_on(edit run, test_timeout)
    }
  }
}

// An update that takes over from an unfinished one keeps that one's home, and gives a fresh try to
// each failed release that it names.
fn journey_to(bench: Bench, wanted: [ReleaseId]) -> Journey {
  // The target has each wanted release, and is otherwise home.
  claim if succeeds {
    result.target.size == result.home.size
      and (every id in wanted { result.target.has(id) })
      and every at, id in result.target { wanted.has(id) or id == result.home[at] }
  }

  // No release that it names is ruled out.
  claim if succeeds {
    every id in wanted { not result.failed.has(id) }
  }

  // It takes over any restart that's owed.
  claim if succeeds {
    last Bench.journey(_) returned saved and result.owed_restart == saved?.owed_restart
  }

  // Its home and verdicts are the unfinished update's, except that a failed release which it names
  // is owed a self-test. With no such update, only the links are taken as tested.
  claim if succeeds {
    (last Bench.journey(_) returned some(saved)
        and result.home == saved.home
        and every id: ReleaseId {
          if wanted.has(id) and saved.failed.has(id) {
            not result.tested.has(id)
          } else {
            result.tested.has(id) == saved.tested.has(id)
              and result.failed.has(id) == saved.failed.has(id)
          }
        })
      or (last Bench.journey(_) returned none
        and last Bench.links(_) returned links
        and result.home == links
        and result.tested == links)
  }

  earlier = bench.journey() else Journey.new(bench.links())
  target = lineups.changed(earlier.home, wanted)
  if wanted.first_where(id => not target.has(id)) is some(unknown) {
    fail BenchError.no_such_component(unknown.component)
  }

  tested = earlier.tested.filter(id => not (wanted.has(id) and earlier.failed.has(id)))
  failed = earlier.failed.filter((id, _) => not wanted.has(id))
  Journey { ..earlier, target, heading: :onward, tested, failed }
}

pub fn resume(bench_path: Path, catalog_path: Path?, test_timeout: Duration) -> Outcome {
  claim if succeeds and result is :done | :went_home {
    last Bench.journey(_) returned none or last Updater.follow returned :passed
  }

  claim if succeeds and result is :done {
    last Updater.follow returned :passed
      or last Updater.retest returned true
      or last Bench.link_owed_for_repair returned none
  }

  claim if succeeds and result is :done {
    last Bench.journey(_) returned found
      and if found is some(journey) { has_arrived(journey, journey.target) }
  }

  claim if succeeds and result is :done {
    last Bench.links(_) returned links and every id in links { is_cleared(id) }
  }

  claim if succeeds and result is :went_home {
    last Bench.journey(_) returned some(journey) and has_arrived(journey, journey.home)
  }

  bench = Bench.open_to_edit(bench_path)
  journey = bench.journey() else {
    links = bench.links()
    Console.print("no update is unfinished, and the links are {describe(links)}")
    if bench.owed_restart(unfinished: none) is none
        and links.all(id => bench.verdict(id) is :passed) {
      catalogs.warn_if_absent(catalog_path)
      return :done
    }

    var run = Updater.new(bench, Catalog.open_if_possible(catalog_path, links), Journey.new(links))
    return if run.retest(links, test_timeout) { :done } else { :needs_attention }
  }

  var run = Updater.new(bench, Catalog.open_if_possible(catalog_path, journey.home), journey)
  carry_on(edit run, test_timeout)
}

// Goes on to the target if there's still a way, and otherwise home.
fn carry_on(edit run: Updater, test_timeout: Duration) -> Outcome {
  // It only turns home if it was heading there already, or the plan says that it can't go on.
  claim before Updater.plan(_, heading) {
    heading is :onward
      or old run.journey.heading is :homeward
      or last Updater.plan_onward returned none
  }

  // It only gives up if there's no way home, a self-test has failed there or at the target, or
  // a failed restart has stopped it.
  claim if succeeds and result is :needs_attention {
    last Updater.plan(heading: :homeward) returned none
      or last Updater.follow returned :failed_at_end | :stopped
  }

  claim if succeeds and result is :done | :went_home { last Updater.follow returned :passed }
  claim if succeeds and result is :done { has_arrived(old run.journey, old run.journey.target) }
  claim if succeeds and result is :went_home { has_arrived(old run.journey, old run.journey.home) }

  // Each failed attempt rules out one more release, so this ends.
  while run.journey.heading is :onward and run.plan_onward() is some(route) {
    match run.follow(:onward, route, test_timeout) {
      :passed => return :done
      :failed_at_end | :stopped => return :needs_attention
      :turned_back => {}
    }
  }

  // Only an onward flip's restart can turn this back, so it's planned twice at most.
  while run.plan(:homeward) is some(route) {
    invariant has_true_verdicts(old run.journey, run.journey)

    match run.follow(:homeward, route, test_timeout) {
      :passed => return :went_home
      :failed_at_end | :stopped => return :needs_attention
      :turned_back => {}
    }
  }

  :needs_attention
}

pub fn rollback(bench_path: Path, catalog_path: Path?, test_timeout: Duration) -> Outcome {
  // As with an update, one that's blocked or refused changes nothing.
  claim never uses files except [files.read, Bench.open_to_edit, Updater.follow]
  claim never uses programs except [Updater.follow]
  claim if succeeds and result is :blocked | :refused { Updater.follow never called }

  claim if succeeds and result is :done { last Updater.follow returned :passed }
  claim if succeeds and result is :done {
    last Bench.journey(_) returned some(journey) and has_arrived(journey, journey.home)
  }

  // It's only blocked if the plan says that there's no way home.
  claim if succeeds and result is :blocked { last Updater.plan(heading: :homeward) returned none }

  bench = Bench.open_to_edit(bench_path)
  journey = bench.journey() else {
    catalogs.warn_if_absent(catalog_path)
    io.print_error("halfway: no update is unfinished. To undo one, update to the earlier releases")
    return :refused
  }

  var run = Updater.new(bench, Catalog.open_if_possible(catalog_path, journey.home), journey)
  route = run.plan(:homeward) else return :blocked
  match run.follow(:homeward, route, test_timeout) {
    :passed => :done
    :failed_at_end | :stopped => :needs_attention
    :turned_back => if carry_on(edit run, test_timeout) is :went_home {
      :done
    } else {
      :needs_attention
    }
  }
}

pub fn status(bench_path: Path) -> Outcome {
  claim never uses files except [files.read, io.Folder.lock]
  claim never uses programs

  // It's only content if no update is unfinished, and nothing is remembered against any link.
  claim if succeeds and result is :done {
    last Bench.journey(_) returned none
      and last Bench.link_owed_for_repair returned none
      and last Bench.links(_) returned links
      and every release in links { Bench.verdict(id: release) returned :passed }
  }

  bench = Bench.open_to_read(bench_path)
  links = bench.links()
  Console.print("linked {describe(links)}")

  var choices = compatibility.Choices(), problems = List<Text>()
  var without_test = Set<ReleaseId>()
  for id in links {
    release = bench.load(id) catch Defect(defect) {
      problems.push("{id} is incomplete: {defect}")
      continue
    }

    if bench.defect_of(id, release) is some(defect) {
      problems.push("{id} is incomplete: {defect}")
    }

    choices[id] = release.manifest.messages()
    if release.manifest.self_test is none { without_test.add(id) }
  }

  for conflict in conflicts(choices, links) { problems.push("{conflict}") }
  unfinished = bench.journey()
  if bench.owed_restart(unfinished) is some(owed) {
    problems.push("{owed.release} is owed its restart")
  }

  for at, id in links {
    invariant if problems.is_empty() {
      every release in links[..at] { Bench.verdict(id: release) returned :passed }
    }

    // An unfinished update also knows of the tests that it hasn't begun.
    var verdict = bench.verdict(id)
    if verdict is :passed and not without_test.has(id) and unfinished is some(journey) {
      verdict = journey.verdict(id)
    }

    match verdict {
      :passed => {}
      :failed => problems.push("{id} failed its self-test")
      :owed => problems.push("{id} is owed its self-test")
    }
  }

  if unfinished is some(journey) {
    goal = journey.goal(journey.heading)
    problems.push("an update is unfinished, heading {journey.heading.name} to {describe(goal)}")
  }

  for problem in problems { Console.print("  {problem}") }
  if problems.is_empty() { :done } else { :needs_attention }
}

// Each release that has been listed, apart from these, was removed or had a reason to stay.
spec fn leaves_only(pending: [ReleaseId]) -> Bool {
  after Bench.staged_releases(_, _) returned staged {
    every release in staged {
      pending.has(release)
        or Bench.remove_release(id: release) returned _
        or Bench.is_linked_now(id: release) returned true
        or Journey.may_need(id: release) returned true
    }
  }
}

pub fn prune(bench_path: Path) -> Outcome {
  // It runs nothing, and changes the bench only by removing releases.
  claim never uses programs
  claim never uses files except [
    files.read,
    io.Folder.sync,
    Bench.open_to_edit,
    Bench.remove_release,
  ]

  // It never removes a linked release, or any from a bench that has no links.
  claim before Bench.remove_release(_, id) {
    last Bench.links(_) returned links and not links.has(id)
  }

  claim before Bench.remove_release(_, _) {
    any Bench.links(_) returned links { links.size > 0 }
  }

  // Nor does it remove any if a link goes through another, and so may need more than it names.
  claim before Bench.remove_release(_, _) {
    last Bench.links(_) returned links
      and every link in links { Bench.is_indirect(id: link) returned false }
  }

  // It takes nothing that an unfinished update could use without a catalog, or is heading for.
  claim before Bench.remove_release(_, id) {
    last Bench.journey(_) returned found
      and if found is some(journey) {
        not (journey.home + journey.target).has(id)
          and not journey.staged.has(id)
          and journey.owed_restart?.fallback != id
      }
  }

  // It's only done if every release that it found is gone, linked or kept for such an update.
  claim if succeeds and result is :done { leaves_only([]) }
  claim if succeeds and result is :done {
    last Bench.staged_components(_) returned found
      and every name in found { Bench.staged_releases(component: name) returned _ }
  }

  bench = Bench.open_to_edit(bench_path)
  if bench.direct_links().is_empty() { fail BenchError.has_no_links }
  unfinished = bench.journey()

  var count = 0, has_failed = false
  components = bench.staged_components()
  for listed, component in components {
    invariant has_failed or leaves_only([])
    invariant has_failed
      or every name in components[..listed] { Bench.staged_releases(component: name) returned _ }

    staged = bench.staged_releases(component) catch e {
      io.print_error("halfway: can't list the releases of {component}: {e}")
      has_failed = true
      continue
    }

    for at, id in staged {
      invariant has_failed or leaves_only(staged[at..])

      if bench.is_linked_now(id) { continue }
      if unfinished is some(journey) and journey.may_need(id) {
        io.print_error("halfway: keeping {id}, as the unfinished update may need it")
        continue
      }

      bench.remove_release(id) catch e {
        io.print_error("halfway: can't remove {id}: {e}")
        has_failed = true
        continue
      }

      Console.print("removed {id}")
      count += 1
    }
  }

  // This count is printed in plain digits, and with_noun would turn 1001 into 1,001.
  match count {
    0 if not has_failed => Console.print("nothing to prune")
    1 => Console.print("pruned 1 release")
    else => Console.print("pruned {count} releases")
  }

  if has_failed { :partly_done } else { :done }
}

pub fn show_hook(bench_path: Path) -> Outcome {
  claim never uses files except [files.read, io.Folder.lock]
  claim never uses programs

  bench = Bench.open_to_read(bench_path)
  bench.check_is_set_up()
  print_hook(bench.hook())
  :done
}

pub fn set_hook(bench_path: Path, hook: Hook) -> Outcome {
  claim never uses programs

  // An update that has been without a hook never gets one.
  claim before Bench.save_hook(_, _) {
    last Bench.has_hook returned true or last Bench.journey returned none
  }

  bench = Bench.open_to_edit(bench_path)
  bench.check_is_set_up()
  if not bench.has_hook() and bench.journey() is not none {
    io.print_error(
      "halfway: an update with no hook is unfinished, so nobody knows what's running. End it first"
    )
    return :refused
  }

  bench.save_hook(hook)
  print_hook(hook)
  :done
}

pub fn clear_hook(bench_path: Path) -> Outcome {
  claim never uses programs

  bench = Bench.open_to_edit(bench_path)
  bench.check_is_set_up()
  bench.clear_hook()
  print_hook(none)
  :done
}

fn print_hook(hook: Hook?) {
  match hook {
    some(command) => Console.print("restart hook: {command}")
    none => Console.print("no restart hook")
  }
}
