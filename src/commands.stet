// What each command does with a bench.
import io
import ./benches { Bench, BenchError }
import ./blockages { Blockage }
import ./catalogs { Catalog }
import ./compatibility { conflicts }
import ./lineups { Lineup, ReleaseId, describe }
import ./releases { Defect }
import ./updater

pub table Outcome | exit_code: u8 {
  done            | 0
  refused         | 2
  blocked         | 3
  needs_attention | 5
}

pub fn seal(release_path: Path) -> Outcome {
  count = releases.seal(io.Folder.open_to_edit(release_path)) catch Defect(defect) {
    io.print_error("halfway: {defect}")
    return :refused
  }

  Console.print("sealed {count.with_noun("entry", "entries")}")
  :done
}

pub fn init(bench_path: Path, catalog_path: Path, wanted: [ReleaseId]) -> Outcome {
  lineup = wanted.sorted_by(id => id.component[..])
  var catalog = Catalog.open(catalog_path, lineup)
  for id in lineup {
    if catalog.choices.has(id) and catalog.defect_of(id) is some(defect) {
      catalog.leave_out(id, "{defect}")
    }
  }

  found = conflicts(catalog.choices, lineup)
  if not found.is_empty() {
    print_blockage(lineup, :unsafe_goal(found))
    return :blocked
  }

  bench = Bench.create(bench_path)
  for id in lineup {
    if bench.stage(catalog, id) { Console.print("staged {id}") }
  }

  bench.link_all(catalog, lineup)
  Console.print("linked {describe(lineup)}")
  :done
}

pub fn plan(bench_path: Path, catalog_path: Path, wanted: [ReleaseId]) -> Outcome {
  bench = Bench.open_to_read(bench_path)
  links = bench.links()
  target = target_for(links, wanted)
  var catalog = Catalog.open(catalog_path, links)
  updater.add_staged(bench, edit catalog, links)
  match updater.plan(bench, edit catalog, links, target) {
    :found(route) => {
      print_route(route)
      :done
    }
    :blocked(blockage) => {
      print_blockage(target, blockage)
      :blocked
    }
  }
}

pub fn update(bench_path: Path, catalog_path: Path, wanted: [ReleaseId]) -> Outcome {
  bench = Bench.open_to_edit(bench_path)
  links = bench.links()
  target = target_for(links, wanted)
  var catalog = Catalog.open(catalog_path, links)
  updater.add_staged(bench, edit catalog, links)
  match updater.plan(bench, edit catalog, links, target) {
    :found(route) => {
      print_route(route)
      updater.follow(bench, catalog, route)
      Console.print("updated to {describe(target)}")
      :done
    }
    :blocked(blockage) => {
      print_blockage(target, blockage)
      :blocked
    }
  }
}

fn target_for(home: Lineup, wanted: [ReleaseId]) -> Lineup {
  target = lineups.changed(home, wanted)
  if wanted.first_where(id => not target.has(id)) is some(unknown) {
    fail BenchError.no_such_component(unknown.component)
  }

  target
}

pub fn status(bench_path: Path) -> Outcome {
  bench = Bench.open_to_read(bench_path)
  links = bench.links()
  Console.print("linked {describe(links)}")

  var choices = compatibility.Choices(), problems = List<Text>()
  for id in links {
    release = bench.load(id) catch Defect(defect) {
      problems.push("{id} is incomplete: {defect}")
      continue
    }

    if bench.defect_of(id, release) is some(defect) {
      problems.push("{id} is incomplete: {defect}")
    }

    choices[id] = release.manifest.messages()
  }

  for conflict in conflicts(choices, links) { problems.push("{conflict}") }
  for problem in problems { Console.print("  {problem}") }
  if problems.is_empty() { :done } else { :needs_attention }
}

fn print_route(route: [Lineup]) {
  (start, goal) = (route[0], route[route.size - 1])
  Console.print("{(route.size - 1).with_noun("flip", "flips")} to {describe(goal)}")
  for step in 1..route.size {
    (left, id) = lineups.flip_between(route[step - 1], route[step])
    note = if start.has(id) or goal.has(id) { "" } else { " (bridge)" }
    Console.print("  {step}. {id.component}: {left.name} -> {id.name}{note}")
  }
}

fn print_blockage(goal: Lineup, blockage: Blockage) {
  Console.print("no safe sequence leads to {describe(goal)}")
  for line in blockage.lines() { Console.print(line) }
}
