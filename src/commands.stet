// What each command does with a bench.
import io
import ./benches { Bench }
import ./blockages { Blockage }
import ./catalogs { Catalog }
import ./compatibility { conflicts }
import ./lineups { Lineup, ReleaseId, describe }
import ./releases { Defect }

pub table Outcome | exit_code: u8 {
  done            | 0
  refused         | 2
  blocked         | 3
  needs_attention | 5
}

pub fn seal(release_path: Path) -> Outcome {
  count = releases.seal(io.Folder.open_to_edit(release_path)) catch Defect(defect) {
    io.print_error("halfway: {defect}")
    return :refused
  }

  Console.print("sealed {count.with_noun("entry", "entries")}")
  :done
}

pub fn init(bench_path: Path, catalog_path: Path, wanted: [ReleaseId]) -> Outcome {
  lineup = wanted.sorted_by(id => id.component[..])
  var catalog = Catalog.open(catalog_path, lineup)
  for id in lineup {
    if catalog.choices.has(id) { _ = catalog.confirm(id) }
  }

  found = conflicts(catalog.choices, lineup)
  if not found.is_empty() {
    print_blockage(lineup, :unsafe_goal(found))
    return :blocked
  }

  bench = Bench.create(bench_path)
  for id in lineup {
    if bench.stage(catalog, id) { Console.print("staged {id}") }
  }

  bench.link_all(catalog, lineup)
  Console.print("linked {describe(lineup)}")
  :done
}

pub fn status(bench_path: Path) -> Outcome {
  bench = Bench.open_to_read(bench_path)
  links = bench.links()
  Console.print("linked {describe(links)}")

  var choices = compatibility.Choices(), problems = List<Text>()
  for id in links {
    release = bench.load(id) catch Defect(defect) {
      problems.push("{id} is incomplete: {defect}")
      continue
    }

    if bench.defect_of(id, release) is some(defect) {
      problems.push("{id} is incomplete: {defect}")
    }

    choices[id] = release.manifest.messages()
  }

  for conflict in conflicts(choices, links) { problems.push("{conflict}") }
  for problem in problems { Console.print("  {problem}") }
  if problems.is_empty() { :done } else { :needs_attention }
}

fn print_blockage(goal: Lineup, blockage: Blockage) {
  Console.print("no safe sequence leads to {describe(goal)}")
  for line in blockage.lines() { Console.print(line) }
}
