import ./samples { choices_of, lineup }

fn conflicts_among(lines: [Str]) -> List<Text> {
  choices = choices_of(lines)
  conflicts(choices, choices.keys()).map(conflict => "{conflict}")
}

test "one version in common is enough" {
  expect conflicts_among(["camera=1 >objects:1,2", "planning=1 <objects:2,3"]) == []
}

test "nobody has to listen" {
  expect conflicts_among([]) == []
  expect conflicts_among(["camera=1 >objects:1"]) == []
}

test "every speaker has to be understood" {
  expect conflicts_among(["camera=1 >objects:1", "radar=1 >objects:3,4", "planning=1 <objects:1,2"])
    == ["planning=1 accepts objects v1 or v2, but radar=1 speaks v3 and v4"]
}

test "a release doesn't listen to itself" {
  expect conflicts_among(["camera=1 >objects:1", "filter=1 <objects:1 >objects:2"]) == []
  expect conflicts_among(["camera=1 >clock:1 <clock:1"])
    == ["camera=1 accepts clock v1, but no other release speaks it"]
}

test "an unknown release is never safe" {
  expect conflicts(choices_of([]), lineup("camera=1")) is [:unavailable(_)]
}
