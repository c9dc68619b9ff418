import json
import ./samples { id }

test "a journey is saved in the form that benches already have" {
  saved = `{"home":["a=1","b=1"],"target":["a=2","b=3"],"heading":"homeward","staged":["b=2"],`
    + `"tested":["a=2"],"failed":["b=3","a=2"],"failed_restarts":["b=3"],`
    + `"owed_restart":{"release":"b=2","fallback":"b=1"},"next_restart":{"release":"a=1"}}`
  journey = json.decode_saved<Journey>(saved)
  expect journey.failed == Map.of_pairs([(id("b=3"), Cause.restart), (id("a=2"), Cause.self_test)])
  expect json.encode(journey) == saved
}

test "any journey reads back" (journey: Journey) {
  expect json.decode_saved<Journey>(json.encode(journey)) == journey
}
