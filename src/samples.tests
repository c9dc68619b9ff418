// Short ways for tests to write releases.
import random
import ./compatibility { Choices, Messages, Versions }
import ./lineups { Lineup, ReleaseId }

pub fn id(text: Str) -> ReleaseId { ReleaseId.read(text) else panic("not a release: {text}") }

pub fn lineup(text: Str) -> Lineup { text.words().map(word => id(word)) }

// In "camera=2 >objects:1,2 <trigger:1", the release speaks what follows > and accepts what
// follows <.
pub fn choices_of(lines: [Str]) -> Choices {
  var choices = Choices()
  for line in lines {
    words = line.words().list()
    var messages = Messages { speaks: Map(), accepts: Map() }
    for word in words[1..] {
      (message, some(numbers)) = word[1..].cut(':') else panic("no versions in {word}")
      versions: Versions = numbers.split(',').map(n => n.to_int() else panic("not a number"))
      edit side = if word[0] == '>' { messages.speaks } else { messages.accepts }
      side[message] = versions
    }

    choices[id(words[0])] = messages
  }

  choices
}

// A set of the versions 0, 1 and 2, with a bit for each.
pub type VersionBits = u8 where 1 <= it <= 7

pub data RingRelease { speaks: VersionBits, accepts: VersionBits }

// Three components with three releases each, in which each component listens to the next.
pub type Ring = [[RingRelease; 3]; 3]

// A ring in which a release speaks one version and accepts one or two, so that many flips are
// blocked. The first releases work together, and so do the last.
pub fn random_ring(seed: u64) -> Ring {
  var rng = random.new(seed), ring: Ring = [[RingRelease { speaks: 1, accepts: 1 }; 3]; 3]
  for edit releases in ring {
    for edit release in releases {
      release = RingRelease { speaks: u8(1 << rng.below(3)), accepts: u8(1 << rng.below(3)) }
    }
  }

  for component in 0..3 {
    for release in 0..3 {
      ring[component][release].accepts |= ring[(component + 1) % 3][release].speaks
    }
  }

  ring
}

pub fn ring_choices(ring: Ring) -> Choices {
  var choices = Choices()
  for component, releases in ring {
    for number, release in releases {
      choices[id("c{component}={number}")] = Messages {
        speaks: Map.of_pairs([("m{component}", versions_in(release.speaks))]),
        accepts: Map.of_pairs([("m{(component + 1) % 3}", versions_in(release.accepts))]),
      }
    }
  }

  choices
}

fn versions_in(bits: VersionBits) -> Versions { [0, 1, 2].filter(n => ((bits >> n) & 1) == 1) }
