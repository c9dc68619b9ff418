// Short ways for tests to write releases.
import ./compatibility { Choices, Messages, Versions }
import ./lineups { Lineup, ReleaseId }

pub fn id(text: Str) -> ReleaseId { ReleaseId.parse(text) else panic("not a release: {text}") }

pub fn lineup(text: Str) -> Lineup { text.words().map(word => id(word)) }

// In "camera=2 >objects:1,2 <trigger:1", the release speaks what follows > and accepts what
// follows <.
pub fn choices_of(lines: [Str]) -> Choices {
  var choices = Choices()
  for line in lines {
    words = line.words().list()
    var messages = Messages { speaks: Map(), accepts: Map() }
    for word in words[1..] {
      (message, some(numbers)) = word[1..].cut(':') else panic("no versions in {word}")
      versions: Versions = numbers.split(',').map(n => n.to_int() else panic("not a number"))
      edit side = if word[0] == '>' { messages.speaks } else { messages.accepts }
      side[message] = versions
    }

    choices[id(words[0])] = messages
  }

  choices
}
