// Which releases may be linked at the same time.
import ./lineups { ReleaseId }

pub type Versions = List<Int> where not it.is_empty(), "needs at least one version"

// The versions of each message that a release sends, and those that it can read.
pub data Messages { speaks: Map<Text, Versions>, accepts: Map<Text, Versions> }

// The releases that a plan may use.
pub type Choices = Map<ReleaseId, Messages>

pub spec fn is_safe(choices: Choices, lineup: [ReleaseId]) -> Bool {
  opaque
  every listener in lineup { is_served(choices, lineup, listener) }
}

// The release is among the choices, and receives each message that it accepts.
pub spec fn is_served(choices: Choices, lineup: [ReleaseId], listener: ReleaseId) -> Bool {
  choices.has(listener) and every message, accepted in choices[listener].accepts {
    receives(choices, lineup, listener, message, accepted)
  }
}

// Another release speaks the message, and all the others that do have a version that's accepted.
pub spec fn receives(
  choices: Choices,
  lineup: [ReleaseId],
  listener: ReleaseId,
  message: Text,
  accepted: [Int],
) -> Bool {
  opaque
  (any speaker in lineup {
    speaker != listener and choices.has(speaker) and choices[speaker].speaks.has(message)
  })
    and every speaker in lineup {
      if speaker != listener
          and choices.has(speaker)
          and choices[speaker].speaks.get(message) is some(spoken) {
        any version in spoken { accepted.has(version) }
      }
    }
}

// One message that a release has to receive, in one of these versions.
pub data Requirement { listener: ReleaseId, message: Text, accepted: Versions }

// A reason why a lineup isn't safe.
pub type Conflict =
  | unavailable(ReleaseId)
  | unspoken(Requirement)
  | mismatch(Requirement, speaker: ReleaseId, spoken: Versions)

// All that the conflict says is true of the lineup and its releases' manifests.
pub spec fn is_real(choices: Choices, lineup: [ReleaseId], conflict: Conflict) -> Bool {
  opaque
  match conflict {
    :unavailable(id) => lineup.has(id) and not choices.has(id)
    :unspoken(needed) => is_required(choices, lineup, needed) and every speaker in lineup {
      speaker == needed.listener
        or (choices.has(speaker) and not choices[speaker].speaks.has(needed.message))
    }
    :mismatch(needed, speaker, spoken) => is_required(choices, lineup, needed)
      and lineup.has(speaker)
      and speaker != needed.listener
      and choices.has(speaker)
      and choices[speaker].speaks.get(needed.message) == spoken
      and every version in spoken { not needed.accepted.has(version) }
  }
}

pub spec fn is_required(choices: Choices, lineup: [ReleaseId], needed: Requirement) -> Bool {
  lineup.has(needed.listener)
    and choices.has(needed.listener)
    and choices[needed.listener].accepts.get(needed.message) == needed.accepted
}

pub spec fn are_real(choices: Choices, lineup: [ReleaseId], found: [Conflict]) -> Bool {
  every conflict in found { is_real(choices, lineup, conflict) }
}

pub fn conflicts(choices: Choices, lineup: [ReleaseId]) -> List<Conflict> {
  claim result.is_empty() == is_safe(choices, lineup)
  claim are_real(choices, lineup, result)

  missing = lineup.filter(id => not choices.has(id))
  if not missing.is_empty() { return missing.map(id => Conflict.unavailable(id)) }

  var found = List<Conflict>()
  for at, listener in lineup {
    invariant found.is_empty() == every other in lineup[..at] { is_served(choices, lineup, other) }

    found.append(conflicts_of(listener, choices, lineup))
  }

  found
}

fn conflicts_of(listener: ReleaseId, choices: Choices, lineup: [ReleaseId]) -> List<Conflict> {
  proved require lineup.has(listener), every id in lineup { choices.has(id) }
  claim result.is_empty() == is_served(choices, lineup, listener)
  claim are_real(choices, lineup, result)

  var found = List<Conflict>()
  for message, accepted in choices[listener].accepts {
    found.append(Requirement { listener, message, accepted }.conflicts(choices, lineup))
  }

  found
}

fn Requirement.conflicts(self, choices: Choices, lineup: [ReleaseId]) -> List<Conflict> {
  proved require is_required(choices, lineup, self), every id in lineup { choices.has(id) }
  claim result.is_empty() == receives(choices, lineup, @listener, @message, @accepted)
  claim are_real(choices, lineup, result)

  var found = List<Conflict>(), is_spoken = false
  for at, speaker in lineup {
    invariant is_spoken
      == any other in lineup[..at] { other != @listener and choices[other].speaks.has(@message) }
    invariant found.is_empty() == every other in lineup[..at] {
      if other != @listener and choices[other].speaks.get(@message) is some(versions) {
        any version in versions { @accepted.has(version) }
      }
    }

    if speaker == @listener { continue }
    spoken = choices[speaker].speaks.get(@message) else continue
    is_spoken = true
    if not spoken.any(version => @accepted.has(version)) {
      found.push(:mismatch(self, speaker, spoken))
    }
  }

  if is_spoken { found } else { [:unspoken(self)] }
}

Requirement is Shown {
  fn text(self) -> Text {
    "{@listener} accepts {@message} {describe(@accepted, " or ")}"
  }
}

pub Conflict is Shown {
  fn text(self) -> Text {
    match self {
      :unavailable(id) => "{id} isn't available"
      :unspoken(requirement) => "{requirement}, but no other release speaks it"
      :mismatch(requirement, speaker, spoken) =>
        "{requirement}, but {speaker} speaks {describe(spoken, " and ")}"
    }
  }
}

fn describe(versions: [Int], separator: Str) -> Text {
  versions.map(version => "v{version}").join(separator)
}

// Leaves out every release that isn't among `kept`.
pub fn narrow(choices: Choices, kept: [ReleaseId]) -> Choices {
  claim every lineup: List<ReleaseId> {
    is_safe(result, lineup) == (is_safe(choices, lineup) and every id in lineup { kept.has(id) })
  } by {
    narrowing_keeps_safety(choices, result, lineup)
  }

  choices.filter((id, _) => kept.has(id))
}

proof fn narrowing_keeps_safety(all: Choices, fewer: Choices, lineup: [ReleaseId]) {
  require every id, messages in fewer { all.has(id) and identical(all[id], messages) }
  claim is_safe(fewer, lineup) == (is_safe(all, lineup) and every id in lineup { fewer.has(id) })
}
