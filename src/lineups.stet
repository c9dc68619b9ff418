// The names of releases, and combinations of them.

// The name of a component or of one of its releases. Each is also the name of a folder.
pub type Name = Text where is_name(it), "isn't a valid name"

fn is_name(text: Str) -> Bool {
  not text.is_empty()
    and not text.starts_with(".")
    and text.bytes.all(byte => byte > ' ' and byte is not '/' | '=' | 0x7f)
}

// One release of one component, which is written as camera=2.0.
pub data ReleaseId { component: Name, name: Name }

pub ReleaseId is FromText {
  misfit = "must be COMPONENT=RELEASE"

  fn read(text: Str) -> ReleaseId? {
    (component, name) = text.cut('=')
    ReleaseId { component: try Name.of(component), name: try Name.of(try name) }
  }
}

pub ReleaseId is Shown {
  fn text(self) -> Text { "{@component}={@name}" }
}

// Where the release is, in a catalog or among a bench's releases.
pub fn ReleaseId.path(self) -> Text { "{@component}/{@name}" }

// A release for each component of a bench, in the order of the components' names.
pub type Lineup = List<ReleaseId>

pub fn have_same_components(a: [ReleaseId], b: [ReleaseId]) -> Bool {
  a.size == b.size and every at in 0..a.size { a[at].component == b[at].component }
}

// Puts each of `releases` in its component's place.
pub fn changed(lineup: [ReleaseId], releases: [ReleaseId]) -> Lineup {
  lineup.map(id => releases.first_where(other => other.component == id.component) else id)
}

// The releases that one flip unlinks and links.
pub fn flip_between(from: Lineup, to: Lineup) -> (ReleaseId, ReleaseId) {
  require from.size == to.size
  claim any at in 0..to.size { result == (from[at], to[at]) and from[at] != to[at] }

  for at, id in to {
    if id != from[at] { return (from[at], id) }
  }

  panic("a flip changes one link")
}

pub fn describe(lineup: [ReleaseId]) -> Text { lineup.map(id => "{id}").join(" ") }

expect ReleaseId.read("camera=2.0") == ReleaseId { component: "camera", name: "2.0" }

test "a name can't leave its folder or hide in it" {
  expect ReleaseId.read(each("a", "a=", "=1", "a=..", "a=.b", "a=b/c", "a=b=c", "a=b\n")) is none
}
