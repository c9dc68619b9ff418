// What a bench remembers about an unfinished update. How far it got isn't here, since only the
// links can say that.
import json { Json }
import ./lineups { Lineup, ReleaseId }

pub type Heading = onward | homeward

pub data Journey {
  home: Lineup,
  target: Lineup,
  heading: Heading = :onward,
  staged: Set<ReleaseId> = Set(),  // These can be used again without a catalog.
}

pub Journey is Json { is_saved = true }

pub fn Journey.new(links: Lineup) -> Journey { Journey { home: links, target: links } }

pub fn Journey.goal(self) -> Lineup {
  match @heading {
    :onward => @target
    :homeward => @home
  }
}
