// What the routes say about a release.
import format
import json { Json }
import ./design { Name, Transition }
import ./live { Withheld }
import ./state { Release }

// The fields that every reply about a release begins with, whether it's live or past.
pub data Heading {
  release: Text,
  revision: Int,
  released_at: Moment,
  layouts: List<Name>,
  transitions: Map<Name, Transition>,
}

pub fn heading(release: Release) -> format.Flat<Heading> {
  format.Flat(Heading {
    release: release.id,
    revision: release.revision,
    released_at: release.released_at,
    layouts: release.design.layouts.keys(),
    transitions: release.design.transitions,
  })
}

pub data Summary is Json { heading: format.Flat<Heading>, withheld: List<Withheld> }

pub fn of_live(live: Release, withheld: [Withheld]) -> Summary {
  Summary { heading: heading(live), withheld }
}
