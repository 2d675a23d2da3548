// What the sender of an edit allows it to do, and what they're told if it needs more than that.
// Each permission is a query of its own, since a route ignores one that its edit can't need.
import server/http { Response }
import ./design { Name }
import ./refusals { Refusal }

// A Bool would take other spellings too, such as "1".
pub type Flag = Text where it == "true" or it == "false", "must be true or false"

pub type Revision = Int where it >= 0, "must be a whole number"

// The edit may take marks off. `revision` is the one whose marks its sender has looked at.
pub data Unmarking { unmark: Flag = "false", revision: Revision? = none }
pub Unmarking is http.Query { null_is_none = false }

// The edit may give a held name to another source.
pub data Reusing is http.Query { reuse: Flag = "false" }

// The edit takes a mark off, or a name that the source `now` holds, and its sender could have asked
// for that but didn't. This isn't an error.Error, whose message would put a draft's name in the
// log.
pub type Unasked = would_unmark | was_renamed(now: Name)

// `source` is the one that the edit names.
pub fn Unasked.reply(self, source: Name) -> Response {
  refusal = match self {
    :would_unmark => Refusal {
      error: "would_unmark",
      message: "This takes a mark off the source {source}. If you mean to, add "
        + "?unmark=true&revision=N, where N is the revision that you looked at.",
    }
    :was_renamed(now) => Refusal {
      error: "was_renamed",
      message: "That's the old name of the source {now}. To give it to another, add ?reuse=true.",
      now,
    }
  }

  refusal.reply(409)
}
