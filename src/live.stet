// What a studio has on the air: its release, apart from the editions that show a pixel which has
// been marked private since. Those are withheld.
import error
import json { Json }
import server/http { Request }
import ./audit
import ./design { Name }
import ./draft_marks
import ./film { Cue, Edition }
import ./flatten { Piece }
import ./marks
import ./safety { Frame, Marks, has_pixel }
import ./state { Draft, Release }

// `late_marks` has the draft's private marks that the release lacks, at the released sizes. A key
// may learn only what they withhold, so they mustn't leave this module.
pub type Live { pub readonly release: Release, late_marks: Marks }

pub fn Live.new(take release: Release, draft: Draft) -> Live {
  claim identical(result.release, old release) and result.heeds(draft)

  late_marks = draft_marks.added_since(release, draft)
  Live { release, late_marks }
}

// It counts as private just the pixels that the release or this draft does.
pub spec fn Live.heeds(self, draft: Draft) -> Bool {
  every name: Name, u: Int, v: Int {
    @is_private(name, u, v) == draft_marks.is_private_in_either(@release, draft, name, u, v)
  }
}

spec fn Live.is_private(self, name: Name, u: Int, v: Int) -> Bool {
  (@release.design.sources.get(name) is some(source) and marks.is_private(source, u, v))
    or (@late_marks.get(name) is some(regions) and has_pixel(regions, u, v))
}

pub spec fn Live.hides_private(self, pieces: [Piece]) -> Bool {
  every name: Name, u: Int, v: Int {
    if @is_private(name, u, v) { safety.hides_pixel(pieces, name, u, v) }
  }
}

pub spec fn Live.is_withheld(self, cue: Cue, edition: Edition) -> Bool {
  cue.is_in(@release.design)
    and film.frames(@release.design, cue, edition) returns frames
    and any frame in frames { not safety.hides_marks(@late_marks, frame.pieces) }
}

pub fn Live.is_up_to_date(self, draft: Draft) -> Bool {
  claim if result { @heeds(draft) }

  @late_marks == draft_marks.added_since(@release, draft)
}

fn Live.exposes_late_mark(self, frames: [Frame]) -> Bool {
  not @late_marks.is_empty()
    and frames.any(frame => not safety.exposures(@late_marks, frame.pieces).is_empty())
}

// A release stores its design and not its frames. A later version of this program might work them
// out differently, so they're checked again on the way out.
pub fn Live.frames(self, cue: Cue, edition: Edition) -> List<Frame> {
  claim if succeeds {
    cue.is_in(@release.design)
      and film.frames(@release.design, cue, edition) == result
      and audit.is_safe_film(@release.design, cue, edition, result)
  }

  claim if succeeds {
    every frame in result { @hides_private(frame.pieces) }
  }

  // Nothing else is refused.
  claim succeeds
    == (cue.is_in(@release.design)
      and audit.examine(@release.design, cue, edition) is :safe(_)
      and not @is_withheld(cue, edition))

  if not cue.is_in(@release.design) { fail error.not_found() }
  :safe(frames) = audit.examine(@release.design, cue, edition) else fail unsafe()
  if @exposes_late_mark(frames) { fail unsafe() }
  frames
}

fn unsafe() -> error.Error {
  error.conflict("This no longer passes the check. Release it again.", code: "unsafe")
}

pub data Withheld is Json { of: Cue, edition: Edition }

spec fn Live.is_listed(self, list: [Withheld], of: Cue) -> Bool {
  every edition: Edition {
    if @is_withheld(of, edition) { list.has(Withheld { of, edition }) }
  }
}

// This can take as long as a check. With no late mark, it doesn't wait behind other people's.
pub fn Live.withheld(self, request: Request) -> List<Withheld> {
  claim if succeeds { result == @find_withheld() }

  if @late_marks.is_empty() { [] } else { request.compute(() => @find_withheld()) }
}

fn Live.find_withheld(self) -> List<Withheld> {
  claim every item in result { @is_withheld(item.of, item.edition) }
  claim every cue: Cue { @is_listed(result, cue) }

  cues = film.cues(@release.design)
  found = cues.flat_map(cue => @withheld_of(cue))
  prove every cue in cues { @is_listed(found, cue) }
  found
}

fn Live.withheld_of(self, of: Cue) -> List<Withheld> {
  require of.is_in(@release.design)
  claim every item in result { item.of == of and @is_withheld(of, item.edition) }
  claim @is_listed(result, of)

  Edition.all.filter(edition => @withholds(of, edition)).map(edition => Withheld { of, edition })
}

fn Live.withholds(self, cue: Cue, edition: Edition) -> Bool {
  require cue.is_in(@release.design)
  claim result == @is_withheld(cue, edition)

  // What can't be drawn has no frames to expose anything, and `frames` refuses it anyway.
  frames = film.frames(@release.design, cue, edition) catch _ { return false }
  @exposes_late_mark(frames)
}
