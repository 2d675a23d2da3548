// Checks a design: every frame of each layout and transition, in both editions. It always starts
// from the scenes as they are, and keeps nothing that could go stale when a shared one changes.
import json { Json }
import ./design { Design }
import ./film { Cue, Edition }
import ./flatten { Flaw }
import ./safety { Fault, Frame, Marks }

const max_listed_faults = 20

// Why one edition of a layout or a transition can't be shown. It has either a flaw, or the number
// of the first unsafe frame and the first of that frame's faults. A layout has only frame 0.
pub data Finding is Json {
  of: Cue,
  edition: Edition,
  flaw: Flaw? = none,
  frame: Int? = none,
  faults: List<Fault> = [],
}

spec fn is_safe_frame(design: Design, frame: Frame) -> Bool {
  safety.hides_private(design.sources, frame.pieces)
    and safety.shows_captions(design.sources, frame)
}

pub spec fn is_safe_film(design: Design, cue: Cue, edition: Edition, frames: [Frame]) -> Bool {
  film.is_film_of(design, cue, edition, frames)
    and every frame in frames { is_safe_frame(design, frame) }
}

spec fn is_safe_edition(design: Design, cue: Cue, edition: Edition) -> Bool {
  film.frames(design, cue, edition) returns frames and is_safe_film(design, cue, edition, frames)
}

spec fn is_safe_cue(design: Design, cue: Cue) -> Bool {
  every edition: Edition { is_safe_edition(design, cue, edition) }
}

pub spec fn is_safe(design: Design) -> Bool {
  (every name, _ in design.layouts { is_safe_cue(design, :layout(name)) })
    and every name, _ in design.transitions { is_safe_cue(design, :transition(name)) }
}

spec fn edition_hides(design: Design, cue: Cue, edition: Edition, private: Marks) -> Bool {
  film.frames(design, cue, edition) returns frames
    and every frame in frames { safety.hides_marks(private, frame.pieces) }
}

spec fn cue_hides(design: Design, cue: Cue, private: Marks) -> Bool {
  every edition: Edition { edition_hides(design, cue, edition, private) }
}

pub spec fn hides(design: Design, private: Marks) -> Bool {
  (every name, _ in design.layouts { cue_hides(design, :layout(name), private) })
    and every name, _ in design.transitions { cue_hides(design, :transition(name), private) }
}

// Only one of these can go live.
pub type Approved { pub readonly design: Design }
  claim is_safe(@design)

pub type Verdict = approved(Approved) | refused(List<Finding>)

// `late_marks` have to be hidden as well as the design's own. They're kept apart from those, since
// together they may be more than a source can hold.
pub fn judge(take design: Design, late_marks: Marks = Map()) -> Verdict {
  claim if result is :approved(approved) {
    identical(approved.design, old design) and hides(approved.design, late_marks)
  }

  found = findings(design, late_marks)
  if found.is_empty() { :approved(Approved { design }) } else { :refused(found) }
}

pub fn findings(design: Design, late_marks: Marks = Map()) -> List<Finding> {
  claim if result.is_empty() { is_safe(design) and hides(design, late_marks) }

  found = film.cues(design).flat_map(cue => findings_in(design, cue, late_marks))
  prove every cue: Cue {
    if found.is_empty() and cue.is_in(design) { passes(design, cue, late_marks) }
  }

  found
}

spec fn passes(design: Design, cue: Cue, late_marks: Marks) -> Bool {
  is_safe_cue(design, cue) and cue_hides(design, cue, late_marks)
}

pub fn findings_in(design: Design, cue: Cue, late_marks: Marks = Map()) -> List<Finding> {
  claim if result.is_empty() { passes(design, cue, late_marks) }

  var found = List<Finding>()
  for edition in Edition.all {
    if examine(design, cue, edition, late_marks) is :unsafe(finding) { found.push(finding) }
  }

  found
}

pub type Outcome = safe(List<Frame>) | unsafe(Finding)

pub fn examine(design: Design, cue: Cue, edition: Edition, late_marks: Marks = Map()) -> Outcome {
  claim if result is :safe(passed) {
    film.frames(design, cue, edition) == passed and is_safe_film(design, cue, edition, passed)
  }

  claim if result is :safe(passed) {
    every frame in passed { safety.hides_marks(late_marks, frame.pieces) }
  }

  frames = film.frames(design, cue, edition) catch flaw {
    return :unsafe(Finding { of: cue, edition, flaw })
  }

  for number, frame in frames {
    faults = safety.faults(design.sources, frame) + safety.exposures(late_marks, frame.pieces)
    if not faults.is_empty() {
      listed = faults.first_items(max_listed_faults)
      return :unsafe(Finding { of: cue, edition, frame: number, faults: listed })
    }
  }

  :safe(frames)
}
