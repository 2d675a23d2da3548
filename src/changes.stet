// How a draft differs from a release: in its parts, and in what the audience would see.
import json { Json }
import ./design { Design, Name }
import ./film { Cue, Edition }
import ./safety { Frame }

// Each list is sorted.
pub data Parts { added: List<Name>, changed: List<Name>, removed: List<Name> }

pub data Affected { of: Cue, edition: Edition, lost_captions: List<Name> }

pub data Changes is Json {
  sources: Parts,
  scenes: Parts,
  layouts: Parts,
  transitions: Parts,
  affected: List<Affected>,
}

// Both can draw this edition, and the client would be sent the same `frames` of it.
spec fn is_same(released: Design, draft: Design, cue: Cue, edition: Edition) -> Bool {
  film.frames(released, cue, edition) returns before
    and film.frames(draft, cue, edition) returns after
    and before.map(frame => frame.pieces) == after.map(frame => frame.pieces)
}

spec fn is_affected(released: Design, draft: Design, cue: Cue, edition: Edition) -> Bool {
  cue.is_in(released) and cue.is_in(draft) and not is_same(released, draft, cue, edition)
}

spec fn is_listed(list: [Affected], released: Design, draft: Design, cue: Cue) -> Bool {
  every edition: Edition {
    if is_affected(released, draft, cue, edition) {
      any item in list { item.of == cue and item.edition == edition }
    }
  }
}

pub fn between(released: Design, draft: Design) -> Changes {
  claim every item in result.affected { is_affected(released, draft, item.of, item.edition) }
  claim every cue: Cue { is_listed(result.affected, released, draft, cue) }

  Changes {
    sources: compare(released.sources, draft.sources),
    scenes: compare(released.scenes, draft.scenes),
    layouts: compare(released.layouts, draft.layouts),
    transitions: compare(released.transitions, draft.transitions),
    affected: affected(released, draft),
  }
}

fn compare<T: Equal + Copy + Owned>(released: Map<Name, T>, draft: Map<Name, T>) -> Parts {
  names = draft.keys().sorted()
  Parts {
    added: names.filter(name => not released.has(name)),
    changed: names.filter(name => released.has(name) and released.get(name) != draft.get(name)),
    removed: released.keys().sorted().filter(name => not draft.has(name)),
  }
}

// This compares the frames themselves, since a changed part may be cropped away, and so change
// nothing.
fn affected(released: Design, draft: Design) -> List<Affected> {
  claim every item in result { is_affected(released, draft, item.of, item.edition) }
  claim every cue: Cue { is_listed(result, released, draft, cue) }

  film.cues(draft).flat_map(cue => affected_in(released, draft, cue))
}

fn affected_in(released: Design, draft: Design, cue: Cue) -> List<Affected> {
  require cue.is_in(draft)
  claim every item in result { is_affected(released, draft, item.of, item.edition) }
  claim is_listed(result, released, draft, cue)

  if not cue.is_in(released) { return [] }
  Edition.all.filter_map(edition => difference(released, draft, cue, edition))
}

// Returns none if the client would be sent the same frames.
fn difference(released: Design, draft: Design, of: Cue, edition: Edition) -> Affected? {
  require of.is_in(released), of.is_in(draft)
  claim (result is none) == is_same(released, draft, of, edition)
  claim if result is some(item) { item.of == of and item.edition == edition }

  undrawable = Affected { of, edition, lost_captions: [] }
  before = film.frames(released, of, edition) catch _ { return undrawable }
  after = film.frames(draft, of, edition) catch _ { return undrawable }
  if before.map(frame => frame.pieces) == after.map(frame => frame.pieces) { return none }

  lost_captions = if of is :layout(_) { lost_between(released, before[0], after[0]) } else { [] }
  Affected { of, edition, lost_captions }
}

// A layout's `must_read` is every source that it has, even one that's out of view.
fn lost_between(released: Design, before: Frame, after: Frame) -> List<Name> {
  gone = before.must_read.filter(name => not after.must_read.has(name))
  gone.filter(name => not released.sources[name].readable.is_empty()).sorted()
}
