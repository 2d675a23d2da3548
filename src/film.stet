// The frames that the audience would see of a layout or a transition.
import json { Json }
import ./design { Design, Layout, Name, Transition }
import ./flatten { Flaw, Piece, Placement }
import ./geometry { Rect }
import ./outline { Leaf, has_source }
import ./safety { Frame }
import ./slide { Progress }

pub table Edition | width: Int | height: Int {
  wide            | 1920       | 1080
  vertical        | 1080       | 1920
}

pub Edition is Json

pub fn Edition.screen(self) -> Rect { geometry.of_size(@width, @height) }

// Something that the broadcasting client can ask to show.
pub type Cue = layout(Name) | transition(Name)

pub fn Cue.is_in(self, design: Design) -> Bool {
  match self {
    :layout(name) => design.layouts.has(name)
    :transition(name) => design.transitions.has(name)
  }
}

// The layouts and then the transitions, each in the design's order. Findings, affected editions and
// withheld ones are all listed in this order.
pub fn cues(design: Design) -> List<Cue> {
  claim every cue: Cue { result.has(cue) == cue.is_in(design) }

  layouts = design.layouts.keys().map(name => Cue.layout(name))
  layouts + design.transitions.keys().map(name => Cue.transition(name))
}

// These are all the frames of the cue. Each asks for the right captions on the right screen, and
// has no opaque piece where the design has a translucent layer.
pub spec fn is_film_of(design: Design, cue: Cue, edition: Edition, all: [Frame]) -> Bool {
  match cue {
    :layout(name) => design.layouts.get(name) is some(layout)
      and all.size == 1
      and is_still(outline_of(design, layout, edition), edition, all[0])
    :transition(name) => design.transitions.get(name) is some(transition)
      and is_slide(design, transition, edition, all)
  }
}

spec fn is_slide(design: Design, transition: Transition, edition: Edition, all: [Frame]) -> Bool {
  first = design.layouts.get(transition.from) else return false
  last = design.layouts.get(transition.to) else return false
  (from, to) = (outline_of(design, first, edition), outline_of(design, last, edition))
  all.size == transition.steps + 1
    and is_still(from, edition, all[0])
    and is_still(to, edition, all[transition.steps])
    and every step in 1..transition.steps { is_between(from, to, edition, all[step]) }
}

// Every source in the layout has to be readable, even one that's cropped away altogether.
spec fn is_still(leaves: [Leaf], edition: Edition, frame: Frame) -> Bool {
  is_screen_of(edition, frame.screen)
    and (every name: Name { frame.must_read.has(name) == has_source(leaves, name) })
    and every piece in frame.pieces { leaves.has(piece.leaf()) }
}

// Captions that both layouts have must be readable all the way. Any others are on their way in or
// out. A layer that fades in or out is translucent all the way.
spec fn is_between(from: [Leaf], to: [Leaf], edition: Edition, frame: Frame) -> Bool {
  is_screen_of(edition, frame.screen)
    and (every name: Name {
      frame.must_read.has(name) == (has_source(from, name) and has_source(to, name))
    })
    and every piece in frame.pieces {
      if piece.opacity == 100 { outline.is_solid_throughout(from, to, piece.leaf()) }
    }
}

pub spec fn is_screen_of(edition: Edition, screen: Rect) -> Bool {
  screen == match edition {
    :wide => Rect { x: 0, y: 0, width: 1920, height: 1080 }
    :vertical => Rect { x: 0, y: 0, width: 1080, height: 1920 }
  }
}

spec fn outline_of(design: Design, layout: Layout, edition: Edition) -> [Leaf] {
  outline.of_view(design, if edition is :wide { layout.wide } else { layout.vertical })
}

pub fn frames(design: Design, cue: Cue, edition: Edition) -> List<Frame> {
  require cue.is_in(design)
  claim if succeeds { is_film_of(design, cue, edition, result) }

  match cue {
    :layout(name) => [still(design, design.layouts[name], edition)]
    :transition(name) => transition_frames(design, design.transitions[name], edition)
  }
}

fn still(design: Design, layout: Layout, edition: Edition) -> Frame {
  claim if succeeds {
    is_still(outline_of(design, layout, edition), edition, result)
  }

  pieces = place(design, layout, edition).map(placed => placed.piece())
  frame_of(edition.screen(), pieces, source_names(pieces))
}

fn transition_frames(design: Design, transition: Transition, edition: Edition) -> List<Frame> {
  claim if succeeds { is_slide(design, transition, edition, result) }

  (from, to) = (layout_named(design, transition.from), layout_named(design, transition.to))
  (first, last) = (still(design, from, edition), still(design, to, edition))
  spec leaving = outline_of(design, from, edition)
  spec entering = outline_of(design, to, edition)
  in_both = first.must_read.filter(name => last.must_read.has(name))
  screen = edition.screen()
  tracks = slide.tracks(
    place(design, from, edition),
    place(design, to, edition),
    transition.direction,
    screen,
  )

  var all: List<Frame> = [first]
  for step in 1..transition.steps {
    invariant all.size == step and is_still(leaving, edition, all[0])
    invariant every done in 1..step { is_between(leaving, entering, edition, all[done]) }

    progress = Progress { step, steps: transition.steps }
    all.push(frame_of(screen, tracks.map(track => track.at(progress)), in_both))
  }

  all.push(last)
  all
}

fn layout_named(design: Design, name: Name) -> Layout {
  design.layouts.get(name) else fail Flaw { kind: :unknown_layout, name }
}

fn place(design: Design, layout: Layout, edition: Edition) -> List<Placement> {
  view = match edition {
    :wide => layout.wide
    :vertical => layout.vertical
  }

  flatten.place(design, view, edition.screen())
}

pub fn source_names(pieces: [Piece]) -> List<Name> {
  claim every name: Name { result.has(name) == has_source(flatten.leaves(pieces), name) }

  var names = List<Name>()
  for piece in pieces {
    if piece.shows is :source(picture) { names.push_unique(picture.name) }
  }

  names
}

// Leaves out whatever is off the screen.
fn frame_of(screen: Rect, take pieces: List<Piece>, must_read: [Name]) -> Frame {
  claim result.screen == screen and result.must_read == must_read
  claim every piece in result.pieces { flatten.leaves(old pieces).has(piece.leaf()) }

  for edit piece in pieces { piece.clip = piece.painted().intersection(screen) }
  pieces.retain(piece => not piece.clip.is_empty())
  Frame { screen, pieces, must_read }
}
