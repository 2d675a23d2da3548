// The frames that the audience would see of a layout or a transition.
import json { Json }
import ./design { Design, Layout, Name, Transition }
import ./flatten { Flaw, Piece }
import ./geometry { Rect }
import ./safety { Frame }
import ./slide { Progress }

pub table Edition | width: Int | height: Int {
  wide            | 1920       | 1080
  vertical        | 1080       | 1920
}

pub Edition is Json

pub fn Edition.screen(self) -> Rect { geometry.of_size(@width, @height) }

// Something that the broadcasting client can ask to show.
pub type Cue = layout(Name) | transition(Name)

pub fn Cue.is_in(self, design: Design) -> Bool {
  match self {
    :layout(name) => design.layouts.has(name)
    :transition(name) => design.transitions.has(name)
  }
}

pub fn frames(design: Design, cue: Cue, edition: Edition) -> List<Frame> {
  require cue.is_in(design)

  match cue {
    :layout(name) => [still(design, design.layouts[name], edition)]
    :transition(name) => transition_frames(design, design.transitions[name], edition)
  }
}

// Every source in the layout has to be readable, even one that's cropped away altogether.
fn still(design: Design, layout: Layout, edition: Edition) -> Frame {
  pieces = pieces_of(design, layout, edition)
  frame_of(edition.screen(), pieces, source_names(pieces))
}

// Captions that both layouts have must be readable all the way. Any others are on their way in or
// out.
fn transition_frames(design: Design, transition: Transition, edition: Edition) -> List<Frame> {
  claim if succeeds { result.size == transition.steps + 1 }

  (from, to) = (layout_named(design, transition.from), layout_named(design, transition.to))
  (first, last) = (still(design, from, edition), still(design, to, edition))
  in_both = first.must_read.filter(name => last.must_read.has(name))
  screen = edition.screen()
  tracks = slide.tracks(
    pieces_of(design, from, edition),
    pieces_of(design, to, edition),
    transition.direction,
    screen,
  )

  var all: List<Frame> = [first]
  for step in 1..transition.steps {
    progress = Progress { step, steps: transition.steps }
    all.push(frame_of(screen, tracks.map(track => track.at(progress)), in_both))
  }

  all.push(last)
  all
}

fn layout_named(design: Design, name: Name) -> Layout {
  design.layouts.get(name) else fail Flaw { kind: :unknown_layout, name }
}

fn pieces_of(design: Design, layout: Layout, edition: Edition) -> List<Piece> {
  view = match edition {
    :wide => layout.wide
    :vertical => layout.vertical
  }

  flatten.pieces_of(design, view, edition.screen())
}

pub fn source_names(pieces: [Piece]) -> List<Name> {
  var names = List<Name>()
  for piece in pieces {
    if piece.shows is :source(picture) { names.push_unique(picture.name) }
  }

  names
}

// Leaves out whatever is off the screen.
fn frame_of(screen: Rect, take pieces: List<Piece>, must_read: [Name]) -> Frame {
  for edit piece in pieces { piece.clip = piece.painted().intersection(screen) }
  pieces.retain(piece => not piece.clip.is_empty())
  Frame { screen, pieces, must_read }
}
