// The frames that the audience would see of a layout.
import json { Json }
import ./design { Design, Layout, Name }
import ./flatten { Piece }
import ./geometry { Rect }
import ./safety { Frame }

pub table Edition | width: Int | height: Int {
  wide            | 1920       | 1080
  vertical        | 1080       | 1920
}

pub Edition is Json

pub fn Edition.screen(self) -> Rect { geometry.of_size(@width, @height) }

// Every source in the layout has to be readable, even one that's cropped away altogether.
pub fn still(design: Design, layout: Layout, edition: Edition) -> Frame {
  pieces = pieces_of(design, layout, edition)
  frame_of(edition.screen(), pieces, source_names(pieces))
}

fn pieces_of(design: Design, layout: Layout, edition: Edition) -> List<Piece> {
  view = match edition {
    :wide => layout.wide
    :vertical => layout.vertical
  }

  flatten.pieces_of(design, view, edition.screen())
}

pub fn source_names(pieces: [Piece]) -> List<Name> {
  var names = List<Name>()
  for piece in pieces {
    if piece.shows is :source(picture) { names.push_unique(picture.name) }
  }

  names
}

// Leaves out whatever is off the screen.
fn frame_of(screen: Rect, take pieces: List<Piece>, must_read: [Name]) -> Frame {
  for edit piece in pieces { piece.clip = piece.clip.intersection(screen) }
  pieces.retain(piece => not piece.clip.is_empty())
  Frame { screen, pieces, must_read }
}
