// The checks on one frame. The spec functions say pixel by pixel what it is to be safe, and the
// code is proved against them.
import json { Json }
import ./design { Name, Region, Source, opaque }
import ./flatten { Picture, Piece }
import ./geometry { Rect, Scaling, any_has }

// What the audience sees at one moment, from the bottom piece to the top.
pub data Frame { screen: Rect, pieces: List<Piece> }

pub type FaultKind = exposed

// `at` surrounds the pixels of the screen that are at fault.
pub data Fault is Json { kind: FaultKind, source: Name, region: Name, layer: Text, at: Rect }

spec fn paints(piece: Piece, x: Int, y: Int) -> Bool { piece.to.has(x, y) and piece.clip.has(x, y) }

spec fn is_covered(pieces: [Piece], index: Int, x: Int, y: Int) -> Bool {
  any above in 0..pieces.size {
    above > index
      and pieces[above].shows is :cover(_)
      and pieces[above].opacity == 100
      and paints(pieces[above], x, y)
  }
}

// Wherever this piece draws a pixel of the region, an opaque cover is drawn over it.
spec fn hides_region(pieces: [Piece], index: Int, picture: Picture, region: Rect) -> Bool {
  0 <= index < pieces.size and every u: Int, v: Int, x: Int, y: Int {
    scaling = Scaling { crop: picture.crop, to: pieces[index].to }
    if region.has(u, v) and scaling.draws(u, v, x, y) and paints(pieces[index], x, y) {
      is_covered(pieces, index, x, y)
    }
  }
}

spec fn piece_hides_private(sources: Map<Name, Source>, pieces: [Piece], index: Int) -> Bool {
  0 <= index < pieces.size
    and if pieces[index].shows is :source(picture) {
      sources.get(picture.name) is some(source)
        and every region in source.private { hides_region(pieces, index, picture, region.area) }
    }
}

pub spec fn hides_private(sources: Map<Name, Source>, frame: Frame) -> Bool {
  every index in 0..frame.pieces.size { piece_hides_private(sources, frame.pieces, index) }
}

pub fn faults(sources: Map<Name, Source>, frame: Frame) -> List<Fault> {
  claim if result.is_empty() { hides_private(sources, frame) }

  var found = List<Fault>()
  for index in 0..frame.pieces.size {
    invariant if found.is_empty() {
      every below in 0..index { piece_hides_private(sources, frame.pieces, below) }
    }

    found.append(leaks(sources, frame.pieces, index))
  }

  found
}

fn painted(piece: Piece) -> Rect { piece.to.intersection(piece.clip) }

fn is_cover(piece: Piece) -> Bool { piece.shows is :cover(_) and piece.opacity == opaque }

fn covers_above(pieces: [Piece], index: Size) -> List<Rect> {
  require index < pieces.size
  claim every x: Int, y: Int { any_has(result, x, y) == is_covered(pieces, index, x, y) }

  var covers = List<Rect>()
  for above in index + 1..pieces.size {
    invariant every x: Int, y: Int {
      any_has(covers, x, y) == is_covered(pieces[..above], index, x, y)
    }

    if is_cover(pieces[above]) { covers.push(painted(pieces[above])) }
  }

  covers
}

fn leaks(sources: Map<Name, Source>, pieces: [Piece], index: Size) -> List<Fault> {
  require index < pieces.size
  claim if result.is_empty() { piece_hides_private(sources, pieces, index) }

  piece = pieces[index]
  :source(picture) = piece.shows else return []
  source = sources.get(picture.name) else panic("only known sources are flattened")
  if source.private.is_empty() { return [] }

  covers = covers_above(pieces, index)
  var found = List<Fault>()
  for done, region in source.private {
    invariant if found.is_empty() {
      every earlier in source.private[..done] { hides_region(pieces, index, picture, earlier.area) }
    }

    drawn = Scaling { crop: picture.crop, to: piece.to }.footprint(region.area)
    if geometry.bounds(geometry.uncovered(drawn.intersection(piece.clip), covers)) is some(at) {
      found.push(Fault {
        kind: :exposed,
        source: picture.name,
        region: region.name,
        layer: piece.layer,
        at,
      })
    }
  }

  found
}

// The pixels where a piece is drawn and isn't covered. It may show through other layers there.
pub fn visible_parts(frame: Frame, index: Size) -> List<Rect> {
  require index < frame.pieces.size
  claim every x: Int, y: Int {
    any_has(result, x, y)
      == (paints(frame.pieces[index], x, y) and not is_covered(frame.pieces, index, x, y))
  }

  geometry.uncovered(painted(frame.pieces[index]), covers_above(frame.pieces, index))
}
