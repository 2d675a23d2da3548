// The checks on one frame. The spec functions say pixel by pixel what it is to be safe, and the
// code is proved against them.
import json { Json }
import ./design { Caption, Name, Region, Source, opaque }
import ./flatten { Picture, Piece }
import ./geometry { Rect, Scaling, any_has }

// What the audience sees at one moment, from the bottom piece to the top. `must_read` is the
// sources whose captions they have to be able to read.
pub data Frame { screen: Rect, pieces: List<Piece>, must_read: List<Name> = [] }

// The first is about a private region, and the rest are about a caption.
pub type FaultKind = exposed | not_shown | cut_off | translucent | too_small | obscured

// `layer` shows the region, or for `obscured` it's the one in the way. `at` surrounds the pixels of
// the screen that are exposed or obscured.
pub data Fault is Json {
  kind: FaultKind,
  source: Name,
  region: Name,
  layer: Text? = none,
  at: Rect? = none,
}

spec fn paints(piece: Piece, x: Int, y: Int) -> Bool { piece.to.has(x, y) and piece.clip.has(x, y) }

spec fn is_covered(pieces: [Piece], index: Int, x: Int, y: Int) -> Bool {
  any above in 0..pieces.size {
    above > index
      and pieces[above].shows is :cover(_)
      and pieces[above].opacity == 100
      and paints(pieces[above], x, y)
  }
}

// Wherever this piece draws a pixel of the region, an opaque cover is drawn over it.
spec fn hides_region(pieces: [Piece], index: Int, picture: Picture, region: Rect) -> Bool {
  0 <= index < pieces.size and every u: Int, v: Int, x: Int, y: Int {
    scaling = Scaling { crop: picture.crop, to: pieces[index].to }
    if region.has(u, v) and scaling.draws(u, v, x, y) and paints(pieces[index], x, y) {
      is_covered(pieces, index, x, y)
    }
  }
}

spec fn piece_hides_private(sources: Map<Name, Source>, pieces: [Piece], index: Int) -> Bool {
  0 <= index < pieces.size
    and if pieces[index].shows is :source(picture) {
      sources.get(picture.name) is some(source)
        and every region in source.private { hides_region(pieces, index, picture, region.area) }
    }
}

pub spec fn hides_private(sources: Map<Name, Source>, pieces: [Piece]) -> Bool {
  every index in 0..pieces.size { piece_hides_private(sources, pieces, index) }
}

// No piece shows this pixel of the source.
pub spec fn hides_pixel(pieces: [Piece], source: Name, u: Int, v: Int) -> Bool {
  every index in 0..pieces.size {
    if pieces[index].shows is :source(picture) and picture.name == source {
      hides_region(pieces, index, picture, Rect { x: u, y: v, width: 1, height: 1 })
    }
  }
}

// Private regions, by the name of their source.
pub type Marks = Map<Name, List<Region>>

pub spec fn has_pixel(regions: [Region], u: Int, v: Int) -> Bool {
  any region in regions { region.area.has(u, v) }
}

pub spec fn hides_marks(private: Marks, pieces: [Piece]) -> Bool {
  every name: Name, u: Int, v: Int {
    if private.get(name) is some(regions) and has_pixel(regions, u, v) {
      hides_pixel(pieces, name, u, v)
    }
  }
}

// The piece draws all of the caption on the screen, opaque and large enough, and nothing at all is
// drawn over it.
spec fn shows_caption(frame: Frame, index: Int, source: Name, caption: Caption) -> Bool {
  0 <= index < frame.pieces.size and frame.pieces[index].shows is :source(picture) and {
    piece = frame.pieces[index]
    picture.name == source
      and piece.opacity == 100
      and piece.to.width * 100 >= picture.crop.width * caption.min_scale
      and piece.to.height * 100 >= picture.crop.height * caption.min_scale
      and (every u: Int, v: Int {
        if caption.area.has(u, v) { picture.crop.has(u, v) }
      })
      and every u: Int, v: Int, x: Int, y: Int {
        if caption.area.has(u, v)
            and Scaling { crop: picture.crop, to: piece.to }.draws(u, v, x, y) {
          frame.screen.has(x, y) and paints(piece, x, y) and is_on_top(frame.pieces, index, x, y)
        }
      }
  }
}

spec fn is_on_top(pieces: [Piece], index: Int, x: Int, y: Int) -> Bool {
  every above in 0..pieces.size {
    if above > index { not paints(pieces[above], x, y) }
  }
}

pub spec fn is_readable(frame: Frame, source: Name, caption: Caption) -> Bool {
  any index in 0..frame.pieces.size { shows_caption(frame, index, source, caption) }
}

// `whole` has each pixel of `part`, and asks for a scale that's at least as high.
pub spec fn is_within(part: Caption, whole: Caption) -> Bool {
  part.min_scale <= whole.min_scale and every u: Int, v: Int {
    if part.area.has(u, v) { whole.area.has(u, v) }
  }
}

pub proof fn part_is_readable(frame: Frame, source: Name, part: Caption, whole: Caption) {
  claim if is_within(part, whole) and is_readable(frame, source, whole) {
    is_readable(frame, source, part)
  }

  prove whole.area.has(whole.area.x, whole.area.y)
}

pub spec fn shows_captions(sources: Map<Name, Source>, frame: Frame) -> Bool {
  every name in frame.must_read {
    sources.get(name) is some(source)
      and every caption in source.readable { is_readable(frame, name, caption) }
  }
}

pub fn faults(sources: Map<Name, Source>, frame: Frame) -> List<Fault> {
  claim if result.is_empty() {
    hides_private(sources, frame.pieces) and shows_captions(sources, frame)
  }

  privacy_faults(sources, frame) + caption_faults(sources, frame)
}

fn privacy_faults(sources: Map<Name, Source>, frame: Frame) -> List<Fault> {
  claim if result.is_empty() { hides_private(sources, frame.pieces) }

  var found = List<Fault>()
  for index, piece in frame.pieces {
    :source(picture) = piece.shows else continue
    source = sources.get(picture.name) else panic("only known sources are flattened")
    found.append(leaks(frame.pieces, index, picture, source.private))
  }

  found
}

fn is_cover(piece: Piece) -> Bool { piece.shows is :cover(_) and piece.opacity == opaque }

// The covers over a piece, apart from those that miss it.
fn covers_above(pieces: [Piece], index: Size) -> List<Rect> {
  require index < pieces.size
  claim every x: Int, y: Int {
    if paints(pieces[index], x, y) { any_has(result, x, y) == is_covered(pieces, index, x, y) }
  }

  area = pieces[index].painted()
  var covers = List<Rect>()
  for above in index + 1..pieces.size {
    piece = pieces[above]
    if is_cover(piece) and piece.painted().overlaps(area) { covers.push(piece.painted()) }
  }

  covers
}

// Where the piece draws this area of its source with none of the covers over it.
fn bare_parts(piece: Piece, picture: Picture, area: Rect, covers: [Rect]) -> List<Rect> {
  drawn = Scaling { crop: picture.crop, to: piece.to }.footprint(area)
  geometry.uncovered(drawn.intersection(piece.clip), covers)
}

fn leaks(pieces: [Piece], index: Size, picture: Picture, private: [Region]) -> List<Fault> {
  require index < pieces.size
  claim result.is_empty()
    == every region in private { hides_region(pieces, index, picture, region.area) }

  if private.is_empty() { return [] }

  piece = pieces[index]
  covers = covers_above(pieces, index)
  var found = List<Fault>()
  for done, region in private {
    invariant found.is_empty()
      == every earlier in private[..done] { hides_region(pieces, index, picture, earlier.area) }

    bare = bare_parts(piece, picture, region.area, covers)
    prove if bare.first() is some(part) { any_has(bare, part.x, part.y) }
    if geometry.bounds(bare) is some(at) {
      found.push(Fault {
        kind: :exposed,
        source: picture.name,
        region: region.name,
        layer: piece.layer,
        at,
      })
    }
  }

  found
}

// A fault for each of these marks that has a pixel which can be seen.
pub fn exposures(private: Marks, pieces: [Piece]) -> List<Fault> {
  claim result.is_empty() == hides_marks(private, pieces)

  if private.is_empty() { return [] }

  var found = List<Fault>()
  for index, piece in pieces {
    invariant found.is_empty()
      == every earlier in 0..index { piece_hides_marks(private, pieces, earlier) }

    if piece.shows is :source(picture) and private.get(picture.name) is some(regions) {
      found.append(leaks(pieces, index, picture, regions))
    }
  }

  found
}

spec fn piece_hides_marks(private: Marks, pieces: [Piece], index: Int) -> Bool {
  0 <= index < pieces.size
    and if pieces[index].shows is :source(picture) and private.get(picture.name) is some(regions) {
      every region in regions { hides_region(pieces, index, picture, region.area) }
    }
}

fn caption_faults(sources: Map<Name, Source>, frame: Frame) -> List<Fault> {
  claim if result.is_empty() { shows_captions(sources, frame) }

  var found = List<Fault>()
  for name in frame.must_read {
    source = sources.get(name) else panic("only known sources are flattened")
    if source.readable.is_empty() { continue }
    showings = showings_of(frame, name)
    for caption in source.readable {
      if caption_fault(frame, name, showings, caption) is some(fault) { found.push(fault) }
    }
  }

  found
}

// A piece that shows a source, and the pieces that overlap it. The source's captions share these.
data Showing { index: Size, picture: Picture, overlaps: List<Size> }

spec fn is_showing(frame: Frame, source: Name, showing: Showing) -> Bool {
  lists_overlaps(frame.pieces, showing.index, showing.overlaps)
    and frame.pieces[showing.index].shows == :source(showing.picture)
    and showing.picture.name == source
}

fn showings_of(frame: Frame, source: Name) -> List<Showing> {
  claim every showing in result { is_showing(frame, source, showing) }

  var showings = List<Showing>()
  for index, piece in frame.pieces {
    if piece.shows is :source(picture) and picture.name == source {
      showings.push(Showing { index, picture, overlaps: overlapping(frame.pieces, index) })
    }
  }

  showings
}

// The indexes of the pieces that are drawn over any part of this one.
fn overlapping(pieces: [Piece], index: Size) -> List<Size> {
  require index < pieces.size
  claim lists_overlaps(pieces, index, result)

  area = pieces[index].painted()
  var found = List<Size>()
  for above in index + 1..pieces.size {
    if pieces[above].painted().overlaps(area) { found.push(above) }
  }

  found
}

spec fn lists_overlaps(pieces: [Piece], index: Size, listed: [Size]) -> Bool {
  index < pieces.size
    and (every above in listed { index < above < pieces.size })
    and every above in index + 1..pieces.size {
      every x: Int, y: Int {
        if paints(pieces[index], x, y) and paints(pieces[above], x, y) { listed.has(above) }
      }
    }
}

// One readable copy is enough, so another layer may zoom in on some other part of the source. If
// there's none, this says what's wrong with the top one.
fn caption_fault(frame: Frame, source: Name, showings: [Showing], caption: Caption) -> Fault? {
  proved require every showing in showings { is_showing(frame, source, showing) }
  claim if result is none { is_readable(frame, source, caption) }

  var fault: Fault? = none
  for showing in showings { fault = some(try fault_of_showing(frame, showing, caption)) }
  fault else Fault { kind: :not_shown, source, region: caption.name }
}

fn fault_of_showing(frame: Frame, showing: Showing, caption: Caption) -> Fault? {
  proved require is_showing(frame, showing.picture.name, showing)
  claim if result is none {
    shows_caption(frame, showing.index, showing.picture.name, caption)
  }

  Showing { index, picture, overlaps } = showing
  piece = frame.pieces[index]
  drawn = Scaling { crop: picture.crop, to: piece.to }.footprint(caption.area)
  is_whole =
    picture.crop.encloses(caption.area) and piece.clip.intersection(frame.screen).encloses(drawn)
  is_shrunk = piece.to.width * 100 < picture.crop.width * caption.min_scale
    or piece.to.height * 100 < picture.crop.height * caption.min_scale

  if not is_whole { return fault_in(piece, picture, caption, :cut_off) }
  if piece.opacity != opaque { return fault_in(piece, picture, caption, :translucent) }
  if is_shrunk { return fault_in(piece, picture, caption, :too_small) }
  for above in overlaps {
    overlap = frame.pieces[above].painted().intersection(drawn)
    if not overlap.is_empty() {
      return Fault { ..fault_in(frame.pieces[above], picture, caption, :obscured), at: overlap }
    }
  }

  none
}

fn fault_in(piece: Piece, picture: Picture, caption: Caption, kind: FaultKind) -> Fault {
  Fault { kind, source: picture.name, region: caption.name, layer: piece.layer }
}

// The pixels where a piece is drawn and isn't covered. It may show through other layers there.
pub fn visible_parts(frame: Frame, index: Size) -> List<Rect> {
  require index < frame.pieces.size
  claim every x: Int, y: Int {
    any_has(result, x, y)
      == (paints(frame.pieces[index], x, y) and not is_covered(frame.pieces, index, x, y))
  }

  geometry.uncovered(frame.pieces[index].painted(), covers_above(frame.pieces, index))
}
