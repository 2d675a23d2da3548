// Rectangles of whole pixels.
import json { Json }

// x runs right and y runs down. It has no pixels unless both its width and its height are positive.
pub data Rect is Json { x: Int, y: Int, width: Int, height: Int }

pub fn between(left: Int, top: Int, right: Int, bottom: Int) -> Rect {
  Rect { x: left, y: top, width: right - left, height: bottom - top }
}

pub fn of_size(width: Int, height: Int) -> Rect { Rect { x: 0, y: 0, width, height } }

// The right and bottom edges are just past the last pixel.
pub fn Rect.right(self) -> Int { @x + @width }
pub fn Rect.bottom(self) -> Int { @y + @height }

pub fn Rect.is_empty(self) -> Bool { @width <= 0 or @height <= 0 }

pub fn Rect.moved(self, dx: Int, dy: Int) -> Rect { Rect { ..self, x: @x + dx, y: @y + dy } }

pub spec fn Rect.has(self, x: Int, y: Int) -> Bool {
  @x <= x < @x + @width and @y <= y < @y + @height
}

pub fn Rect.intersection(self, other: Rect) -> Rect {
  claim every x: Int, y: Int { result.has(x, y) == (@has(x, y) and other.has(x, y)) }

  between(
    max(@x, other.x),
    max(@y, other.y),
    min(@right(), other.right()),
    min(@bottom(), other.bottom()),
  )
}

pub fn Rect.overlaps(self, other: Rect) -> Bool { not @intersection(other).is_empty() }

pub fn Rect.encloses(self, other: Rect) -> Bool {
  @x <= other.x and @y <= other.y and other.right() <= @right() and other.bottom() <= @bottom()
}

// The smallest rectangle around all of these.
pub fn bounds(rects: [Rect]) -> Rect? {
  claim (result is none) == rects.is_empty()

  var all = try rects.first()
  for rect in rects {
    all = between(
      min(all.x, rect.x),
      min(all.y, rect.y),
      max(all.right(), rect.right()),
      max(all.bottom(), rect.bottom()),
    )
  }

  all
}

pub spec fn any_has(rects: [Rect], x: Int, y: Int) -> Bool {
  any rect in rects { rect.has(x, y) }
}

// Adds what's left of `area` when `cover` is cut out of it.
fn add_remainder(edit parts: List<Rect>, area: Rect, cover: Rect) {
  claim every x: Int, y: Int {
    any_has(parts, x, y) == (any_has(old parts, x, y) or (area.has(x, y) and not cover.has(x, y)))
  }

  hole = area.intersection(cover)
  if hole.is_empty() { return add_unless_empty(edit parts, area) }
  add_unless_empty(edit parts, between(area.x, area.y, area.right(), hole.y))
  add_unless_empty(edit parts, between(area.x, hole.y, hole.x, hole.bottom()))
  add_unless_empty(edit parts, between(hole.right(), hole.y, area.right(), hole.bottom()))
  add_unless_empty(edit parts, between(area.x, hole.bottom(), area.right(), area.bottom()))
}

fn add_unless_empty(edit parts: List<Rect>, part: Rect) {
  claim every x: Int, y: Int {
    any_has(parts, x, y) == (any_has(old parts, x, y) or part.has(x, y))
  }

  if not part.is_empty() { parts.push(part) }
}

// Returns the pixels of `area` that are under none of `covers`, as rectangles that don't overlap.
pub fn uncovered(area: Rect, covers: [Rect]) -> List<Rect> {
  claim every x: Int, y: Int {
    any_has(result, x, y) == (area.has(x, y) and not any_has(covers, x, y))
  }

  claim every part in result { part.width > 0 and part.height > 0 }

  // This is the usual case, and saves cutting the area up around the other covers.
  if area.is_empty() or covers.any(cover => cover.encloses(area)) { return [] }

  var parts: List<Rect> = [area]
  for done, cover in covers {
    // The parts are what the covers so far have left of the area.
    invariant every x: Int, y: Int {
      any_has(parts, x, y) == (area.has(x, y) and not any_has(covers[..done], x, y))
    }

    if cover.overlaps(area) { parts = cut_out(parts, cover) }
  }

  parts
}

pub fn is_under(area: Rect, covers: [Rect]) -> Bool {
  claim result == every x: Int, y: Int {
    if area.has(x, y) { any_has(covers, x, y) }
  }

  bare = uncovered(area, covers)
  prove if bare.first() is some(part) { any_has(bare, part.x, part.y) }
  bare.is_empty()
}

fn cut_out(parts: [Rect], cover: Rect) -> List<Rect> {
  claim every x: Int, y: Int {
    any_has(result, x, y) == (any_has(parts, x, y) and not cover.has(x, y))
  }

  var rest = List<Rect>()
  for part in parts { add_remainder(edit rest, part, cover) }

  rest
}

// Stretches the `crop` of a picture over the rectangle `to` on the screen.
pub data Scaling { crop: Rect, to: Rect }

// Whether the screen's pixel (x, y) takes any of its color from the picture's (u, v). It does if
// the two overlap at all once the picture is stretched.
pub spec fn Scaling.draws(self, u: Int, v: Int, x: Int, y: Int) -> Bool {
  @crop.has(u, v)
    and @to.has(x, y)
    and spans_overlap(u - @crop.x, @crop.width, x - @to.x, @to.width)
    and spans_overlap(v - @crop.y, @crop.height, y - @to.y, @to.height)
}

pub spec fn Scaling.draws_from(self, region: Rect, x: Int, y: Int) -> Bool {
  any u: Int, v: Int { region.has(u, v) and @draws(u, v, x, y) }
}

// Whether part `i` of a line that's cut in `n` overlaps part `j` of the same line cut in `m`.
spec fn spans_overlap(i: Int, n: Int, j: Int, m: Int) -> Bool {
  i * m < (j + 1) * n and j * n < (i + 1) * m
}

// Where a rectangle of the picture lands, with each edge moved to the nearest pixel. Rectangles
// that touch in the picture still do.
pub fn Scaling.nearest(self, rect: Rect) -> Rect {
  between(
    @to.x + rounded((rect.x - @crop.x) * @to.width, @crop.width),
    @to.y + rounded((rect.y - @crop.y) * @to.height, @crop.height),
    @to.x + rounded((rect.right() - @crop.x) * @to.width, @crop.width),
    @to.y + rounded((rect.bottom() - @crop.y) * @to.height, @crop.height),
  )
}

fn rounded(dividend: Int, divisor: Int) -> Int { (2 * dividend + divisor).floor_div(2 * divisor) }

// Where a rectangle of the picture lands, including each pixel that it only partly fills.
pub fn Scaling.outward(self, rect: Rect) -> Rect {
  between(
    @to.x + ((rect.x - @crop.x) * @to.width).floor_div(@crop.width),
    @to.y + ((rect.y - @crop.y) * @to.height).floor_div(@crop.height),
    @to.x + ((rect.right() - @crop.x) * @to.width).ceil_div(@crop.width),
    @to.y + ((rect.bottom() - @crop.y) * @to.height).ceil_div(@crop.height),
  )
}

// The pixels of the screen that are drawn from this region of the picture.
pub fn Scaling.footprint(self, region: Rect) -> Rect {
  claim every u: Int, v: Int, x: Int, y: Int {
    if region.has(u, v) and @draws(u, v, x, y) { result.has(x, y) }
  }

  claim every x: Int, y: Int {
    if result.has(x, y) { @draws_from(region, x, y) }
  }

  shown = region.intersection(@crop)
  if shown.is_empty() or @to.is_empty() { return of_size(0, 0) }
  landed = @outward(shown)
  prove every u: Int, v: Int, x: Int, y: Int {
    if shown.has(u, v) and @draws(u, v, x, y) { landed.has(x, y) }
  } by {
    lands_between(
      shown.x - @crop.x,
      shown.right() - @crop.x,
      u - @crop.x,
      @crop.width,
      x - @to.x,
      @to.width,
    )
    lands_between(
      shown.y - @crop.y,
      shown.bottom() - @crop.y,
      v - @crop.y,
      @crop.height,
      y - @to.y,
      @to.height,
    )
  }

  prove every x: Int, y: Int {
    if landed.has(x, y) { @draws_from(region, x, y) }
  } by {
    spec u = @crop.x
      + origin(shown.x - @crop.x, shown.right() - @crop.x, @crop.width, x - @to.x, @to.width)
    spec v = @crop.y
      + origin(shown.y - @crop.y, shown.bottom() - @crop.y, @crop.height, y - @to.y, @to.height)
    prove region.has(u, v) and @draws(u, v, x, y)
  }

  landed
}

// What overlaps one of the parts from `first` to `end` lies between their edges, rounded outward.
proof fn lands_between(first: Int, end: Int, i: Int, n: Int, j: Int, m: Int) {
  require n > 0, m > 0, first <= i < end, spans_overlap(i, n, j, m)
  claim (first * m).floor_div(n) <= j < (end * m).ceil_div(n)
}

// The other way round: this is one of those parts that `j` overlaps, if it lies between those
// edges.
spec fn origin(first: Int, end: Int, n: Int, j: Int, m: Int) -> Int {
  require m > 0, 0 <= first < end <= n
  claim if (first * m).floor_div(n) <= j < (end * m).ceil_div(n) {
    first <= result < end and 0 <= j < m and spans_overlap(result, n, j, m)
  }

  max(first, (j * n).floor_div(m))
}
