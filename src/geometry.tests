// The rectangles are small, so that they often overlap and each pixel can be looked at.
pub type Place = Int where -2 <= it <= 9
pub type Extent = Int where 1 <= it <= 9
pub data Small { x: Place, y: Place, width: Extent, height: Extent }

pub fn Small.rect(self) -> Rect { Rect { x: @x, y: @y, width: @width, height: @height } }

pub fn rect(x: Int, y: Int, width: Int, height: Int) -> Rect { Rect { x, y, width, height } }

pub fn is_in(area: Rect, x: Int, y: Int) -> Bool {
  area.x <= x < area.x + area.width and area.y <= y < area.y + area.height
}

pub fn pixels(area: Rect) -> List<(Int, Int)> {
  var all = List<(Int, Int)>()
  for y in area.y..area.y + area.height {
    for x in area.x..area.x + area.width { all.push((x, y)) }
  }

  all
}

// Blows the picture up until each pixel of the screen is a whole number of dots, and returns the
// picture's pixel under each dot of the screen's (x, y).
pub fn samples(scaling: Scaling, x: Int, y: Int) -> List<(Int, Int)> {
  Scaling { crop, to } = scaling
  dots = rect((x - to.x) * crop.width, (y - to.y) * crop.height, crop.width, crop.height)
  pixels(dots).map(((across, down)) => (crop.x + across / to.width, crop.y + down / to.height))
}

test "each pixel that no cover hides is in exactly one part" (area: Small, covers: List<Small>) {
  parts = uncovered(area.rect(), covers.map(cover => cover.rect()))
  bare = pixels(area.rect()).filter(((x, y)) => not covers.any(cover => is_in(cover.rect(), x, y)))
  expect parts.flat_map(part => pixels(part)).sorted() == bare.sorted()
}

test "a footprint has just the pixels that are drawn from the region" (
  crop: Small,
  to: Small,
  region: Small,
) {
  scaling = Scaling { crop: crop.rect(), to: to.rect() }
  drawn = pixels(to.rect()).filter(((x, y)) => {
    samples(scaling, x, y).any(((u, v)) => is_in(region.rect(), u, v))
  })

  expect pixels(scaling.footprint(region.rect())) == drawn
}

test "two covers that touch hide a panel, and a gap of one pixel doesn't" {
  panel = rect(0, 0, 10, 10)
  expect uncovered(panel, [rect(0, 0, 5, 10), rect(5, 0, 5, 10)]).is_empty()
  expect uncovered(panel, [rect(0, 0, 5, 10), rect(6, 0, 4, 10)]) == [rect(5, 0, 1, 10)]
}

test "an edge that lands inside a pixel is rounded" {
  third = Scaling { crop: of_size(30, 30), to: rect(100, 100, 10, 10) }
  expect third.nearest(rect(-4, 5, 11, 3)) == rect(99, 102, 3, 1)
  expect third.outward(rect(-4, 5, 11, 3)) == rect(98, 101, 5, 2)
}
