import ./grid { Small, is_in, pixels, rect, samples }

test "each pixel that no cover hides is in exactly one part" (area: Small, covers: List<Small>) {
  parts = uncovered(area.rect(), covers.map(cover => cover.rect()))
  bare = pixels(area.rect()).filter(((x, y)) => not covers.any(cover => is_in(cover.rect(), x, y)))
  expect parts.flat_map(part => pixels(part)).sorted() == bare.sorted()
}

test "a footprint has just the pixels that are drawn from the region" (
  crop: Small,
  to: Small,
  region: Small,
) {
  scaling = Scaling { crop: crop.rect(), to: to.rect() }
  drawn = pixels(to.rect()).filter(((x, y)) => {
    samples(scaling, x, y).any(((u, v)) => is_in(region.rect(), u, v))
  })

  expect pixels(scaling.footprint(region.rect())) == drawn
}

test "two covers that touch hide a panel, and a gap of one pixel doesn't" {
  panel = rect(0, 0, 10, 10)
  expect uncovered(panel, [rect(0, 0, 5, 10), rect(5, 0, 5, 10)]).is_empty()
  expect uncovered(panel, [rect(0, 0, 5, 10), rect(6, 0, 4, 10)]) == [rect(5, 0, 1, 10)]
}

test "an edge that lands inside a pixel is rounded" {
  third = Scaling { crop: of_size(30, 30), to: rect(100, 100, 10, 10) }
  expect third.nearest(rect(-4, 5, 11, 3)) == rect(99, 102, 3, 1)
  expect third.outward(rect(-4, 5, 11, 3)) == rect(98, 101, 5, 2)
}
