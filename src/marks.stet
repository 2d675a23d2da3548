// Whether an edit leaves everything private that was.
import ./design { Design, Source }
import ./geometry { Rect }

spec fn is_private(source: Source, x: Int, y: Int) -> Bool {
  any region in source.private { region.area.has(x, y) }
}

pub fn keeps_private(before: Design, after: Design) -> Bool {
  claim if result {
    every name, source in before.sources {
      every x: Int, y: Int {
        if is_private(source, x, y) {
          after.sources.get(name) is some(now) and is_private(now, x, y)
        }
      }
    }
  }

  before.sources.all((name, source) => {
    source.private.is_empty() or (after.sources.get(name) is some(now) and keeps_marks(source, now))
  })
}

// A new size would put the same marks on a different part of the picture.
fn keeps_marks(before: Source, after: Source) -> Bool {
  claim if result {
    every x: Int, y: Int {
      if is_private(before, x, y) { is_private(after, x, y) }
    }
  }

  marked: List<Rect> = after.private.map(region => region.area)
  before.width == after.width
    and before.height == after.height
    and before.private.all(region => geometry.uncovered(region.area, marked).is_empty())
}
