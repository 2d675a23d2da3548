// Whether an edit leaves everything private that was.
import ./design { Design, Source }
import ./geometry { Rect }

spec fn is_private(source: Source, x: Int, y: Int) -> Bool {
  any region in source.private { region.area.has(x, y) }
}

// A new size would put the same marks on a different part of the picture.
spec fn stays_private(before: Source, after: Source) -> Bool {
  before.width == after.width and before.height == after.height and every x: Int, y: Int {
    if is_private(before, x, y) { is_private(after, x, y) }
  }
}

pub fn keeps_private(before: Design, after: Design) -> Bool {
  claim result == every name, source in before.sources {
    source.private.is_empty()
      or (after.sources.get(name) is some(now) and stays_private(source, now))
  }

  before.sources.all((name, source) => {
    source.private.is_empty() or (after.sources.get(name) is some(now) and keeps_marks(source, now))
  })
}

fn keeps_marks(before: Source, after: Source) -> Bool {
  claim result == stays_private(before, after)

  marked: List<Rect> = after.private.map(region => region.area)
  before.width == after.width
    and before.height == after.height
    and before.private.all(region => geometry.is_under(region.area, marked))
}
