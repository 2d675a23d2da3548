// Whether an edit takes a mark off, or makes one weaker.
import ./design { Caption, Design, Name, Source }
import ./geometry { Rect }
import ./renames
import ./safety { Frame }
import ./state { Draft }

pub spec fn is_private(source: Source, x: Int, y: Int) -> Bool {
  any region in source.private { region.area.has(x, y) }
}

// Two areas that share it won't do, since each could be shown by a different layer.
spec fn stays_readable(caption: Caption, after: Source) -> Bool {
  any other in after.readable { safety.is_within(caption, other) }
}

// A new size would put the same marks on a different part of the picture.
spec fn stays_marked(before: Source, after: Source) -> Bool {
  before.width == after.width
    and before.height == after.height
    and (every x: Int, y: Int {
      if is_private(before, x, y) { is_private(after, x, y) }
    })
    and every caption in before.readable { stays_readable(caption, after) }
}

// Whether an edit takes no mark off, and makes none weaker. Forgetting a source's former name would
// take its marks off the releases that have that name.
pub fn edit_keeps_marks(before: Draft, after: Draft) -> Bool {
  (renames.keeps_former_names(before, after) and keeps_marks(before.design, after.design))
    or renames.is_rename(before, after)
}

// Each source keeps its marks under the same name.
pub fn keeps_marks(before: Design, after: Design) -> Bool {
  claim result == every name, source in before.sources {
    (source.private.is_empty() and source.readable.is_empty())
      or (after.sources.get(name) is some(now) and stays_marked(source, now))
  }

  before.sources.all((name, source) => {
    (source.private.is_empty() and source.readable.is_empty())
      or (after.sources.get(name) is some(now) and source_keeps_marks(source, now))
  })
}

// After an edit that a helper may make, a frame still passes only if the old captions can be read.
pub proof fn captions_stay_readable(before: Design, after: Design, name: Name, frame: Frame) {
  require keeps_marks(before, after)
  claim if before.sources.get(name) is some(source)
      and frame.must_read.has(name)
      and safety.shows_captions(after.sources, frame) {
    every caption in source.readable { safety.is_readable(frame, name, caption) }
  }

  prove every part: Caption, whole: Caption {
    if safety.is_within(part, whole) and safety.is_readable(frame, name, whole) {
      safety.is_readable(frame, name, part)
    }
  } by {
    safety.part_is_readable(frame, name, part, whole)
  }
}

fn source_keeps_marks(before: Source, after: Source) -> Bool {
  claim result == stays_marked(before, after)

  marked: List<Rect> = after.private.map(region => region.area)
  before.width == after.width
    and before.height == after.height
    and before.private.all(region => geometry.is_under(region.area, marked))
    and before.readable.all(caption => keeps_readable(caption, after))
}

fn keeps_readable(caption: Caption, after: Source) -> Bool {
  claim result == stays_readable(caption, after)

  area = caption.area
  prove area.has(area.x, area.y) and area.has(area.right() - 1, area.bottom() - 1)
  after.readable.any(other => other.min_scale >= caption.min_scale and other.area.encloses(area))
}
