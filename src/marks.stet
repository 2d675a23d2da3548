// How one design's marks compare with an earlier one's.
import ./design { Caption, Design, Name, Region, Source }
import ./geometry { Rect, Scaling }
import ./renames
import ./safety { Frame, Marks, has_pixel }
import ./state { Draft, Release }

pub spec fn is_private(source: Source, x: Int, y: Int) -> Bool {
  any region in source.private { region.area.has(x, y) }
}

// Two areas that share it won't do, since each could be shown by a different layer.
spec fn stays_readable(caption: Caption, after: Source) -> Bool {
  any other in after.readable { safety.is_within(caption, other) }
}

// A new size would put the same marks on a different part of the picture.
spec fn stays_marked(before: Source, after: Source) -> Bool {
  before.width == after.width
    and before.height == after.height
    and (every x: Int, y: Int {
      if is_private(before, x, y) { is_private(after, x, y) }
    })
    and every caption in before.readable { stays_readable(caption, after) }
}

// Whether an edit takes no mark off, and makes none weaker. Forgetting a source's former name would
// take its marks off the releases that have that name.
pub fn edit_keeps_marks(before: Draft, after: Draft) -> Bool {
  (renames.keeps_former_names(before, after) and keeps_marks(before.design, after.design))
    or renames.is_rename(before, after)
}

// Whether an edit gives no other source a name that a marked one holds. A client may still know the
// marked capture by that name.
pub fn edit_keeps_held_names(before: Draft, after: Draft) -> Bool {
  claim result == displaces_no_marked(before, after.design)

  renames.displaced_holders(before, after.design).all(holder => {
    source = before.design.sources[holder]
    source.private.is_empty() and source.readable.is_empty()
  })
}

pub spec fn displaces_no_marked(before: Draft, after: Design) -> Bool {
  opaque
  every holder: Name {
    not (renames.displaces(before, after, holder) and has_marked(before.design, holder))
  }
}

spec fn has_marked(design: Design, name: Name) -> Bool {
  design.sources.get(name) is some(source) and source.private.size + source.readable.size > 0
}

spec fn leads_to_marks(draft: Draft, name: Name) -> Bool {
  has_marked(draft.design, name) or any holder: Name {
    renames.holds(draft, holder, name) and has_marked(draft.design, holder)
  }
}

// So however many edits helpers make, no unmarked source gets a name that a marked one had.
pub proof fn names_stay_marked(before: Draft, after: Draft, name: Name) {
  require edit_keeps_marks(before, after), edit_keeps_held_names(before, after)
  claim if leads_to_marks(before, name) { leads_to_marks(after, name) }

  if renames.keeps_former_names(before, after) and keeps_marks(before.design, after.design) {
    names_stay_marked_in_save(before, after, name)
  } else if after.former_names.last() is some(latest) {
    names_stay_marked_in_rename(before, after, latest.name, latest.now, name)
  }
}

proof fn names_stay_marked_in_save(before: Draft, after: Draft, name: Name) {
  require renames.keeps_former_names(before, after), keeps_marks(before.design, after.design)
  require displaces_no_marked(before, after.design)
  claim if leads_to_marks(before, name) { leads_to_marks(after, name) }

  prove every source: Name {
    if has_marked(before.design, source) { has_marked(after.design, source) }
  } by {
    source_stays_marked(before.design, after.design, source)
  }
}

proof fn source_stays_marked(before: Design, after: Design, name: Name) {
  require keeps_marks(before, after), has_marked(before, name)
  claim has_marked(after, name)

  source = before.sources[name]
  if source.private.first() is some(region) {
    prove is_private(source, region.area.x, region.area.y)
  }
}

proof fn names_stay_marked_in_rename(
  before: Draft,
  after: Draft,
  from: Name,
  to: Name,
  name: Name,
) {
  require renames.is_renamed(before.design, after.design, from, to)
  require renames.keeps_holds(before, after, from, to), displaces_no_marked(before, after.design)
  claim if leads_to_marks(before, name) { leads_to_marks(after, name) }
}

// Each source keeps its marks under the same name.
fn keeps_marks(before: Design, after: Design) -> Bool {
  claim result == every name, source in before.sources {
    (source.private.is_empty() and source.readable.is_empty())
      or (after.sources.get(name) is some(now) and stays_marked(source, now))
  }

  before.sources.all((name, source) => {
    (source.private.is_empty() and source.readable.is_empty())
      or (after.sources.get(name) is some(now) and source_keeps_marks(source, now))
  })
}

// After an edit that a helper may make, a frame still passes only if the old captions can be read.
pub proof fn captions_stay_readable(before: Design, after: Design, name: Name, frame: Frame) {
  require keeps_marks(before, after)
  claim if before.sources.get(name) is some(source)
      and frame.must_read.has(name)
      and safety.shows_captions(after.sources, frame) {
    every caption in source.readable { safety.is_readable(frame, name, caption) }
  }

  prove every part: Caption, whole: Caption {
    if safety.is_within(part, whole) and safety.is_readable(frame, name, whole) {
      safety.is_readable(frame, name, part)
    }
  } by {
    safety.part_is_readable(frame, name, part, whole)
  }
}

fn source_keeps_marks(before: Source, after: Source) -> Bool {
  claim result == stays_marked(before, after)

  marked: List<Rect> = after.private.map(region => region.area)
  before.width == after.width
    and before.height == after.height
    and before.private.all(region => geometry.is_under(region.area, marked))
    and before.readable.all(caption => keeps_readable(caption, after))
}

fn keeps_readable(caption: Caption, after: Source) -> Bool {
  claim result == stays_readable(caption, after)

  area = caption.area
  prove area.has(area.x, area.y) and area.has(area.right() - 1, area.bottom() - 1)
  after.readable.any(other => other.min_scale >= caption.min_scale and other.area.encloses(area))
}

// The draft's source is stretched to the size that was released, and any part of a private pixel
// lands on this one.
spec fn is_private_now(released: Source, draft: Source, u: Int, v: Int) -> Bool {
  scaling = Scaling {
    crop: Rect { x: 0, y: 0, width: draft.width, height: draft.height },
    to: Rect { x: 0, y: 0, width: released.width, height: released.height },
  }

  any p: Int, q: Int { is_private(draft, p, q) and scaling.draws(p, q, u, v) }
}

// It's private now in some source of the draft that has had this name since that revision.
spec fn is_marked_since(
  released: Source,
  name: Name,
  since: Int,
  draft: Draft,
  u: Int,
  v: Int,
) -> Bool {
  any new_name: Name {
    renames.has_been_called(draft, new_name, name, since)
      and draft.design.sources.get(new_name) is some(now)
      and is_private_now(released, now, u, v)
  }
}

// This pixel of a released source was private when it was released, or is in the draft now.
pub spec fn is_private_in_either(
  released: Release,
  draft: Draft,
  name: Name,
  u: Int,
  v: Int,
) -> Bool {
  source = released.design.sources.get(name) else return false
  is_private(source, u, v) or is_marked_since(source, name, released.revision, draft, u, v)
}

// No edit that a helper may make, a rename included, lets a release show a pixel that it couldn't.
pub proof fn releases_stay_protected(released: Release, before: Draft, after: Draft) {
  require edit_keeps_marks(before, after), released.revision <= before.revision
  claim every name: Name, u: Int, v: Int {
    if is_private_in_either(released, before, name, u, v) {
      is_private_in_either(released, after, name, u, v)
    }
  }
}

// With the release's own marks, these cover each pixel that's private in either.
pub spec fn are_added_since(added: Marks, released: Release, draft: Draft) -> Bool {
  every name: Name { are_added_for(added, released, draft, name) }
}

spec fn are_added_for(added: Marks, released: Release, draft: Draft, name: Name) -> Bool {
  every u: Int, v: Int {
    if is_private_in_either(released, draft, name, u, v) {
      (released.design.sources.get(name) is some(source) and is_private(source, u, v))
        or (added.get(name) is some(regions) and has_pixel(regions, u, v))
    }
  }
}

// The draft's private marks that have a pixel which the release's don't, at the released sizes and
// under the released names.
pub fn added_since(released: Release, draft: Draft) -> Marks {
  claim are_added_since(result, released, draft)
  claim every name, regions in result {
    every u: Int, v: Int {
      if has_pixel(regions, u, v) { is_private_in_either(released, draft, name, u, v) }
    }
  }

  var added = Map<Name, List<Region>>()
  for name, source in released.design.sources {
    invariant every done, _ in released.design.sources {
      _rest.has(done) or are_added_for(added, released, draft, done)
    }

    regions = added_to(source, name, released.revision, draft)
    if not regions.is_empty() { added[name] = regions }
  }

  added
}

fn added_to(released: Source, name: Name, since: Int, draft: Draft) -> List<Region> {
  claim every u: Int, v: Int {
    if is_marked_since(released, name, since, draft, u, v) {
      is_private(released, u, v) or has_pixel(result, u, v)
    }
  }

  claim every u: Int, v: Int {
    if has_pixel(result, u, v) { is_marked_since(released, name, since, draft, u, v) }
  }

  var regions = List<Region>()
  names = renames.names_now(draft, name, since)
  for done, new_name in names {
    invariant every i in 0..done {
      every u: Int, v: Int {
        if draft.design.sources.get(names[i]) is some(now) and is_private_now(released, now, u, v) {
          is_private(released, u, v) or has_pixel(regions, u, v)
        }
      }
    }

    regions.append(added_regions(released, draft.design.sources.get(new_name) else continue))
  }

  regions
}

fn added_regions(released: Source, draft: Source) -> List<Region> {
  claim every u: Int, v: Int {
    if is_private_now(released, draft, u, v) {
      is_private(released, u, v) or has_pixel(result, u, v)
    }
  }

  claim every u: Int, v: Int {
    if has_pixel(result, u, v) { is_private_now(released, draft, u, v) }
  }

  // This is the usual case, and every fetch asks it of every source.
  if draft == released { return [] }

  scaling = Scaling {
    crop: geometry.of_size(draft.width, draft.height),
    to: geometry.of_size(released.width, released.height),
  }

  marked: List<Rect> = released.private.map(region => region.area)
  scaled = draft.private.map(region => Region { ..region, area: scaling.footprint(region.area) })
  scaled.filter(region => not geometry.is_under(region.area, marked))
}
