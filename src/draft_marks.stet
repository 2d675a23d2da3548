// What the draft's private marks add to a release's own, whether it's live or being restored.
import ./design { Name, Region, Source }
import ./geometry { Rect, Scaling }
import ./marks { is_private }
import ./renames
import ./safety { Marks, has_pixel }
import ./state { Draft, Release }

// The draft's source is stretched to the size that was released, and any part of a private pixel
// lands on this one.
spec fn is_private_now(released: Source, draft: Source, u: Int, v: Int) -> Bool {
  scaling = Scaling {
    crop: Rect { x: 0, y: 0, width: draft.width, height: draft.height },
    to: Rect { x: 0, y: 0, width: released.width, height: released.height },
  }

  any p: Int, q: Int { is_private(draft, p, q) and scaling.draws(p, q, u, v) }
}

// It's private now in some source of the draft that has had this name since that revision.
spec fn is_marked_since(
  released: Source,
  name: Name,
  since: Int,
  draft: Draft,
  u: Int,
  v: Int,
) -> Bool {
  any new_name: Name {
    renames.has_been_called(draft, new_name, name, since)
      and draft.design.sources.get(new_name) is some(now)
      and is_private_now(released, now, u, v)
  }
}

// This pixel of a released source was private when it was released, or is in the draft now.
pub spec fn is_private_in_either(
  released: Release,
  draft: Draft,
  name: Name,
  u: Int,
  v: Int,
) -> Bool {
  source = released.design.sources.get(name) else return false
  is_private(source, u, v) or is_marked_since(source, name, released.revision, draft, u, v)
}

// No edit that a helper may make, a rename included, lets a release show a pixel that it couldn't.
pub proof fn releases_stay_protected(released: Release, before: Draft, after: Draft) {
  require marks.edit_keeps_marks(before, after), released.revision <= before.revision
  claim every name: Name, u: Int, v: Int {
    if is_private_in_either(released, before, name, u, v) {
      is_private_in_either(released, after, name, u, v)
    }
  }
}

// With the release's own marks, these cover each pixel that's private in either.
pub spec fn are_added_since(added: Marks, released: Release, draft: Draft) -> Bool {
  every name: Name { are_added_for(added, released, draft, name) }
}

spec fn are_added_for(added: Marks, released: Release, draft: Draft, name: Name) -> Bool {
  every u: Int, v: Int {
    if is_private_in_either(released, draft, name, u, v) {
      (released.design.sources.get(name) is some(source) and is_private(source, u, v))
        or (added.get(name) is some(regions) and has_pixel(regions, u, v))
    }
  }
}

// The draft's private marks that have a pixel which the release's don't, at the released sizes and
// under the released names.
pub fn added_since(released: Release, draft: Draft) -> Marks {
  claim are_added_since(result, released, draft)
  claim every name, regions in result {
    every u: Int, v: Int {
      if has_pixel(regions, u, v) { is_private_in_either(released, draft, name, u, v) }
    }
  }

  var added = Map<Name, List<Region>>()
  for name, source in released.design.sources {
    invariant every done, _ in released.design.sources {
      _rest.has(done) or are_added_for(added, released, draft, done)
    }

    regions = added_to(source, name, released.revision, draft)
    if not regions.is_empty() { added[name] = regions }
  }

  added
}

fn added_to(released: Source, name: Name, since: Int, draft: Draft) -> List<Region> {
  claim every u: Int, v: Int {
    if is_marked_since(released, name, since, draft, u, v) {
      is_private(released, u, v) or has_pixel(result, u, v)
    }
  }

  claim every u: Int, v: Int {
    if has_pixel(result, u, v) { is_marked_since(released, name, since, draft, u, v) }
  }

  var regions = List<Region>()
  names = renames.names_now(draft, name, since)
  for done, new_name in names {
    invariant every i in 0..done {
      every u: Int, v: Int {
        if draft.design.sources.get(names[i]) is some(now) and is_private_now(released, now, u, v) {
          is_private(released, u, v) or has_pixel(regions, u, v)
        }
      }
    }

    regions.append(added_regions(released, draft.design.sources.get(new_name) else continue))
  }

  regions
}

fn added_regions(released: Source, draft: Source) -> List<Region> {
  claim every u: Int, v: Int {
    if is_private_now(released, draft, u, v) {
      is_private(released, u, v) or has_pixel(result, u, v)
    }
  }

  claim every u: Int, v: Int {
    if has_pixel(result, u, v) { is_private_now(released, draft, u, v) }
  }

  // This is the usual case, and every fetch asks it of every source.
  if draft == released { return [] }

  scaling = Scaling {
    crop: geometry.of_size(draft.width, draft.height),
    to: geometry.of_size(released.width, released.height),
  }

  marked: List<Rect> = released.private.map(region => region.area)
  scaled = draft.private.map(region => Region { ..region, area: scaling.footprint(region.area) })
  scaled.filter(region => not geometry.is_under(region.area, marked))
}
