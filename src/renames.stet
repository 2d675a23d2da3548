// Giving a source a new name. Releases keep the old one, so the draft remembers it.
import error
import ./design { Design, Layer, Name, Scene, Source }
import ./held_names
import ./state { Draft }

// The source that's called `now` was called `name`, and `until` is the last revision at which it
// was. A deleted source keeps its former names, in case it's saved again. They're set aside if
// another source is renamed to `now` meanwhile, so that they don't pass for that one's.
pub data FormerName { name: Name, now: Name, until: Int, is_set_aside: Bool = false }

fn FormerName.is_of(self, source: Name) -> Bool { @now == source and not @is_set_aside }

spec fn is_layer_renamed(before: Layer, after: Layer, from: Name, to: Name) -> Bool {
  (after.name, after.at, after.crop, after.opacity)
      == (before.name, before.at, before.crop, before.opacity)
    and after.shows
      == if before.shows is :source(name) and name == from { :source(to) } else { before.shows }
}

spec fn is_scene_renamed(before: Scene, after: Scene, from: Name, to: Name) -> Bool {
  (after.width, after.height, after.layers.size)
      == (before.width, before.height, before.layers.size)
    and every i in 0..before.layers.size {
      is_layer_renamed(before.layers[i], after.layers[i], from, to)
    }
}

// The source has the new name, as does each layer's reference to it, and nothing else differs.
pub spec fn is_renamed(before: Design, after: Design, from: Name, to: Name) -> Bool {
  before.sources.has(from)
    and not before.sources.has(to)
    and after.sources.get(to) == before.sources.get(from)
    and not after.sources.has(from)
    and (every name: Name {
      name == from or name == to or after.sources.get(name) == before.sources.get(name)
    })
    and (every name: Name {
      match (before.scenes.get(name), after.scenes.get(name)) {
        (some(was), some(now)) => is_scene_renamed(was, now, from, to)
        (none, none) => true
        else => false
      }
    })
    and after.layouts == before.layouts
    and after.transitions == before.transitions
}

// Each source of the draft is known by just the names that it was, and the renamed one by its new
// name too.
pub spec fn remembers_names(before: Draft, after: Draft, from: Name, to: Name) -> Bool {
  every now: Name, name: Name, since: Int {
    if since <= before.revision and before.design.sources.has(now) {
      has_been_called(after, if now == from { to } else { now }, name, since)
        == (has_been_called(before, now, name, since) or (now == from and name == to))
    }
  }
}

// The old name is now held, and each other one that's still unused is held by the same source.
pub spec fn keeps_holds(before: Draft, after: Draft, from: Name, to: Name) -> Bool {
  opaque
  held_names.holds(after, to, from) and every holder: Name, name: Name {
    if name != to and held_names.holds(before, holder, name) {
      held_names.holds(after, if holder == from { to } else { holder }, name)
    }
  }
}

pub fn rename(edit draft: Draft, from: Name, to: Name) {
  claim succeeds
    == ((old draft).design.sources.has(from) and not (old draft).design.sources.has(to))
  claim if fails { identical(draft, old draft) }
  claim if succeeds {
    is_renamed((old draft).design, draft.design, from, to)
      and remembers_names(old draft, draft, from, to)
  }

  claim if succeeds { keeps_holds(old draft, draft, from, to) }

  // No layer is left showing the old name.
  claim if succeeds {
    every _, scene in draft.design.scenes {
      every layer in scene.layers { layer.shows != :source(from) }
    }
  }

  if not draft.design.sources.has(from) { fail error.not_found() }
  if draft.design.sources.has(to) {
    fail error.conflict("The draft already has a source of that name.", code: "name_taken")
  }

  rename_in_design(edit draft.design, from, to)
  draft.former_names = former_names_after(draft, from, to)
}

// Whether `after` is `before` with one source renamed, leaving the revision aside.
pub fn is_rename(before: Draft, after: Draft) -> Bool {
  claim if result {
    after.former_names.last() is some(FormerName { name, now, .. })
      and is_renamed(before.design, after.design, name, now)
      and remembers_names(before, after, name, now)
      and keeps_holds(before, after, name, now)
  }

  latest = after.former_names.last() else return false
  var renamed = copy before
  rename(edit renamed, latest.name, latest.now) catch _ { return false }
  renamed.design == after.design and renamed.former_names == after.former_names
}

fn rename_in_design(edit design: Design, from: Name, to: Name) {
  design.sources =
    Map.of_pairs(design.sources.map((name, source) => (name_after(name, from, to), source)))
  for _, edit scene in design.scenes {
    if scene.layers.any(layer => layer.shows == :source(from)) {
      scene.layers = scene.layers.map(layer => layer_after(layer, from, to))
    }
  }
}

fn name_after(name: Name, from: Name, to: Name) -> Name {
  if name == from { to } else { name }
}

fn layer_after(layer: Layer, from: Name, to: Name) -> Layer {
  if layer.shows == :source(from) { Layer { ..layer, shows: :source(to) } } else { layer }
}

// The new entry is last. It replaces any for the same name, so going back and forth adds none.
fn former_names_after(draft: Draft, from: Name, to: Name) -> List<FormerName> {
  others = draft.former_names.filter(former => not (former.name == from and former.is_of(from)))
  moved = others.map(former => former_name_after(former, from, to))
  moved + [FormerName { name: from, now: to, until: draft.revision }]
}

fn former_name_after(former: FormerName, from: Name, to: Name) -> FormerName {
  if former.is_of(from) { return FormerName { ..former, now: to } }
  if former.now == to { FormerName { ..former, is_set_aside: true } } else { former }
}

// Adds or replaces a source. One that was deleted gets its former names back.
pub fn put_source(edit draft: Draft, name: Name, take source: Source) {
  if not draft.design.sources.has(name) {
    for edit former in draft.former_names {
      if former.now == name { former.is_set_aside = false }
    }
  }

  draft.design.sources[name] = source
}

// Whether the former names are the same, except that a deleted source may have got its own back.
pub fn keeps_former_names(before: Draft, after: Draft) -> Bool {
  before.former_names.size == after.former_names.size and every i in 0..before.former_names.size {
    (was, now) = (before.former_names[i], after.former_names[i])
    now == was
      or (now == FormerName { ..was, is_set_aside: false }
        and not before.design.sources.has(was.now))
  }
}

// The source that's called `now` has had this name, at the revision `since` or later.
pub spec fn has_been_called(draft: Draft, now: Name, name: Name, since: Int) -> Bool {
  now == name or any former in draft.former_names {
    former.now == now and not former.is_set_aside and former.name == name and former.until >= since
  }
}

// What the sources that have been called `name`, at this revision or later, are called now.
pub fn names_now(draft: Draft, name: Name, since: Int) -> List<Name> {
  claim every now: Name { result.has(now) == has_been_called(draft, now, name, since) }

  var names: List<Name> = [name]
  for former in draft.former_names {
    if since <= former.until and former.name == name and not former.is_set_aside {
      names.push_unique(former.now)
    }
  }

  names
}
