// Which source holds a name that it was renamed from, and when an edit takes that name from it.
import ./design { Design, Name }
import ./marks
import ./renames
import ./state { Draft }

// No source has this name, and `holder` is in the draft and was the last to be renamed from it.
pub spec fn holds(draft: Draft, holder: Name, name: Name) -> Bool {
  names = draft.former_names
  not draft.design.sources.has(name)
    and draft.design.sources.has(holder)
    and any i in 0..names.size {
      (names[i].name, names[i].now, names[i].is_set_aside) == (name, holder, false)
        and every later in i + 1..names.size { names[later].name != name }
    }
}

fn holder_of(draft: Draft, name: Name) -> Name? {
  claim every holder: Name { (result == holder) == holds(draft, holder, name) }

  if draft.design.sources.has(name) { return none }
  latest = try draft.former_names.last_where(former => former.name == name)
  if not latest.is_set_aside and draft.design.sources.has(latest.now) { latest.now } else { none }
}

// `after` gives a name that `holder` held to another source. A holder that's renamed back is no
// longer there under its own.
pub spec fn displaces(before: Draft, after: Design, holder: Name) -> Bool {
  after.sources.has(holder) and any name, _ in after.sources { holds(before, holder, name) }
}

pub fn displaced_holders(before: Draft, after: Design) -> List<Name> {
  claim every holder: Name { result.has(holder) == displaces(before, after, holder) }

  holders = after.sources.keys().filter_map(name => holder_of(before, name))
  holders.filter(holder => after.sources.has(holder))
}

// Whether an edit gives no other source a name that a marked one holds. A client may still know the
// marked capture by that name.
pub fn spares_marked_holders(before: Draft, after: Draft) -> Bool {
  claim result == displaces_no_marked(before, after.design)

  displaced_holders(before, after.design).all(holder => {
    source = before.design.sources[holder]
    source.private.is_empty() and source.readable.is_empty()
  })
}

pub spec fn displaces_no_marked(before: Draft, after: Design) -> Bool {
  opaque
  every holder: Name {
    not (displaces(before, after, holder) and has_marked(before.design, holder))
  }
}

spec fn has_marked(design: Design, name: Name) -> Bool {
  design.sources.get(name) is some(source) and source.private.size + source.readable.size > 0
}

spec fn leads_to_marks(draft: Draft, name: Name) -> Bool {
  has_marked(draft.design, name) or any holder: Name {
    holds(draft, holder, name) and has_marked(draft.design, holder)
  }
}

// So however many edits helpers make, no unmarked source gets a name that a marked one had.
pub proof fn names_stay_marked(before: Draft, after: Draft, name: Name) {
  require marks.edit_keeps_marks(before, after), spares_marked_holders(before, after)
  claim if leads_to_marks(before, name) { leads_to_marks(after, name) }

  if renames.keeps_former_names(before, after) and marks.keeps_marks(before.design, after.design) {
    names_stay_marked_in_save(before, after, name)
  } else if after.former_names.last() is some(latest) {
    names_stay_marked_in_rename(before, after, latest.name, latest.now, name)
  }
}

proof fn names_stay_marked_in_save(before: Draft, after: Draft, name: Name) {
  require renames.keeps_former_names(before, after), marks.keeps_marks(before.design, after.design)
  require displaces_no_marked(before, after.design)
  claim if leads_to_marks(before, name) { leads_to_marks(after, name) }

  prove every source: Name {
    if has_marked(before.design, source) { has_marked(after.design, source) }
  } by {
    source_stays_marked(before.design, after.design, source)
  }
}

proof fn source_stays_marked(before: Design, after: Design, name: Name) {
  require marks.keeps_marks(before, after), has_marked(before, name)
  claim has_marked(after, name)

  source = before.sources[name]
  if source.private.first() is some(region) {
    prove marks.is_private(source, region.area.x, region.area.y)
  }
}

proof fn names_stay_marked_in_rename(
  before: Draft,
  after: Draft,
  from: Name,
  to: Name,
  name: Name,
) {
  require renames.is_renamed(before.design, after.design, from, to)
  require renames.keeps_holds(before, after, from, to), displaces_no_marked(before, after.design)
  claim if leads_to_marks(before, name) { leads_to_marks(after, name) }
}
