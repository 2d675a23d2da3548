// Choosing which of a design's layouts go live.
import error
import ./design { Design, Name }

spec fn is_chosen(layouts: List<Name>?, name: Name) -> Bool {
  if layouts is some(names) { names.has(name) }
}

// All of the draft's sources and scenes, the chosen layouts, and the transitions between them.
pub spec fn is_selection(part: Design, draft: Design, layouts: List<Name>?) -> Bool {
  (every name: Name { part.sources.get(name) == draft.sources.get(name) })
    and (every name: Name { part.scenes.get(name) == draft.scenes.get(name) })
    and (every name: Name {
      part.layouts.get(name)
        == if is_chosen(layouts, name) { draft.layouts.get(name) } else { none }
    })
    and every name: Name {
      is_between_chosen = draft.transitions.get(name) is some(transition)
        and is_chosen(layouts, transition.from)
        and is_chosen(layouts, transition.to)

      part.transitions.get(name)
        == if is_between_chosen { draft.transitions.get(name) } else { none }
    }
}

// `layouts` is none for all of them. `if_unknown` is the message for a name that the design lacks.
pub fn select(take design: Design, layouts: List<Name>?, if_unknown: error.Sentence) -> Design {
  claim if succeeds { is_selection(result, old design, layouts) }
  claim succeeds
    == if layouts is some(names) {
      not names.is_empty() and every name in names { (old design).layouts.has(name) }
    } else {
      not (old design).layouts.is_empty()
    }

  if layouts is some(names) {
    chosen = Set.of(names)
    if not names.all(name => design.layouts.has(name)) {
      fail error.new(422, if_unknown, code: "unknown_layout")
    }

    design.layouts.retain((name, _) => chosen.has(name))
    design.transitions.retain((_, each) => chosen.has(each.from) and chosen.has(each.to))
  }

  if design.layouts.is_empty() {
    fail error.new(422, "A release needs at least one layout.", code: "no_layouts")
  }

  design
}

pub proof fn selection_is_part(part: Design, checked: Design, kept: Design, layouts: List<Name>?) {
  require is_selection(part, checked, layouts), checked == kept
  claim is_selection(part, kept, layouts) and part.is_part_of(kept)
}
