// The edits that the crew can make to a draft, and the recheck of what each one changes.
import error
import ./audit { Finding }
import ./design { Layout, Name, Scene, Source, Transition }
import ./film { Cue }
import ./impact
import ./renames
import ./state { Draft }

// A part's new value, or none to delete it. Or a source's new name.
pub type Edit =
  | source(Source?)
  | scene(Scene?)
  | layout(Layout?)
  | transition(Transition?)
  | rename_source(Name)

pub fn apply(edit draft: Draft, name: Name, change: Edit) {
  match change {
    :source(some(source)) => renames.put_source(edit draft, name, source)
    :source(none) => delete(edit draft.design.sources, name)
    :scene(scene) => put_or_delete(edit draft.design.scenes, name, scene)
    :layout(layout) => put_or_delete(edit draft.design.layouts, name, layout)
    :transition(transition) => put_or_delete(edit draft.design.transitions, name, transition)
    :rename_source(to) => renames.rename(edit draft, name, to)
  }
}

fn put_or_delete<T: Copy + Owned>(edit parts: Map<Name, T>, name: Name, part: T?) {
  if part is some(value) { parts[name] = value } else { delete(edit parts, name) }
}

fn delete<T: Copy + Owned>(edit parts: Map<Name, T>, name: Name) {
  if not parts.has(name) { fail error.not_found() }
  parts.retain((other, _) => other != name)
}

pub data Recheck { checked: List<Cue>, findings: List<Finding> }

// Checks all that the edit would change. Returns none if the edit can't be made.
pub fn recheck_after(take draft: Draft, name: Name, change: Edit) -> Recheck? {
  apply(edit draft, name, change) catch _ { return none }  // Saving it will say why.
  design = draft.design
  checked: List<Cue> = match change {
    :source(_) => impact.of_content(design, :source(name))
    :scene(_) => impact.of_content(design, :scene(name))
    :layout(_) => impact.of_layouts(design, [name])
    :transition(transition) => if transition is none { [] } else { [:transition(name)] }
    :rename_source(to) => impact.of_content(design, :source(to))
  }

  Recheck { checked, findings: checked.flat_map(cue => audit.findings_in(design, cue)) }
}
