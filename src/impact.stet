// Which layouts and transitions an edit can change. This is for telling the editor at once. A
// release doesn't rely on it, and checks everything.
import ./design { Content, Design, Name }
import ./film { Cue }

// The layouts that contain this source or scene at any depth, and then their transitions.
pub fn of_content(design: Design, content: Content) -> List<Cue> {
  scenes = scenes_with(design, content)
  var layouts = List<Name>()
  for name, layout in design.layouts {
    if scenes.has(layout.wide.scene) or scenes.has(layout.vertical.scene) { layouts.push(name) }
  }

  of_layouts(design, layouts)
}

// Those of the layouts that still exist, and then the transitions that name any of them.
pub fn of_layouts(design: Design, layouts: [Name]) -> List<Cue> {
  var cues = List<Cue>()
  for name in layouts {
    if design.layouts.has(name) { cues.push(:layout(name)) }
  }

  for name, transition in design.transitions {
    if layouts.has(transition.from) or layouts.has(transition.to) { cues.push(:transition(name)) }
  }

  cues
}

// A scene counts as containing itself.
fn scenes_with(design: Design, content: Content) -> Set<Name> {
  var found = Set<Name>(), waiting: List<Content> = [content]
  if content is :scene(name) { found.add(name) }
  while waiting.pop() is some(inner) {
    for name, scene in design.scenes {
      if not found.has(name) and scene.layers.any(layer => layer.shows == inner) {
        found.add(name)
        waiting.push(:scene(name))
      }
    }
  }

  found
}
