import ./design { Content, Layer, Region, View }
import ./film { Edition }
import ./grid { rect }

// Every kind of part has the same three names, so that parts often refer to each other.
type Part = a | b | c
type Shown = source(Part) | scene(Part) | cover
type Shows = List<Shown> where it.size <= 3

type Step =
  | source(name: Part, is_private: Bool?)
  | scene(name: Part, shows: Shows?)
  | layout(name: Part, scenes: (Part, Part)?)
  | transition(name: Part, layouts: (Part, Part)?)
  | rename_source(name: Part, to: Part)

type Steps = List<Step> where it.size <= 12

const whole = rect(0, 0, 16, 9)

fn source_of(is_private: Bool) -> Source {
  Source {
    width: 16,
    height: 9,
    private: if is_private { [Region { name: "all", area: whole }] } else { [] },
  }
}

fn scene_of(shows: [Shown]) -> Scene {
  layers = List.filled_by(shows.size, i => {
    content: Content = match shows[i] {
      :source(part) => :source(part.name)
      :scene(part) => :scene(part.name)
      :cover => :cover("#000000")
    }

    Layer { name: "n{i}", shows: content, at: whole }
  })

  Scene { width: 16, height: 9, layers }
}

fn Step.as_edit(self) -> (Name, Edit) {
  match self {
    :source(part, is_private) => (part.name, :source(is_private.map(each => source_of(each))))
    :scene(part, shows) => (part.name, :scene(shows.map(each => scene_of(each))))
    :layout(part, scenes) => (
      part.name,
      :layout(scenes.map(((wide, vertical)) => Layout {
        wide: View { scene: wide.name },
        vertical: View { scene: vertical.name },
      })),
    )
    :transition(part, layouts) => (
      part.name,
      :transition(layouts.map(((from, to)) => Transition {
        from: from.name,
        to: to.name,
        direction: :left,
        steps: 2,
      })),
    )
    :rename_source(part, to) => (part.name, :rename_source(to.name))
  }
}

// All of it can be drawn. Scene "a" holds "b", which holds "c".
const first_steps: List<Step> = [
  :source(:a, false),
  :source(:b, false),
  :source(:c, true),
  :scene(:a, [:scene(:b), :source(:a)]),
  :scene(:b, [:scene(:c), :source(:b)]),
  :scene(:c, [:source(:c), :cover]),
  :layout(:a, (:a, :c)),
  :layout(:b, (:c, :b)),
  :layout(:c, (:c, :c)),
  :transition(:a, (:a, :c)),
  :transition(:b, (:c, :b)),
]

fn outcomes(design: Design, cue: Cue) -> List<audit.Outcome> {
  if cue.is_in(design) {
    Edition.all.map(edition => audit.examine(design, cue, edition))
  } else {
    []
  }
}

test "an edit rechecks all whose frames or findings it changes" (steps: Steps) {
  cues = Part.all.flat_map(part => [Cue.layout(part.name), :transition(part.name)])
  var draft = Draft {}
  for step in first_steps + steps {
    (name, change) = step.as_edit()
    before = copy draft.design
    recheck = recheck_after(draft, name, change) else continue
    apply(edit draft, name, change)
    design = draft.design
    for cue in cues.filter(each => each.is_in(design)) {
      expect recheck.checked.has(cue) or outcomes(design, cue) == outcomes(before, cue)
    }

    expect recheck.findings == audit.findings(design).filter(each => recheck.checked.has(each.of))
  }
}
