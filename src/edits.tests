import ./design { Content, Design, Layer, Region, View }
import ./draft_marks
import ./film { Edition }
import ./grid { rect }
import ./state { Release }

// Every kind of part has the same three names, so that parts often refer to each other.
type Part = a | b | c
type Shown = source(Part) | scene(Part) | cover
type Shows = List<Shown> where it.size <= 3

type Step =
  | source(name: Part, is_private: Bool?)
  | scene(name: Part, shows: Shows?)
  | layout(name: Part, scenes: (Part, Part)?)
  | transition(name: Part, layouts: (Part, Part)?)
  | rename_source(name: Part, to: Part)

type Steps = List<Step> where it.size <= 12

const whole = rect(0, 0, 16, 9)

fn source_of(is_private: Bool) -> Source {
  Source {
    width: 16,
    height: 9,
    private: if is_private { [Region { name: "all", area: whole }] } else { [] },
  }
}

fn scene_of(shows: [Shown]) -> Scene {
  layers = List.filled_by(shows.size, i => {
    content: Content = match shows[i] {
      :source(part) => :source(part.name)
      :scene(part) => :scene(part.name)
      :cover => :cover("#000000")
    }

    Layer { name: "n{i}", shows: content, at: whole }
  })

  Scene { width: 16, height: 9, layers }
}

fn Step.as_edit(self) -> (Name, Edit) {
  match self {
    :source(part, is_private) => (part.name, :source(is_private.map(each => source_of(each))))
    :scene(part, shows) => (part.name, :scene(shows.map(each => scene_of(each))))
    :layout(part, scenes) => (
      part.name,
      :layout(scenes.map(((wide, vertical)) => Layout {
        wide: View { scene: wide.name },
        vertical: View { scene: vertical.name },
      })),
    )
    :transition(part, layouts) => (
      part.name,
      :transition(layouts.map(((from, to)) => Transition {
        from: from.name,
        to: to.name,
        direction: :left,
        steps: 2,
      })),
    )
    :rename_source(part, to) => (part.name, :rename_source(to.name))
  }
}

// All of it can be drawn. Scene "a" holds "b", which holds "c".
const first_steps: List<Step> = [
  :source(:a, false),
  :source(:b, false),
  :source(:c, true),
  :scene(:a, [:scene(:b), :source(:a)]),
  :scene(:b, [:scene(:c), :source(:b)]),
  :scene(:c, [:source(:c), :cover]),
  :layout(:a, (:a, :c)),
  :layout(:b, (:c, :b)),
  :layout(:c, (:c, :c)),
  :transition(:a, (:a, :c)),
  :transition(:b, (:c, :b)),
]

fn outcomes(design: Design, cue: Cue) -> List<audit.Outcome> {
  if cue.is_in(design) {
    Edition.all.map(edition => audit.examine(design, cue, edition))
  } else {
    []
  }
}

test "an edit rechecks all whose frames or findings it changes" (steps: Steps) {
  cues = Part.all.flat_map(part => [Cue.layout(part.name), :transition(part.name)])
  var draft = Draft {}
  for step in first_steps + steps {
    (name, change) = step.as_edit()
    before = copy draft.design
    recheck = recheck_after(draft, name, change) else continue
    apply(edit draft, name, change)
    design = draft.design
    for cue in cues.filter(each => each.is_in(design)) {
      expect recheck.checked.has(cue) or outcomes(design, cue) == outcomes(before, cue)
    }

    expect recheck.findings == audit.findings(design).filter(each => recheck.checked.has(each.of))
  }
}

type Naming = save(Part) | delete(Part) | rename(Part, Part)
type Namings = List<Naming> where it.size <= 16

// Random steps seldom get as far as a deleted source that has a former name.
const first_namings: List<Naming> = [:save(:a), :save(:b), :rename(:a, :c), :delete(:c), :save(:a)]

// One source, with the name that it had at each revision that it was in the draft.
data Life { name: Part, is_deleted: Bool = false, had: List<(Part, Int)> = [] }

fn follow(edit lives: List<Life>, naming: Naming) {
  match naming {
    :save(name) => {
      if lives.any(life => life.name == name and not life.is_deleted) { return }
      had = lives.filter(life => life.name == name).flat_map(life => life.had)
      lives.retain(life => life.name != name)
      lives.push(Life { name, had })
    }
    :delete(name) => for edit life in lives {
      if life.name == name { life.is_deleted = true }
    }
    :rename(from, to) => for edit life in lives {
      if life.name == from and not life.is_deleted { life.name = to }
    }
  }
}

test "a source's marks apply under each name that it has had since a release, and no other" (
  namings: Namings,
) {
  unmarked = Design { sources: Map.of(Part.all, part => (Name(part.name), source_of(false))) }
  var draft = Draft {}, lives = List<Life>()
  for naming in first_namings + namings {
    (name, change): (Name, Edit) = match naming {
      :save(part) => (part.name, :source(source_of(false)))
      :delete(part) => (part.name, :source(none))
      :rename(from, to) => (from.name, :rename_source(to.name))
    }

    apply(edit draft, name, change) catch _ { continue }
    draft.revision += 1
    follow(edit lives, naming)
    for edit life in lives {
      if not life.is_deleted { life.had.push((life.name, draft.revision)) }
    }

    for life in lives.filter(each => not each.is_deleted) {
      var marked = copy draft
      marked.design.sources[life.name.name] = source_of(true)
      for revision in 1..=draft.revision {
        release = Release { id: "r", revision, released_at: Moment.epoch(), design: unmarked }
        added = draft_marks.added_since(release, marked)
        for part in Part.all {
          expect added.has(part.name) == life.had.any(((had, at)) => had == part and at >= revision)
        }
      }
    }
  }
}
