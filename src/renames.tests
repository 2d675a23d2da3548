import json
import ./audit
import ./design { Caption, Content, Layout, Region, Transition, View }
import ./film { Cue, Edition }
import ./flatten { Picture, Piece }
import ./grid { Small, rect }
import ./sketch { add_scene, nest, show }
import ./safety

const whole = rect(0, 0, 16, 9)

fn with_sources(names: [Name]) -> Draft {
  sources = Map.of(names, name => (name, Source { width: 16, height: 9 }))
  Draft { design: Design { sources } }
}

fn save_rename(edit draft: Draft, from: Name, to: Name) {
  rename(edit draft, from, to)
  draft.revision += 1
}

test "a source keeps its place, and only what shows it changes" {
  var draft = with_sources(["a", "b", "c"])
  add_scene(edit draft.design, "b", [show("a", whole), show("b", whole), show("d", whole)])
  add_scene(edit draft.design, "top", [nest("b", whole)])
  rename(edit draft, "b", "d")
  expect draft.design.sources.keys() == ["a", "d", "c"]
  expect draft.design.scenes["b"].layers
    == [show("a", whole), Layer { ..show("d", whole), name: "b" }, show("d", whole)]
  expect draft.design.scenes["top"].layers == [nest("b", whole)]
}

test "a name leads to each source that has had it since a revision" {
  var draft = with_sources(["a", "b"])
  for (from, to) in [("a", "spare"), ("b", "a"), ("spare", "c"), ("a", "d")] {
    save_rename(edit draft, from, to)
  }

  expect names_now(draft, "a", since: 0) == ["a", "c", "d"]
  expect names_now(draft, "a", since: each(1, 3)) == ["a", "d"]
  expect names_now(draft, "a", since: 4) == ["a"]
  expect names_now(draft, "b", since: 1) == ["b", "d"]
}

test "renaming back and forth remembers each name once" {
  var draft = with_sources(["a"])
  for _ in 0..5 {
    save_rename(edit draft, "a", "b")
    save_rename(edit draft, "b", "a")
  }

  expect draft.former_names.size == 2
}

// Sources, scenes and layers have the same names. There's no source "c", though layers may show it.
type Part = a | b | c
type Shown = source(Part) | inner | cover
data Drawn { shown: Shown, at: Small, is_faded: Bool }
type Stack = List<Drawn> where it.size <= 3

fn scene_of(stack: [Drawn]) -> Scene {
  layers = List.filled_by(stack.size, i => {
    shows: Content = match stack[i].shown {
      :source(part) => :source(part.name)
      :inner => :scene("a")
      :cover => :cover("#000000")
    }

    opacity = if stack[i].is_faded { 90 } else { 100 }
    Layer { name: Part.all[i].name, shows, at: stack[i].at.rect(), opacity }
  })

  Scene { width: 16, height: 9, layers }
}

// Layouts "b" and "c" may nest the scene "a". Source "a" has a private mark, and "b" a readable
// one.
fn draft_of(stacks: [Stack]) -> Draft {
  var draft = with_sources(["a", "b"])
  edit design = draft.design
  design.sources["a"].private = [Region { name: "mail", area: rect(0, 0, 2, 2) }]
  design.sources["b"].readable = [Caption { name: "line", area: rect(0, 0, 2, 2) }]
  for i, stack in stacks {
    view = View { scene: Part.all[i].name }
    design.scenes[view.scene] = scene_of(stack)
    design.layouts[view.scene] = Layout { wide: view, vertical: view }
  }

  design.transitions["a"] = Transition { from: "b", to: "c", direction: :left, steps: 3 }
  draft
}

// The edition's pieces and each frame's faults, with the source `name` called "it".
fn film_of(design: Design, cue: Cue, edition: Edition, name: Name) -> List<Text> {
  film.frames(design, cue, edition).map(frame => {
    pieces = frame.pieces.map(piece => match piece.shows {
      :source(picture) if picture.name == name => Piece {
        ..piece,
        shows: :source(Picture { ..picture, name: "it" }),
      }
      else => piece
    })

    faults = safety.faults(design.sources, frame).map(fault => {
      if fault.source == name { safety.Fault { ..fault, source: "it" } } else { fault }
    })

    json.encode(pieces) + json.encode(faults)
  })
}

test "what could be drawn has the same frames and faults, apart from the name" (
  a: Stack,
  b: Stack,
  c: Stack,
) {
  (from, to): (Name, Name) = (each("a", "b"), each("c", "new"))
  before = draft_of([a, b, c])
  var after = copy before
  rename(edit after, from, to)
  for _, scene in after.design.scenes {
    expect scene.layers.all(layer => layer.shows != :source(from))
  }

  for cue in [Cue.layout("a"), :layout("b"), :layout("c"), :transition("a")] {
    for edition in Edition.all {
      was = film_of(before.design, cue, edition, from) catch _ { continue }
      expect film_of(after.design, cue, edition, to) == was
      expect (audit.examine(after.design, cue, edition) is :safe(_))
        == (audit.examine(before.design, cue, edition) is :safe(_))
    }
  }
}
