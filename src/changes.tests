import ./design { Caption, Layout, Source, View }
import ./grid { rect }
import ./sketch { add_scene, nest, show }

const whole = rect(0, 0, 1920, 1080)

// The scene "top" holds "inner", which has three sources. Two of them have captions.
fn released() -> Design {
  var design = Design {}
  line = Caption { name: "line", area: rect(0, 0, 9, 9) }
  for name in ["words", "clock"] {
    design.sources[name] = Source { width: 9, height: 9, readable: [line] }
  }

  design.sources["camera"] = Source { width: 9, height: 9 }
  add_scene(edit design, "top", [nest("inner", whole)])
  add_scene(edit design, "inner", [
    show("words", rect(0, 0, 90, 90)),
    show("camera", rect(100, 0, 90, 90)),
    show("clock", rect(200, 0, 90, 90)),
  ])

  add_scene(edit design, "blank", [])
  add_layout(edit design, "talk")
  design
}

fn add_layout(edit design: Design, name: Name) {
  design.layouts[name] = Layout { wide: View { scene: "top" }, vertical: View { scene: "blank" } }
}

fn affected_by(alter: fn(edit Design)) -> List<Affected> {
  var draft = released()
  alter(edit draft)
  affected(released(), draft)
}

fn wide_talk(lost_captions: [Name]) -> List<Affected> {
  [Affected { of: :layout("talk"), edition: :wide, lost_captions }]
}

test "lost captions are sorted, and go by the release's marks and not the draft's" {
  expect affected_by(draft => {
    draft.scenes["top"].layers = []
    draft.sources["camera"].readable = draft.sources["words"].readable
    draft.sources["words"].readable = []
  }) == wide_talk(["clock", "words"])
}

test "captions that are out of view, or in another layer, aren't lost" {
  expect affected_by(draft => draft.scenes["top"].layers[0].at = whole.moved(5000, 0))
    == wide_talk([])
  expect affected_by(draft => draft.scenes["inner"].layers[0].name = "other") == wide_talk([])
}

test "an edition that can't be drawn is affected, with no lost captions" {
  expect affected_by(draft => draft.sources.clear()) == wide_talk([])
  expect affected(Design { ..released(), sources: Map() }, released()) == wide_talk([])
}

test "a new mark, or a layer that's off the screen, changes no frame" {
  expect affected_by(draft => draft.sources["words"].readable[0].min_scale = 60) == []
  expect affected_by(draft => {
    draft.sources["extra"] = draft.sources["words"]
    draft.scenes["top"].layers.push(show("extra", whole.moved(5000, 0)))
  }) == []
}

test "parts are sorted by name, and editions that both have go in the draft's order" {
  var before = released(), draft = Design { ..released(), layouts: Map() }
  for name in ["b", "c", "y", "x"] { add_layout(edit before, name) }
  for name in ["n", "c", "m", "b"] { add_layout(edit draft, name) }
  for _, edit layout in draft.layouts { layout.vertical.scene = "inner" }

  found = between(before, draft)
  expect found.layouts
    == Parts { added: ["m", "n"], changed: ["b", "c"], removed: ["talk", "x", "y"] }
  expect found.affected.map(each => each.of) == [:layout("c"), :layout("b")]
}
