import ./design { Source }
import ./grid { Small, is_in, pixels, rect, samples }
import ./sketch { add_scene, cover, nest, show }

const screen = geometry.of_size(1920, 1080)

fn with_camera(take layers: List<Layer>) -> Design {
  var design = Design {}
  design.sources["camera"] = Source { width: 1280, height: 720 }
  add_scene(edit design, "main", layers)
  design
}

fn flat(design: Design) -> List<Placement> { place(design, View { scene: "main" }, screen) }

test "a nested scene is cropped, scaled and faded" {
  var design =
    with_camera([nest("desk", rect(100, 100, 480, 270), crop: rect(960, 0, 960, 540), opacity: 50)])
  add_scene(edit design, "desk", [
    show("camera", rect(800, 100, 640, 360), opacity: 50),
    cover("lid", rect(961, 1, 2, 2)),
  ])
  [camera, lid] = flat(design) else panic("there are two pieces")
  expect camera == Placement {
    layer: "desk/camera",
    shows: :source(Picture { name: "camera", crop: rect(0, 0, 1280, 720) }),
    to: rect(20, 150, 320, 180),
    windows: [rect(100, 100, 480, 270)],
    opacity: 25,
  }

  expect lid.layer == "desk/lid"
    and lid.piece().painted() == rect(100, 100, 2, 2)
    and lid.opacity == 50
}

test "a name that leads nowhere, or a crop past an edge, is a flaw" {
  expect flat(Design {}) fails Flaw { kind: :unknown_scene, name: "main", layer: "" }
  expect flat(with_camera([nest("desk", screen)])) fails Flaw {
    kind: :unknown_scene,
    name: "desk",
    ..,
  }

  expect flat(with_camera([show("game", screen)])) fails Flaw {
    kind: :unknown_source,
    layer: "game",
    ..,
  }

  expect flat(with_camera([show("camera", screen, crop: rect(1, 0, 1280, 720))])) fails Flaw {
    kind: :crop_outside_content,
    ..,
  }
}

test "a crop past a scene's edge is a flaw, in a view or in a layer" {
  past = rect(0, 1, 1920, 1080)
  var design = with_camera([nest("desk", screen, crop: past)])
  add_scene(edit design, "desk", [])
  expect flat(design) fails Flaw { kind: :crop_outside_content, name: "desk", layer: "desk" }
  expect place(design, View { scene: "desk", crop: past }, screen) fails Flaw {
    kind: :crop_outside_content,
    name: "desk",
    layer: "",
  }
}

test "a scene can be used twice, but not inside itself" {
  var design = with_camera([nest("desk", screen), Layer { ..nest("desk", screen), name: "again" }])
  add_scene(edit design, "desk", [show("camera", screen)])
  expect flat(design).map(piece => piece.layer) == ["desk/camera", "again/camera"]

  add_scene(edit design, "desk", [nest("main", screen)])
  expect flat(design) fails Flaw { kind: :contains_itself, layer: "desk/main", .. }
}

// Each scene holds `copies` of the next, and shows just its `crop`.
fn chain(depth: Int, copies: Int, crop: Rect) -> Design {
  var design = with_camera([nest("s2", screen)])
  for level in 2..depth {
    next = nest("s{level + 1}", screen, crop: crop)
    add_scene(edit design, "s{level}", List.filled_by(copies, i => Layer { ..next, name: "n{i}" }))
  }

  add_scene(edit design, "s{depth}", [])
  design
}

test "nesting that's too deep, too wide or too magnified is a flaw" {
  expect flat(chain(8, 1, screen)).is_empty() and flat(chain(3, 127, screen)).is_empty()
  expect flat(chain(9, 1, screen)) fails Flaw { kind: :nested_too_deeply, .. }
  expect flat(chain(3, 128, screen)) fails Flaw { kind: :too_many_layers, .. }
  expect flat(chain(8, 128, screen)) fails Flaw { kind: :too_many_layers, .. }
  expect flat(chain(8, 1, rect(0, 0, 1, 1))) fails Flaw { kind: :scaled_too_far, .. }
}

// The model follows one pixel of the screen down through the scenes. It only magnifies by whole
// numbers, so that there's nothing to round.
type Zoom = Int where 1 <= it <= 3
type Kind = source | cover | next_scene
data Stroke { kind: Kind, area: Small, crop_x: Zoom, crop_y: Zoom, zoom: Zoom }
type Strokes = List<Stroke> where it.size <= 4

fn Stroke.layer(self, name: Name, level: Int) -> Layer {
  at = rect(@area.x, @area.y, @area.width * @zoom, @area.height * @zoom)
  crop = rect(@crop_x, @crop_y, @area.width, @area.height)
  match @kind {
    :source => Layer { name, shows: :source("camera"), at, crop }
    :cover => cover(name, at)
    :next_scene => Layer { name, shows: :scene("s{level + 1}"), at, crop }
  }
}

// What lies under a pixel, from the bottom up: a pixel of the camera, or none for a cover.
fn stack_at(levels: [List<Stroke>], x: Int, y: Int) -> List<(Int, Int)?> {
  var stack = List<(Int, Int)?>()
  for stroke in levels[0] {
    Small { x: left, y: top, width, height } = stroke.area
    if not is_in(rect(left, top, width * stroke.zoom, height * stroke.zoom), x, y) { continue }
    (u, v) = (stroke.crop_x + (x - left) / stroke.zoom, stroke.crop_y + (y - top) / stroke.zoom)
    match stroke.kind {
      :source => stack.push((u, v))
      :cover => stack.push(none)
      :next_scene => stack.append(stack_at(levels[1..], u, v))
    }
  }

  stack
}

test "the pieces show what the nested scenes do" (outer: Strokes, middle: Strokes, inner: Strokes) {
  levels: List<List<Stroke>> = [outer, middle, inner, []]
  var design = with_camera([])
  for level, strokes in levels {
    add_scene(
      edit design,
      "s{level}",
      List.filled_by(strokes.size, i => strokes[i].layer("n{i}", level)),
    )
  }

  window = rect(0, 0, 12, 12)
  pieces = place(design, View { scene: "s0", crop: window }, window).map(each => each.piece())
  for (x, y) in pixels(window) {
    drawn = pieces
      .filter(piece => is_in(piece.to, x, y) and is_in(piece.clip, x, y))
      .map(piece => match piece.shows {
        :source(picture) => samples(Scaling { crop: picture.crop, to: piece.to }, x, y).first()
        :cover(_) => none
      })

    expect drawn == stack_at(levels, x, y)
  }
}
