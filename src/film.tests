import ./design { Caption, Direction, Layer, Region, Scene, Source, View }
import ./grid { Small, rect }
import ./sketch { add_scene, cover, nest, show }

const whole = rect(0, 0, 1920, 1080)
const mail = rect(100, 100, 200, 100)

// A design whose layouts "a" and "b" have these layers.
fn two_layouts(take a: List<Layer>, take b: List<Layer>) -> Design {
  var design = Design {}
  design.sources["desktop"] = Source {
    width: 1920,
    height: 1080,
    private: [Region { name: "mail", area: mail }],
  }

  design.sources["captions"] = Source {
    width: 800,
    height: 100,
    readable: [Caption { name: "line", area: rect(0, 0, 800, 100) }],
  }

  add_scene(edit design, "desk", [show("desktop", whole), cover("lid", mail)])
  add_scene(edit design, "a", a)
  add_scene(edit design, "b", b)
  for name in ["a", "b"] {
    design.layouts[name] = Layout { wide: View { scene: name }, vertical: View { scene: name } }
  }

  design
}

fn a_to_b(design: Design, direction: Direction = :left, edition: Edition = :wide) -> List<Frame> {
  transition_frames(design, Transition { from: "a", to: "b", direction, steps: 10 }, edition)
}

fn unsafe_frames(
  design: Design,
  direction: Direction = :left,
  edition: Edition = :wide,
) -> List<Int> {
  var numbers = List<Int>()
  for number, frame in a_to_b(design, direction, edition) {
    if not safety.faults(design.sources, frame).is_empty() { numbers.push(number) }
  }

  numbers
}

const all_between: List<Int> = [1, 2, 3, 4, 5, 6, 7, 8, 9]

test "a shared layer moves, and the others leave and enter" {
  design = two_layouts(
    [cover("both", rect(0, 0, 10, 10)), cover("old", whole)],
    [cover("new", whole), cover("both", rect(100, 50, 10, 10))],
  )

  (direction, leaving, entering) = each(
    (Direction.left, rect(0, 0, 1728, 1080), rect(1728, 0, 192, 1080)),
    (Direction.right, rect(192, 0, 1728, 1080), rect(0, 0, 192, 1080)),
    (Direction.up, rect(0, 0, 1920, 972), rect(0, 972, 1920, 108)),
    (Direction.down, rect(0, 108, 1920, 972), rect(0, 0, 1920, 108)),
  )

  frames = a_to_b(design, direction)
  expect frames.size == 11
  expect frames[0] == still(design, design.layouts["a"], :wide)
  expect frames[10] == still(design, design.layouts["b"], :wide)
  expect frames[1].pieces.map(piece => piece.layer) == ["new", "both", "old"]
  expect frames[1].pieces.map(piece => piece.clip) == [entering, rect(10, 5, 10, 10), leaving]
}

test "a cover that doesn't travel with its panel leaks between two safe layouts" {
  design = two_layouts(
    [show("desktop", whole), cover("lid", mail)],
    [show("desktop", whole), cover("other", mail)],
  )
  expect unsafe_frames(design) == all_between
}

test "a cover that becomes a source under the same name leaves, and its panel is bare" {
  desktop = show("desktop", whole)
  picture = Layer { ..show("captions", mail), name: "lid" }
  design = two_layouts([desktop, cover("lid", mail)], [desktop, picture])
  expect a_to_b(design)[1].pieces.filter(piece => piece.shows is :cover(_)).map(piece => piece.to)
    == [mail.moved(-192, 0)]
  expect unsafe_frames(design) == all_between + [10]
}

test "a crop that pans across a panel leaks it on the way" {
  (left, right) = (rect(0, 0, 100, 200), rect(1000, 0, 100, 200))
  design = two_layouts([show("desktop", whole, crop: left)], [show("desktop", whole, crop: right)])
  expect unsafe_frames(design) == [1, 2]
}

test "a cover that fades out stops counting at once" {
  design = two_layouts(
    [show("desktop", whole), cover("lid", mail)],
    [show("desktop", whole), cover("lid", mail, opacity: 99), cover("new", mail)],
  )

  expect unsafe_frames(design) == all_between
}

test "a cover in a translucent scene doesn't count as it moves, leaves or enters" {
  (solid, faded) = (nest("desk", whole), nest("desk", whole, opacity: 99))
  expect unsafe_frames(two_layouts([faded], [solid])) == [0] + all_between
  expect unsafe_frames(two_layouts([solid], [faded])) == all_between + [10]
  expect unsafe_frames(two_layouts([faded], []), :right) == [0] + all_between
  expect unsafe_frames(two_layouts([], [faded]), :left) == all_between + [10]
}

test "nothing may slide across captions that both layouts have" {
  captions = show("captions", rect(560, 960, 800, 100))
  design = two_layouts([captions, cover("logo", rect(1800, 900, 100, 100))], [captions])
  expect unsafe_frames(design, :left) == [3, 4, 5, 6]
  expect unsafe_frames(design, :right).is_empty()
}

test "captions may leave only if the next layout has none" {
  captions = show("captions", rect(0, 960, 1920, 100))
  expect unsafe_frames(two_layouts([captions], [])).is_empty()
  expect unsafe_frames(two_layouts([], [captions])).is_empty()
  expect unsafe_frames(two_layouts([captions], [Layer { ..captions, name: "words" }]))
    == all_between
}

test "a cover keeps up with its panel as they slide off the screen" {
  design = two_layouts([nest("desk", rect(0, 0, 1, 54))], [nest("desk", rect(0, -2, 1, 1))])
  expect unsafe_frames(design).is_empty()
}

test "a cover keeps up with a scene that grows by too little to change the cover's size" {
  design = two_layouts([nest("desk", rect(0, 0, 1, 4))], [nest("desk", rect(0, 0, 1, 7))])
  expect unsafe_frames(design, edition: :vertical).is_empty()
}

test "a panel past the screen's edge stays out of view as its layer leaves" {
  expect unsafe_frames(two_layouts([show("desktop", whole.moved(1820, 0))], [])).is_empty()
}

// Pans from the left third of a wall with these layers to its right third.
fn pan_across(take layers: List<Layer>) -> Design {
  var design = two_layouts(
    [nest("wall", whole, crop: whole)],
    [nest("wall", whole, crop: whole.moved(3840, 0))],
  )

  design.scenes["wall"] = Scene { width: 5760, height: 1080, layers }
  design
}

test "a pan shows a nested scene that's out of view at both ends" {
  halfway = a_to_b(pan_across([nest("desk", whole.moved(1920, 0))]))[5]
  expect halfway.pieces.map(piece => piece.layer) == ["wall/desk/desktop", "wall/desk/lid"]
  expect halfway.pieces.map(piece => piece.clip) == [whole, mail]
}

test "a cover in a nested scene hides its panel as a pan crosses them" {
  middle = whole.moved(1920, 0)
  var design = pan_across([show("desktop", middle), nest("mask", middle)])
  add_scene(edit design, "mask", [cover("lid", mail)])
  expect unsafe_frames(design).is_empty()
}

type Place = Int where -500 <= it <= 1_500
type Extent = Int where 1 <= it <= 3_000
data Spot { x: Place, y: Place, width: Extent, height: Extent }

fn Spot.desk(self) -> Layer { nest("desk", rect(@x, @y, @width, @height)) }

test "a scene whose cover fits exactly can go anywhere" (
  a: Spot,
  b: Spot?,
  direction: Direction,
  edition: Edition,
) {
  design = two_layouts([a.desk()], if b is some(spot) { [spot.desk()] } else { [] })
  expect unsafe_frames(design, direction, edition).is_empty()
}

// Where a layer is in its scene, and the corner of its crop.
type Corner = Int where 0 <= it <= 9
data Pose { area: Small, crop_x: Corner, crop_y: Corner }

// How one level of nesting moves. It magnifies by a whole number, and every length is a multiple of
// the number of steps, so that there's nothing to round.
type Zoom = Int where 1 <= it <= 2
data Motion { from: Pose, to: Pose, zoom: Zoom }
type Motions = List<Motion> where 1 <= it.size <= 5

// The `at` and the `crop` after this many steps of 10.
fn Motion.after(self, step: Int) -> (Rect, Rect) {
  (a, b, rest) = (@from, @to, 10 - step)
  (x, y) = (a.area.x * rest + b.area.x * step, a.area.y * rest + b.area.y * step)
  (u, v) = (a.crop_x * rest + b.crop_x * step, a.crop_y * rest + b.crop_y * step)
  width = a.area.width * rest + b.area.width * step
  height = a.area.height * rest + b.area.height * step
  (rect(x, y, width * @zoom, height * @zoom), rect(u, v, width, height))
}

// Draws the layout `name` by hand, as it should look after this many steps. Each of its scenes
// shows the desktop, and the next scene over that.
fn draw(edit design: Design, name: Name, motions: [Motion], step: Int) {
  for level, motion in motions {
    (at, crop) = motion.after(step)
    inner = Layer { ..nest("{name}{level + 1}", at, crop), name: "inner" }
    add_scene(edit design, "{name}{level}", [show("desktop", at, crop), inner])
  }

  add_scene(edit design, "{name}{motions.size}", [])
  design.layouts[name] = Layout {
    wide: View { scene: "{name}0" },
    vertical: View { scene: "{name}0", crop: rect(0, 0, 108, 192) },
  }
}

test "each frame is the layout that's that far between the two, however deep its scenes" (
  motions: Motions,
  edition: Edition,
) {
  var design = two_layouts([], [])
  draw(edit design, "a", motions, 0)
  draw(edit design, "b", motions, 10)
  for step, frame in a_to_b(design, :left, edition) {
    draw(edit design, "between", motions, step)
    expect frame == still(design, design.layouts["between"], edition)
  }
}

test "a layout that leaves or enters whole moves as one picture, however deep its scenes" (
  motions: Motions,
  direction: Direction,
  edition: Edition,
) {
  var design = two_layouts([], [])
  is_leaving = each(true, false)
  draw(edit design, if is_leaving { "a" } else { "b" }, motions, 0)
  (frames, screen) = (a_to_b(design, direction, edition), edition.screen())
  at_rest = if is_leaving { 0 } else { 10 }
  for step, frame in frames {
    dx = direction.dx * screen.width / 10 * (step - at_rest)
    dy = direction.dy * screen.height / 10 * (step - at_rest)
    moved = frames[at_rest].pieces.map(piece => Piece {
      ..piece,
      to: piece.to.moved(dx, dy),
      clip: piece.clip.moved(dx, dy).intersection(screen),
    })

    expect frame.pieces == moved.filter(piece => not piece.clip.is_empty())
  }
}
