// Turns nested scenes into a flat list of things to draw. All rounding happens before the checks,
// which look at the same numbers that the broadcasting client gets.
import json { Json }
import ./design { Color, Content, Design, Layer, Name, Opacity, Scene, View, max_layers, opaque }
import ./geometry { Rect, Scaling }
import ./outline { Leaf }

pub data Picture { name: Name, crop: Rect }
pub type Paint = source(Picture) | cover(Color)

// One source or cover on the screen. It's stretched over `to`, and drawn only inside `clip`.
// `layer` is the names of the layers that lead to it, as in "desk/lid".
pub data Piece is Json { layer: Text, shows: Paint, to: Rect, clip: Rect, opacity: Opacity }

pub fn Piece.painted(self) -> Rect { @to.intersection(@clip) }

// Where a layout puts a piece. `windows` are the places of the scenes around it, from the outside
// in. They're kept apart because each slides by itself in a transition, and where they overlap on
// the way can't be told from where they overlap at its ends.
pub data Placement { layer: Text, shows: Paint, to: Rect, windows: List<Rect>, opacity: Opacity }

pub fn Placement.piece(self) -> Piece {
  claim result.leaf() == @leaf()

  var clip = @to
  for window in @windows { clip = clip.intersection(window) }
  Piece { layer: @layer, shows: @shows, to: @to, clip, opacity: @opacity }
}

spec fn leaf_of(layer: Text, paint: Paint, opacity: Int) -> Leaf {
  shows: Content = match paint {
    :source(picture) => :source(picture.name)
    :cover(color) => :cover(color)
  }

  Leaf { path: layer.bytes, shows, is_solid: opacity == 100 }
}

pub spec fn Piece.leaf(self) -> Leaf { leaf_of(@layer, @shows, @opacity) }
pub spec fn Placement.leaf(self) -> Leaf { leaf_of(@layer, @shows, @opacity) }

pub spec fn leaves(pieces: [Piece]) -> [Leaf] { pieces.map(piece => piece.leaf()) }
pub spec fn placed_leaves(all: [Placement]) -> [Leaf] { all.map(placed => placed.leaf()) }

pub type FlawKind =
  | unknown_layout
  | unknown_scene
  | unknown_source
  | crop_outside_content
  | contains_itself
  | nested_too_deeply
  | too_many_layers
  | scaled_too_far

// Why something can't be drawn at all. `name` is what couldn't be shown. `layer` is "" if a
// layout or a transition names it.
pub data Flaw is Json { kind: FlawKind, name: Text, layer: Text = "" }

const max_scene_depth = 8

// Each level of nesting can magnify 16,384 times, so without this the numbers could overflow.
const reach = geometry.between(-1_000_000, -1_000_000, 1_000_000, 1_000_000)

// Where a scene is on the screen, and what the layers around it do to it.
data Group {
  path: Text,
  scenes: List<Name>,
  scaling: Scaling,
  windows: List<Rect>,
  opacity: Opacity,
}

spec fn Group.outline_of(self, design: Design, layer: Layer) -> [Leaf] {
  outer = Leaf { path: @path.bytes, shows: layer.shows, is_solid: @opacity == 100 }
  outline.of_content(design, outline.inside(outer, layer), max_scene_depth - @scenes.size)
}

// Places the pieces from the bottom to the top, including those that are out of view.
pub fn place(design: Design, view: View, screen: Rect) -> List<Placement> {
  // Nothing is lost, added or restacked, and a piece is opaque just if all the layers around it
  // are.
  claim if succeeds { placed_leaves(result) == outline.of_view(design, view) }

  scene = design.scenes.get(view.scene) else fail Flaw { kind: :unknown_scene, name: view.scene }
  crop = crop_within(view.crop, scene.width, scene.height)
    else fail Flaw { kind: :crop_outside_content, name: view.scene }

  scaling = Scaling { crop, to: screen }
  group = Group { path: "", scenes: [view.scene], scaling, windows: [], opacity: opaque }
  var layer_count = 0
  place_scene(design, scene, group, edit layer_count)
}

fn crop_within(wanted: Rect?, width: Int, height: Int) -> Rect? {
  whole = geometry.of_size(width, height)
  crop = wanted else whole
  if whole.encloses(crop) { crop } else { none }
}

// allow(may-not-terminate): place_layer refuses to go deeper than max_scene_depth.
fn place_scene(
  design: Design,
  scene: Scene,
  group: Group,
  edit layer_count: Int,
) -> List<Placement> {
  claim if succeeds {
    every piece in result { piece.opacity <= group.opacity }
  }

  claim if succeeds {
    placed_leaves(result) == scene.layers.flat_map(layer => group.outline_of(design, layer))
  }

  var pieces = List<Placement>()
  for layer in scene.layers {
    pieces.append(place_layer(design, layer, group, edit layer_count))
  }

  pieces
}

fn place_layer(
  design: Design,
  layer: Layer,
  group: Group,
  edit layer_count: Int,
) -> List<Placement> {
  // Nothing inside a translucent layer is opaque, so nothing inside one counts as a cover.
  claim if succeeds {
    every piece in result { piece.opacity <= min(layer.opacity, group.opacity) }
  }

  claim if succeeds { placed_leaves(result) == group.outline_of(design, layer) }

  path = if group.path.is_empty() { copy layer.name } else { "{group.path}/{layer.name}" }

  // Scenes count too, or a few that nest each other many times could take forever.
  layer_count += 1
  if layer_count > max_layers { fail flaw(:too_many_layers, layer, path) }

  // A cover grows to whole pixels, as a private region does. One that fits exactly can still fall a
  // pixel short, since the region is placed by its source's rounded edges.
  to = if layer.shows is :cover(_) {
    group.scaling.outward(layer.at)
  } else {
    group.scaling.nearest(layer.at)
  }

  if not reach.encloses(to) { fail flaw(:scaled_too_far, layer, path) }

  windows = group.windows
  opacity = combined(layer.opacity, group.opacity)
  match layer.shows {
    :cover(color) => [Placement { layer: path, shows: :cover(color), to, windows, opacity }]
    :source(name) => {
      source = design.sources.get(name) else fail flaw(:unknown_source, layer, path)
      crop = crop_within(layer.crop, source.width, source.height)
        else fail flaw(:crop_outside_content, layer, path)

      [Placement { layer: path, shows: :source(Picture { name, crop }), to, windows, opacity }]
    }
    :scene(name) => {
      scene = design.scenes.get(name) else fail flaw(:unknown_scene, layer, path)
      if group.scenes.has(name) { fail flaw(:contains_itself, layer, path) }
      if group.scenes.size >= max_scene_depth { fail flaw(:nested_too_deeply, layer, path) }
      crop = crop_within(layer.crop, scene.width, scene.height)
        else fail flaw(:crop_outside_content, layer, path)

      scenes = group.scenes + [name]
      inner = Group {
        path,
        scenes,
        scaling: Scaling { crop, to },
        windows: windows + [to],
        opacity,
      }

      place_scene(design, scene, inner, edit layer_count)
    }
  }
}

fn combined(inner: Opacity, outer: Opacity) -> Opacity {
  claim result <= min(inner, outer)
  claim (result == 100) == (inner == 100 and outer == 100)

  (inner * outer).ceil_div(opaque)
}

fn flaw(kind: FlawKind, layer: Layer, path: Str) -> Flaw {
  name = match layer.shows {
    :source(name) | :scene(name) => name[..]
    :cover(color) => color[..]
  }

  Flaw { kind, name, layer: path }
}
