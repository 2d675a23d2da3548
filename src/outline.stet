// What a design says is in a scene, leaving out where. It's only for claims, which compare the
// pieces that are drawn with it, and it shares no code with flatten.stet.
import ./design { Content, Design, Layer, Name, View }

// A source or a cover, with the names of the layers that lead to it. It's solid if each of those
// layers is fully opaque.
pub spec data Leaf { path: [u8], shows: Content, is_solid: Bool }

// From the bottom to the top.
pub spec fn of_view(design: Design, view: View) -> [Leaf] {
  of_content(design, Leaf { path: [], shows: :scene(view.scene), is_solid: true }, 8)
}

// A scene that's missing, or more than `levels` deep, is left as a leaf. No piece matches that.
pub spec fn of_content(design: Design, outer: Leaf, levels: Int) -> [Leaf] {
  decreases levels

  if levels > 0 and outer.shows is :scene(name) and design.scenes.get(name) is some(scene) {
    scene.layers.flat_map(layer => of_content(design, inside(outer, layer), levels - 1))
  } else {
    [outer]
  }
}

pub spec fn inside(outer: Leaf, layer: Layer) -> Leaf {
  Leaf {
    path: if outer.path.is_empty() {
      layer.name.bytes
    } else {
      outer.path + ['/'] + layer.name.bytes
    },
    shows: layer.shows,
    is_solid: outer.is_solid and layer.opacity == 100,
  }
}

pub spec fn has_source(leaves: [Leaf], name: Name) -> Bool {
  any leaf in leaves { leaf.shows == :source(name) }
}

// A cover that changes color is still the same layer.
pub spec fn Leaf.is_same_layer(self, other: Leaf) -> Bool {
  @path == other.path
    and (@shows == other.shows or (@shows is :cover(_) and other.shows is :cover(_)))
}

spec fn has_layer(leaves: [Leaf], wanted: Leaf) -> Bool {
  any leaf in leaves { leaf.is_same_layer(wanted) }
}

spec fn has_solid_layer(leaves: [Leaf], wanted: Leaf) -> Bool {
  any leaf in leaves { leaf.is_same_layer(wanted) and leaf.is_solid }
}

// One layout has this layer or both do, and it's solid in each that has it.
pub spec fn is_solid_throughout(from: [Leaf], to: [Leaf], layer: Leaf) -> Bool {
  (has_layer(from, layer) or has_layer(to, layer))
    and (if has_layer(from, layer) { has_solid_layer(from, layer) })
    and if has_layer(to, layer) { has_solid_layer(to, layer) }
}
