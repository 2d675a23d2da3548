// Short ways to write a design in a test.
import ./design { Area, Design, Layer, Name, Opacity, Region, Scene, Source, opaque }
import ./geometry { Rect }

pub fn cover(name: Name, at: Area, opacity: Opacity = opaque) -> Layer {
  Layer { name, shows: :cover("#000000"), at, opacity }
}

// A layer that has the name of the source or scene that it shows.
pub fn show(name: Name, at: Area, crop: Area? = none, opacity: Opacity = opaque) -> Layer {
  Layer { name, shows: :source(name), at, crop, opacity }
}

pub fn nest(name: Name, at: Area, crop: Area? = none, opacity: Opacity = opaque) -> Layer {
  Layer { name, shows: :scene(name), at, crop, opacity }
}

pub fn add_scene(edit design: Design, name: Name, take layers: List<Layer>) {
  design.scenes[name] = Scene { width: 1920, height: 1080, layers }
}

// A design with just one source, which has these private marks.
pub fn desktop(private: [Rect], width: Int = 100, height: Int = 100) -> Design {
  regions = private.map(area => Region { name: "panel", area })
  Design { sources: Map.of_pairs([("desktop", Source { width, height, private: regions })]) }
}
