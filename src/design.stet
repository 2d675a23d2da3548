// What a streamer and their helpers draw. The same types are read from requests and stored.
import json { Json }
import ./geometry { Rect }

const name_letters = ascii_set("abcdefghijklmnopqrstuvwxyz0123456789-_")
const hex_digits = ascii_set("0123456789abcdefABCDEF")

pub type Name = Text
  where 1 <= it.size <= 40 and it.bytes.all(byte => name_letters.has(byte)),
    "must be 1 to 40 lower-case letters, digits, dashes or underscores"

// It has no alpha, so only a layer's opacity can make a cover translucent.
pub type Color = Text
  where it.size == 7 and it.starts_with("#") and it.bytes[1..].all(byte => hex_digits.has(byte)),
    "must be a color such as #1a2b3c"

pub const max_length = 16_384
pub const max_layers = 128
pub const opaque = 100
const max_marks = 16

pub type Length = Int where 1 <= it <= max_length
pub type Scale = Int where 1 <= it <= 1_000
pub type Opacity = Int where 1 <= it <= opaque

// A rectangle that someone drew.
pub type Area = Rect
  where -max_length <= it.x <= max_length
      and -max_length <= it.y <= max_length
      and 1 <= it.width <= max_length
      and 1 <= it.height <= max_length,
    "must have an x and a y from -16384 to 16384, and a width and a height from 1 to 16384"

pub data Region { name: Name, area: Area }
pub type Regions = List<Region> where it.size <= max_marks

// An area that must stay readable. It may be shrunk to `min_scale` percent of its size.
pub data Caption { name: Name, area: Area, min_scale: Scale = 50 }
pub type Captions = List<Caption> where it.size <= max_marks

// Something that the broadcasting client can draw, such as a screen capture or a camera. Marks are
// on the source and not on a layer, so that they follow it into every layer that shows it.
pub data Source { width: Length, height: Length, private: Regions = [], readable: Captions = [] }
  where private.all(region => geometry.of_size(width, height).encloses(region.area))
      and readable.all(caption => geometry.of_size(width, height).encloses(caption.area)),
    "a marked area must be inside its source"

pub Source is Json

pub type Content = source(Name) | scene(Name) | cover(Color)

// Shows the `crop` of its content, or all of it, scaled to fill `at` in the layer's scene.
pub data Layer {
  name: Name,
  shows: Content,
  at: Area,
  crop: Area? = none,
  opacity: Opacity = opaque,
} where not (shows is :cover(_) and crop is not none), "a cover can't be cropped"

// From the bottom to the top.
pub type Layers = List<Layer>
  where it.size <= max_layers and it.all(layer => it.count(other => other.name == layer.name) == 1),
    "must be at most 128 layers, each with a name of its own"

pub data Scene is Json { width: Length, height: Length, layers: Layers }

// The `crop` of a scene, or all of it, scaled to fill the screen.
pub data View { scene: Name, crop: Area? = none }

pub data Layout is Json { wide: View, vertical: View }

pub table Direction | dx: Int | dy: Int {
  left              | -1      | 0
  right             | 1       | 0
  up                | 0       | -1
  down              | 0       | 1
}

pub type Steps = Int where 1 <= it <= 120

// Frame 0 is the layout `from`, and frame `steps` is the layout `to`. One step is a cut.
pub data Transition is Json { from: Name, to: Name, direction: Direction, steps: Steps }

// Its parts refer to each other by name. A draft is work in progress, so a name may lead nowhere.
pub data Design is Json {
  sources: Map<Name, Source> = Map(),
  scenes: Map<Name, Scene> = Map(),
  layouts: Map<Name, Layout> = Map(),
  transitions: Map<Name, Transition> = Map(),
}

pub fn Design.is_within_quota(self) -> Bool {
  @sources.size <= 100 and @scenes.size <= 100 and @layouts.size <= 50 and @transitions.size <= 200
}

// It has the whole's sources, marks and scenes, and some of its layouts and transitions.
pub fn Design.is_part_of(self, whole: Design) -> Bool {
  // This is the same name by name, which is how a proof about a selection needs it.
  claim result
    == ((every name: Name { @sources.get(name) == whole.sources.get(name) })
      and (every name: Name { @scenes.get(name) == whole.scenes.get(name) })
      and (every name, layout in @layouts { whole.layouts.get(name) == layout })
      and every name, transition in @transitions { whole.transitions.get(name) == transition })

  @sources == whole.sources
    and @scenes == whole.scenes
    and @layouts.all((name, layout) => whole.layouts.get(name) == layout)
    and @transitions.all((name, transition) => whole.transitions.get(name) == transition)
}
