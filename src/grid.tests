// Helpers for tests that look at each pixel. They share no code with geometry.stet.
import ./geometry { Rect, Scaling }

// The rectangles are small, so that they often overlap and each pixel can be looked at.
pub type Place = Int where -2 <= it <= 9
pub type Extent = Int where 1 <= it <= 9
pub data Small { x: Place, y: Place, width: Extent, height: Extent }

pub fn Small.rect(self) -> Rect { Rect { x: @x, y: @y, width: @width, height: @height } }

pub fn rect(x: Int, y: Int, width: Int, height: Int) -> Rect { Rect { x, y, width, height } }

pub fn is_in(area: Rect, x: Int, y: Int) -> Bool {
  area.x <= x < area.x + area.width and area.y <= y < area.y + area.height
}

pub fn pixels(area: Rect) -> List<(Int, Int)> {
  var all = List<(Int, Int)>()
  for y in area.y..area.y + area.height {
    for x in area.x..area.x + area.width { all.push((x, y)) }
  }

  all
}

// Blows the picture up until each pixel of the screen is a whole number of dots, and returns the
// picture's pixel under each dot of the screen's (x, y).
pub fn samples(scaling: Scaling, x: Int, y: Int) -> List<(Int, Int)> {
  Scaling { crop, to } = scaling
  dots = rect((x - to.x) * crop.width, (y - to.y) * crop.height, crop.width, crop.height)
  pixels(dots).map(((across, down)) => (crop.x + across / to.width, crop.y + down / to.height))
}
