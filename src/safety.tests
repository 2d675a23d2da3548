import ./flatten { Paint }
import ./grid { Small, is_in, pixels, rect, samples }

const screen = rect(0, 0, 12, 12)

fn desktop(private: [Rect]) -> Map<Name, Source> {
  regions = List.filled_by(private.size, i => Region { name: "p{i}", area: private[i] })
  Map.of_pairs([("desktop", Source { width: 100, height: 100, private: regions })])
}

fn picture(crop: Rect, to: Rect) -> Piece {
  Piece {
    layer: "desktop",
    shows: :source(Picture { name: "desktop", crop }),
    to,
    clip: to,
    opacity: 100,
  }
}

fn lid(to: Rect, opacity: Int = 100) -> Piece {
  Piece { layer: "lid", shows: :cover("#000000"), to, clip: to, opacity }
}

// The private panel is the desktop's (4, 4) to (8, 8).
fn exposed(take pieces: List<Piece>) -> List<Rect> {
  faults(desktop([rect(4, 4, 4, 4)]), Frame { screen, pieces }).map(fault => fault.at)
}

test "only an opaque cover above a private panel hides it" {
  (desk, panel) = (picture(screen, screen), rect(4, 4, 4, 4))
  expect exposed([desk, lid(panel)]).is_empty()
  expect exposed([desk]) == [panel]
  expect exposed([lid(panel), desk]) == [panel]
  expect exposed([desk, lid(panel, 99), lid(panel, 99), lid(panel, 99)]) == [panel]
  expect exposed([desk, picture(rect(20, 20, 4, 4), panel)]) == [panel]
  expect exposed([desk, Piece { ..lid(panel), clip: rect(4, 4, 3, 4) }]) == [rect(7, 4, 1, 4)]
  expect exposed([Piece { ..desk, opacity: 1 }]) == [panel]
}

test "a panel that's cropped away is hidden at any scale" {
  expect exposed([picture(rect(0, 0, 4, 100), rect(0, 0, 7, 3))]).is_empty()
  expect exposed([picture(rect(0, 0, 5, 100), rect(0, 0, 7, 3))]) == [rect(5, 0, 2, 1)]
}

test "a panel that's shrunk to less than a pixel is still exposed" {
  expect exposed([picture(rect(0, 0, 100, 100), rect(3, 3, 1, 1))]) == [rect(3, 3, 1, 1)]
}

type Ink = desktop(Small) | solid | tint
data Stroke { ink: Ink, to: Small, clip: Small? }
type Strokes = List<Stroke> where it.size <= 8

fn Stroke.piece(self) -> Piece {
  to = @to.rect()
  piece = match @ink {
    :desktop(crop) => picture(crop.rect(), to)
    :solid => lid(to)
    :tint => lid(to, 99)
  }

  Piece { ..piece, clip: @clip?.rect() else to }
}

fn Stroke.reaches(self, x: Int, y: Int) -> Bool {
  is_in(@to.rect(), x, y) and is_in((@clip else @to).rect(), x, y)
}

// The desktop's pixels that this stroke draws at (x, y).
fn Stroke.samples_at(self, x: Int, y: Int) -> List<(Int, Int)> {
  :desktop(crop) = @ink else return []
  samples(Scaling { crop: crop.rect(), to: @to.rect() }, x, y)
}

const everywhere = rect(-2, -2, 20, 20)

fn inside(area: Small) -> Rect { Rect { ..area.rect(), x: area.x + 2, y: area.y + 2 } }

test "a leak is reported just when painting the frame shows one" (strokes: Strokes, panel: Small) {
  is_leaking = pixels(everywhere).any(((x, y)) => {
    var is_private = false
    for stroke in strokes.filter(each => each.reaches(x, y)) {
      if stroke.ink is :solid { is_private = false }
      if stroke.samples_at(x, y).any(((u, v)) => is_in(inside(panel), u, v)) { is_private = true }
    }

    is_private
  })

  frame = Frame { screen, pieces: strokes.map(stroke => stroke.piece()) }
  expect faults(desktop([inside(panel)]), frame).is_empty() == not is_leaking
}
