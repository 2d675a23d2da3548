import ./design { Region }
import ./flatten { Paint }
import ./grid { Small, is_in, pixels, rect, samples }

const screen = rect(0, 0, 12, 12)

fn desktop(private: [Rect]) -> Map<Name, Source> {
  regions = List.filled_by(private.size, i => Region { name: "p{i}", area: private[i] })
  Map.of_pairs([("desktop", Source { width: 100, height: 100, private: regions })])
}

fn picture(crop: Rect, to: Rect) -> Piece {
  Piece {
    layer: "desktop",
    shows: :source(Picture { name: "desktop", crop }),
    to,
    clip: to,
    opacity: 100,
  }
}

fn lid(to: Rect, opacity: Int = 100) -> Piece {
  Piece { layer: "lid", shows: :cover("#000000"), to, clip: to, opacity }
}

// The private panel is the desktop's (4, 4) to (8, 8).
fn exposed(take pieces: List<Piece>) -> List<Rect> {
  faults(desktop([rect(4, 4, 4, 4)]), Frame { screen, pieces }).filter_map(fault => fault.at)
}

test "only an opaque cover above a private panel hides it" {
  (desk, panel) = (picture(screen, screen), rect(4, 4, 4, 4))
  expect exposed([desk, lid(panel)]).is_empty()
  expect exposed([desk]) == [panel]
  expect exposed([lid(panel), desk]) == [panel]
  expect exposed([desk, lid(panel, 99), lid(panel, 99), lid(panel, 99)]) == [panel]
  expect exposed([desk, picture(rect(20, 20, 4, 4), panel)]) == [panel]
  expect exposed([desk, Piece { ..lid(panel), clip: rect(4, 4, 3, 4) }]) == [rect(7, 4, 1, 4)]
  expect exposed([Piece { ..desk, opacity: 1 }]) == [panel]
}

test "a panel that's cropped away is hidden at any scale" {
  expect exposed([picture(rect(0, 0, 4, 100), rect(0, 0, 7, 3))]).is_empty()
  expect exposed([picture(rect(0, 0, 5, 100), rect(0, 0, 7, 3))]) == [rect(5, 0, 2, 1)]
}

test "a panel that's shrunk to less than a pixel is still exposed" {
  expect exposed([picture(rect(0, 0, 100, 100), rect(3, 3, 1, 1))]) == [rect(3, 3, 1, 1)]
}

type Ink = desktop(Small) | solid | tint
data Stroke { ink: Ink, to: Small, clip: Small? }
type Strokes = List<Stroke> where it.size <= 8

fn Stroke.piece(self) -> Piece {
  to = @to.rect()
  piece = match @ink {
    :desktop(crop) => picture(crop.rect(), to)
    :solid => lid(to)
    :tint => lid(to, 99)
  }

  Piece { ..piece, clip: @clip?.rect() else to }
}

fn Stroke.reaches(self, x: Int, y: Int) -> Bool {
  is_in(@to.rect(), x, y) and is_in((@clip else @to).rect(), x, y)
}

// The desktop's pixels that this stroke draws at (x, y).
fn Stroke.samples_at(self, x: Int, y: Int) -> List<(Int, Int)> {
  :desktop(crop) = @ink else return []
  samples(Scaling { crop: crop.rect(), to: @to.rect() }, x, y)
}

const everywhere = rect(-2, -2, 20, 20)

fn inside(area: Small) -> Rect { Rect { ..area.rect(), x: area.x + 2, y: area.y + 2 } }

test "a leak is reported just when painting the frame shows one" (strokes: Strokes, panel: Small) {
  is_leaking = pixels(everywhere).any(((x, y)) => {
    var is_private = false
    for stroke in strokes.filter(each => each.reaches(x, y)) {
      if stroke.ink is :solid { is_private = false }
      if stroke.samples_at(x, y).any(((u, v)) => is_in(inside(panel), u, v)) { is_private = true }
    }

    is_private
  })

  frame = Frame { screen, pieces: strokes.map(stroke => stroke.piece()) }
  expect faults(desktop([inside(panel)]), frame).is_empty() == not is_leaking
}

fn caption_kinds(area: Rect, take pieces: List<Piece>) -> List<FaultKind> {
  source = Source { width: 100, height: 100, readable: [Caption { name: "line", area }] }
  frame = Frame { screen, pieces, must_read: ["desktop"] }
  faults(Map.of_pairs([("desktop", source)]), frame).map(fault => fault.kind)
}

test "a caption has to be whole, opaque, large enough and on top" {
  (desk, line) = (picture(screen, screen), rect(2, 8, 8, 2))
  expect caption_kinds(line, [lid(screen), desk, lid(rect(0, 0, 12, 8))]).is_empty()
  expect caption_kinds(line, [picture(screen, rect(0, 0, 6, 6))]).is_empty()
  expect caption_kinds(line, []) == [:not_shown]
  expect caption_kinds(line, [picture(rect(3, 0, 12, 12), screen)]) == [:cut_off]
  expect caption_kinds(line, [picture(screen, rect(3, 0, 12, 12))]) == [:cut_off]
  expect caption_kinds(line, [Piece { ..desk, clip: rect(0, 0, 12, 9) }]) == [:cut_off]
  expect caption_kinds(line, [Piece { ..desk, opacity: 99 }]) == [:translucent]
  expect caption_kinds(line, [picture(screen, rect(0, 0, 5, 6))]) == [:too_small]
  expect caption_kinds(line, [picture(screen, rect(0, 0, 6, 5))]) == [:too_small]
  expect caption_kinds(line, [desk, lid(rect(9, 9, 1, 1), 1)]) == [:obscured]
}

test "one readable copy of a caption is enough" {
  zoom = picture(rect(50, 50, 2, 2), rect(0, 0, 4, 4))
  expect caption_kinds(rect(2, 8, 8, 2), [zoom, picture(screen, screen), zoom]).is_empty()
}

test "a caption passes just when painting the frame shows it" (strokes: Strokes, line: Small) {
  area = Rect { ..inside(line), width: line.width.ceil_div(3), height: line.height.ceil_div(3) }
  var is_shown = false
  for index, stroke in strokes {
    :desktop(crop) = stroke.ink else continue
    is_large = stroke.to.width * 2 >= crop.width and stroke.to.height * 2 >= crop.height
    is_whole = pixels(area).all(((u, v)) => is_in(crop.rect(), u, v))
    is_clear = pixels(stroke.to.rect()).all(((x, y)) => {
      is_seen = is_in(screen, x, y)
        and stroke.reaches(x, y)
        and not strokes[index + 1..].any(above => above.reaches(x, y))

      is_seen or not stroke.samples_at(x, y).any(((u, v)) => is_in(area, u, v))
    })

    if is_large and is_whole and is_clear { is_shown = true }
  }

  expect caption_kinds(area, strokes.map(stroke => stroke.piece())).is_empty() == is_shown
}
