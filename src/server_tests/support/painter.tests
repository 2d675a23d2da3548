// A model of what the audience sees of a mark on the desktop, which paints each pixel. It shares no
// code with the check.
import json { Json }
import /src/flatten { Picture, Piece }
import /src/geometry { Rect }
import /src/grid { is_in }

// The released desktop's edges: of the two vertical strips, and of the lid.
pub table Edge | x: Int {
  west_end     | 608
  work_start   | 656
  work_end     | 1264
  lid_start    | 1500
  lid_middle   | 1700
}

pub table Monitor | width: Int | height: Int {
  released        | 1920       | 1080
  doubled         | 3840       | 2160
  small           | 640        | 360
  odd             | 1001       | 777
}

pub type Nudge = Int where -3 <= it <= 1

pub type Side = Int where 1 <= it <= 3

// A small private mark, near where an edge meets the bottom of the lid.
pub data Spot { edge: Edge, dx: Nudge, dy: Nudge, width: Side, height: Side }

pub fn Spot.on(self, monitor: Monitor) -> Rect {
  (x, y) = (@edge.x * monitor.width / 1920, 300 * monitor.height / 1080)
  Rect { x: x + @dx, y: y + @dy, width: @width, height: @height }
}

// Cuts a line in `n` and in `m`, and returns which of the `m` touch the `n`'s `first` to `end`.
fn touched(first: Int, end: Int, n: Int, m: Int) -> List<Int> {
  List.filled_by(m, j => j).filter(j => first * m < (j + 1) * n and j * n < end * m)
}

// The pixels along one axis of the screen that a piece draws from these pixels of its source.
fn drawn_from(marked: [Int], crop: (Int, Int), to: (Int, Int)) -> List<Int> {
  shown = marked.map(at => at - crop.0).filter(at => 0 <= at < crop.1)
  shown.flat_map(at => touched(at, at + 1, crop.1, to.1)).map(at => at + to.0)
}

pub data Sent is Json { frames: List<List<Piece>> }

// Paints the frames that a client was sent, and looks for a pixel of this area of the desktop.
pub fn Sent.shows(self, marked: Rect, monitor: Monitor) -> Bool {
  across = touched(marked.x, marked.x + marked.width, monitor.width, 1920)
  down = touched(marked.y, marked.y + marked.height, monitor.height, 1080)
  for pieces in @frames {
    for index, piece in pieces {
      :source(Picture { crop, .. }) = piece.shows else continue
      covers = pieces[index + 1..].filter(each => each.shows is :cover(_) and each.opacity == 100)
      rows = drawn_from(down, (crop.y, crop.height), (piece.to.y, piece.to.height))
      for x in drawn_from(across, (crop.x, crop.width), (piece.to.x, piece.to.width)) {
        for y in rows {
          if is_in(piece.clip, x, y) and not covers.any(each => is_in(each.clip, x, y)) {
            return true
          }
        }
      }
    }
  }

  false
}
