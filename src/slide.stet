// How the pieces of one layout slide to those of another. This only proposes frames, and
// safety.stet decides whether they may be shown.
import ./design { Direction, Opacity }
import ./flatten { Paint, Picture, Piece, Placement, placed_leaves }
import ./geometry { Rect }
import ./outline

// Where a piece is when the transition starts, and where it is when it ends. It has the same path
// at both, so it's in as many scenes.
pub data Track { start: Placement, end: Placement } where start.windows.size == end.windows.size

// It's opaque at both ends only if neither layout lets its layer be seen through.
pub spec fn Track.is_true_to(self, from: [Placement], to: [Placement]) -> Bool {
  if @start.opacity == 100 and @end.opacity == 100 {
    outline.is_solid_throughout(placed_leaves(from), placed_leaves(to), @end.leaf())
  }
}

spec fn are_true_to(groups: [List<Track>], from: [Placement], to: [Placement]) -> Bool {
  every group in groups {
    every track in group { track.is_true_to(from, to) }
  }
}

// A piece that's in both layouts moves from its old place to its new one. The others leave the
// screen, or enter it, in the given direction.
//
// The tracks are stacked as in the new layout. A piece that leaves stays just above the moving
// piece that it was above, so that a cover doesn't drop behind its panel.
pub fn tracks(
  from: [Placement],
  to: [Placement],
  direction: Direction,
  screen: Rect,
) -> List<Track> {
  claim every track in result { track.is_true_to(from, to) }

  (dx, dy) = (direction.dx * screen.width, direction.dy * screen.height)

  // Group 0 is at the very bottom, and group i + 1 goes with `to[i]`.
  var groups = List.filled(to.size + 1, List<Track>()), group = 0
  for piece in from {
    invariant are_true_to(groups, from, to)

    if to.find_where(other => is_same_layer(piece, other)) is some(index) {
      group = index + 1
      groups[group].push(Track { start: piece, end: to[index] })
    } else {
      groups[group].push(Track {
        start: shifted(piece, screen, 0, 0),
        end: shifted(piece, screen, dx, dy),
      })
    }
  }

  for index, piece in to {
    invariant are_true_to(groups, from, to)

    if not from.any(other => is_same_layer(other, piece)) {
      groups[index + 1].push(Track {
        start: shifted(piece, screen, -dx, -dy),
        end: shifted(piece, screen, 0, 0),
      })
    }
  }

  groups.flat_map(each => each)
}

fn is_same_layer(a: Placement, b: Placement) -> Bool {
  claim result == a.leaf().is_same_layer(b.leaf())

  a.layer == b.layer and match (a.shows, b.shows) {
    (:source(first), :source(second)) => first.name == second.name
    (:cover(_), :cover(_)) => true
    (:source(_), :cover(_)) | (:cover(_), :source(_)) => false
  }
}

// What was past the screen's edge doesn't come into view.
fn shifted(piece: Placement, screen: Rect, dx: Int, dy: Int) -> Placement {
  windows = ([screen] + piece.windows).map(window => window.moved(dx, dy))
  Placement { ..piece, to: piece.to.moved(dx, dy), windows }
}

// A moment strictly between the two layouts.
pub data Progress { step: Int, steps: Int } where 0 < step < steps

pub fn Track.at(self, progress: Progress) -> Piece {
  // A cover that's fading in or out isn't opaque yet, or isn't any more.
  claim if result.opacity == 100 { @start.opacity == 100 and @end.opacity == 100 }
  claim result.layer == @end.layer and result.leaf().shows == @end.leaf().shows

  shows: Paint = match (@start.shows, @end.shows) {
    (:source(start), :source(end)) =>
      :source(Picture { ..end, crop: progress.rect(start.crop, end.crop) })
    else => @end.shows
  }

  // A panel and its cover are rounded separately as they or their scene change size, which can put
  // them a pixel apart. To make up for that, the cover grows by one.
  spare = if shows is :cover(_) and @is_resized() { 1 } else { 0 }
  to = progress.rect(@start.to, @end.to, spare)
  var clip = to
  for depth, window in @start.windows {
    clip = clip.intersection(progress.rect(window, @end.windows[depth]))
  }

  opacity = progress.number(@start.opacity, @end.opacity)
  Piece { layer: @end.layer, shows, to, clip, opacity }
}

// Whether the piece, or any scene around it, changes size.
fn Track.is_resized(self) -> Bool {
  for depth, window in @start.windows {
    if not is_same_size(window, @end.windows[depth]) { return true }
  }

  not is_same_size(@start.to, @end.to)
}

fn is_same_size(a: Rect, b: Rect) -> Bool { a.width == b.width and a.height == b.height }

fn Progress.number(self, start: Int, end: Int) -> Int {
  claim min(start, end) <= result <= max(start, end)
  claim start == end or result < max(start, end)

  start + ((end - start) * @step).floor_div(@steps)
}

// Each edge moves by itself, so rectangles that touch at both ends touch all the way.
fn Progress.rect(self, start: Rect, end: Rect, spare: Int = 0) -> Rect {
  geometry.between(
    @number(start.x, end.x) - spare,
    @number(start.y, end.y) - spare,
    @number(start.right(), end.right()) + spare,
    @number(start.bottom(), end.bottom()) + spare,
  )
}
