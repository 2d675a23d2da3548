import ./design { Design }
import ./geometry { Rect }
import ./grid { rect }
import ./sketch { desktop }

fn released(private: [Rect]) -> Release {
  Release { id: "r", revision: 1, released_at: Moment.epoch(), design: desktop(private) }
}

test "a draft with no private pixel that the release lacks gives a fetch nothing more to check" {
  panel = rect(10, 10, 20, 20)
  halves = [rect(10, 10, 20, 5), rect(10, 15, 20, 15)]
  for design in [desktop([panel]), desktop(halves), desktop(halves[1..]), desktop([]), Design {}] {
    expect Live(released([panel]), Draft { design }).late_marks.is_empty()
  }
}

test "a fetch starts again for a new private pixel, and not for another edit" {
  panel = rect(10, 10, 20, 20)
  live = Live(released([panel]), Draft { design: desktop([panel]) })
  expect live.is_up_to_date(Draft {})
  expect not live.is_up_to_date(Draft { design: desktop([panel.moved(1, 0)]) })
}
