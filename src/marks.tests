import ./grid { rect }
import ./sketch { desktop }

test "a mark may grow or be split, but not shrink, move or go" {
  panel = rect(10, 10, 20, 20)
  before = desktop([panel])
  expect keeps_marks(before, desktop([rect(0, 0, 50, 50)]))
  expect keeps_marks(before, desktop([rect(10, 10, 20, 5), rect(10, 15, 20, 15)]))
  expect keeps_marks(desktop([]), Design {})

  expect not keeps_marks(before, desktop([rect(10, 10, 20, 19)]))
  expect not keeps_marks(before, desktop([panel.moved(1, 0)]))
  expect not keeps_marks(before, desktop([]))
  expect not keeps_marks(before, Design {})
  expect not keeps_marks(before, desktop([panel], width: 200))
  expect not keeps_marks(before, desktop([panel], height: 200))
}
