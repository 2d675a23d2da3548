import ./grid { rect }

fn desktop(private: [Rect], width: Int = 100, height: Int = 100) -> Design {
  regions = private.map(area => Region { name: "panel", area })
  Design { sources: Map.of_pairs([("desktop", Source { width, height, private: regions })]) }
}

test "a mark may grow or be split, but not shrink, move or go" {
  panel = rect(10, 10, 20, 20)
  before = desktop([panel])
  expect keeps_marks(before, desktop([rect(0, 0, 50, 50)]))
  expect keeps_marks(before, desktop([rect(10, 10, 20, 5), rect(10, 15, 20, 15)]))
  expect keeps_marks(desktop([]), Design {})

  expect not keeps_marks(before, desktop([rect(10, 10, 20, 19)]))
  expect not keeps_marks(before, desktop([panel.moved(1, 0)]))
  expect not keeps_marks(before, desktop([]))
  expect not keeps_marks(before, Design {})
  expect not keeps_marks(before, desktop([panel], width: 200))
  expect not keeps_marks(before, desktop([panel], height: 200))
}

fn release_of(draft: Draft) -> Release {
  Release { id: "r", revision: draft.revision, released_at: Moment.epoch(), design: draft.design }
}

test "a mark that a release lacks keeps its name, and is scaled outward to the released size" {
  released = release_of(Draft { design: desktop([rect(0, 0, 10, 10)]) })
  design = desktop([rect(0, 0, 30, 30), rect(299, 31, 1, 3)], width: 300, height: 300)
  expect added_since(released, Draft { design })["desktop"]
    == [Region { name: "panel", area: rect(99, 10, 1, 2) }]
}

test "a renamed source's marks apply under its old name, to the releases from before that" {
  (first, second) = (rect(0, 0, 10, 10), rect(50, 0, 10, 10))
  var draft = Draft { revision: 1, design: desktop([]) }
  earlier = release_of(draft)
  draft.design = desktop([first])
  renames.rename(edit draft, "desktop", "pc")
  draft.revision += 1
  draft.design.sources["desktop"] = desktop([second]).sources["desktop"]

  expect added_since(earlier, draft)["desktop"].map(region => region.area) == [second, first]
  expect added_since(release_of(draft), draft).is_empty()
}
