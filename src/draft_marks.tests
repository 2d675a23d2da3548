import ./grid { rect }
import ./sketch { desktop }

fn release_of(draft: Draft) -> Release {
  Release { id: "r", revision: draft.revision, released_at: Moment.epoch(), design: draft.design }
}

test "a mark that a release lacks keeps its name, and is scaled outward to the released size" {
  released = release_of(Draft { design: desktop([rect(0, 0, 10, 10)]) })
  design = desktop([rect(0, 0, 30, 30), rect(299, 31, 1, 3)], width: 300, height: 300)
  expect added_since(released, Draft { design })["desktop"]
    == [Region { name: "panel", area: rect(99, 10, 1, 2) }]
}

test "a renamed source's marks apply under its old name, to the releases from before that" {
  (first, second) = (rect(0, 0, 10, 10), rect(50, 0, 10, 10))
  var draft = Draft { revision: 1, design: desktop([]) }
  earlier = release_of(draft)
  draft.design = desktop([first])
  renames.rename(edit draft, "desktop", "pc")
  draft.revision += 1
  draft.design.sources["desktop"] = desktop([second]).sources["desktop"]

  expect added_since(earlier, draft)["desktop"].map(region => region.area) == [second, first]
  expect added_since(release_of(draft), draft).is_empty()
}
