import ./design { Layout, Transition, View }
import ./grid { rect }
import ./sketch { add_scene, nest, show }

// "desk" is in the vertical edition of "work", two levels down, and "loop" contains itself.
fn studio() -> Design {
  whole = rect(0, 0, 1920, 1080)
  var design = Design {}
  add_scene(edit design, "tall", [nest("frame", whole)])
  add_scene(edit design, "frame", [nest("desk", whole)])
  add_scene(edit design, "desk", [show("desktop", whole)])
  add_scene(edit design, "loop", [nest("loop", whole), show("camera", whole)])
  design.layouts["work"] = Layout { wide: View { scene: "loop" }, vertical: View { scene: "tall" } }
  design.layouts["talk"] = Layout { wide: View { scene: "loop" }, vertical: View { scene: "loop" } }
  design.transitions["start"] = Transition { from: "talk", to: "work", direction: :up, steps: 9 }
  design.transitions["end"] = Transition { from: "talk", to: "gone", direction: :up, steps: 9 }
  design
}

test "an edit reaches the layouts that contain it, and their transitions" {
  in_work: List<Cue> = [:layout("work"), :transition("start")]
  expect of_content(studio(), :source("desktop")) == in_work
  expect of_content(studio(), :scene("desk")) == in_work
  expect of_content(studio(), :scene("tall")) == in_work
  expect of_content(studio(), :source("camera")).size == 4
  expect of_content(studio(), :source("desk")).is_empty()
  expect of_layouts(studio(), ["gone"]) == [:transition("end")]
}
