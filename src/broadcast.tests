import ./design { Design, Layout, Region, Source, View }
import ./grid { rect }
import ./sketch { add_scene }
import ./state { Draft, Release }

test "a stored release that doesn't pass the check isn't sent" {
  area = rect(0, 0, 10, 10)
  var design = Design {}
  design.sources["desktop"] = Source {
    width: 10,
    height: 10,
    private: [Region { name: "mail", area }],
  }

  add_scene(edit design, "desk", [sketch.show("desktop", area)])
  design.layouts["desk"] = Layout { wide: View { scene: "desk" }, vertical: View { scene: "desk" } }
  release = Release { id: "r", revision: 1, released_at: Moment.epoch(), design }
  live = Live(release, Draft {})
  expect playback(live, :layout("desk"), :wide) fails error.Error { status: 409, .. }
}
