// Previews, the check of a whole draft, and an edit's recheck.
import tasks
import server/scenarios
import /src/main { with_server }
import ./support/bodies {
  area, camera, desk, desk_layer, desktop_with, layer, layout, mail, mark, scene, transition, whole,
}
import ./support/people { sign_up }
import ./support/replies { edition_at }
import ./support/studio { Studio, draft_parts, open_studio, with_chat }

with scenarios

test "a preview shows what's visible, and where a panel leaks" {
  with_server(() => {
    ann = sign_up("ann")
    draft_parts(ann, with_chat)
    seen = ann.get("draft/layouts/chat/wide")
    expect seen.json_at("safe") == "true" and seen.text_at("pieces.0.layer") == "desk/screen"
    expect seen.json_at("pieces.0.visible") == "[{area(0, 0, 750, 150)},{area(0, 150, 960, 390)}]"

    _ = ann.draft("scenes/desk", desk(area(1500, 0, 420, 298)))
    leaking = ann.get("draft/layouts/chat/wide")
    expect leaking.json_at("safe") == "false" and leaking.text_at("faults.0.region") == "mail"
    expect leaking.json_at("faults.0.at") == area(750, 149, 210, 1)
  })
}

test "the vertical edition is checked by itself" {
  with_server(() => {
    ann = sign_up("ann")
    draft_parts(ann)
    for (x, fault) in [(656, "cut_off"), (1600, "not_shown")] {
      vertical = "\{\"scene\":\"show\",\"crop\":{area(x, 0, 320, 1080)}}"
      _ = ann.draft("layouts/work", "\{\"wide\":\{\"scene\":\"show\"},\"vertical\":{vertical}}")
      expect ann.get("draft/layouts/work/wide").int_at("faults.size") == 0
      expect ann.get("draft/layouts/work/vertical").text_at("faults.0.kind") == fault
    }
  })
}

test "each frame of a transition can be previewed" {
  with_server(() => {
    ann = sign_up("ann")
    draft_parts(ann, with_chat)
    expect ann.get("draft/transitions/shrink/wide/15").json_at("pieces.0.to")
      == area(0, 0, 1440, 810)
    expect ann.get("draft/transitions/shrink/wide/30").body
      == ann.get("draft/layouts/chat/wide").body
    for frame in [-1, 31] {
      expect ann.get("draft/transitions/shrink/wide/{frame}").status() == 404
    }

    _ = ann.delete("draft/layouts/chat")
    expect ann.get("draft/transitions/shrink/wide/0").text_at("flaw.kind") == "unknown_layout"
  })
}

test "a preview says why a layout can't be drawn" {
  with_server(() => {
    ann = sign_up("ann")
    draft_parts(ann)
    _ = ann.delete("draft/sources/desktop{ann.unmark()}")
    broken = ann.get("draft/layouts/work/wide")
    expect broken.status() == 422
    expect broken.json_at("flaw")
      == `{"kind":"unknown_source","name":"desktop","layer":"desk/screen"}`
    expect ann.get("draft/layouts/game/wide").status() == 404
    expect ann.get("draft/layouts/work/square").status() == 404
  })
}

test "a change to a shared scene is found in every layout and transition that has it" {
  with_server(() => {
    ann = sign_up("ann")
    draft_parts(ann, with_chat)
    expect ann.get("draft/check").body == `{"revision":11,"safe":true,"findings":[]}`

    _ = ann.draft("scenes/desk", desk(opacity: 99))
    report = ann.get("draft/check")
    expect report.json_at("safe") == "false" and report.int_at("findings.size") == 6
    for i, (cue, edition) in [
      (`{"layout":"work"}`, "wide"),
      (`{"layout":"chat"}`, "wide"),
      (`{"layout":"chat"}`, "vertical"),
      (`{"transition":"out"}`, "wide"),
      (`{"transition":"shrink"}`, "wide"),
      (`{"transition":"shrink"}`, "vertical"),
    ] {
      expect report.json_at("findings.{i}.of") == cue
      expect report.text_at("findings.{i}.edition") == edition
      expect report.text_at("findings.{i}.faults.0.kind") == "exposed"
    }
  })
}

test "the check names the first unsafe frame between two safe layouts" {
  with_server(() => {
    ann = sign_up("ann")
    draft_parts(ann)
    _ = ann.draft("scenes/other", desk().replace("lid", "patch"))
    for name in ["desk", "other"] { _ = ann.draft("layouts/{name}", layout(name)) }
    _ = ann.draft("transitions/swap", transition("desk", "other"))
    report = ann.get("draft/check")
    expect report.int_at("findings.size") == 2
    expect report.text_at("findings.0.of.transition") == "swap"
      and report.int_at("findings.0.frame") == 1
    expect report.json_at("findings.0.faults.0.at") == area(1856, 0, 64, 300)
  })
}

test "a finding lists the first 20 faults, and the preview has them all" {
  with_server(() => {
    Studio { bob, .. } = open_studio()
    var regions = List<Text>(), layers = List<Text>()
    for (source, letter) in [("one", "m"), ("two", "n")] {
      marks = List.filled_by(16, i => mark("{letter}{i}", area(20 * i, 0, 10, 10)))
      expect bob.draft("sources/{source}", desktop_with(marks)).status() == 200
      for i in 0..16 { regions.push("{letter}{i}") }
      layers.push(layer(source, "source", source, whole))
    }

    _ = bob.draft("scenes/card", scene(layers))
    (report, preview) = (bob.get("draft/check"), bob.get("draft/layouts/brb/wide"))
    expect edition_at(report, "findings.0") == "brb wide" and report.int_at("findings.0.frame") == 0
    expect report.int_at("findings.0.faults.size") == 20 and preview.int_at("faults.size") == 32
    for i, region in regions {
      expect preview.text_at("faults.{i}.region") == region
      if i < 20 {
        expect report.text_at("findings.0.faults.{i}.region") == region
      }
    }
  })
}

test "an edit's reply rechecks just what contains it" {
  with_server(() => {
    ann = sign_up("ann")
    draft_parts(ann, with_chat)
    shared = ann.draft("scenes/desk", desk(opacity: 99))
    expect shared.json_at("recheck.checked")
      == `[{"layout":"work"},{"layout":"chat"},{"transition":"out"},{"transition":"shrink"}]`
    expect shared.int_at("recheck.findings.size") == 6

    expect ann.draft("scenes/chat", scene([])).json_at("recheck.checked")
      == `[{"layout":"chat"},{"transition":"shrink"}]`
    expect ann.draft("sources/camera", camera).json_at("recheck") == `{"checked":[],"findings":[]}`
    expect ann.delete("draft/layouts/work").text_at("recheck.findings.0.flaw.kind")
      == "unknown_layout"
    expect ann.delete("draft/transitions/shrink").int_at("recheck.checked.size") == 0
  })
}

test "two edits that are only unsafe together aren't both called safe" {
  with_server(() => {
    ann = sign_up("ann")
    hal = ann.add_helper("hal")
    draft_parts(ann)
    with_lid = scene([desk_layer, layer("lid", "cover", "#000000", mail)])
    _ = ann.draft("scenes/show", with_lid)
    replies = simulate(only: [], () => tasks.map_index(2, i => match i {
      0 => ann.draft("scenes/desk", desk(area(0, 0, 1, 1)))
      else => hal.draft("scenes/show", scene([desk_layer]))
    }))

    first = replies.first_where(reply => reply.int_at("revision") == 10) else panic("one is first")
    expect first.json_at("recheck.findings") == "[]"
    last = replies.first_where(reply => reply.int_at("revision") == 11) else panic("both are saved")
    expect last.json_at("recheck") == "null" or last.int_at("recheck.findings.size") > 0
  })
}
