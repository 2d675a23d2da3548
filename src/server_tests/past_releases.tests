// The list of past releases, and how the draft differs from one.
import server/scenarios { set_disk_fault, wait }
import /src/main { crash_and_restart, with_server }
import ./support/bodies { area, cap_layer, desk, desk_layer, desktop_with, mail_mark, mark, scene }
import ./support/people { sign_up }
import ./support/replies { changes_in }
import ./support/studio { Studio, dropped_captions, open_studio }

with scenarios

test "a past release is listed as it was when live, and shown with its design" {
  with_server(() => {
    Studio { ann, bob, first, .. } = open_studio()
    design = ann.get("draft").json_at("design")
    fields = ann.get("release").body.trim_suffix(`,"withheld":[]}`)
    expect bob.get("releases").body == "\{\"releases\":[{fields},\"live\":true}]}"

    _ = bob.draft("scenes/show", scene([desk_layer]))
    second = ann.release(9, `,"layouts":["brb"]`).text_at("release")
    expect bob.history() == ["{second}*", first]
    expect bob.get("releases/{first}").body == "{fields},\"live\":false,\"design\":{design}}"
    expect bob.get("releases/{second}").json_at("live") == "true"
    expect bob.get("releases/{second}").json_at("design.transitions") == "\{}"
    expect bob.get("releases/nope").status() == 404
  })
}

test "the ten newest releases are kept, off the air too, until the account is deleted" {
  with_server(() => {
    Studio { ann, bob, first, .. } = open_studio()
    later = List.filled_by(9, _ => ann.release(8).text_at("release")).reversed()
    expect ann.release(7).status() == 409

    set_disk_fault(:full)
    expect ann.release(8).status() == 507
    set_disk_fault(:ok)
    expect ann.withdraw().status() == 204
    crash_and_restart()
    expect ann.history() == later + [first]

    newest = ann.release(8).text_at("release")
    expect ann.history() == ["{newest}*"] + later and ann.get("releases/{first}").status() == 404

    expect ann.client.delete("/me").status() == 204
    wait(1m)
    expect bob.get("releases").status() == 404 and bob.get("releases/{newest}").status() == 404
    expect sign_up("ann").get("releases").body == `{"releases":[]}`
  })
}

test "the changes show dropped captions, until the scene is saved back as it was" {
  with_server(() => {
    Studio { ann, bob, first, .. } = open_studio()
    _ = bob.draft("scenes/show", scene([desk_layer]))
    changes = ann.get("draft/changes")
    expect changes_in(changes) == dropped_captions and changes.text_at("release") == first
    expect changes.json_at("affected.0")
      == `{"of":{"layout":"work"},"edition":"wide","lost_captions":["cap"]}`

    _ = bob.draft("scenes/show", scene([desk_layer, cap_layer]))
    undone = bob.get("draft/changes")
    expect changes_in(undone) == [] and undone.int_at("revision") == 10
  })
}

test "an edition that crops a changed layer away isn't affected" {
  with_server(() => {
    Studio { ann, bob, .. } = open_studio()
    _ = bob.draft("scenes/desk", desk(color: "#ff0000"))
    expect changes_in(ann.get("draft/changes"))
      == [`scenes.changed ["desk"]`, "work wide []", "out wide []"]
  })
}

test "marks in another order count as a change, which affects and withholds nothing" {
  with_server(() => {
    Studio { ann, bob, .. } = open_studio()
    code = mark("code", area(1600, 50, 100, 100))
    _ = bob.draft("sources/desktop", desktop_with([mail_mark, code]))
    expect ann.release(9).status() == 201
    expect bob.draft("sources/desktop", desktop_with([code, mail_mark])).status() == 200
    expect changes_in(ann.get("draft/changes")) == [`sources.changed ["desktop"]`]
    expect ann.withheld() == []
  })
}

test "the changes are since the live release, or a kept one that's named" {
  with_server(() => {
    Studio { ann, bob, first, .. } = open_studio()
    _ = bob.draft("scenes/show", scene([desk_layer]))
    _ = ann.release(9, `,"layouts":["work"]`)
    expect changes_in(ann.get("draft/changes"))
      == [`layouts.added ["brb"]`, `transitions.added ["out"]`]
    expect changes_in(ann.get("draft/changes?since={first}")) == dropped_captions
    for id in ["", "nope"] { expect ann.get("draft/changes?since={id}").status() == 404 }
    expect ann.get("draft/changes?since={first}&since={first}").status() == 400

    _ = ann.withdraw()
    expect ann.get("draft/changes").status() == 404
    expect ann.get("draft/changes?since={first}").text_at("release") == first
  })
}
