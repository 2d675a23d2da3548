// Restoring a past release.
import json
import tasks
import server/scenarios { Reply, wait }
import /src/geometry { Rect }
import /src/main { crash_and_restart, with_server }
import ./support/bodies {
  Lid, area, bank, camera, cap_layer, desk, desk_layer, desktop_with, layer, mail, mail_mark, mark,
  scene, whole,
}
import ./support/painter { Monitor, Sent, Spot }
import ./support/replies { answer_of, changes_in, edition_at, findings_in, frames_in }
import ./support/studio { Age, Studio, dropped_captions, editions, fetch_frames, open_studio }

with scenarios

test "going back makes a new release of the old frames, and leaves the draft alone" {
  with_server(() => {
    Studio { ann, bob, client, first, sent } = open_studio()
    _ = bob.draft("scenes/show", scene([desk_layer]))
    (second, draft) = (ann.release(9).text_at("release"), ann.get("draft").body)
    for id in [first, "nope"] {
      refused = bob.restore(id)
      expect refused.status() == 403 and refused.text_at("error") == "streamer_only"
    }

    expect ann.restore("nope").status() == 404

    wait(1m)
    restored = ann.restore(first)
    expect restored.status() == 201 and restored.int_at("revision") == 8
    expect restored.json_at("withheld") == "[]"
    expect restored.text_at("released_at") > ann.get("releases/{second}").text_at("released_at")
    expect fetch_frames(client) == frames_in(sent)
    expect client.get("/broadcast").body == restored.body and not restored.contains(first)

    third = restored.text_at("release")
    expect ann.history() == ["{third}*", second, first]
    expect bob.get("releases").text_at("releases.0.restored_from") == first
    expect bob.get("releases/{third}").text_at("restored_from") == first
    expect ann.get("draft").body == draft
    expect changes_in(ann.get("draft/changes")) == dropped_captions
    expect changes_in(ann.get("draft/changes?since={second}")) == []
  })
}

test "a release that shows what's private now comes back only without those layouts" {
  with_server(() => {
    Studio { ann, bob, first, .. } = open_studio()
    _ = bob.draft("sources/desktop", desktop_with([mail_mark, mark("bank", bank)]))
    _ = bob.draft("scenes/desk", desk(above: [layer("safe", "cover", "#000000", bank)]))
    second = ann.release(10).text_at("release")
    expect findings_in(ann.restore(first))
      == ["work wide 0: bank exposed", "out wide 0: bank exposed"]
    expect ann.restore(first, `{"layouts":["nope"]}`).text_at("error") == "unknown_layout"
    expect ann.restore(first, `{"layouts":[]}`).text_at("error") == "no_layouts"
    expect ann.history() == ["{second}*", first]

    card = ann.restore(first, `{"layouts":["brb"]}`)
    expect card.status() == 201 and card.json_at("layouts") == `["brb"]`
    expect card.json_at("transitions") == "\{}"
    expect ann.restore(card.text_at("release"), `{"layouts":["work"]}`).text_at("error")
      == "unknown_layout"
  })
}

test "going back scales the draft's marks, and later ones withhold its editions" {
  with_server(() => {
    Studio { ann, bob, client, first, sent } = open_studio()
    frames = frames_in(sent)
    large_mail = mark("mail", area(3000, 0, 840, 600))
    _ = ann.draft("sources/desktop{ann.unmark()}", desktop_with([large_mail], 3840, 2160))
    expect ann.restore(first).status() == 201
    expect client.get("/broadcast/layouts/work/wide").json_at("sources.desktop")
      == `{"width":1920,"height":1080}`

    pin = mark("pin", area(1400, 1000, 40, 40))
    _ = bob.draft("sources/desktop", desktop_with([large_mail, pin], 3840, 2160))
    expect fetch_frames(client) == ["409", "409", frames[2], frames[3], "409", "409"]
    expect client.get("/broadcast").int_at("withheld.size") == 4
    expect findings_in(ann.restore(first))
      == ["work wide", "work vertical", "out wide", "out vertical"].map(
        edition => "{edition} 0: pin exposed"
      )
  })
}

test "each of the draft's 16 private marks counts, beside a release's own 16" {
  with_server(() => {
    Studio { ann, .. } = open_studio()
    row = List.filled_by(16, i => mark("m{i}", area(1500 + 20 * i, 0, 10, 10)))
    _ = ann.draft("sources/desktop{ann.unmark()}", desktop_with(row))
    full = ann.release(9).text_at("release")

    lower = List.filled_by(16, i => mark("m{i}", area(1500 + 20 * i, 290, 10, 10)))
    _ = ann.draft("sources/desktop{ann.unmark()}", desktop_with(lower))
    expect ann.restore(full).status() == 201

    last = mark("m15", area(1800, 290, 10, 11))
    _ = ann.draft("sources/desktop", desktop_with(lower[..15] + [last]))
    expect findings_in(ann.restore(full)) == ["work wide 0: m15 exposed", "out wide 0: m15 exposed"]
  })
}

test "a release comes back from off the air, though the draft is broken" {
  with_server(() => {
    Studio { ann, bob, client, first, sent } = open_studio()
    _ = bob.delete("draft/scenes/card")
    _ = bob.draft("sources/cam", camera)
    changes = ann.get("draft/changes")
    expect changes_in(changes) == [
      `sources.added ["cam"]`,
      `scenes.removed ["card"]`,
      "brb wide []",
      "brb vertical []",
      "out wide []",
      "out vertical []",
    ]

    _ = ann.withdraw()
    crash_and_restart()
    expect ann.history() == [first] and ann.get("draft/changes").status() == 404
    expect ann.get("draft/changes?since={first}").body == changes.body
    expect ann.restore(first).status() == 201 and fetch_frames(client) == frames_in(sent)

    hidden = ",\"readable\":[{mark("clock", mail)}],\"private\""
    desktop = desktop_with([mail_mark]).replace(`,"private"`, hidden)
    expect bob.draft("sources/desktop", desktop).status() == 200
    expect ann.restore(first).status() == 201 and fetch_frames(client) == frames_in(sent)
  })
}

test "restoring the oldest release drops it, and a retry still gets the first reply" {
  with_server(() => {
    Studio { ann, first, .. } = open_studio()
    design = ann.get("releases/{first}").json_at("design")
    later = List.filled_by(9, _ => ann.release(8, `,"layouts":["brb"]`).text_at("release"))
    retrying = ann.keyed("k")
    restored = retrying.restore(first)
    newest = restored.text_at("release")
    expect restored.status() == 201 and ann.history() == ["{newest}*"] + later.reversed()
    expect ann.get("releases/{first}").status() == 404 and ann.restore(first).status() == 404
    expect ann.get("releases/{newest}").json_at("design") == design

    retried = retrying.restore(first)
    expect retried.status() == 201 and retried.body == restored.body
    expect ann.history() == ["{newest}*"] + later.reversed()
  })
}

test "a restore goes by the marks as they are when it takes effect, whatever else is edited" {
  with_server(() => {
    Studio { ann, bob, client, first, sent } = open_studio()
    frames = frames_in(sent)
    is_exposed = each(true, false)
    spot = mark("spot", if is_exposed { bank } else { mail })
    _ = ann.draft("sources/desktop{ann.unmark()}", desktop_with([]))
    unmarked = ann.release(9).text_at("release")
    replies = simulate(only: [], () => tasks.map_index(3, i => match i {
      0 => ann.restore(unmarked)
      1 => bob.draft("scenes/card", scene([layer("gap", "scene", "missing", whole)]))
      else => {
        expect bob.draft("sources/desktop", desktop_with([spot])).status() == 200
        bob.get("releases")
      }
    }))

    // If Bob saw no third release once his mark was saved, the restore took effect after it.
    if is_exposed and replies[2].int_at("releases.size") == 2 {
      expect findings_in(replies[0]) == ["work wide 0: spot exposed", "out wide 0: spot exposed"]
      expect ann.history() == ["{unmarked}*", first]
    } else {
      expect replies[0].status() == 201
      expect ann.history() == ["{replies[0].text_at("release")}*", unmarked, first]
    }

    expect replies[1].status() == 200
    expect fetch_frames(client)
      == List<Text>.filled_by(6, i => if is_exposed and i is 0 | 4 { "409" } else { frames[i] })
  })
}

test "a restore that races the release which would drop it, and its own retry, is made once" {
  with_server(() => {
    Studio { ann, first, .. } = open_studio()
    later = List.filled_by(9, _ => ann.release(8).text_at("release")).reversed()
    retrying = ann.keyed("k")
    replies = simulate(only: [], () => tasks.map_index(3, i => match i {
      0 | 1 => retrying.restore(first)
      else => ann.release(8)
    }))

    expect replies[0].body == replies[1].body
    if answer_of(replies[2]) == "409 superseded" {
      expect ann.history() == ["{replies[0].text_at("release")}*"] + later
      return
    }

    released = "{replies[2].text_at("release")}*"
    if replies[0].status() == 201 {
      expect ann.history() == [released, replies[0].text_at("release")] + later[..8]
    } else {
      expect replies[0].status() == 404 and ann.history() == [released] + later
    }
  })
}

const edition_names: List<Text> = editions.map(((_, name, edition)) => "{name} {edition}")

// A restore's `age` wraps round, so that it always names a kept release.
type Turn =
  | edit_and_release(lid: Lid, has_captions: Bool, only_work: Bool)
  | mark(Spot?, Monitor)
  | restore(age: Age, only_work: Bool)
  | withdraw
  | crash

type Turns = List<Turn> where it.size <= 8

// A release, with what the client was sent of it and the design that the crew was shown.
data Aired { id: Text, frames: List<Text>, design: Text }

fn Studio.aired(self, reply: Reply) -> Aired {
  id = reply.text_at("release")
  Aired { id, frames: fetch_frames(@client), design: @ann.get("releases/{id}").json_at("design") }
}

// Releases the draft, and checks what the changes said beforehand against what the client then got.
fn Studio.release_as_foretold(self, past: [Aired], only_work: Bool) -> Aired? {
  foretold = past.map(aired => @bob.get("draft/changes?since={aired.id}"))
  chosen = if only_work { `,"layouts":["work"]` } else { "" }
  reply = @ann.release(foretold[0].int_at("revision"), chosen)
  if reply.status() == 422 { return none }

  new = @aired(reply)
  for age, changes in foretold {
    listed =
      List.filled_by(changes.int_at("affected.size"), i => edition_at(changes, "affected.{i}"))
    for i, edition in edition_names {
      (was, now) = (past[age].frames[i], new.frames[i])
      if now != "404" { expect listed.has(edition) == (was != "404" and was != now) }
    }
  }

  new
}

// `private` is the desktop's only mark in the draft.
fn Studio.restore_if_hidden(
  self,
  past: Aired,
  only_work: Bool,
  private: (Rect, Monitor)?,
) -> Aired? {
  frames = List<Text>.filled_by(6, i => if only_work and i >= 2 { "404" } else { past.frames[i] })
  var exposing = List<Text>()
  for i, sent in frames {
    if sent != "404"
        and private is some((spot, monitor))
        and json.decode<Sent>("\{\"frames\":{sent}}").shows(spot, monitor) {
      exposing.push(edition_names[i])
    }
  }

  reply = @ann.restore(past.id, if only_work { `{"layouts":["work"]}` } else { "\{}" })
  if not exposing.is_empty() {
    expect findings_in(reply).size == exposing.size
    for i, edition in exposing { expect edition_at(reply, "findings.{i}") == edition }
    return none
  }

  new = @aired(reply)
  expect new.frames == frames
  new
}

test "the past is kept, compared and restored as the client saw it" (turns: Turns) {
  set_time_limit(3m)
  with_server(() => {
    studio = open_studio()
    Studio { ann, bob, .. } = studio
    var past: List<Aired> = [studio.aired(ann.get("release"))], is_live = true
    var private: (Rect, Monitor)? = none
    for turn in [Turn.mark(none, :released)] + turns {
      var new: Aired? = none
      match turn {
        :edit_and_release(lid, has_captions, only_work) => {
          layers: List<Text> = if has_captions { [desk_layer, cap_layer] } else { [desk_layer] }
          _ = bob.draft("scenes/show", scene(layers))
          _ = bob.draft("scenes/desk", desk(area(1500, 0, 420, lid.height), lid.opacity))
          new = studio.release_as_foretold(past, only_work)
        }
        :mark(spot, monitor) => {
          private = spot.map(each => (each.on(monitor), monitor))
          marks: List<Text> = if private is some((at, _)) {
            [mark("spot", json.encode(at))]
          } else {
            []
          }

          desktop = desktop_with(marks, monitor.width, monitor.height)
          expect ann.draft("sources/desktop{ann.unmark()}", desktop).status() == 200
        }
        :restore(age, only_work) =>
          new = studio.restore_if_hidden(past[age % past.size], only_work, private)
        :withdraw => {
          _ = ann.withdraw()
          is_live = false
        }
        :crash => crash_and_restart()
      }

      if new is some(aired) {
        past.insert(0, aired)
        is_live = true
      }

      ids = past.map(aired => aired.id)
      expect ann.history() == [if is_live { "{ids[0]}*" } else { copy ids[0] }] + ids[1..]
      for aired in past {
        expect bob.get("releases/{aired.id}").json_at("design") == aired.design
      }
    }
  })
}
