// How a source's marks reach the releases that know it by a former name.
import server/scenarios
import /src/main { crash_and_restart, with_server }
import ./support/bodies {
  Alias, area, bank, camera, chat_mark, desktop_with, desktop_with_chat, layer, mail_mark, mark,
  scene, whole,
}
import ./support/people { Person, broadcaster }
import ./support/replies { answer_of, findings_in, frames_in, unsafe_reply }
import ./support/studio { Age, Studio, draft_studio, fetch_frames, open_studio, with_pan }

with scenarios

test "a rename lifts no withholding, and a mark under the new name protects what's live" {
  with_server(() => {
    studio = open_studio(with_pan)
    studio.bob_marks("bank", bank)
    expect studio.bob.rename("desktop", "gaming-pc").status() == 200
    expect studio.ann.draft("sources/desktop?reuse=true", camera).status() == 200
    studio.expect_withheld(["work wide", "out wide"])

    expect studio.bob.rename("gaming-pc", "pc").status() == 200
    marks: List<Text> = [mail_mark, mark("bank", bank), mark("pin", area(620, 500, 20, 20))]
    expect studio.bob.draft("sources/pc", desktop_with(marks)).status() == 200
    crash_and_restart()
    studio.expect_withheld(["work wide", "out wide", "out vertical"])

    expect studio.ann.delete("draft/sources/pc{studio.ann.unmark()}").status() == 200
    studio.expect_withheld([])
    expect studio.bob.draft("sources/pc", desktop_with(marks[..2])).status() == 200
    studio.expect_withheld(["work wide", "out wide"])
  })
}

test "going back to before a rename heeds the renamed source's marks" {
  with_server(() => {
    Studio { ann, bob, client, first, sent } = open_studio()
    frames = frames_in(sent)
    _ = bob.rename("desktop", "gaming-pc")
    expect ann.release(9).status() == 201
    restored = ann.restore(first).text_at("release")
    expect fetch_frames(client) == frames

    _ = bob.draft("sources/gaming-pc", desktop_with([mail_mark, mark("bank", bank)]))
    expect fetch_frames(client) == ["409", frames[1], frames[2], frames[3], "409", frames[5]]
    for id in [first, restored] {
      expect findings_in(ann.restore(id))
        == ["work wide 0: bank exposed", "out wide 0: bank exposed"]
    }
  })
}

test "a renamed source's marks leave alone a later release of another under its old name" {
  with_server(() => {
    (ann, bob) = draft_studio()
    _ = bob.rename("desktop", "gaming-pc")
    _ = ann.draft("sources/desktop?reuse=true", desktop_with([]))
    _ = bob.draft("scenes/card", scene([layer("second", "source", "desktop", whole)]))
    expect ann.release(11).status() == 201
    expect ann.get("release").json_at("withheld") == "[]"
  })
}

test "a source that's renamed to a deleted one's name doesn't get its former names" {
  with_server(() => {
    Studio { ann, bob, .. } = open_studio()
    _ = ann.draft("sources/cam", camera)
    _ = ann.draft("scenes/card", scene([layer("face", "source", "cam", whole)]))
    with_cam = ann.release(10).text_at("release")
    expect bob.rename("cam", "old").status() == 200
    expect bob.delete("draft/sources/old").status() == 200
    expect bob.rename("desktop", "old").status() == 200
    expect ann.withheld() == [] and ann.restore(with_cam).status() == 201

    expect bob.draft("sources/old", desktop_with_chat).status() == 200
    expect ann.withheld() == ["work wide", "out wide"]
  })
}

test "a deleted source that's saved again has its former names, whoever had its name meanwhile" {
  with_server(() => {
    Studio { ann, bob, client, .. } = open_studio()
    expect ann.rename("desktop", "pc").status() == 200
    expect ann.delete("draft/sources/pc?unmark=true&revision=9").status() == 200
    expect bob.rename("cap", "pc").status() == 200 and bob.rename("pc", "cap").status() == 200
    expect ann.draft("sources/pc?reuse=true", desktop_with_chat).status() == 200
    expect ann.withheld() == ["work wide", "out wide"]
    refused = client.get("/broadcast/layouts/work/wide")
    expect refused.status() == 409 and refused.body == unsafe_reply
  })
}

test "saving over a source that took a deleted one's name brings back no former name" {
  with_server(() => {
    Studio { ann, bob, .. } = open_studio()
    expect ann.rename("desktop", "pc").status() == 200
    expect ann.delete("draft/sources/pc?unmark=true&revision=9").status() == 200
    expect ann.draft("sources/cam", camera).status() == 200
    expect bob.rename("cam", "pc").status() == 200
    expect bob.draft("sources/pc", desktop_with([chat_mark], 640, 480)).status() == 200
    expect ann.withheld() == []

    expect ann.delete("draft/sources/pc?unmark=true&revision=13").status() == 200
    expect bob.draft("sources/pc", desktop_with_chat).status() == 200
    expect ann.withheld() == ["work wide", "out wide"]
  })
}

fn Person.swap_cam_and_desktop(self) {
  for (from, to) in [("cam", "x"), ("desktop", "cam"), ("x", "desktop")] {
    expect @rename(from, to, "?reuse=true").status() == 200
  }
}

test "after a swap of names, both sources' marks apply to earlier releases from then on" {
  with_server(() => {
    Studio { ann, .. } = open_studio()
    _ = ann.draft("sources/cam", camera)
    _ = ann.draft("scenes/card", scene([layer("face", "source", "cam", whole)]))
    with_cam = ann.release(10).text_at("release")
    ann.swap_cam_and_desktop()
    expect ann.withheld() == ["brb wide", "brb vertical", "out wide", "out vertical"]
    expect ann.release(13).status() == 201 and ann.withheld() == []

    ann.swap_cam_and_desktop()
    refused = ann.restore(with_cam)
    expect findings_in(refused) == [
      "brb wide 0: mail exposed",
      "brb vertical 0: mail exposed",
      "out wide 8: mail exposed",
      "out vertical 8: mail exposed",
    ]

    for i in 0..4 {
      expect refused.text_at("findings.{i}.faults.0.source") == "cam"
    }

    expect ann.restore(with_cam, `{"layouts":["work"]}`).status() == 201
  })
}

// The scene "desk" shows the first of two captures, which trade names.
type Capture = shown | unused

type Move = rename(Capture, Alias) | mark(Capture, has_bank: Bool) | release | restore(Age) | crash

type Moves = List<Move> where it.size <= 9

// `names` has both captures' names at each revision from 9 on.
data Captures { names: List<[Alias; 2]>, has_bank: [Bool; 2] }

// Whether the bank is marked on a capture that has since had the shown one's name at this index.
fn Captures.is_exposed(self, released: Int) -> Bool {
  name = @names[released][0]
  [0, 1].any(i => @has_bank[i] and @names[released..].any(names => names[i] == name))
}

test "marks protect what's live and what's restored through any renames" (moves: Moves) {
  set_time_limit(3m)
  with_server(() => {
    (ann, bob) = draft_studio()
    _ = bob.draft("sources/spare", desktop_with([mail_mark]))
    client = broadcaster(ann.new_key())
    var model = Captures { names: [[:desktop, :spare]], has_bank: [false, false] }
    var past = List<(Text, Int)>()
    for move in [Move.release] + moves {
      latest = model.names.size - 1
      var names = model.names[latest]
      match move {
        :rename(capture, to) => {
          // Both are marked, so only Ann may give one a name that the other holds.
          var reply = bob.rename(names[Int(capture)].name, to.name)
          is_held = not names.has(to)
            and model.names.last_where(each => each.has(to))?.find(to) == 1 - Int(capture)
          if is_held {
            expect answer_of(reply) == "403 streamer_only"
            reply = ann.rename(names[Int(capture)].name, to.name, "?reuse=true")
          }

          expect reply.status() == if names.has(to) { 409 } else { 200 }
          names[Int(capture)] = to
          if reply.status() == 200 { model.names.push(names) }
        }
        :mark(capture, has_bank) => {
          marks: List<Text> = if has_bank { [mail_mark, mark("bank", bank)] } else { [mail_mark] }
          path = "sources/{names[Int(capture)].name}{ann.unmark()}"
          expect ann.draft(path, desktop_with(marks)).status() == 200
          model.has_bank[Int(capture)] = has_bank
          model.names.push(names)
        }
        :release | :restore(_) => {
          (reply, index) = if move is :restore(age) {
            (id, released) = past[age % past.size]
            (ann.restore(id), released)
          } else {
            (ann.release(9 + latest), latest)
          }

          expect reply.status() == if model.is_exposed(index) { 422 } else { 201 }
          if reply.status() == 201 { past.insert(0, (reply.text_at("release"), index)) }
        }
        :crash => crash_and_restart()
      }

      (live, sent) = (past[0].1, client.get("/broadcast/layouts/work/wide"))
      if model.is_exposed(live) {
        expect sent.body == unsafe_reply
      } else {
        expect not model.has_bank[0]
        expect sent.text_at("frames.0.0.shows.source.name") == model.names[live][0].name
      }
    }
  })
}
