// The tests in server_tests/ use these to run the real server on a simulated network, disk and
// clock.
import json
import tasks
import server/access_test { Customer }
import server/request_search
import server/scenarios { Reply, TestClient, anonymous, kill, start }
import server/two_worlds
import ./design { Design }
import ./server_tests/support/bodies {
  Alias, area, bank, camera, cap_with, chat_mark, desk, desk_layer, desktop_with, desktop_with_chat,
  layer, layout, mail_mark, mark, scene, transition, whole,
}
import ./server_tests/support/people { Person, Who, broadcaster, log_in, sign_up }
import ./server_tests/support/replies {
  answer_of, changes_in, edition_at, findings_in, frames_in, unsafe_reply,
}
import ./server_tests/support/studio {
  Age, Studio, draft_parts, draft_studio, fetch_frames, open_studio, with_pan,
}

with scenarios

pub fn with_server(scenario: fn()) { scenarios.run(main, scenario) }

pub fn crash_and_restart() {
  kill()
  start([])
}

test "past releases are closed to a stranger and to the studio's key" {
  with_server(() => {
    Studio { ann, client, first, .. } = open_studio()
    cat = sign_up("cat")
    for (outsider, status) in [
      (Person { ..cat, studio: ann.studio }, 404),
      (Person { ..ann, client }, 401),
    ] {
      for path in ["releases", "releases/{first}", "draft/changes", "draft/changes?since={first}"] {
        expect outsider.get(path).status() == status
      }

      expect outsider.restore(first).status() == status
    }

    draft_parts(cat)
    expect cat.release(8).status() == 201
    expect cat.get("releases/{first}").status() == 404 and cat.restore(first).status() == 404
    expect cat.get("draft/changes?since={first}").status() == 404
  })
}

// The reply to an edit that rechecks this layout and the transition "out", and finds nothing.
fn safe_edit(revision: Int, layout_name: Str) -> Text {
  checked = "[\{\"layout\":\"{layout_name}\"},\{\"transition\":\"out\"}]"
  "\{\"revision\":{revision},\"recheck\":\{\"checked\":{checked},\"findings\":[]}}"
}

fn as_gaming_pc(body: Str) -> Text { body.replace(`"desktop"`, `"gaming-pc"`) }

test "a helper renames a source, which keeps its marks and its layers" {
  with_server(() => {
    (ann, bob) = draft_studio()
    before = ann.get("draft").json_at("design")
    renamed = bob.rename("desktop", "gaming-pc")
    expect renamed.status() == 200 and renamed.body == safe_edit(9, "work")
    expect ann.get("draft").body == "\{\"revision\":9,\"design\":{as_gaming_pc(before)}}"

    by_bob = bob.draft("sources/gaming-pc", desktop_with([]))
    expect by_bob.status() == 403 and by_bob.text_at("error") == "streamer_only"
    by_ann = ann.draft("sources/gaming-pc", desktop_with([]))
    expect by_ann.status() == 409 and by_ann.text_at("error") == "would_unmark"
  })
}

test "the client is told a new name only once it's released" {
  with_server(() => {
    Studio { ann, bob, client, sent, .. } = open_studio()
    expect bob.rename("desktop", "gaming-pc").status() == 200
    expect client.get("/broadcast/layouts/work/wide").body == sent[0].body
    expect changes_in(ann.get("draft/changes")) == [
      `sources.added ["gaming-pc"]`,
      `sources.removed ["desktop"]`,
      `scenes.changed ["desk"]`,
      "work wide []",
      "work vertical []",
      "out wide []",
      "out vertical []",
    ]

    expect ann.release(9).status() == 201
    expect fetch_frames(client) == frames_in(sent).map(each => as_gaming_pc(each))
    expect client.get("/broadcast/layouts/work/wide").json_at("sources")
      == as_gaming_pc(sent[0].json_at("sources"))
  })
}

test "a source is renamed in an unsafe draft, whose findings have the new name" {
  with_server(() => {
    (_, bob) = draft_studio()
    _ = bob.draft("scenes/desk", desk(opacity: 90))
    renamed = bob.rename("desktop", "gaming-pc")
    expect renamed.int_at("revision") == 10 and renamed.int_at("recheck.findings.size") == 2
    for i, edition in ["work wide", "out wide"] {
      finding = "recheck.findings.{i}"
      expect edition_at(renamed, finding) == edition and renamed.int_at("{finding}.frame") == 0
      expect ["kind", "source", "region"].map(
        field => renamed.text_at("{finding}.faults.0.{field}")
      ) == ["exposed", "gaming-pc", "mail"]
    }
  })
}

test "a layer that named a missing source shows the renamed one, and a scene keeps its name" {
  with_server(() => {
    (_, bob) = draft_studio()
    face = layer("face", "source", "cam", area(0, 0, 640, 480))
    _ = bob.draft("sources/desk", camera)
    _ = bob.draft("scenes/card", scene([layer("fill", "cover", "#000000", whole), face]))
    scenes = bob.get("draft").json_at("design.scenes")
    expect bob.rename("desk", "cam").body == safe_edit(11, "brb")
    expect bob.get("draft").json_at("design.scenes") == scenes
  })
}

test "a refused rename changes nothing" {
  with_server(() => {
    (ann, bob) = draft_studio()
    before = ann.get("draft").body
    for to in ["cap", "desktop"] {
      refused = bob.rename("desktop", to)
      expect refused.status() == 409 and refused.text_at("error") == "name_taken"
    }

    for from in ["desktop", "nope", "No-Name"] {
      expect bob.rename(from, "Gaming PC").status() == 400
      expect bob.client.post(bob.at("draft/sources/{from}/rename"), "\{}").status() == 400
    }

    for from in ["nope", "No-Name", "desk"] { expect bob.rename(from, "cap").status() == 404 }
    expect Person { ..sign_up("cat"), studio: ann.studio }.rename("desktop", "pc").status() == 404
    expect Person { ..ann, client: broadcaster(ann.new_key()) }.rename("desktop", "pc").status()
      == 401
    expect ann.get("draft").body == before
  })
}

test "a source is renamed in a full draft, once under one key, and stays so" {
  with_server(() => {
    (ann, bob) = draft_studio()
    for i in 0..98 { expect bob.draft("sources/n{i}", camera).status() == 200 }
    cap = ann.get("draft").json_at("design.sources.cap")
    retrying = bob.keyed("k")
    for _ in 0..2 {
      expect retrying.rename("cap", "subtitles").body == safe_edit(107, "work")
    }

    crash_and_restart()
    draft = ann.get("draft")
    expect draft.int_at("revision") == 107 and draft.json_at("design.sources.subtitles") == cap
    expect draft.text_at("design.scenes.show.layers.1.name") == "cap"
    expect draft.text_at("design.scenes.show.layers.1.shows.source") == "subtitles"
    expect answer_of(bob.draft("sources/cap", camera)) == "403 streamer_only"
    expect answer_of(ann.draft("sources/cap", camera)) == "409 was_renamed"
    expect answer_of(ann.draft("sources/cap?reuse=true", camera)) == "409 over_quota"
  })
}

test "the streamer may give a source's old name to another" {
  with_server(() => {
    (ann, _) = draft_studio()
    expect ann.rename("desktop", "gaming-pc").status() == 200
    expect ann.draft("sources/desktop?reuse=true", camera).body
      == `{"revision":10,"recheck":{"checked":[],"findings":[]}}`
    expect not ann.get("draft").json_at("design.scenes").contains("desktop")
    expect ann.get("draft/check").json_at("findings") == "[]"
  })
}

test "a rename lifts no withholding, and a mark under the new name protects what's live" {
  with_server(() => {
    studio = open_studio(with_pan)
    studio.bob_marks("bank", bank)
    expect studio.bob.rename("desktop", "gaming-pc").status() == 200
    expect studio.ann.draft("sources/desktop?reuse=true", camera).status() == 200
    studio.expect_withheld(["work wide", "out wide"])

    expect studio.bob.rename("gaming-pc", "pc").status() == 200
    marks: List<Text> = [mail_mark, mark("bank", bank), mark("pin", area(620, 500, 20, 20))]
    expect studio.bob.draft("sources/pc", desktop_with(marks)).status() == 200
    crash_and_restart()
    studio.expect_withheld(["work wide", "out wide", "out vertical"])

    expect studio.ann.delete("draft/sources/pc{studio.ann.unmark()}").status() == 200
    studio.expect_withheld([])
    expect studio.bob.draft("sources/pc", desktop_with(marks[..2])).status() == 200
    studio.expect_withheld(["work wide", "out wide"])
  })
}

test "going back to before a rename heeds the renamed source's marks" {
  with_server(() => {
    Studio { ann, bob, client, first, sent } = open_studio()
    frames = frames_in(sent)
    _ = bob.rename("desktop", "gaming-pc")
    expect ann.release(9).status() == 201
    restored = ann.restore(first).text_at("release")
    expect fetch_frames(client) == frames

    _ = bob.draft("sources/gaming-pc", desktop_with([mail_mark, mark("bank", bank)]))
    expect fetch_frames(client) == ["409", frames[1], frames[2], frames[3], "409", frames[5]]
    for id in [first, restored] {
      expect findings_in(ann.restore(id))
        == ["work wide 0: bank exposed", "out wide 0: bank exposed"]
    }
  })
}

test "a renamed source's marks leave alone a later release of another under its old name" {
  with_server(() => {
    (ann, bob) = draft_studio()
    _ = bob.rename("desktop", "gaming-pc")
    _ = ann.draft("sources/desktop?reuse=true", desktop_with([]))
    _ = bob.draft("scenes/card", scene([layer("second", "source", "desktop", whole)]))
    expect ann.release(11).status() == 201
    expect ann.get("release").json_at("withheld") == "[]"
  })
}

test "a source that's renamed to a deleted one's name doesn't get its former names" {
  with_server(() => {
    Studio { ann, bob, .. } = open_studio()
    _ = ann.draft("sources/cam", camera)
    _ = ann.draft("scenes/card", scene([layer("face", "source", "cam", whole)]))
    with_cam = ann.release(10).text_at("release")
    expect bob.rename("cam", "old").status() == 200
    expect bob.delete("draft/sources/old").status() == 200
    expect bob.rename("desktop", "old").status() == 200
    expect ann.withheld() == [] and ann.restore(with_cam).status() == 201

    expect bob.draft("sources/old", desktop_with_chat).status() == 200
    expect ann.withheld() == ["work wide", "out wide"]
  })
}

test "a deleted source that's saved again has its former names, whoever had its name meanwhile" {
  with_server(() => {
    Studio { ann, bob, client, .. } = open_studio()
    expect ann.rename("desktop", "pc").status() == 200
    expect ann.delete("draft/sources/pc?unmark=true&revision=9").status() == 200
    expect bob.rename("cap", "pc").status() == 200 and bob.rename("pc", "cap").status() == 200
    expect ann.draft("sources/pc?reuse=true", desktop_with_chat).status() == 200
    expect ann.withheld() == ["work wide", "out wide"]
    refused = client.get("/broadcast/layouts/work/wide")
    expect refused.status() == 409 and refused.body == unsafe_reply
  })
}

test "a helper can't give a marked source's old name to another, but can give it back" {
  with_server(() => {
    Studio { bob, .. } = open_studio()
    expect bob.draft("sources/cam", camera).status() == 200
    expect bob.rename("desktop", "spare").status() == 200
    expect bob.rename("cap", "words").status() == 200
    for _ in 0..2 {
      for query in ["", "?reuse=true"] {
        for reply in [
          bob.draft("sources/desktop{query}", desktop_with([])),
          bob.draft("sources/cap{query}", cap_with([])),
          bob.rename("cam", "desktop", query),
        ] {
          expect answer_of(reply) == "403 streamer_only"
        }
      }

      crash_and_restart()
    }

    expect bob.get("draft").int_at("revision") == 11
    expect bob.rename("spare", "desktop").int_at("revision") == 12
  })
}

fn renamed_to(refused: Reply) -> Text {
  expect answer_of(refused) == "409 was_renamed"
  refused.text_at("now")
}

test "a save under a source's old name is refused, and says what it's called now" {
  with_server(() => {
    Studio { ann, bob, .. } = open_studio()
    expect bob.rename("desktop", "x").status() == 200 and bob.rename("x", "pc").status() == 200
    expect renamed_to(ann.draft("sources/desktop", desktop_with_chat)) == "pc"
    expect ann.withheld() == []

    expect ann.draft("sources/pc", desktop_with_chat).int_at("revision") == 11
    expect ann.withheld() == ["work wide", "out wide"] and ann.release(11).status() == 422

    expect renamed_to(ann.draft("sources/desktop", camera)) == "pc"
    expect ann.draft("sources/desktop?reuse=1", camera).status() == 400
    expect ann.draft("sources/desktop?reuse=true", camera).status() == 200
  })
}

test "a helper may reuse an unmarked source's old name, and the last to leave a name holds it" {
  with_server(() => {
    Studio { ann, bob, .. } = open_studio()
    expect bob.draft("sources/cam", camera).status() == 200
    expect bob.rename("cam", "face").status() == 200
    marked = desktop_with([chat_mark], 640, 480)
    expect renamed_to(bob.draft("sources/cam", marked)) == "face"
    expect bob.draft("sources/cam?reuse=true", marked).int_at("revision") == 11

    expect bob.rename("cam", "side").status() == 200
    expect answer_of(bob.rename("face", "cam")) == "403 streamer_only"
    expect renamed_to(ann.rename("face", "cam")) == "side"
  })
}

test "reuse is true or false, and is harmless where no name is held" {
  with_server(() => {
    ann = sign_up("ann")
    expect ann.draft("sources/camera?reuse=true", camera).int_at("revision") == 1
    for query in ["=", "", "=1", "=0", "=on", "=yes", "=TRUE", "=true+", "=false&reuse=true"] {
      expect ann.draft("sources/camera?reuse{query}", camera).status() == 400
      expect ann.rename("camera", "face", "?reuse{query}").status() == 400
    }

    expect ann.rename("camera", "face", "?reuse=true").int_at("revision") == 2
  })
}

type Marked = unmarked | private | readable

// A save always has the marks that the source had, if it's in the draft.
type Naming =
  | save(who: Who, name: Alias, marked: Marked, reuse: Bool?)
  | rename(who: Who, from: Alias, to: Alias, reuse: Bool?)
  | delete(Alias)

type Namings = List<Naming> where it.size <= 12

// A source, which may have been deleted, and the names that it was the last to be renamed from.
data Named { name: Alias, marked: Marked, is_deleted: Bool = false, left: List<Alias> = [] }

data Roster { sources: List<Named> = [] }

fn Roster.find(self, name: Alias) -> Size? {
  @sources.find_where(source => source.name == name and not source.is_deleted)
}

// What's said to a request that gives this name to a new source, or to the one called `from`.
fn Roster.objection(self, who: Who, name: Alias, from: Alias?, reuse: Bool?) -> Text? {
  holder = try @sources.first_where(source => source.left.has(name) and not source.is_deleted)
  if holder.name == from { return none }
  if who is :hal and holder.marked is not :unmarked { return "403 streamer_only" }
  if reuse == true { none } else { "409 was_renamed {holder.name.name}" }
}

// Returns what the server should answer.
fn Roster.follow(edit self, naming: Naming) -> Text {
  match naming {
    :save(who, name, marked, reuse) => if @find(name) is none {
      if @objection(who, name, none, reuse) is some(objection) { return objection }
      left = @sources.filter(source => source.name == name).flat_map(source => source.left)
      @sources.retain(source => source.name != name)
      @sources.push(Named { name, marked, left })
    }
    :rename(who, from, to, reuse) => {
      index = @find(from) else return "404 not_found"
      if @find(to) is not none { return "409 name_taken" }
      if @objection(who, to, from, reuse) is some(objection) { return objection }
      for edit source in @sources { source.left.retain(name => name != from) }
      @sources[index].left.push(from)
      @sources[index].name = to
    }
    :delete(name) => @sources[@find(name) else return "404 not_found"].is_deleted = true
  }

  "200"
}

fn Marked.source(self) -> Text {
  match self {
    :unmarked => copy camera
    :private => desktop_with([mail_mark])
    :readable => cap_with([mark("line", area(0, 0, 1200, 100))])
  }
}

fn reuse_query(reuse: Bool?) -> Text {
  if reuse is some(flag) { "?reuse={flag}" } else { "" }
}

test "a held name goes to another source only on request, and no other is refused" (
  marked: Marked,
  namings: Namings,
) {
  set_time_limit(2m)
  with_server(() => {
    ann = sign_up("ann")
    crew = [ann, ann.add_helper("hal")]
    first: List<Naming> = [
      :save(:hal, :desktop, marked, none),
      :rename(:hal, :desktop, :pc, none),
      :save(:hal, :spare, :unmarked, none),
    ]

    var roster = Roster {}, revision = 0
    for naming in first + namings {
      reply = match naming {
        :save(who, name, wanted, reuse) => {
          kept = roster.find(name).map(index => roster.sources[index].marked) else wanted
          crew[Int(who)].draft("sources/{name.name}{reuse_query(reuse)}", kept.source())
        }
        :rename(who, from, to, reuse) =>
          crew[Int(who)].rename(from.name, to.name, reuse_query(reuse))
        :delete(name) => ann.delete("draft/sources/{name.name}?unmark=true&revision={revision}")
      }

      holder = if answer_of(reply) == "409 was_renamed" { " {reply.text_at("now")}" } else { "" }
      expect answer_of(reply) + holder == roster.follow(naming)
      if reply.status() == 200 { revision += 1 }
      draft = ann.get("draft")
      sources = json.decode<Design>(draft.json_at("design")).sources
      expect draft.int_at("revision") == revision
      for name in Alias.all {
        expect sources.has(name.name) == (roster.find(name) is not none)
      }
    }
  })
}

// The scene "desk" shows the first of two captures, which trade names.
type Capture = shown | unused

type Move = rename(Capture, Alias) | mark(Capture, has_bank: Bool) | release | restore(Age) | crash

type Moves = List<Move> where it.size <= 9

// `names` has both captures' names at each revision from 9 on.
data Captures { names: List<[Alias; 2]>, has_bank: [Bool; 2] }

// Whether the bank is marked on a capture that has since had the shown one's name at this index.
fn Captures.is_exposed(self, released: Int) -> Bool {
  name = @names[released][0]
  [0, 1].any(i => @has_bank[i] and @names[released..].any(names => names[i] == name))
}

test "marks protect what's live and what's restored through any renames" (moves: Moves) {
  set_time_limit(3m)
  with_server(() => {
    (ann, bob) = draft_studio()
    _ = bob.draft("sources/spare", desktop_with([mail_mark]))
    client = broadcaster(ann.new_key())
    var model = Captures { names: [[:desktop, :spare]], has_bank: [false, false] }
    var past = List<(Text, Int)>()
    for move in [Move.release] + moves {
      latest = model.names.size - 1
      var names = model.names[latest]
      match move {
        :rename(capture, to) => {
          // Both are marked, so only Ann may give one a name that the other holds.
          var reply = bob.rename(names[Int(capture)].name, to.name)
          is_held = not names.has(to)
            and model.names.last_where(each => each.has(to))?.find(to) == 1 - Int(capture)
          if is_held {
            expect answer_of(reply) == "403 streamer_only"
            reply = ann.rename(names[Int(capture)].name, to.name, "?reuse=true")
          }

          expect reply.status() == if names.has(to) { 409 } else { 200 }
          names[Int(capture)] = to
          if reply.status() == 200 { model.names.push(names) }
        }
        :mark(capture, has_bank) => {
          marks: List<Text> = if has_bank { [mail_mark, mark("bank", bank)] } else { [mail_mark] }
          path = "sources/{names[Int(capture)].name}{ann.unmark()}"
          expect ann.draft(path, desktop_with(marks)).status() == 200
          model.has_bank[Int(capture)] = has_bank
          model.names.push(names)
        }
        :release | :restore(_) => {
          (reply, index) = if move is :restore(age) {
            (id, released) = past[age % past.size]
            (ann.restore(id), released)
          } else {
            (ann.release(9 + latest), latest)
          }

          expect reply.status() == if model.is_exposed(index) { 422 } else { 201 }
          if reply.status() == 201 { past.insert(0, (reply.text_at("release"), index)) }
        }
        :crash => crash_and_restart()
      }

      (live, sent) = (past[0].1, client.get("/broadcast/layouts/work/wide"))
      if model.is_exposed(live) {
        expect sent.body == unsafe_reply
      } else {
        expect not model.has_bank[0]
        expect sent.text_at("frames.0.0.shows.source.name") == model.names[live][0].name
      }
    }
  })
}

test "two renames and a new mark at the same time take turns, and the mark holds" {
  with_server(() => {
    studio = open_studio(with_pan)
    with_bank = desktop_with([mail_mark, mark("bank", bank)])
    replies = simulate(only: [], () => tasks.map_index(3, i => match i {
      0 => studio.ann.rename("desktop", "pc-0")
      1 => studio.bob.rename("desktop", "pc-1")
      else => studio.bob.draft("sources/desktop", with_bank)
    }))

    first = if replies[0].status() == 200 { 0 } else { 1 }
    expect replies[1 - first].status() == 404
    if replies[first].int_at("revision") == 11 {
      expect replies[2].int_at("revision") == 10
    } else {
      expect answer_of(replies[2]) == "403 streamer_only"
      expect studio.bob.draft("sources/pc-{first}", with_bank).int_at("revision") == 11
    }

    draft = studio.ann.get("draft")
    expect draft.text_at("design.scenes.desk.layers.0.shows.source") == "pc-{first}"
    expect draft.int_at("design.sources.pc-{first}.private.size") == 2
    studio.expect_withheld(["work wide", "out wide"])
  })
}

test "whatever fails, a rename is all or nothing, and a retry makes it once" {
  with_server(() => {
    (ann, _) = draft_studio()
    before = ann.get("draft").body
    renamed = as_gaming_pc(before).replace(`"revision":8`, `"revision":9`)
    retrying = ann.keyed("k")
    tried = simulate(() => retrying.rename("desktop", "gaming-pc"))
    draft = ann.get("draft").body
    expect draft == renamed or (draft == before and tried.end is not :status(200))
    expect retrying.rename("desktop", "gaming-pc").int_at("revision") == 9
    expect ann.get("draft").body == renamed
  })
}

test "a stranger can't put or delete any part of a draft" {
  with_server(() => {
    ann = sign_up("ann")
    draft_parts(ann)
    before = ann.get("draft").body
    bo = Person { ..sign_up("bo"), studio: ann.studio }
    for (path, body) in [
      ("sources/cap", camera),
      ("scenes/desk", scene([])),
      ("layouts/work", layout("card")),
      ("transitions/out", transition("brb", "work")),
    ] {
      expect bo.draft(path, body).status() == 404
      expect bo.delete("draft/{path}").status() == 404
    }

    expect ann.get("draft").body == before
  })
}

// Sends the requests that the tests can't make up.
fn set_up_customer(name: Str) -> Customer {
  (streamer, spare) = (sign_up(name), log_in(name))
  (helper, dismissed) = (streamer.add_helper("{name}-helper"), streamer.add_helper("{name}-spare"))
  by_name = json.object().put("name", name).finish()
  expect helper.client.post("/studios/{helper.id}/helpers", by_name).status() == 201

  // The access test copies a layer out of `GET /draft`, by the same path for each customer. A
  // scene's name is in that path, so the customer's name goes on its layer instead.
  _ = streamer.draft("sources/{name}-camera", camera)
  _ = streamer.draft("scenes/face", scene([layer("{name}-face", "source", "{name}-camera", whole)]))
  _ = streamer.draft("scenes/blank", scene([layer("{name}-lid", "cover", "#000000", whole)]))
  _ = streamer.draft("scenes/talk", scene([layer("{name}-all", "scene", "face", whole)]))
  _ = streamer.draft("layouts/{name}-talk", layout("talk"))
  _ = streamer.draft("transitions/{name}-again", transition("{name}-talk", "{name}-talk"))
  released = streamer.release(6).text_at("release")
  draft_parts(streamer)
  expect streamer.rename("{name}-camera", "{name}-webcam", "?reuse=true").status() == 200

  // The tests repeat this save. It has no marks, since taking one off works at only one revision.
  options = "unmark=true&revision=0&reuse=true"
  expect streamer.draft("sources/{name}-webcam?{options}", camera).status() == 200
  expect streamer.get("draft/changes?since={released}").status() == 200
  for edition in ["wide", "vertical"] {
    expect streamer.get("draft/layouts/{name}-talk/{edition}").status() == 200
    expect streamer.get("draft/transitions/{name}-again/{edition}/0").status() == 200
  }

  expect streamer.release(16, `,"layouts":["work","brb"]`).status() == 201
  expect streamer.get("draft/changes").contains("{name}-talk")
  key = streamer.new_key("{name}-key")
  client = TestClient { ..broadcaster(key), name: "{name}-client" }
  dismissal = streamer.client.new_request("DELETE", streamer.at("helpers/{dismissed.id}"), "")
  Customer {
    people: [streamer.client, helper.client, client],
    leavers: [(spare, spare.new_request("POST", "/logout", "")), (dismissed.client, dismissal)],
    refused: [
      (helper.client, "POST /studios/:studio/helpers"),
      (helper.client, "POST DELETE /studios/:studio/release"),
      (helper.client, "POST /studios/:studio/releases/:id/restore"),
      (helper.client, "/studios/:studio/keys/*"),
      (client, "/studios/*"),
    ],
  }
}

test "each route keeps studios apart" {
  set_time_limit(5m)

  // A streamer may pick any member as a helper, even one who also works in another studio.
  access_test.run(with_server, set_up_customer, [
    :shared_input("POST /studios/:studio/helpers", "name"),
  ])
}

test "no sequence of requests breaks a rule" (seed: request_search.Seed) {
  set_time_limit(5m)
  request_search.run(with_server, seed, set_up_customer)
}

test "nobody else can tell what's in Ann's draft" {
  set_time_limit(5m)
  two_worlds.run(with_server, worlds => {
    (ann, bo) = (sign_up("ann"), sign_up("bo"))
    _ = worlds.secretly(
      owner: ann.client,
      outsiders: [bo.client, anonymous()],
      () => ann.draft("sources/camera", camera),
    )

    for revision in [0, 1] { _ = Person { ..bo, studio: ann.studio }.release(revision) }
  })
}

// two_worlds tries every word of a scene in every input, which is too many once a studio has a
// release and keys. So the next two tests send these requests before and after a secret is made.
fn Person.pry(self) -> List<Text> {
  var replies = List<Reply>()
  for path in ["draft", "draft/check", "draft/changes", "release", "releases", "helpers", "keys"] {
    replies.push(@get(path))
  }

  for path in ["/helping", "/broadcast"] { replies.push(@client.get(path)) }
  for name in ["work", "brb", "out", "new"] {
    replies.push(@get("draft/layouts/{name}/wide"))
    replies.push(@get("draft/transitions/{name}/wide/1"))
    replies.push(@client.get("/broadcast/layouts/{name}/wide"))
    replies.push(@client.get("/broadcast/transitions/{name}/vertical"))
    replies.push(@draft("layouts/{name}", layout("show")))
    replies.push(@delete("draft/layouts/{name}"))
  }

  for revision in 8..=11 { replies.push(@release(revision)) }
  replies.push(@withdraw())
  replies.map(reply => "{reply.status()} {reply.body}")
}

test "Ann's own client, and a helper she dismissed, can't tell that her draft has changed" {
  with_server(() => {
    ann = sign_up("ann")
    hal = ann.add_helper("hal")
    draft_parts(hal)
    expect ann.release(8, `,"layouts":["work"]`).status() == 201
    expect ann.delete("helpers/{hal.id}").status() == 204
    outsiders = [hal, Person { ..ann, client: broadcaster(ann.new_key()) }]
    before = outsiders.map(outsider => outsider.pry())
    expect before[1].count(reply => reply.starts_with("200")) == 2

    _ = ann.draft("scenes/desk", desk(area(0, 0, 1, 1)))
    _ = ann.draft("layouts/new", layout("show"))
    expect ann.delete("draft/layouts/brb").int_at("revision") == 11
    expect ann.rename("desktop", "pc").status() == 200
    expect outsiders.map(outsider => outsider.pry()) == before
  })
}

test "Ann's client can't tell apart marks that withhold the same editions" {
  with_server(() => {
    studio = open_studio(with_pan)
    client = Person { ..studio.ann, client: studio.client }
    unmarked = client.pry()
    studio.bob_marks("code", area(1600, 50, 100, 100))
    expect client.pry() == unmarked

    studio.bob_marks("bank", area(1300, 0, 400, 700))
    marked = client.pry()
    studio.bob_marks("wallet", area(1270, 0, 650, 1080))
    expect marked != unmarked and client.pry() == marked
  })
}

test "Ann's client can't tell what she released before, or that she went back" {
  with_server(() => {
    Studio { ann, bob, client, first, .. } = open_studio()
    outsider = Person { ..ann, client }
    (before, released_at) = (outsider.pry(), ann.get("release").text_at("released_at"))
    _ = bob.draft("scenes/show", scene([desk_layer]))
    expect ann.release(9).status() == 201
    restored = ann.restore(first)
    expect outsider.pry() == before.map(reply => {
      reply
        .replace(first, restored.text_at("release"))
        .replace(released_at, restored.text_at("released_at"))
    })
  })
}

test "nobody else can tell that Ann is on the air" {
  with_server(() => {
    (ann, bo) = (sign_up("ann"), sign_up("bo"))
    draft_parts(ann)
    clients = [bo.client, broadcaster(bo.new_key()), anonymous()]
    outsiders = clients.map(client => Person { ..ann, client })
    before = outsiders.map(outsider => outsider.pry())
    expect ann.release(8).status() == 201
    expect outsiders.map(outsider => outsider.pry()) == before
  })
}
