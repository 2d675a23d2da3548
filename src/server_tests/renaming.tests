// Renaming a source in the draft.
import tasks
import server/scenarios
import /src/main { crash_and_restart, with_server }
import ./support/bodies {
  area, bank, camera, desk, desktop_with, layer, mail_mark, mark, scene, whole,
}
import ./support/people { Person, broadcaster, sign_up }
import ./support/replies { answer_of, changes_in, edition_at, frames_in }
import ./support/studio { Studio, draft_studio, fetch_frames, open_studio, with_pan }

with scenarios

// The reply to an edit that rechecks this layout and the transition "out", and finds nothing.
fn safe_edit(revision: Int, layout_name: Str) -> Text {
  checked = "[\{\"layout\":\"{layout_name}\"},\{\"transition\":\"out\"}]"
  "\{\"revision\":{revision},\"recheck\":\{\"checked\":{checked},\"findings\":[]}}"
}

fn as_gaming_pc(body: Str) -> Text { body.replace(`"desktop"`, `"gaming-pc"`) }

test "a helper renames a source, which keeps its marks and its layers" {
  with_server(() => {
    (ann, bob) = draft_studio()
    before = ann.get("draft").json_at("design")
    renamed = bob.rename("desktop", "gaming-pc")
    expect renamed.status() == 200 and renamed.body == safe_edit(9, "work")
    expect ann.get("draft").body == "\{\"revision\":9,\"design\":{as_gaming_pc(before)}}"

    by_bob = bob.draft("sources/gaming-pc", desktop_with([]))
    expect by_bob.status() == 403 and by_bob.text_at("error") == "streamer_only"
    by_ann = ann.draft("sources/gaming-pc", desktop_with([]))
    expect by_ann.status() == 409 and by_ann.text_at("error") == "would_unmark"
  })
}

test "the client is told a new name only once it's released" {
  with_server(() => {
    Studio { ann, bob, client, sent, .. } = open_studio()
    expect bob.rename("desktop", "gaming-pc").status() == 200
    expect client.get("/broadcast/layouts/work/wide").body == sent[0].body
    expect changes_in(ann.get("draft/changes")) == [
      `sources.added ["gaming-pc"]`,
      `sources.removed ["desktop"]`,
      `scenes.changed ["desk"]`,
      "work wide []",
      "work vertical []",
      "out wide []",
      "out vertical []",
    ]

    expect ann.release(9).status() == 201
    expect fetch_frames(client) == frames_in(sent).map(each => as_gaming_pc(each))
    expect client.get("/broadcast/layouts/work/wide").json_at("sources")
      == as_gaming_pc(sent[0].json_at("sources"))
  })
}

test "a source is renamed in an unsafe draft, whose findings have the new name" {
  with_server(() => {
    (_, bob) = draft_studio()
    _ = bob.draft("scenes/desk", desk(opacity: 90))
    renamed = bob.rename("desktop", "gaming-pc")
    expect renamed.int_at("revision") == 10 and renamed.int_at("recheck.findings.size") == 2
    for i, edition in ["work wide", "out wide"] {
      finding = "recheck.findings.{i}"
      expect edition_at(renamed, finding) == edition and renamed.int_at("{finding}.frame") == 0
      expect ["kind", "source", "region"].map(
        field => renamed.text_at("{finding}.faults.0.{field}")
      ) == ["exposed", "gaming-pc", "mail"]
    }
  })
}

test "a layer that named a missing source shows the renamed one, and a scene keeps its name" {
  with_server(() => {
    (_, bob) = draft_studio()
    face = layer("face", "source", "cam", area(0, 0, 640, 480))
    _ = bob.draft("sources/desk", camera)
    _ = bob.draft("scenes/card", scene([layer("fill", "cover", "#000000", whole), face]))
    scenes = bob.get("draft").json_at("design.scenes")
    expect bob.rename("desk", "cam").body == safe_edit(11, "brb")
    expect bob.get("draft").json_at("design.scenes") == scenes
  })
}

test "a refused rename changes nothing" {
  with_server(() => {
    (ann, bob) = draft_studio()
    before = ann.get("draft").body
    for to in ["cap", "desktop"] {
      refused = bob.rename("desktop", to)
      expect refused.status() == 409 and refused.text_at("error") == "name_taken"
    }

    for from in ["desktop", "nope", "No-Name"] {
      expect bob.rename(from, "Gaming PC").status() == 400
      expect bob.client.post(bob.at("draft/sources/{from}/rename"), "\{}").status() == 400
    }

    for from in ["nope", "No-Name", "desk"] { expect bob.rename(from, "cap").status() == 404 }
    expect Person { ..sign_up("cat"), studio: ann.studio }.rename("desktop", "pc").status() == 404
    expect Person { ..ann, client: broadcaster(ann.new_key()) }.rename("desktop", "pc").status()
      == 401
    expect ann.get("draft").body == before
  })
}

test "a source is renamed in a full draft, once under one key, and stays so" {
  with_server(() => {
    (ann, bob) = draft_studio()
    for i in 0..98 { expect bob.draft("sources/n{i}", camera).status() == 200 }
    cap = ann.get("draft").json_at("design.sources.cap")
    retrying = bob.keyed("k")
    for _ in 0..2 {
      expect retrying.rename("cap", "subtitles").body == safe_edit(107, "work")
    }

    crash_and_restart()
    draft = ann.get("draft")
    expect draft.int_at("revision") == 107 and draft.json_at("design.sources.subtitles") == cap
    expect draft.text_at("design.scenes.show.layers.1.name") == "cap"
    expect draft.text_at("design.scenes.show.layers.1.shows.source") == "subtitles"
    expect answer_of(bob.draft("sources/cap", camera)) == "403 streamer_only"
    expect answer_of(ann.draft("sources/cap", camera)) == "409 was_renamed"
    expect answer_of(ann.draft("sources/cap?reuse=true", camera)) == "409 over_quota"
  })
}

test "two renames and a new mark at the same time take turns, and the mark holds" {
  with_server(() => {
    studio = open_studio(with_pan)
    with_bank = desktop_with([mail_mark, mark("bank", bank)])
    replies = simulate(only: [], () => tasks.map_index(3, i => match i {
      0 => studio.ann.rename("desktop", "pc-0")
      1 => studio.bob.rename("desktop", "pc-1")
      else => studio.bob.draft("sources/desktop", with_bank)
    }))

    first = if replies[0].status() == 200 { 0 } else { 1 }
    expect replies[1 - first].status() == 404
    if replies[first].int_at("revision") == 11 {
      expect replies[2].int_at("revision") == 10
    } else {
      expect answer_of(replies[2]) == "403 streamer_only"
      expect studio.bob.draft("sources/pc-{first}", with_bank).int_at("revision") == 11
    }

    draft = studio.ann.get("draft")
    expect draft.text_at("design.scenes.desk.layers.0.shows.source") == "pc-{first}"
    expect draft.int_at("design.sources.pc-{first}.private.size") == 2
    studio.expect_withheld(["work wide", "out wide"])
  })
}

test "whatever fails, a rename is all or nothing, and a retry makes it once" {
  with_server(() => {
    (ann, _) = draft_studio()
    before = ann.get("draft").body
    renamed = as_gaming_pc(before).replace(`"revision":8`, `"revision":9`)
    retrying = ann.keyed("k")
    tried = simulate(() => retrying.rename("desktop", "gaming-pc"))
    draft = ann.get("draft").body
    expect draft == renamed or (draft == before and tried.end is not :status(200))
    expect retrying.rename("desktop", "gaming-pc").int_at("revision") == 9
    expect ann.get("draft").body == renamed
  })
}
