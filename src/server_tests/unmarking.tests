// Who may take a mark off, and what they have to ask for.
import json
import tasks
import server/scenarios
import /src/design { Caption, Design, Region, Source }
import /src/geometry { Rect }
import /src/grid { is_in, pixels }
import /src/main { with_server }
import ./support/bodies {
  area, bank, camera, cap_with, desktop_with, desktop_with_chat, mail_mark, mark,
}
import ./support/people { Who, sign_up }
import ./support/replies { answer_of }
import ./support/studio { Studio, draft_parts, open_studio, with_pan }

with scenarios

test "a helper can't take a private mark off" {
  with_server(() => {
    ann = sign_up("ann")
    hal = ann.add_helper("hal")
    draft_parts(hal)
    unmarked = `{"width":1920,"height":1080}`
    expect hal.draft("sources/desktop", unmarked).status() == 403
    expect hal.delete("draft/sources/desktop").status() == 403
    expect ann.draft("sources/desktop{ann.unmark()}", unmarked).int_at("revision") == 9
  })
}

test "a helper can resize a source only while it has no mark" {
  with_server(() => {
    ann = sign_up("ann")
    hal = ann.add_helper("hal")
    draft_parts(hal)
    desktop = hal.get("draft").json_at("design.sources.desktop")
    expect hal.draft("sources/desktop", desktop.replace("1920", "3840")).status() == 403
    expect hal.draft("sources/desktop", desktop.replace("1080", "2160")).status() == 403
    expect hal.draft("sources/desktop", desktop.replace("300", "400")).status() == 200
    expect hal.draft("sources/cap", camera).status() == 403
    expect hal.draft("sources/camera", camera).status() == 200
    expect hal.draft("sources/camera", camera.replace("640", "320")).status() == 200
  })
}

test "a helper can't take a readable mark off or weaken it, and the streamer has to ask" {
  with_server(() => {
    Studio { ann, bob, .. } = open_studio()
    line = area(0, 0, 1200, 100)
    before = ann.get("draft").body
    for weaker in [
      cap_with([]),
      cap_with([mark("line", line, `,"min_scale":10`)]),
      cap_with([mark("line", area(0, 0, 1199, 100))]),
      cap_with([mark("left", area(0, 0, 600, 100)), mark("right", area(600, 0, 600, 100))]),
      cap_with([mark("line", line)]).replace(`{"width":1200`, `{"width":1201`),
    ] {
      refused = bob.draft("sources/cap", weaker)
      expect refused.status() == 403 and refused.text_at("error") == "streamer_only"
      expect ann.draft("sources/cap", weaker).text_at("error") == "would_unmark"
    }

    expect bob.delete("draft/sources/cap").text_at("error") == "streamer_only"
    expect ann.get("draft").body == before
    stronger = cap_with([mark("renamed", line, `,"min_scale":80`)])
    expect bob.draft("sources/cap", stronger).status() == 200

    refused = ann.delete("draft/sources/cap")
    expect refused.status() == 409 and refused.text_at("error") == "would_unmark"
    expect ann.delete("draft/sources/cap{ann.unmark()}").status() == 200
  })
}

test "the streamer's save of an old copy doesn't drop a helper's new mark, unless she asks" {
  with_server(() => {
    studio = open_studio(with_pan)
    studio.bob_marks("bank", bank)
    (old_copy, before) = (desktop_with([mail_mark]), studio.ann.get("draft").body)
    for query in ["", "?unmark=false"] {
      refused = studio.ann.draft("sources/desktop{query}", old_copy)
      expect refused.status() == 409 and refused.text_at("error") == "would_unmark"
      expect refused.text_at("message").contains("desktop")
    }

    expect studio.bob.draft("sources/desktop{studio.ann.unmark()}", old_copy).status() == 403
    expect studio.ann.get("draft").body == before
    studio.expect_withheld(["work wide", "out wide"])

    expect studio.ann.draft("sources/desktop{studio.ann.unmark()}", old_copy).int_at("revision")
      == 11
    studio.expect_withheld([])
  })
}

test "the streamer's resize of an old copy doesn't take off a mark that she hasn't seen" {
  with_server(() => {
    Studio { ann, bob, .. } = open_studio()
    expect bob.draft("sources/desktop", desktop_with_chat).int_at("revision") == 9
    resized = desktop_with([mark("mail", area(3000, 0, 840, 600))], 3840, 2160)
    for (query, answer) in [
      ("?unmark=true", "409 would_unmark"),
      ("?revision=9", "409 would_unmark"),
      ("?unmark=true&revision=8", "409 stale_revision"),
      ("?unmark=true&revision=x", "400"),
    ] {
      for reply in [
        ann.draft("sources/desktop{query}", resized),
        ann.delete("draft/sources/desktop{query}"),
      ] {
        expect answer_of(reply).starts_with(answer)
        if answer == "409 would_unmark" {
          expect reply.text_at("message").contains("?unmark=true&revision=")
        }
      }
    }

    expect ann.withheld() == ["work wide", "out wide"]
    expect bob.draft("sources/desktop?unmark=true&revision=9", resized).status() == 403
    expect ann.draft("sources/desktop?unmark=true&revision=9", resized).int_at("revision") == 10
    expect ann.withheld() == []
    expect ann.draft("sources/desktop?unmark=true&revision=8", resized).status() == 200
  })
}

test "unmark is true or false, and is harmless on an edit that takes no mark off" {
  with_server(() => {
    ann = sign_up("ann")
    for query in ["=", "", "=1", "=0", "=on", "=yes", "=TRUE", "=true+", "=false&unmark=true"] {
      expect ann.draft("sources/camera?unmark{query}", camera).status() == 400
      expect ann.delete("draft/sources/camera?unmark{query}").status() == 400
    }

    expect ann.draft("sources/camera?unmark=true", camera).int_at("revision") == 1
    expect ann.delete("draft/sources/camera?unmark=true").int_at("revision") == 2
  })
}

test "revision is one whole number, and binds only an edit that takes a mark off" {
  with_server(() => {
    ann = sign_up("ann")
    for query in ["=", "", "=x", "=-1", "=1.0", "=1e1", "=0x1", "=1+", "=0&revision=0"] {
      expect ann.draft("sources/camera?revision{query}", camera).status() == 400
      expect ann.delete("draft/sources/camera?revision{query}").status() == 400
    }

    path = "sources/camera?unmark=true&revision=7"
    expect ann.draft(path, camera).int_at("revision") == 1
    expect ann.delete("draft/{path}").int_at("revision") == 2
  })
}

test "a helper's edit that races a new private mark never takes it off" {
  with_server(() => {
    ann = sign_up("ann")
    hal = ann.add_helper("hal")
    marked = camera.replace(
      `"private":[]`,
      "\"private\":[\{\"name\":\"door\",\"area\":{area(0, 0, 9, 9)}}]",
    )
    replies = simulate(only: [], () => tasks.map_index(2, i => match i {
      0 => ann.draft("sources/camera", marked)
      else => hal.draft("sources/camera", camera)
    }))

    expect replies[1].status() == if replies[0].int_at("revision") == 1 { 403 } else { 200 }
    expect ann.get("draft").json_at("design.sources.camera") == marked
  })
}

test "a mark that races the streamer's unmarking is never lost" {
  with_server(() => {
    Studio { ann, bob, .. } = open_studio()
    replies = simulate(only: [], () => tasks.map_index(2, i => match i {
      0 => ann.draft("sources/desktop?unmark=true&revision=8", desktop_with([]))
      else => bob.draft("sources/desktop", desktop_with_chat)
    }))

    is_bob_first = replies[1].int_at("revision") == 9
    expect answer_of(replies[0]) == if is_bob_first { "409 stale_revision" } else { "200" }
    expect ann.withheld() == ["work wide", "out wide"]
  })
}

// A source that's one pixel high, so that its marks often overlap, touch or hold each other.
type Column = Int where 0 <= it <= 3

data Span { from: Column, to: Column }

type Spans = List<Span> where it.size <= 2

type Percent = Int where 49 <= it <= 51

type Lines = List<(Span, Percent)> where it.size <= 2

data Strip { is_wide: Bool, private: Spans, readable: Lines }

fn Span.rect(self) -> Rect {
  Rect { x: min(@from, @to), y: 0, width: (@to - @from).abs() + 1, height: 1 }
}

fn Strip.source(self) -> Source {
  Source {
    width: if @is_wide { 8 } else { 4 },
    height: 1,
    private: @private.map(span => Region { name: "panel", area: span.rect() }),
    readable: @readable.map(((span, min_scale)) => Caption {
      name: "line",
      area: span.rect(),
      min_scale,
    }),
  }
}

fn Strip.is_private(self, x: Int) -> Bool { @private.any(span => is_in(span.rect(), x, 0)) }

fn Strip.keeps_readable(self, line: Span, min_scale: Int) -> Bool {
  @readable.any(((span, scale)) => {
    scale >= min_scale and pixels(line.rect()).all(((x, y)) => is_in(span.rect(), x, y))
  })
}

fn takes_mark_off(before: Strip, after: Strip?) -> Bool {
  if before.private.is_empty() and before.readable.is_empty() { return false }
  now = after else return true
  now.is_wide != before.is_wide
    or [0, 1, 2, 3].any(x => before.is_private(x) and not now.is_private(x))
    or before.readable.any(((line, min_scale)) => not now.keeps_readable(line, min_scale))
}

type Lag = Int where -1 <= it <= 1

// It deletes the source if `strip` is none. The revision that it names is `lag` behind the draft's.
data Save { who: Who, unmark: Bool?, lag: Lag?, strip: Strip? }

type Saves = List<Save> where it.size <= 12

test "a mark comes off just if the streamer asks at the draft's revision" (saves: Saves) {
  set_time_limit(2m)
  with_server(() => {
    ann = sign_up("ann")
    crew = [ann, ann.add_helper("hal")]
    marked = Strip { is_wide: false, private: [Span { from: 1, to: 2 }], readable: [] }
    var saved: Strip? = none, revision = 0
    for save in [Save { who: :hal, unmark: none, lag: none, strip: marked }] + saves {
      var options = List<Text>()
      if save.unmark is some(unmark) { options.push("unmark={unmark}") }
      if save.lag is some(lag) { options.push("revision={revision - lag}") }
      query = if options.is_empty() { "" } else { "?{options.join("&")}" }
      (client, path) = (crew[Int(save.who)].client, ann.at("draft/sources/strip{query}"))
      reply = if save.strip is some(strip) {
        client.put(path, json.encode(strip.source()))
      } else {
        client.delete(path)
      }

      is_taken_off = saved is some(before) and takes_mark_off(before, save.strip)
      if is_taken_off and save.who is :hal {
        expect reply.status() == 403 and reply.text_at("error") == "streamer_only"
      } else if is_taken_off and (save.unmark != true or save.lag is none) {
        expect reply.status() == 409 and reply.text_at("error") == "would_unmark"
      } else if is_taken_off and save.lag != 0 {
        expect reply.status() == 409 and reply.text_at("error") == "stale_revision"
      } else if saved is none and save.strip is none {
        expect reply.status() == 404
      } else {
        expect reply.status() == 200
        saved = save.strip
        revision += 1
      }

      draft = ann.get("draft")
      expect draft.int_at("revision") == revision
      expect json.decode<Design>(draft.json_at("design")).sources.get("strip")
        == saved.map(strip => strip.source())
    }
  })
}
