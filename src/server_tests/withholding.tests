// What a new private mark does to a release that's already live.
import json
import tasks
import server/scenarios
import /src/main { crash_and_restart, with_server }
import ./support/bodies {
  area, bank, desk, desktop_with, layer, mail, mail_mark, mark, scene, whole,
}
import ./support/painter { Monitor, Sent, Spot }
import ./support/people { broadcaster, sign_up }
import ./support/replies { unsafe_reply }
import ./support/studio { draft_parts, editions, fetch_editions, open_studio, with_pan }

with scenarios

test "a new private mark withholds what shows it, until a cover for it is released" {
  with_server(() => {
    studio = open_studio(with_pan)
    studio.bob_marks("bank", bank)
    studio.expect_withheld(["work wide", "out wide"])

    covered = desk(above: [layer("safe", "cover", "#000000", bank)])
    expect studio.bob.draft("scenes/desk", covered).status() == 200
    studio.expect_withheld(["work wide", "out wide"])
    crash_and_restart()
    studio.expect_withheld(["work wide", "out wide"])

    released = studio.ann.release(11)
    expect released.json_at("withheld") == "[]"
    expect studio.client.get("/broadcast").body == released.body
    expect fetch_editions(studio.client).all(reply => reply.status() == 200)
  })
}

test "a wider private mark withholds what shows it, and stops the next release" {
  with_server(() => {
    ann = sign_up("ann")
    hal = ann.add_helper("hal")
    draft_parts(ann)
    _ = ann.release(8)
    client = broadcaster(ann.new_key())
    live = client.get("/broadcast/layouts/work/wide")
    wider = ann.get("draft").json_at("design.sources.desktop").replace("300", "301")
    expect hal.draft("sources/desktop", wider).int_at("revision") == 9
    expect ann.release(8).status() == 409
    expect ann.release(9).text_at("findings.0.faults.0.kind") == "exposed"
    expect live.status() == 200 and client.get("/broadcast/layouts/work/wide").status() == 409
  })
}

test "a new private mark that only a pan crosses withholds the pan" {
  with_server(() => {
    studio = open_studio(with_pan)
    studio.bob_marks("pin", area(620, 500, 20, 20))
    studio.expect_withheld(["work wide", "out wide", "out vertical"])
  })
}

test "a new mark withholds nothing if it's under a released cover, or is a readable one" {
  with_server(() => {
    studio = open_studio(with_pan)
    studio.bob_marks("code", area(1600, 50, 100, 100))
    studio.expect_withheld([])

    hidden = ",\"readable\":[{mark("clock", mail)}],\"private\""
    desktop = desktop_with([mail_mark]).replace(`,"private"`, hidden)
    expect studio.bob.draft("sources/desktop", desktop).int_at("recheck.findings.size") > 0
    studio.expect_withheld([])
  })
}

test "the marks of a resized source are scaled to the size that was released" {
  with_server(() => {
    studio = open_studio(with_pan)
    large_mail = mark("mail", area(3000, 0, 840, 600))
    doubled = desktop_with([large_mail], 3840, 2160)
    expect studio.ann.draft("sources/desktop", doubled).text_at("error") == "would_unmark"
    expect studio.ann.draft("sources/desktop{studio.ann.unmark()}", doubled).status() == 200
    studio.expect_withheld([])

    with_bank = desktop_with([large_mail, mark("bank", area(2600, 800, 600, 600))], 3840, 2160)
    expect studio.bob.draft("sources/desktop", with_bank).status() == 200
    studio.expect_withheld(["work wide", "out wide"])
  })
}

test "a mark that races a release and a fetch protects whichever release is live" {
  with_server(() => {
    studio = open_studio(with_pan)
    with_bank = desktop_with([mail_mark, mark("bank", bank)])
    replies = simulate(only: [], () => tasks.map_index(4, i => match i {
      0 => studio.ann.release(9)
      1 => studio.bob.draft("sources/desktop", with_bank)
      2 => studio.client.get("/broadcast/layouts/work/vertical")
      else => studio.client.get("/broadcast/layouts/work/wide")
    }))

    expect replies[1].status() == 200 and replies[2].status() == 200
    expect replies[3].status() == 200 or replies[3].body == unsafe_reply
    live_id = if replies[0].status() == 201 { replies[0].text_at("release") } else { studio.first }
    studio.expect_withheld(["work wide", "out wide"], live_id)
  })
}

type Marking = bob_adds(Spot) | ann_replaces(Monitor, Spot?) | ann_deletes | bob_covers_all | crash

type Markings = List<Marking> where it.size <= 6

test "an edition is withheld just while its frames show what's private now" (steps: Markings) {
  set_time_limit(2m)
  with_server(() => {
    studio = open_studio(with_pan)
    sent = studio.sent.map(reply => json.decode<Sent>(reply.body))
    var monitor = Monitor.released, spots = List<Spot>()
    for step in [Marking.ann_deletes] + steps {
      if step is :ann_replaces(other, _) { monitor = other }
      if step is :ann_replaces(_, _) | :ann_deletes { spots.clear() }
      if step is :bob_adds(spot) | :ann_replaces(_, some(spot)) { spots.push(spot) }

      private = spots.map(spot => mark("spot", json.encode(spot.on(monitor))))
      desktop = desktop_with(private, monitor.width, monitor.height)
      path = "sources/desktop{studio.ann.unmark()}"
      match step {
        :bob_adds(_) => expect studio.bob.draft("sources/desktop", desktop).status() == 200
        :ann_replaces(_, _) => expect studio.ann.draft(path, desktop).status() == 200
        :ann_deletes => _ = studio.ann.delete("draft/{path}")
        :bob_covers_all =>
          _ = studio.bob.draft("scenes/desk", scene([layer("all", "cover", "#000000", whole)]))
        :crash => crash_and_restart()
      }

      var exposing = List<Text>()
      for i, (_, name, edition) in editions {
        if spots.any(spot => sent[i].shows(spot.on(monitor), monitor)) {
          exposing.push("{name} {edition}")
        }
      }

      studio.expect_withheld(exposing)
    }
  })
}
