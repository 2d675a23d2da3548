// Who may give a source's old name to another, and what they have to ask for.
import json
import server/scenarios { Reply }
import /src/design { Design }
import /src/main { crash_and_restart, with_server }
import ./support/bodies {
  Alias, area, camera, cap_with, chat_mark, desktop_with, desktop_with_chat, mail_mark, mark, scene,
}
import ./support/people { Who, sign_up }
import ./support/replies { answer_of }
import ./support/studio { Studio, draft_studio, open_studio }

with scenarios

fn renamed_to(refused: Reply) -> Text {
  expect answer_of(refused) == "409 was_renamed"
  refused.text_at("now")
}

test "the streamer may give a source's old name to another" {
  with_server(() => {
    (ann, _) = draft_studio()
    expect ann.rename("desktop", "gaming-pc").status() == 200
    expect ann.draft("sources/desktop?reuse=true", camera).body
      == `{"revision":10,"recheck":{"checked":[],"findings":[]}}`
    expect not ann.get("draft").json_at("design.scenes").contains("desktop")
    expect ann.get("draft/check").json_at("findings") == "[]"
  })
}

test "a helper can't give a marked source's old name to another, but can give it back" {
  with_server(() => {
    Studio { bob, .. } = open_studio()
    expect bob.draft("sources/cam", camera).status() == 200
    expect bob.rename("desktop", "spare").status() == 200
    expect bob.rename("cap", "words").status() == 200
    for _ in 0..2 {
      for query in ["", "?reuse=true"] {
        for reply in [
          bob.draft("sources/desktop{query}", desktop_with([])),
          bob.draft("sources/cap{query}", cap_with([])),
          bob.rename("cam", "desktop", query),
        ] {
          expect answer_of(reply) == "403 streamer_only"
        }
      }

      crash_and_restart()
    }

    expect bob.get("draft").int_at("revision") == 11
    expect bob.rename("spare", "desktop").int_at("revision") == 12
  })
}

test "a save under a source's old name is refused, and says what it's called now" {
  with_server(() => {
    Studio { ann, bob, .. } = open_studio()
    expect bob.rename("desktop", "x").status() == 200 and bob.rename("x", "pc").status() == 200
    expect renamed_to(ann.draft("sources/desktop", desktop_with_chat)) == "pc"
    expect ann.withheld() == []

    expect ann.draft("sources/pc", desktop_with_chat).int_at("revision") == 11
    expect ann.withheld() == ["work wide", "out wide"] and ann.release(11).status() == 422

    expect renamed_to(ann.draft("sources/desktop", camera)) == "pc"
    expect ann.draft("sources/desktop?reuse=1", camera).status() == 400
    expect ann.draft("sources/desktop?reuse=true", camera).status() == 200
  })
}

test "a helper may reuse an unmarked source's old name, and the last to leave a name holds it" {
  with_server(() => {
    Studio { ann, bob, .. } = open_studio()
    expect bob.draft("sources/cam", camera).status() == 200
    expect bob.rename("cam", "face").status() == 200
    marked = desktop_with([chat_mark], 640, 480)
    expect renamed_to(bob.draft("sources/cam", marked)) == "face"
    expect bob.draft("sources/cam?reuse=true", marked).int_at("revision") == 11

    expect bob.rename("cam", "side").status() == 200
    expect answer_of(bob.rename("face", "cam")) == "403 streamer_only"
    expect renamed_to(ann.rename("face", "cam")) == "side"
  })
}

test "once the streamer reuses a marked source's old name, a helper can get that name" {
  with_server(() => {
    Studio { ann, bob, .. } = open_studio()
    expect ann.rename("desktop", "pc").status() == 200
    expect ann.draft("sources/desktop?reuse=true", camera).status() == 200
    expect bob.delete("draft/sources/desktop").status() == 200
    expect answer_of(bob.draft("sources/desktop", camera)) == "403 streamer_only"

    expect ann.draft("sources/desktop?reuse=true", camera).status() == 200
    expect bob.rename("desktop", "x").status() == 200
    expect renamed_to(bob.draft("sources/desktop", camera)) == "x"
    expect bob.delete("draft/sources/x").status() == 200
    expect bob.draft("sources/desktop", camera).int_at("revision") == 15

    expect bob.draft("sources/pc", desktop_with_chat).status() == 200
    expect ann.withheld() == ["work wide", "out wide"]
  })
}

test "reuse is true or false, and is harmless where no name is held" {
  with_server(() => {
    ann = sign_up("ann")
    expect ann.draft("sources/camera?reuse=true", camera).int_at("revision") == 1
    for query in ["=", "", "=1", "=0", "=on", "=yes", "=TRUE", "=true+", "=false&reuse=true"] {
      expect ann.draft("sources/camera?reuse{query}", camera).status() == 400
      expect ann.rename("camera", "face", "?reuse{query}").status() == 400
    }

    expect ann.rename("camera", "face", "?reuse=true").int_at("revision") == 2
  })
}

test "a route ignores the options that aren't for it, even bad ones" {
  with_server(() => {
    ann = sign_up("ann")
    expect ann.draft("sources/camera", camera).status() == 200
    expect ann.rename("camera", "face", "?unmark=x&revision=x").status() == 200
    expect ann.delete("draft/sources/face?reuse=x").status() == 200
    expect ann.draft("scenes/talk?unmark=x&revision=x&reuse=x", scene([])).status() == 200
  })
}

type Marked = unmarked | private | readable

// A save always has the marks that the source had, if it's in the draft.
type Naming =
  | save(who: Who, name: Alias, marked: Marked, reuse: Bool?)
  | rename(who: Who, from: Alias, to: Alias, reuse: Bool?)
  | delete(Alias)

type Namings = List<Naming> where it.size <= 12

// A source, which may have been deleted, and the names that it was the last to be renamed from.
data Named { name: Alias, marked: Marked, is_deleted: Bool = false, left: List<Alias> = [] }

data Roster { sources: List<Named> = [] }

fn Roster.find(self, name: Alias) -> Size? {
  @sources.find_where(source => source.name == name and not source.is_deleted)
}

// What's said to a request that gives this name to a new source, or to the one called `from`.
fn Roster.objection(self, who: Who, name: Alias, from: Alias?, reuse: Bool?) -> Text? {
  holder = try @sources.first_where(source => source.left.has(name) and not source.is_deleted)
  if holder.name == from { return none }
  if who is :hal and holder.marked is not :unmarked { return "403 streamer_only" }
  if reuse == true { none } else { "409 was_renamed {holder.name.name}" }
}

// Returns what the server should answer.
fn Roster.follow(edit self, naming: Naming) -> Text {
  match naming {
    :save(who, name, marked, reuse) => if @find(name) is none {
      if @objection(who, name, none, reuse) is some(objection) { return objection }
      left = @sources.filter(source => source.name == name).flat_map(source => source.left)
      @sources.retain(source => source.name != name)
      @sources.push(Named { name, marked, left })
    }
    :rename(who, from, to, reuse) => {
      index = @find(from) else return "404 not_found"
      if @find(to) is not none { return "409 name_taken" }
      if @objection(who, to, from, reuse) is some(objection) { return objection }
      for edit source in @sources { source.left.retain(name => name != from) }
      @sources[index].left.push(from)
      @sources[index].name = to
    }
    :delete(name) => @sources[@find(name) else return "404 not_found"].is_deleted = true
  }

  "200"
}

fn Marked.source(self) -> Text {
  match self {
    :unmarked => copy camera
    :private => desktop_with([mail_mark])
    :readable => cap_with([mark("line", area(0, 0, 1200, 100))])
  }
}

fn reuse_query(reuse: Bool?) -> Text {
  if reuse is some(flag) { "?reuse={flag}" } else { "" }
}

test "a held name goes to another source only on request, and no other is refused" (
  marked: Marked,
  namings: Namings,
) {
  set_time_limit(2m)
  with_server(() => {
    ann = sign_up("ann")
    crew = [ann, ann.add_helper("hal")]
    first: List<Naming> = [
      :save(:hal, :desktop, marked, none),
      :rename(:hal, :desktop, :pc, none),
      :save(:hal, :spare, :unmarked, none),
    ]

    var roster = Roster {}, revision = 0
    for naming in first + namings {
      reply = match naming {
        :save(who, name, wanted, reuse) => {
          kept = roster.find(name).map(index => roster.sources[index].marked) else wanted
          crew[Int(who)].draft("sources/{name.name}{reuse_query(reuse)}", kept.source())
        }
        :rename(who, from, to, reuse) =>
          crew[Int(who)].rename(from.name, to.name, reuse_query(reuse))
        :delete(name) => ann.delete("draft/sources/{name.name}?unmark=true&revision={revision}")
      }

      holder = if answer_of(reply) == "409 was_renamed" { " {reply.text_at("now")}" } else { "" }
      expect answer_of(reply) + holder == roster.follow(naming)
      if reply.status() == 200 { revision += 1 }
      draft = ann.get("draft")
      sources = json.decode<Design>(draft.json_at("design")).sources
      expect draft.int_at("revision") == revision
      for name in Alias.all {
        expect sources.has(name.name) == (roster.find(name) is not none)
      }
    }
  })
}
