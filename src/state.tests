// These tests break each rule in `State.rules` on purpose. The routes never do, so nothing else
// would notice if a rule were weakened or removed.
import server/members
import ./design { Caption, Layout, Region, Source, Transition, View }
import ./grid { rect }
import ./sketch { add_scene, cover }

fn desk(private_width: Int = 5) -> Design {
  mail = Region { name: "mail", area: rect(0, 0, private_width, 5) }
  var design = Design {}
  clock = Caption { name: "clock", area: rect(0, 8, 9, 1) }
  design.sources["desktop"] = Source { width: 9, height: 9, private: [mail], readable: [clock] }
  add_scene(edit design, "desk", [cover("lid", rect(0, 0, 9, 9))])
  design.layouts["work"] = Layout { wide: View { scene: "desk" }, vertical: View { scene: "desk" } }
  design.transitions["again"] = Transition { from: "work", to: "work", direction: :up, steps: 9 }
  design
}

fn put_draft(edit state: State, studio: Str, revision: Int, private_width: Int = 5) {
  state.drafts.put(studio, Private(studio, Draft { revision, design: desk(private_width) }))
}

fn next_arrival(state: State, studio: Str) -> Arrival {
  Arrival { number: (state.last_obeyed.get(studio)?.number else 0) + 1 }
}

fn put_live(edit state: State, studio: Str, take release: Release, owner: Str = "ann") {
  state.releases.put(studio, Private(owner, release))
  state.last_obeyed.put(studio, next_arrival(state, studio))
}

fn put_release(edit state: State, studio: Str, revision: Int, owner: Str = "ann") {
  release = Release { id: "r", revision, released_at: Moment.epoch(), design: desk() }
  put_live(edit state, studio, release, owner)
}

fn put_kept(edit state: State, studio: Str, id: Str, revision: Int = 1, owner: Str = "ann") {
  release = Release { id, revision, released_at: Moment.epoch(), design: desk() }
  state.kept.put((studio, id), Private(owner, Kept { release }))
}

// Hal helps Ann, and Ann helps Bo. Ann is off the air, and keeps one release. Bo's went live before
// releases were kept.
fn two_studios() -> State {
  var state = State {}
  for studio in ["ann", "bo"] { put_draft(edit state, studio, 1) }
  put_release(edit state, "bo", 1, owner: "bo")
  put_kept(edit state, "ann", "past", revision: 0)
  for key in [("ann", "hal"), ("bo", "ann")] { state.helpers.put(key, Moment.epoch()) }
  state
}

// The name of the rule that this edit of `before` breaks, if it breaks one.
fn broken_rule(take tx: Tx, before: State, make_edit: fn(edit State)) -> Text? {
  var after = copy before
  make_edit(edit after)
  saved_state.run_rules(before, after, edit tx)
  copy Str((try tx.broken_rule).text())
}

fn is_allowed(user_id: Str, make_edit: fn(edit State), before: State = two_studios()) -> Bool {
  broken_rule(saved_state.fake_tx(user_id, Moment.epoch()), before, make_edit) is none
}

// A change by someone who has an account. Those in `two_studios` have none, so the rules take them
// for removed members.
fn member_tx() -> Tx {
  var joining = saved_state.fake_tx("", Moment.epoch())
  id = members.add_account(edit joining, "di", members.no_password(), database).to_member().id
  var tx = saved_state.fake_tx(id, Moment.epoch())
  tx.members = joining.members
  tx
}

test "only a studio's crew changes its draft" {
  expect is_allowed("ann", state => put_draft(edit state, "ann", 2))
  expect is_allowed("hal", state => put_draft(edit state, "ann", 2))
  expect not is_allowed("hal", state => put_draft(edit state, "bo", 2))
  expect not is_allowed("bo", state => put_draft(edit state, "ann", 2))
  expect not is_allowed("bo", state => state.drafts.remove("ann"))
}

test "only the streamer takes a private mark off" {
  expect is_allowed("ann", state => put_draft(edit state, "ann", 2, private_width: 4))
  expect is_allowed("hal", state => put_draft(edit state, "ann", 2, private_width: 6))
  expect not is_allowed("hal", state => put_draft(edit state, "ann", 2, private_width: 4))
  expect not is_allowed("hal", state => state.drafts.remove("ann"))
}

fn may_set_scale(user_id: Str, min_scale: Int) -> Bool {
  var design = desk()
  design.sources["desktop"].readable[0].min_scale = min_scale
  is_allowed(user_id, state => state.drafts.put("ann", Private("ann", Draft {
    revision: 2,
    design,
  })))
}

test "only the streamer weakens a readable mark" {
  expect may_set_scale("ann", 49) and may_set_scale("hal", 51)
  expect not may_set_scale("hal", 49)
}

// Hal renames Ann's source, and alters the result.
fn may_rename(alter: fn(edit Draft)) -> Bool {
  var draft = Draft { revision: 1, design: desk() }
  renames.rename(edit draft, "desktop", "pc")
  draft.revision = 2
  alter(edit draft)
  is_allowed("hal", state => state.drafts.put("ann", Private("ann", draft)))
}

test "a helper may rename a source, but not take a mark off under cover of that" {
  expect may_rename(_ => {})
  expect not may_rename(draft => draft.design.sources["pc"].private = [])
  expect not may_rename(draft => draft.design.sources["pc"].width = 10)
  expect not may_rename(draft => draft.former_names.clear())
  expect not may_rename(draft => draft.former_names[0].until = 0)
}

test "only the streamer makes a draft forget a former name" {
  user_id = each("ann", "hal")
  var before = two_studios()
  former_names: List<FormerName> = [FormerName { name: "screen", now: "desktop", until: 0 }]
  before.drafts.put("ann", Private("ann", Draft { revision: 1, design: desk(), former_names }))
  var draft = Draft { revision: 2, design: desk() }
  if each(true, false) {
    draft.former_names = [FormerName { ..former_names[0], is_set_aside: true }]
  }

  expect is_allowed(user_id, state => state.drafts.put("ann", Private("ann", draft)), before)
    == (user_id == "ann")
}

test "only the streamer reuses a name that a marked source holds" {
  (user_id, is_marked) = (each("ann", "hal"), each(true, false))
  var before = two_studios()
  var draft = Draft { revision: 1, design: desk() }
  if not is_marked {
    draft.design.sources["desktop"] = Source { width: 9, height: 9 }
  }

  renames.rename(edit draft, "desktop", "pc")
  before.drafts.put("ann", Private("ann", draft))

  draft.design.sources["desktop"] = Source { width: 9, height: 9 }
  draft.revision = 2
  expect is_allowed(user_id, state => state.drafts.put("ann", Private("ann", draft)), before)
    == (user_id == "ann" or not is_marked)
}

test "each change to a draft takes the next revision" {
  expect is_allowed("cy", state => put_draft(edit state, "cy", 1))
  expect not is_allowed("cy", state => put_draft(edit state, "cy", each(0, 2)))
  expect not is_allowed(
    "ann",
    state => put_draft(edit state, "ann", each(0, 1, 3), private_width: 6),
  )
}

test "a draft can't be removed while its streamer is a member" {
  tx = member_tx()
  id = copy tx.user_id
  var before = State {}
  put_draft(edit before, id, 1)
  expect broken_rule(tx, before, state => state.drafts.remove(id))
    == "each change to a draft takes the next revision"
}

test "only the streamer chooses helpers, though one may leave" {
  expect is_allowed("ann", state => state.helpers.put(("ann", "cy"), Moment.epoch()))
  expect is_allowed("ann", state => state.helpers.remove(("ann", "hal")))
  expect is_allowed("hal", state => state.helpers.remove(("ann", "hal")))
  expect not is_allowed("hal", state => state.helpers.put(("ann", "cy"), Moment.epoch()))
  expect not is_allowed("cy", state => state.helpers.put(("ann", "cy"), Moment.epoch()))
  expect not is_allowed("bo", state => state.helpers.remove(("ann", "hal")))
}

test "only the streamer changes what's live" {
  expect is_allowed("ann", state => put_release(edit state, "ann", 1))
  expect not is_allowed("hal", state => put_release(edit state, "ann", 1))
  expect is_allowed(
    "bo",
    state => state.withdraw(private_rows.read_as("bo"), next_arrival(state, "bo")),
  )
  expect not is_allowed("ann", state => state.releases.remove("bo"))
}

// Bo's release went live at the first request.
test "only the streamer's later request changes what's live" {
  number = each(0, 1, 2)
  expect (number == 2) == is_allowed("bo", state => {
    release = Release { id: "new", revision: 1, released_at: Moment.epoch(), design: desk() }
    state.releases.put("bo", Private("bo", release))
    state.last_obeyed.put("bo", Arrival { number })
  })

  expect not is_allowed("hal", state => state.last_obeyed.put("ann", Arrival { number }))
}

test "going off the air doesn't undo a release that arrived later" {
  var state = two_studios()
  number = each(0, 2)
  state.withdraw(private_rows.read_as("bo"), Arrival { number })
  expect state.releases.has("bo") == (number == 0)
}

test "a release is of the draft as it is now" {
  expect not is_allowed("ann", state => put_release(edit state, "ann", 0))
  expect not is_allowed("cy", state => put_release(edit state, "cy", 0, owner: "cy"))
}

fn may_release(alter: fn(edit Design)) -> Bool {
  var release = Release { id: "r", revision: 1, released_at: Moment.epoch(), design: desk() }
  alter(edit release.design)
  is_allowed("ann", state => put_live(edit state, "ann", release))
}

test "a release may leave out the draft's layouts and transitions, but change nothing" {
  expect may_release(design => design.transitions.clear())
  expect may_release(design => design.layouts.clear())
  expect not may_release(design => design.sources["desktop"].private = [])
  expect not may_release(design => design.sources.clear())
  expect not may_release(design => design.scenes["desk"].layers = [])
  expect not may_release(design => design.layouts["work"].vertical.scene = "other")
  expect not may_release(design => design.layouts["more"] = design.layouts["work"])
  expect not may_release(design => design.transitions["again"].steps = 1)
}

// Ann's release "past" is of revision 0.
fn may_restore(revision: Int, restored_from: Text?, alter: fn(edit Design)) -> Bool {
  var release = Release { id: "r", revision, released_at: Moment.epoch(), design: desk() }
  alter(edit release.design)
  is_allowed("ann", state => {
    put_live(edit state, "ann", release)
    state.kept.put(("ann", "r"), Private("ann", Kept { release, restored_from }))
  })
}

test "a restored release is part of the kept one that it names, at that one's revision" {
  expect may_restore(0, "past", _ => {})
  expect may_restore(0, "past", design => design.transitions.clear())
  expect not may_restore(0, "past", design => design.scenes["desk"].layers = [])
  expect not may_restore(0, "past", design => design.layouts["more"] = design.layouts["work"])
  expect not may_restore(1, "past", _ => {})
  expect not may_restore(0, none, _ => {})
  expect not may_restore(each(0, 1), each("r", "unknown"), _ => {})
}

test "only the streamer adds or drops a kept release" {
  expect is_allowed("bo", state => put_kept(edit state, "bo", "r", owner: "bo"))
  expect not is_allowed("ann", state => put_kept(edit state, "bo", "r", owner: "bo"))
  expect not is_allowed(each("hal", "bo"), state => state.kept.remove(("ann", "past")))
}

// Releases Ann's draft under this id, and keeps it.
fn release_as(edit state: State, id: Str) {
  put_kept(edit state, "ann", id)
  kept = state.find_kept(private_rows.read_as("ann"), id) else panic("it was just kept")
  put_live(edit state, "ann", kept.release)
}

test "a kept release never changes" {
  expect is_allowed("ann", state => release_as(edit state, "new"))
  expect not is_allowed("ann", state => release_as(edit state, "past"))
}

test "a release is dropped only while ten others are kept" {
  (tx, others) = (member_tx(), each(9, 10))
  id = copy tx.user_id
  var before = State {}
  for number in 0..=others { put_kept(edit before, id, "{number}", owner: id) }
  expect (broken_rule(tx, before, state => state.kept.remove((id, "0"))) is none) == (others == 10)
}

test "only what has been live is kept" {
  expect not is_allowed("ann", state => put_kept(edit state, "ann", "r"))
  expect not is_allowed("bo", state => put_kept(edit state, "bo", "r", revision: 2, owner: "bo"))
  expect not is_allowed("ann", state => {
    release_as(edit state, "new")
    state.kept.put(("ann", "other"), state.kept.get(("ann", "new")) else panic("it was just kept"))
  })
}

test "a release that was live before releases were kept is the first one kept" {
  var state = two_studios(), tx = saved_state.fake_tx("bo", Moment.epoch())
  reader = private_rows.read_as("bo")
  first = Release { id: "0", revision: 1, released_at: Moment.epoch(), design: desk() }
  state.releases.put("bo", Private("bo", first))
  expect state.kept_ids(reader) == ["0"] and state.find_kept(reader, "0")?.release == first
  expect state.find_kept(reader, "past") is none

  before = copy state
  if each(true, false) {
    state.withdraw(reader, next_arrival(state, "bo"))
    expect state.kept_ids(reader) == ["0"]
  } else {
    :approved(approved) = audit.judge(Design { ..desk(), layouts: Map(), transitions: Map() })
      else panic("it shows nothing")
    second = state.go_live(reader, approved, 1, none, next_arrival(state, "bo"), edit tx)
    expect state.kept_ids(reader) == [second.id, "0"]
  }

  saved_state.run_rules(before, state, edit tx)
  expect tx.broken_rule is none and state.find_kept(reader, "0")?.release == first
}

test "a row is private to its own studio" {
  expect not is_allowed("bo", state => put_kept(edit state, "bo", "r", owner: "ann"))
  expect not is_allowed("ann", state => put_release(edit state, "ann", 1, owner: "bo"))
  expect not is_allowed("ann", state => state.drafts.put("ann", Private("bo", Draft {
    revision: 2,
  })))
}

test "a removed member's studio is deleted, and nobody else's is" {
  var state = two_studios(), tx = saved_state.fake_tx("ann", Moment.epoch())
  put_release(edit state, "ann", 1)
  put_kept(edit state, "bo", "r", owner: "bo")
  state.remove_member(edit tx, "ann")
  expect state.drafts.all().keys() == ["bo"] and state.helpers.size() == 0
  expect state.releases.all().keys() == ["bo"] and state.kept.all().keys() == [("bo", "r")]
  expect state.last_obeyed.all().keys() == ["bo"]
}
