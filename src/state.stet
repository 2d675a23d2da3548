// The stored data, and the rules that it follows. Each member has one studio, whose id is theirs,
// and is called its streamer.
import server/api_keys
import server/private_rows { Private, Reader }
import server/saved_state { Tx }
import server/store
import ./arrivals { Arrival }
import ./audit { Approved }
import ./design { Design }
import ./renames { FormerName }
import ./rules

// Every edit adds 1 to `revision`, so a studio's revision names one exact design.
pub data Draft {
  revision: Int = 0,
  design: Design = Design {},
  former_names: List<FormerName> = [],
}

// A copy of the draft as it was checked, which later edits don't touch.
pub data Release { id: Text, revision: Int, released_at: Moment, design: Design }

// A release that the crew can look back at. A broadcasting client is never given one of these.
pub data Kept { release: Release, restored_from: Text? = none }

pub const max_kept = 10

pub data HelperIndexes { member: store.Index<Text> }

pub HelperIndexes is store.Indexes<(Text, Text), Moment> {
  fn add_keys(edit self, key: (Text, Text), _added_at: Moment) { @member.add(key.1) }
}

// A `Private` row belongs to its studio, and can only be read through access.stet.
pub type State {
  pub drafts: store.Table<Text, Private<Draft>> = store.Table(),

  // What's live in each studio. Other modules can only put a release here by `go_live`.
  pub readonly releases: store.Table<Text, Private<Release>> = store.Table(),

  // Each studio's newest releases, including the live one, by studio and id. Later ids sort last.
  pub readonly kept: store.Table<(Text, Text), Private<Kept>> = store.Table(),

  // The request that last put each studio on or off the air. It only has to outlast those that are
  // still being checked, and none of them outlasts a restart.
  pub readonly last_obeyed: store.Table<Text, Arrival, store.Unsaved> = store.Table(),

  // When each helper was added, by studio and member.
  pub helpers: store.Table<(Text, Text), Moment, store.InMemory, HelperIndexes> = store.Table(),
}

pub State is store.Tables

pub const database = saved_state.Database<State>.new()

pub fn State.is_crew(self, member: Str, studio: Str) -> Bool {
  member == studio or @helpers.has((studio, member))
}

// Whether it's too late for this request to change what's live.
pub fn State.is_superseded(self, studio: Str, arrival: Arrival) -> Bool {
  @last_obeyed.get(studio) is some(last) and last.number >= arrival.number
}

// These let a claim look inside a studio's rows.
pub spec fn State.draft_of(self, studio: Str) -> Draft {
  row = @drafts.row(studio) else return Draft {}
  row.read(private_rows.read_as(studio)) else Draft {}
}

pub spec fn State.release_of(self, studio: Str) -> Release? {
  (try @releases.row(studio)).read(private_rows.read_as(studio))
}

pub spec fn State.kept_of(self, studio: Str, id: Str) -> Release? {
  if @kept.row((studio, id)) is some(row) { return row.read(private_rows.read_as(studio))?.release }
  if @release_of(studio)?.id == id { @release_of(studio) } else { none }
}

// A release that went live before releases were kept has no row in `kept` until it leaves the air.
// It counts as kept all the same.
fn State.live_without_row(self, reader: Reader) -> Kept? {
  try @releases.read(reader.owner, row => {
    release = try row.read(reader)
    if @kept.has((reader.owner, release.id)) { none } else { some(Kept { release }) }
  })
}

pub fn State.find_kept(self, reader: Reader, id: Str) -> Kept? {
  claim identical(result?.release, @kept_of(reader.owner, id))

  // The row may be megabytes, and `get` would copy it a second time.
  key = (reader.owner, id)
  if @kept.has(key) { return try @kept.read(key, row => copy row.read(reader)) }
  found = try @live_without_row(reader)
  if found.release.id == id { found } else { none }
}

// The newest is first.
pub fn State.kept_ids(self, reader: Reader) -> List<Text> {
  var ids = @kept.keys_in(:under(reader.owner)).map(((_, id)) => id)
  if @live_without_row(reader) is some(found) { ids.push(found.release.id) }
  ids.reversed()
}

fn State.keep_live(edit self, reader: Reader) {
  found = @live_without_row(reader) else return
  @kept.insert((reader.owner, found.release.id), Private(reader.owner, found))
}

// This request is the studio's last to be obeyed, and it arrived after the one before.
pub spec fn State.has_obeyed(self, before: State, studio: Str, arrival: Arrival) -> Bool {
  @last_obeyed.row(studio) == arrival
    and @last_obeyed.differs_only_at(before.last_obeyed, studio)
    and if before.last_obeyed.row(studio) is some(last) { last.number < arrival.number }
}

// The release is now live and kept. The studio's other kept rows have changed only by keeping what
// was live, or by making room, and no other saved row has changed at all.
pub spec fn State.has_released(
  self,
  before: State,
  studio: Str,
  release: Release,
  restored_from: Text?,
) -> Bool {
  identical(@releases.row(studio), some(Private(studio, release)))
    and @releases.differs_only_at(before.releases, studio)
    and @kept.has_same_origin(before.kept)
    and identical(@drafts, before.drafts)
    and identical(@helpers, before.helpers)
    and identical(
      @kept.row((studio, release.id)),
      some(Private(studio, Kept { release, restored_from })),
    )
    and every key: (Text, Text) {
      identical(@kept.row(key), before.kept.row(key))
        or (key.0 == studio and match (before.kept.row(key), @kept.row(key)) {
          (none, some(row)) => key.1 == release.id or before.is_row_of_live(key, row)
          (some(_), none) => @kept.count_in(:under(studio)) >= max_kept
          else => false
        })
    }
}

spec fn State.is_row_of_live(self, key: (Text, Text), row: Private<Kept>) -> Bool {
  @release_of(key.0) is some(release)
    and release.id == key.1
    and identical(row, Private(key.0, Kept { release }))
}

pub fn State.go_live(
  edit self,
  reader: Reader,
  approved: Approved,
  revision: Int,
  restored_from: Text?,
  arrival: Arrival,
  edit tx: Tx,
) -> Release {
  proved require not @is_superseded(reader.owner, arrival)
  claim audit.is_safe(result.design)
  claim identical(result.design, approved.design) and result.revision == revision
  claim @has_released(old self, reader.owner, result, restored_from)
  claim @has_obeyed(old self, reader.owner, arrival)

  studio = reader.owner
  @keep_live(reader)
  older = @kept.keys_in(:under(studio))
  release = Release { id: tx.new_id(), revision, released_at: tx.now, design: approved.design }
  @kept.insert((studio, release.id), Private(studio, Kept { release, restored_from }))
  if older.size >= max_kept { @kept.remove(older[0]) }
  @releases.put(studio, Private(studio, release))
  @last_obeyed.put(studio, arrival)
  release
}

// If a later request has been obeyed already, this one is as good as done and undone.
pub fn State.withdraw(edit self, reader: Reader, arrival: Arrival) {
  claim if (old self).is_superseded(reader.owner, arrival) {
    identical(self, old self)
  } else {
    @release_of(reader.owner) is none and @has_obeyed(old self, reader.owner, arrival)
  }

  claim every id: Text {
    identical(@kept_of(reader.owner, id), (old self).kept_of(reader.owner, id))
  }

  if @is_superseded(reader.owner, arrival) { return }
  @keep_live(reader)
  @releases.remove(reader.owner)
  @last_obeyed.put(reader.owner, arrival)
}

// Deletes a removed member's studio, and their places in others. The library calls it as that
// member.
pub fn State.remove_member(edit self, edit tx: Tx, _member_id: Str) {
  // A new table won't compile until it's listed here.
  State { drafts: _, releases: _, kept: _, last_obeyed: _, helpers: _ } = self
  api_keys.revoke_team_keys(edit tx, tx.user_id)
  if tx.members.get(tx.user_id) is not none { panic("only a removed member's studio is deleted") }
  @drafts.remove(tx.user_id)
  @releases.remove(tx.user_id)
  @last_obeyed.remove(tx.user_id)
  _ = @kept.remove_range(:under(tx.user_id))
  _ = @helpers.remove_range(:under(tx.user_id))
  for key in @helpers.all_with_key(it => it.member, tx.user_id).keys() { @helpers.remove(key) }
}

// Whether what's live is of the draft as it is now, or of the release in `before` that it restores.
pub fn State.is_current(self, before: State, studio: Str) -> Bool {
  reader = private_rows.read_as(studio)
  release = @releases.get(studio)?.read(reader) else return true
  if @kept.get((studio, release.id))?.read(reader)?.restored_from is some(id) {
    original = before.find_kept(reader, id)?.release else return false
    return release.revision == original.revision and release.design.is_part_of(original.design)
  }

  draft = @drafts.get(studio)?.read(reader) else return false
  release.revision == draft.revision and release.design.is_part_of(draft.design)
}

pub State is saved_state.Stored {
  keeps_members = true

  // This runs after every change, whichever route made it. If a rule is broken, nothing is saved.
  // It's also proved that no route or job breaks one that has a `proved require`, which has to be
  // in this function for that.
  fn rules(before: State, after: State, edit tx: Tx) {
    // A new table won't compile until it's listed here.
    State { drafts: _, releases: _, kept: _, last_obeyed: _, helpers: _ } = after

    var is_met = tx.keeps_rule(
      "only a studio's crew changes its draft",
      rules.only_crew_changes_draft(before, after, tx),
    )
    proved require is_met

    is_met = tx.keeps_rule(
      "only the streamer takes a mark off",
      rules.only_streamer_unmarks(before, after, tx),
    )
    proved require is_met

    is_met = tx.keeps_rule(
      "only the streamer reuses a name that a marked source holds",
      rules.only_streamer_reuses_marked_name(before, after, tx),
    )
    proved require is_met

    is_met = tx.keeps_rule(
      "each change to a draft takes the next revision",
      rules.each_edit_takes_next_revision(before, after, tx),
    )
    proved require is_met

    is_met = tx.keeps_rule(
      "only the streamer chooses helpers, though one may leave",
      rules.only_streamer_chooses_helpers(before, after, tx),
    )
    proved require is_met

    is_met = tx.keeps_rule(
      "only the streamer changes what's live",
      rules.only_streamer_changes_live(before, after, tx),
    )
    proved require is_met

    is_met = tx.keeps_rule(
      "only the streamer's later request changes what's live",
      rules.only_later_request_changes_live(before, after, tx),
    )
    proved require is_met

    is_met = tx.keeps_rule(
      "a release is of the draft as it is now, or of the one it restores",
      rules.release_is_current(before, after),
    )
    proved require is_met

    is_met = tx.keeps_rule(
      "only the streamer adds or drops a kept release",
      rules.only_streamer_changes_kept(before, after, tx),
    )
    proved require is_met

    is_met =
      tx.keeps_rule("a kept release never changes", rules.kept_release_never_changes(before, after))
    proved require is_met

    is_met = tx.keeps_rule(
      "a release is dropped only while ten others are kept",
      rules.release_is_dropped_only_for_room(before, after, tx),
    )
    proved require is_met

    is_met = tx.keeps_rule(
      "a row is private to its own studio",
      rules.rows_belong_to_their_studio(before, after),
    )
    proved require is_met

    // This one is only guarded. It compares whole releases, and the prover finds no proof of that
    // through a release or a restore. `has_released` claims as much of the rows that they add.
    tx.guard_rule("only what has been live is kept", rules.kept_release_was_live(before, after))
  }
}
