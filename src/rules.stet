// The rules on how the stored data may change. `State.rules` names and enforces them.
import server/private_rows { Private }
import server/saved_state { Tx }
import ./held_names
import ./marks
import ./state { State, max_kept }

pub fn only_crew_changes_draft(before: State, after: State, tx: Tx) -> Bool {
  after.drafts.all_changes(before.drafts, (studio, _, _) => before.is_crew(tx.user_id, studio))
}

pub fn only_streamer_unmarks(before: State, after: State, tx: Tx) -> Bool {
  after.drafts.all_changes(before.drafts, (studio, old_row, row) => {
    reader = private_rows.read_as(studio)
    was = old_row?.read(reader) else return true
    studio == tx.user_id or (row?.read(reader) is some(now) and marks.edit_keeps_marks(was, now))
  })
}

pub fn only_streamer_reuses_marked_name(before: State, after: State, tx: Tx) -> Bool {
  after.drafts.all_changes(before.drafts, (studio, old_row, row) => {
    reader = private_rows.read_as(studio)
    was = old_row?.read(reader) else return true
    now = row?.read(reader) else return true
    studio == tx.user_id or held_names.spares_marked_holders(was, now)
  })
}

// A draft that was removed would start counting again, so it goes only with its streamer.
pub fn each_edit_takes_next_revision(before: State, after: State, tx: Tx) -> Bool {
  after.drafts.all_changes(before.drafts, (studio, old_row, row) => {
    if row is none { return tx.members.get(studio) is none }
    reader = private_rows.read_as(studio)
    now = row?.read(reader) else return true
    now.revision == (old_row?.read(reader)?.revision else 0) + 1
  })
}

pub fn only_streamer_chooses_helpers(before: State, after: State, tx: Tx) -> Bool {
  after.helpers.all_changes(before.helpers, ((studio, member), _, row) => {
    tx.user_id == studio or (tx.user_id == member and row is none)
  })
}

pub fn only_streamer_changes_live(before: State, after: State, tx: Tx) -> Bool {
  after.releases.all_changes(before.releases, (studio, _, _) => studio == tx.user_id)
}

pub fn only_later_request_changes_live(before: State, after: State, tx: Tx) -> Bool {
  is_recorded = after.releases.all_changes(before.releases, (studio, _, row) => {
    (row is none and tx.members.get(studio) is none)
      or after.last_obeyed.get(studio) != before.last_obeyed.get(studio)
  })

  is_recorded and after.last_obeyed.all_changes(before.last_obeyed, (studio, was, now) => {
    arrival = now else return tx.members.get(studio) is none
    studio == tx.user_id and not (was is some(last) and last.number >= arrival.number)
  })
}

pub fn release_is_current(before: State, after: State) -> Bool {
  after.releases.all_changes(before.releases, (studio, _, _) => {
    after.is_current(before, studio)
  })
}

pub fn only_streamer_changes_kept(before: State, after: State, tx: Tx) -> Bool {
  after.kept.all_changes(before.kept, ((studio, _), _, _) => studio == tx.user_id)
}

pub fn kept_release_never_changes(before: State, after: State) -> Bool {
  after.kept.all_changes(before.kept, (_, old_row, row) => old_row is none or row is none)
}

pub fn release_is_dropped_only_for_room(before: State, after: State, tx: Tx) -> Bool {
  after.kept.all_changes(before.kept, ((studio, _), _, row) => {
    row is not none or after.kept.count_under(studio) >= max_kept or tx.members.get(studio) is none
  })
}

pub fn kept_release_was_live(before: State, after: State) -> Bool {
  after.kept.all_changes(before.kept, ((studio, id), _, row) => {
    reader = private_rows.read_as(studio)
    release = row?.read(reader)?.release else return true
    release.id == id
      and (after.releases.get(studio)?.read(reader) == release
        or before.releases.get(studio)?.read(reader) == release)
  })
}

pub fn rows_belong_to_their_studio(before: State, after: State) -> Bool {
  after.drafts.all_changes(before.drafts, (studio, _, row) => is_private_to(studio, row))
    and after.releases.all_changes(before.releases, (studio, _, row) => is_private_to(studio, row))
    and after.kept.all_changes(before.kept, ((studio, _), _, row) => is_private_to(studio, row))
}

fn is_private_to<T>(studio: Str, row: Private<T>?) -> Bool { row is none or row?.owner == studio }
