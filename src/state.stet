// The stored data, and the rules that it follows. Each member has one studio, whose id is theirs,
// and is called its streamer.
import server/private_rows { Private }
import server/saved_state { Tx }
import server/store
import ./design { Design }

// Every edit adds 1 to `revision`, so a studio's revision names one exact design.
pub data Draft { revision: Int = 0, design: Design = Design {} }

pub data HelperIndexes { member: store.Index<Text> }

pub HelperIndexes is store.Indexes<(Text, Text), Moment> {
  fn add_keys(edit self, key: (Text, Text), _added_at: Moment) { @member.add(key.1) }
}

// A `Private` row belongs to its studio, and can only be read through access.stet.
pub type State {
  pub drafts: store.Table<Text, Private<Draft>> = store.Table(),

  // When each helper was added, by studio and member.
  pub helpers: store.Table<(Text, Text), Moment, store.InMemory, HelperIndexes> = store.Table(),
}

pub State is store.Tables

pub const database = saved_state.Database<State>.new()

pub fn State.is_crew(self, member: Str, studio: Str) -> Bool {
  member == studio or @helpers.has((studio, member))
}

// Deletes a removed member's studio, and their places in others. The library calls it as that
// member.
pub fn State.remove_member(edit self, edit tx: Tx, _member_id: Str) {
  State { drafts: _, helpers: _ } = self  // A new table won't compile until it's listed here.
  @drafts.remove(tx.user_id)
  _ = @helpers.remove_range(:under(tx.user_id))
  for key in @helpers.all_with_key(it => it.member, tx.user_id).keys() { @helpers.remove(key) }
}

pub State is saved_state.Stored {
  keeps_members = true

  // This runs after every change, whichever route made it. If a rule is broken, nothing is saved.
  fn rules(before: State, after: State, edit tx: Tx) {
    State { drafts, helpers } = after  // A new table won't compile until it's listed here.

    by_crew =
      drafts.all_changes(before.drafts, (studio, _, _) => before.is_crew(tx.user_id, studio))
    tx.guard_rule("only a studio's crew changes its draft", by_crew)

    by_streamer = helpers.all_changes(before.helpers, ((studio, member), _, row) => {
      tx.user_id == studio or (tx.user_id == member and row is none)
    })

    tx.guard_rule("only the streamer chooses helpers, though one may leave", by_streamer)

    true_owner =
      drafts.all_changes(before.drafts, (studio, _, row) => row is none or row?.owner == studio)
    tx.guard_rule("a row is private to its own studio", true_owner)
  }
}
