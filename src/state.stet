// The stored data, and the rules that it follows. Each member has one studio, whose id is theirs,
// and is called its streamer.
import server/private_rows { Private }
import server/saved_state { Tx }
import server/store
import ./design { Design }

// Every edit adds 1 to `revision`, so a studio's revision names one exact design.
pub data Draft { revision: Int = 0, design: Design = Design {} }

// Each row is `Private` to its studio, so it can only be read through access.stet.
pub type State { pub drafts: store.Table<Text, Private<Draft>> = store.Table() }
pub State is store.Tables

pub const database = saved_state.Database<State>.new()

// Deletes a removed member's studio. The library calls it as that member.
pub fn State.remove_member(edit self, edit tx: Tx, _member_id: Str) {
  State { drafts: _ } = self  // A new table won't compile until it's listed here.
  @drafts.remove(tx.user_id)
}

pub State is saved_state.Stored {
  keeps_members = true

  // This runs after every change, whichever route made it. If a rule is broken, nothing is saved.
  fn rules(before: State, after: State, edit tx: Tx) {
    State { drafts } = after  // A new table won't compile until it's listed here.

    by_crew = drafts.all_changes(before.drafts, (studio, _, _) => studio == tx.user_id)
    tx.guard_rule("only a studio's crew changes its draft", by_crew)

    true_owner =
      drafts.all_changes(before.drafts, (studio, _, row) => row is none or row?.owner == studio)
    tx.guard_rule("a row is private to its own studio", true_owner)
  }
}
