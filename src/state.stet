// The stored data, and the rules that every change to it has to follow.
import unicode
import server/saved_state { Tx }
import server/store

// The library's role for whoever holds ADMIN_TOKEN. Everyone else has 0.
pub const admin_role = 1

pub type Name = Text
  where it.char_count() <= 200 and not unicode.trim(it).is_empty(),
    "must have 1 to 200 characters, and not be blank"

pub data Event { name: Name }

pub type State { pub events: store.Table<Text, Event> = store.Table() }
pub State is store.Tables

pub const database = saved_state.Database<State>.new()

pub State is saved_state.Stored {
  // This runs after every change, whichever route made it. If a rule is broken, nothing is saved.
  fn rules(before: State, after: State, edit tx: Tx) {
    State { events } = after  // A new table won't compile until it's listed here.

    by_admin = events.all_changes(before.events, (_, _, _) => tx.role == admin_role)
    kept_by_admin = tx.keeps_rule("only the admin sets up events", by_admin)
    proved require kept_by_admin
  }
}
