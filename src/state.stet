// The stored data.
import server/saved_state { Tx }
import server/store

pub type KilnName = Text where 1 <= it.char_count() <= 100

// One uploaded capture, and what its replay found.
pub data Replay { kiln: KilnName, uploaded_at: Moment }

pub type State {
  pub replays: store.Table<Text, Replay> = store.Table(),  // by id, which is oldest first
}

pub State is store.Tables

pub State is saved_state.Stored {
  fn rules(before: State, after: State, edit tx: Tx) {
    State { replays } = after

    is_fixed = replays.all_changes(before.replays, (_, was, now) => was is none or now is none)
    tx.guard_rule("a replay never changes", is_fixed)
  }
}

pub const database = saved_state.Database<State>.new()
