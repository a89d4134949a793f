import ./report

// Returns a state with one replay, of two pages, and its id.
fn with_replay() -> (State, Text) {
  contents = "link a window=1 timeout=1\n{"0 a send\n".repeat(201)}"
  var state = State {}, tx = saved_state.fake_tx("", Moment.epoch())
  id = state.add_replay(edit tx, "K1", attachments.fake_file(contents), report.of_capture(contents))
  (state, id)
}

fn is_allowed(before: State, after: State) -> Bool {
  var tx = saved_state.fake_tx("", Moment.epoch())
  saved_state.run_rules(before, after, edit tx)
  tx.broken_rule is none
}

test "a replay is saved whole or not at all" {
  (whole, id) = with_replay()
  expect is_allowed(State {}, whole) and is_allowed(whole, State {})

  var short = copy whole, orphaned = copy whole
  short.pages.remove((id, "a", 2))
  orphaned.replays.remove(id)
  expect not is_allowed(State {}, short) and not is_allowed(whole, orphaned)
}

test "a replay never changes" {
  (before, id) = with_replay()
  var renamed = copy before, emptied = copy before
  _ = renamed.replays.update(id, replay => { replay.kiln = "K2" })
  emptied.pages.put((id, "a", 1), [])
  expect not is_allowed(before, renamed) and not is_allowed(before, emptied)
}
