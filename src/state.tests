import ./report

// Returns a state with one replay, of two pages, and its id.
fn with_replay() -> (State, Text) {
  contents = "link a window=1 timeout=1\n{"0 a send\n".repeat(201)}"
  var state = State {}, tx = saved_state.fake_tx("", Moment.epoch())
  id = state.add_replay(edit tx, "K1", attachments.fake_file(contents), report.of_capture(contents))
  (state, id)
}

fn is_allowed(before: State, after: State) -> Bool {
  var tx = saved_state.fake_tx("", Moment.epoch())
  saved_state.run_rules(before, after, edit tx)
  tx.broken_rule is none
}

test "a replay is saved whole or not at all" {
  (whole, id) = with_replay()
  expect is_allowed(State {}, whole) and is_allowed(whole, State {})

  var short = copy whole, orphaned = copy whole
  short.pages.remove((id, "a", 2))
  orphaned.replays.remove(id)
  expect not is_allowed(State {}, short) and not is_allowed(whole, orphaned)
}

test "a replay never changes" {
  (before, id) = with_replay()
  var renamed = copy before, emptied = copy before
  _ = renamed.replays.update(id, replay => { replay.kiln = "K2" })
  emptied.pages.put((id, "a", 1), [])
  expect not is_allowed(before, renamed) and not is_allowed(before, emptied)
}

test "a replay's pages have to have the right links, numbers and counts of steps" {
  (whole, id) = with_replay()
  (full, last) = (whole.pages.get((id, "a", 1)), whole.pages.get((id, "a", 2)))
  (some(many), some(one)) = (full, last) else panic("it has two pages")
  (pages, is_right): (List<(Text, Int, List<Step>)>, Bool) = each(
    ([("a", 1, many), ("a", 2, one)], true),
    ([("a", 1, many), ("a", 3, one)], false),
    ([("a", 0, many), ("a", 1, many), ("a", 2, one)], false),
    ([("a", 1, many), ("a", 2, one), ("a", 3, one)], false),
    ([("a", 1, many), ("a", 2, one), ("b", 2, one)], false),
    ([("a", 1, one), ("a", 2, many)], false),
    ([("a", 1, one), ("a", 2, one)], false),
    ([("a", 1, many), ("a", 2, [])], false),
  )

  var saved = copy whole
  for number in 1..=2 { saved.pages.remove((id, "a", number)) }
  for (name, number, steps) in pages { saved.pages.insert((id, name, number), steps) }
  expect is_allowed(State {}, saved) == is_right
}

test "a page can't be added to a saved replay, taken from one, or saved without one" {
  (before, id) = with_replay()
  var longer = copy before, shorter = copy before, stray = copy before
  longer.pages.insert((id, "a", 3), [])
  shorter.pages.remove((id, "a", 2))
  stray.pages.insert(("other", "a", 1), [])
  expect [longer, shorter, stray].all(after => not is_allowed(before, after))
}
