// Works out what became of each of a link's frames, from its steps.
import ./frame_rules {
  goes_on, is_in_turn, journey_keeps_up, leaves_alone, is_journey_of, is_offer_of, is_orderly,
  is_row_of, totals_show_progress,
}
import ./retransmitter { Millis }
import ./steps { Progress, Step, progress_before }

// When something happened, and the number of the step that shows it.
pub data Mark { step: Size, at: Millis }

// What happened to a frame from its first sending on.
pub data Journey {
  sent: Mark? = none,
  arrived: Mark? = none,  // for the first time, even if it was dropped
  passed: Mark? = none,
  released: Mark? = none,
  was_held: Bool = false,
  retransmissions: Int = 0,
  was_resent_before_passing: Bool = false,
}

pub data Frame { number: Size, payload: Text, offered: Mark, journey: Journey }

pub table Fate | label: Str {
  passed_on    | "passed on"
  held         | "held"
  dropped      | "dropped"
  lost         | "lost"
  unanswered   | "unanswered"
  queued       | "queued"
}

pub fn Frame.fate(self) -> Fate {
  if @journey.passed is not none { return :passed_on }
  if @journey.was_held { return :held }
  if @journey.arrived is not none { return :dropped }
  if @journey.released is not none { return :lost }
  if @journey.sent is not none { :unanswered } else { :queued }
}

pub fn Frame.delay(self) -> Int? { @journey.passed.map(passed => passed.at - @offered.at) }

// A step is about one of the last 256 frames sent, since an older one's number has been used again.
const open_frames = 256

data Offer { mark: Mark, payload: Text }

// Reads a link's steps in order, and gives out its frames in order. A link can have millions of
// frames, so this keeps only those that a later step could change, and little of a queued one.
pub type Tracker {
  step_count: Size = 0,
  progress: Progress = Progress {},
  taken: Size = 0,                                // This many frames have been given out.
  offers: Deque<Offer> = Deque(),                 // of the frames after those
  journeys: Deque<Journey> = Deque(),             // of the same frames, as far as they've been sent
  steps: ProofOnly<List<Step>> = proof_only([]),  // all that were added
  rows: ProofOnly<List<Frame>> = proof_only([]),  // all that were given out
}
  // The frames that were given out are the link's first ones, in order, as all of its steps have
  // them.
  claim if is_orderly(@steps) {
    every frame, row in @rows { is_row_of(row, frame, @steps) }
  }
  claim @taken == @rows.size and @step_count == @steps.size
  claim @progress == progress_before(@steps, @steps.size)
  claim if is_orderly(@steps) {
    @offers.size == @progress.offered - @taken and @journeys.size == max(@progress.sent - @taken, 0)
  }
  claim if is_orderly(@steps) {
    every i in 0..@offers.size {
      is_offer_of(@offers[i].mark, @offers[i].payload, @taken + i, @steps)
    }
  }
  claim if is_orderly(@steps) {
    every i in 0..@journeys.size { is_journey_of(@journeys[i], @taken + i, @steps) }
  }

pub fn Tracker.new() -> Tracker {
  claim result.steps.is_empty() and result.rows.is_empty()

  Tracker {}
}

pub fn Tracker.add(edit self, step: Step) {
  require @taken <= @progress.sent
  claim @steps == old @steps + [step] and @rows == old @rows

  @step_count += 1
  mark = Mark { step: @step_count, at: step.at }
  if step.event is :queued(frame, payload) | :sent(frame, payload) and frame == @progress.offered {
    @offers.push_back(Offer { mark, payload })
  }

  follow(edit @journeys, @taken, @progress, step, mark)
  @progress = step.after
  @steps = proof_only(@steps + [step])

  proof if is_orderly(@steps) {
    spec earlier = old @steps
    prove is_orderly(earlier) and is_in_turn(old @progress, step)
    totals_show_progress(earlier, old @progress.offered)
    totals_show_progress(earlier, old @progress.sent)
    prove every i in 0..(old @offers).size {
      is_offer_of(@offers[i].mark, @offers[i].payload, @taken + i, @steps)
    }

    prove every i in 0..@journeys.size { is_journey_of(@journeys[i], @taken + i, @steps) } by {
      journey_keeps_up(journey_at(old @journeys, i), @journeys[i], @taken + i, earlier, step, mark)
    }
  }
}

spec fn journey_at(journeys: Deque<Journey>, i: Int) -> Journey {
  if 0 <= i < journeys.size { journeys[i] } else { Journey {} }
}

// Applies a step to the journeys, which are of the frames from `first` on.
fn follow(edit journeys: Deque<Journey>, first: Size, before: Progress, step: Step, mark: Mark) {
  spec is_in_step = is_in_turn(before, step) and first + (old journeys).size == before.sent
  claim if is_in_step { first + journeys.size == step.after.sent }
  claim if is_in_step {
    every i in 0..journeys.size {
      goes_on(journey_at(old journeys, i), journeys[i], first + i, before, step, mark)
    }
  }

  // A step about an earlier frame would panic.
  claim if is_in_step { leaves_alone(first, before, step) }

  match step.event {
    :sent(_, _) => journeys.push_back(Journey { sent: mark })
    :timed_out(run) => for frame in step.after.released..step.after.sent {
      invariant if is_in_step {
        every i in 0..journeys.size {
          if step.after.released <= first + i < frame {
            goes_on((old journeys)[i], journeys[i], first + i, before, step, mark)
          } else {
            journeys[i] == (old journeys)[i]
          }
        }
      }

      journeys[frame - first].resend(run.count)
    }
    :held(frame) => journeys[frame - first].hold(mark)
    :passed_on(frame, _) => journeys[frame - first].pass_on(mark)
    :duplicate(frame) | :recv_beyond_window(frame) => journeys[frame - first].arrive(mark)
    :acknowledged(_) | :ack_undelivered(_) => for frame in before.released..step.after.released {
      invariant if is_in_step {
        every i in 0..journeys.size {
          if before.released <= first + i < frame {
            journeys[i] == Journey { ..(old journeys)[i], released: mark }
          } else {
            journeys[i] == (old journeys)[i]
          }
        }
      }

      journeys[frame - first].released = mark
    }
    :queued(_, _) | :repeated_ack(_) | :ack_stale(_) | :ack_unsent(_) | :recv_unsent(_) => {}
    :resized(_, _) => {}
  }
}

// Returns the next frame, if no later step can change it.
pub fn Tracker.take_settled(edit self) -> Frame? {
  claim @steps == old @steps
  claim @rows == if result is some(row) { old @rows + [row] } else { old @rows }

  if @journeys.size > open_frames { @take_remaining() } else { none }
}

// Returns the next frame as it stands. This is for after the link's last step.
pub fn Tracker.take_remaining(edit self) -> Frame? {
  claim @steps == old @steps
  claim @rows == if result is some(row) { old @rows + [row] } else { old @rows }

  // It runs out just when every frame that was offered has its row.
  claim if is_orderly(@steps) {
    (result is none) == ((old @rows).size == progress_before(@steps, @steps.size).offered)
  }

  proof if is_orderly(@steps) { totals_show_progress(@steps, @taken) }
  Offer { mark, payload } = try @offers.pop_front()
  journey = @journeys.pop_front() else Journey {}
  row = Frame { number: @taken, payload, offered: mark, journey }
  @taken += 1
  @rows = proof_only(@rows + [row])
  row
}

fn Journey.arrive(edit self, mark: Mark) {
  if @arrived is none { @arrived = mark }
}

fn Journey.hold(edit self, mark: Mark) {
  @arrive(mark)
  @was_held = true
}

fn Journey.pass_on(edit self, mark: Mark) {
  @arrive(mark)
  @passed = mark
}

fn Journey.resend(edit self, times: Size) {
  @retransmissions += times
  if @passed is none { @was_resent_before_passing = true }
}

// Calls `visit` with each frame of a link, in order. `read_page` returns a page of its steps.
pub fn for_each<E>(
  page_count: Int,
  read_page: fn(Int) -> List<Step> fails E,
  visit: fn(Frame) fails E,
) {
  var tracker = Tracker()
  for page in 1..=page_count {
    for step in read_page(page) { tracker.add(step) }
    while tracker.take_settled() is some(frame) { visit(frame) }
  }

  while tracker.take_remaining() is some(frame) { visit(frame) }
}
