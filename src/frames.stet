// Works out what became of each of a link's frames, from its steps.
import ./retransmitter { Millis }
import ./steps { Progress, Step }

// When something happened, and the number of the step that shows it.
pub data Mark { step: Size, at: Millis }

// What happened to a frame from its first sending on.
pub data Journey {
  sent: Mark? = none,
  arrived: Mark? = none,  // for the first time, even if it was dropped
  passed: Mark? = none,
  released: Mark? = none,
  was_held: Bool = false,
  retransmissions: Int = 0,
  was_resent_before_passing: Bool = false,
}

pub data Frame { number: Size, payload: Text, offered: Mark, journey: Journey }

pub table Fate | label: Str {
  passed_on    | "passed on"
  held         | "held"
  dropped      | "dropped"
  lost         | "lost"
  unanswered   | "unanswered"
  queued       | "queued"
}

pub fn Frame.fate(self) -> Fate {
  if @journey.passed is not none { return :passed_on }
  if @journey.was_held { return :held }
  if @journey.arrived is not none { return :dropped }
  if @journey.released is not none { return :lost }
  if @journey.sent is not none { :unanswered } else { :queued }
}

pub fn Frame.delay(self) -> Int? { @journey.passed.map(passed => passed.at - @offered.at) }

// A step is about one of the last 256 frames sent, since an older one's number has been used again.
const open_frames = 256

data Offer { mark: Mark, payload: Text }

// Reads a link's steps in order, and gives out its frames in order. A link can have millions of
// frames, so this keeps only those that a later step could change, and little of a queued one.
pub type Tracker {
  step_count: Size = 0,
  progress: Progress = Progress {},
  taken: Size = 0,                     // This many frames have been given out.
  offers: Deque<Offer> = Deque(),      // of the frames after those
  journeys: Deque<Journey> = Deque(),  // of the same frames, as far as they've been sent
}

pub fn Tracker.new() -> Tracker { Tracker {} }

pub fn Tracker.add(edit self, step: Step) {
  @step_count += 1
  mark = Mark { step: @step_count, at: step.at }
  if step.event is :queued(frame, payload) | :sent(frame, payload) and frame == @progress.offered {
    @offers.push_back(Offer { mark, payload })
  }

  match step.event {
    :sent(_, _) => @journeys.push_back(Journey { sent: mark })
    :timed_out(run) => for frame in step.after.released..step.after.sent {
      @journeys[frame - @taken].resend(run.count)
    }
    :held(frame) => @journeys[frame - @taken].hold(mark)
    :passed_on(frame, _) => @journeys[frame - @taken].pass_on(mark)
    :duplicate(frame) | :recv_beyond_window(frame) => @journeys[frame - @taken].arrive(mark)
    :acknowledged(_) | :ack_undelivered(_) => for frame in @progress.released..step.after.released {
      @journeys[frame - @taken].released = mark
    }
    :queued(_, _) | :repeated_ack(_) | :ack_stale(_) | :ack_unsent(_) | :recv_unsent(_) => {}
  }

  @progress = step.after
}

// Returns the next frame, if no later step can change it.
pub fn Tracker.take_settled(edit self) -> Frame? {
  if @journeys.size > open_frames { @take_remaining() } else { none }
}

// Returns the next frame as it stands. This is for after the link's last step.
pub fn Tracker.take_remaining(edit self) -> Frame? {
  Offer { mark, payload } = try @offers.pop_front()
  journey = @journeys.pop_front() else Journey {}
  @taken += 1
  Frame { number: @taken - 1, payload, offered: mark, journey }
}

fn Journey.arrive(edit self, mark: Mark) {
  if @arrived is none { @arrived = mark }
}

fn Journey.hold(edit self, mark: Mark) {
  @arrive(mark)
  @was_held = true
}

fn Journey.pass_on(edit self, mark: Mark) {
  @arrive(mark)
  @passed = mark
}

fn Journey.resend(edit self, times: Size) {
  @retransmissions += times
  if @passed is none { @was_resent_before_passing = true }
}

// Calls `visit` with each frame of a link, in order. `read_page` returns a page of its steps.
pub fn for_each<E>(
  page_count: Int,
  read_page: fn(Int) -> List<Step> fails E,
  visit: fn(Frame) fails E,
) {
  var tracker = Tracker()
  for page in 1..=page_count {
    for step in read_page(page) { tracker.add(step) }
    while tracker.take_settled() is some(frame) { visit(frame) }
  }

  while tracker.take_remaining() is some(frame) { visit(frame) }
}
