// Replays one link's records through a retransmitter and a receiver.
import ./capture { LinkTraffic, Record }
import ./receiver { Receiver }
import ./replay_rules {
  Duty, History, duty_after, every_record_is_answered, has_answer, has_asked_size,
  has_room_for_queued, history, is_faithful, room_is_used, sends_at_once, size_of,
  sizes_are_as_asked,
}
import ./retransmitter { Millis, Retransmitter, WindowSize }
import ./steps { Event, Progress, SizeByte, Step, may_follow, passed_frames, progress_before }

// `ends_at` is the end of the whole capture, so a link that falls silent goes on timing out.
pub fn replay(traffic: LinkTraffic, ends_at: Millis) -> List<Step> {
  // Each step is the one that the capture calls for next, and none is left out at the end.
  claim is_faithful(traffic, ends_at, result) and duty_after(traffic, ends_at, result) is :stop

  // No record is ignored, and no acknowledgment or arrival is misread.
  claim every record in traffic.records { has_answer(record, traffic.config, result) }

  // A frame is released or passed on only after the step that sent it.
  claim every i in 0..result.size { may_follow(progress_before(result, i), result[i]) }

  // The window never holds more frames than its size.
  claim every each in result {
    0 <= each.after.sent - each.after.released <= each.window_size(traffic.config)
  }

  // It has the size that the capture asked for, and no frame is sent that doesn't fit in that.
  claim every i in 0..result.size { has_asked_size(result, i, traffic.config) }

  // A frame stays queued only while the window has no room for it.
  claim every i in 0..result.size {
    if has_room_for_queued(result[i], traffic.config) { sends_at_once(result, i + 1) }
  }

  // No frame is passed on twice, out of order, or after a gap.
  claim passed_frames(result) == range_list(0, progress_before(result, result.size).passed)

  var link = Link {
    sender: Retransmitter(traffic.config),
    receiver: Receiver(traffic.config.window),
    traffic: proof_only(traffic),
    ends_at: proof_only(ends_at),
  }

  for done, record in traffic.records {
    invariant link.past().records_done == done
      and link.traffic == traffic
      and link.ends_at == ends_at

    link.run_timer(record.at)
    match record.traffic {
      :send(payload) => link.offer(record, payload)
      :recv(number) => link.receive(record, number)
      :ack(number) => link.acknowledge(record, number)
      :window(size) => link.resize(record, size)
    }
  }

  link.run_timer(ends_at)
  proof every_record_is_answered(traffic, ends_at, link.steps)
  proof sizes_are_as_asked(traffic, ends_at, link.steps)
  proof room_is_used(traffic, ends_at, link.steps)
  take link.steps
}

type Link {
  sender: Retransmitter,
  receiver: Receiver,
  payloads: List<Text> = [],  // by frame
  steps: List<Step> = [],
  traffic: ProofOnly<LinkTraffic>,
  ends_at: ProofOnly<Millis>,
}
  claim @payloads.size == @sender.offered
  claim @receiver.passed <= @sender.sent and every frame in @receiver.held { frame < @sender.sent }
  claim progress_before(@steps, @steps.size) == progress(@sender, @receiver)
  claim every i in 0..@steps.size { may_follow(progress_before(@steps, i), @steps[i]) }
  claim every each in @steps {
    0 <= each.after.sent - each.after.released <= each.window_size(@sender.config)
  }
  claim passed_frames(@steps) == range_list(0, @receiver.passed)
  claim @sender.config == @traffic.config and @receiver.size == @sender.size
  claim is_faithful(@traffic, @ends_at, @steps)
  claim agrees(history(@traffic, @ends_at, @steps), @sender, @receiver, @payloads)
  // Between records, nothing is left to pass on.
  claim not @receiver.held.has(@receiver.passed)
  // Nor is anything left to send. That can't be claimed of every Link, since `send_queued` gets one
  // that has room.
  claim every method { @has_nothing_to_send() }
  claim every method { @sender.config == old @sender.config }
  claim every method {
    identical(@traffic, old @traffic) and @ends_at == old @ends_at
  }

// Whether the two ends are in the state that the steps describe.
spec fn agrees(past: History, sender: Retransmitter, receiver: Receiver, payloads: [Text]) -> Bool {
  past.progress == progress(sender, receiver)
    and size_of(past) == sender.size
    and past.asked_size == sender.asked_size
    and past.widest_size == receiver.widest_size
    and past.timer_started == sender.timer_started
    and past.payloads == payloads
    and (every frame in receiver.held { past.came_early.has(frame) })
    and every frame in past.came_early {
      frame < receiver.passed or (0 <= frame < sender.sent and receiver.held.has(frame))
    }
}

// Whether the last step came of this record, with just this many records acted on.
spec fn follows(past: History, record: Record, records_done: Int) -> Bool {
  past.records_done == records_done and past.at == record.at and past.line == record.line
}

spec fn Link.past(self) -> History { history(@traffic, @ends_at, @steps) }
spec fn Link.duty(self) -> Duty { duty_after(@traffic, @ends_at, @steps) }

spec fn Link.has_nothing_to_send(self) -> Bool {
  @sender.sent == @sender.offered or @sender.sent - @sender.released == @sender.size
}

fn progress(sender: Retransmitter, receiver: Receiver) -> Progress {
  Progress {
    offered: sender.offered,
    sent: sender.sent,
    released: sender.released,
    passed: receiver.passed,
  }
}

// Returns the step for an event that has left the two ends as they are now.
fn step_at(
  at: Millis,
  line: Size?,
  take event: Event,
  sender: Retransmitter,
  receiver: Receiver,
) -> Step {
  changed_size: SizeByte? = if sender.size == sender.config.window { none } else { u8(sender.size) }
  Step { at, line, event, after: progress(sender, receiver), changed_size }
}

fn step(cause: Record, take event: Event, sender: Retransmitter, receiver: Receiver) -> Step {
  step_at(cause.at, cause.line, event, sender, receiver)
}

fn Link.run_timer(edit self, now: Millis) {
  proved require now == (@traffic.records.get(@past().records_done)?.at else @ends_at)
  proved require @has_nothing_to_send()
  claim @past().records_done == (old self).past().records_done
  claim @duty() is :act_on(_) | :stop

  run = @sender.run_timer(now) else return
  @steps.push(step_at(run.first_at, none, :timed_out(run), @sender, @receiver))
}

fn Link.offer(edit self, record: Record, payload: Str) {
  proved require @duty() == :act_on(record) and record.traffic is :send(text) and text == payload
  claim @past().records_done == (old self).past().records_done + 1

  frame = @sender.offered
  @sender.offer()
  @payloads.push(payload)
  event: Event = if @sender.send_next(record.at) is some(sent) {
    :sent(sent, @payloads[sent])
  } else {
    :queued(frame, payload)
  }

  @steps.push(step(record, event, @sender, @receiver))
}

// Returns the sent frame that an arrival is of. What's still on the line may be a window behind the
// receiver, which can be more than half the sequence space behind the controller. It may have been
// sent before the window was made smaller, so this looks back by the widest.
fn arriving_frame(number: u8, sender: Retransmitter, receiver: Receiver) -> Size? {
  frame = try sender.last_sent_with(number)
  if frame >= receiver.passed - receiver.widest_size {
    frame
  } else {
    sender.frame_numbered(number)
  }
}

fn Link.receive(edit self, record: Record, number: u8) {
  proved require @duty() == :act_on(record) and record.traffic is :recv(named) and named == number
  claim @past().records_done == (old self).past().records_done + 1

  frame = arriving_frame(number, @sender, @receiver)
    else return @steps.push(step(record, :recv_unsent(number), @sender, @receiver))

  match @receiver.receive(frame) {
    :duplicate => @steps.push(step(record, :duplicate(frame), @sender, @receiver))
    :beyond_window => @steps.push(step(record, :recv_beyond_window(frame), @sender, @receiver))
    :accepted if frame > @receiver.passed =>
      @steps.push(step(record, :held(frame), @sender, @receiver))
    :accepted => while @receiver.pass_next() is some(next) {
      invariant is_faithful(@traffic, @ends_at, @steps)
      invariant history(@traffic, @ends_at, @steps).progress == progress(@sender, @receiver)
      invariant if @steps.size == (old @steps).size {
        @steps == old @steps
          and @receiver.passed == frame
          and @receiver.held.has(frame)
          and (every other in @receiver.held { other == frame or (old @receiver.held).has(other) })
          and every other in old @receiver.held { @receiver.held.has(other) }
      } else {
        agrees(history(@traffic, @ends_at, @steps), @sender, @receiver, @payloads)
          and follows(
            history(@traffic, @ends_at, @steps),
            record,
            (old self).past().records_done + 1,
          )
      }

      @steps.push(step(record, :passed_on(next, @payloads[next]), @sender, @receiver))
    }
  }
}

fn Link.acknowledge(edit self, record: Record, number: u8) {
  proved require @duty() == :act_on(record) and record.traffic is :ack(named) and named == number
  claim @past().records_done == (old self).past().records_done + 1

  event: Event = match @sender.acknowledge(number, record.at) {
    // The controller can't tell that such a frame never got through, and releases it for good.
    :released(frame) if frame >= @receiver.passed => :ack_undelivered(frame)
    :released(frame) => :acknowledged(frame)
    :repeated(frame) => :repeated_ack(frame)
    :stale(frame) => :ack_stale(frame)
    :unsent => :ack_unsent(number)
  }

  @receiver.resize(@sender.size)  // A release may let the window close in.
  @steps.push(step(record, event, @sender, @receiver))
  @send_queued(record)
}

fn Link.resize(edit self, record: Record, size: WindowSize) {
  proved require @duty() == :act_on(record) and record.traffic is :window(asked) and asked == size
  claim @past().records_done == (old self).past().records_done + 1

  event: Event = :resized(@sender.size, size)
  @sender.resize(size)
  @receiver.resize(@sender.size)
  @steps.push(step(record, event, @sender, @receiver))
  @send_queued(record)
}

// Sends the queued frames that the last step's record has made room for.
fn Link.send_queued(edit self, record: Record) {
  proved require @past().at == record.at and @past().line == record.line
  claim @past().records_done == (old self).past().records_done

  while @sender.send_next(record.at) is some(frame) {
    invariant is_faithful(@traffic, @ends_at, @steps)
    invariant agrees(history(@traffic, @ends_at, @steps), @sender, @receiver, @payloads)
    invariant follows(history(@traffic, @ends_at, @steps), record, (old self).past().records_done)

    @steps.push(step(record, :sent(frame, @payloads[frame]), @sender, @receiver))
  }
}
