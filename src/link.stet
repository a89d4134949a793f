// Replays one link's records through a retransmitter and a receiver.
import ./capture { LinkTraffic, Record }
import ./receiver { Receiver }
import ./retransmitter { Millis, Retransmitter }
import ./steps { Event, Progress, Step, may_follow, passed_frames, progress_before }

// `ends_at` is the end of the whole capture, so a link that falls silent goes on timing out.
pub fn replay(traffic: LinkTraffic, ends_at: Millis) -> List<Step> {
  // A frame is released or passed on only after the step that sent it.
  claim every i in 0..result.size { may_follow(progress_before(result, i), result[i]) }

  // The window never holds more frames than its size.
  claim every each in result {
    0 <= each.after.sent - each.after.released <= traffic.config.window
  }

  // No frame is passed on twice, out of order, or after a gap.
  claim passed_frames(result) == range_list(0, progress_before(result, result.size).passed)

  var link = Link {
    sender: Retransmitter(traffic.config),
    receiver: Receiver(traffic.config.window),
  }

  for record in traffic.records {
    link.run_timer(record.at)
    match record.traffic {
      :send(payload) => link.offer(record, payload)
      :recv(number) => link.receive(record, number)
      :ack(number) => link.acknowledge(record, number)
    }
  }

  link.run_timer(ends_at)
  take link.steps
}

type Link {
  sender: Retransmitter,
  receiver: Receiver,
  payloads: List<Text> = [],  // by frame
  steps: List<Step> = [],
}
  claim @payloads.size == @sender.offered
  claim @receiver.passed <= @sender.sent and every frame in @receiver.held { frame < @sender.sent }
  claim progress_before(@steps, @steps.size) == progress(@sender, @receiver)
  claim every i in 0..@steps.size { may_follow(progress_before(@steps, i), @steps[i]) }
  claim every each in @steps {
    0 <= each.after.sent - each.after.released <= @sender.config.window
  }
  claim passed_frames(@steps) == range_list(0, @receiver.passed)
  claim every method { @sender.config == old @sender.config }

fn progress(sender: Retransmitter, receiver: Receiver) -> Progress {
  Progress {
    offered: sender.offered,
    sent: sender.sent,
    released: sender.released,
    passed: receiver.passed,
  }
}

fn step(cause: Record, take event: Event, sender: Retransmitter, receiver: Receiver) -> Step {
  Step { at: cause.at, line: cause.line, event, after: progress(sender, receiver) }
}

fn Link.run_timer(edit self, now: Millis) {
  run = @sender.run_timer(now) else return
  after = progress(@sender, @receiver)
  @steps.push(Step { at: run.first_at, line: none, event: :timed_out(run), after })
}

fn Link.offer(edit self, record: Record, payload: Str) {
  frame = @sender.offered
  @sender.offer()
  @payloads.push(payload)
  event: Event = if @sender.send_next(record.at) is some(sent) {
    :sent(sent, @payloads[sent])
  } else {
    :queued(frame, payload)
  }

  @steps.push(step(record, event, @sender, @receiver))
}

fn Link.receive(edit self, record: Record, number: u8) {
  frame = @sender.frame_numbered(number)
    else return @steps.push(step(record, :recv_unsent(number), @sender, @receiver))

  match @receiver.receive(frame) {
    :duplicate => @steps.push(step(record, :duplicate(frame), @sender, @receiver))
    :beyond_window => @steps.push(step(record, :recv_beyond_window(frame), @sender, @receiver))
    :accepted if frame > @receiver.passed =>
      @steps.push(step(record, :held(frame), @sender, @receiver))
    :accepted => while @receiver.pass_next() is some(next) {
      @steps.push(step(record, :passed_on(next, @payloads[next]), @sender, @receiver))
    }
  }
}

fn Link.acknowledge(edit self, record: Record, number: u8) {
  event: Event = match @sender.acknowledge(number, record.at) {
    // The controller can't tell that such a frame never got through, and releases it for good.
    :released(frame) if frame >= @receiver.passed => :ack_undelivered(frame)
    :released(frame) => :acknowledged(frame)
    :repeated(frame) => :repeated_ack(frame)
    :stale(frame) => :ack_stale(frame)
    :unsent => :ack_unsent(number)
  }

  @steps.push(step(record, event, @sender, @receiver))
  while @sender.send_next(record.at) is some(frame) {
    @steps.push(step(record, :sent(frame, @payloads[frame]), @sender, @receiver))
  }
}
