# Kiln Link Window Console

When a kiln's firing log has gaps, this console helps an engineer find out why. The engineer uploads the traffic that was captured on the links between the kiln's controllers and their supervisor, and the console replays it through the sliding-window retransmitter that the controllers use. For each link, it shows which frames were late or missing and why, what became of every frame, and the window at every step, with its timeouts, its retransmissions and any acknowledgment that made no sense. Each of those three views is a web page and a spreadsheet.

## Finding a gap

Build the console and start it, from this folder:

    stet build
    tmp/main

In a second terminal, in the same folder, upload the sample capture and ask for the gaps of its link `zone-1`:

    replay=$(curl -s -w '%{redirect_url}' -F 'kiln=Kiln 3' -F capture=@samples/kiln-3.txt 127.0.0.1:8080/replays)
    curl -s "$replay/links/zone-1/gaps.csv"

This comes back:

    kind,first_frame,last_frame,frames,from_ms,to_ms,worst_delay_ms,cause
    late,1,1,1,100,420,320,retransmitted

The link has one gap, of one frame, and frames are counted from 0. The controller had frame 1 ready at 100 ms, but the supervisor's receiver didn't pass it on until 420 ms. That delay of 320 ms is over the link's timeout of 300 ms, so the frame was `late`. The cause is `retransmitted`, which means that it timed out and was sent again before it got through. The sample's other link has a worse gap:

    curl -s "$replay/links/flue/gaps.csv"

This comes back:

    kind,first_frame,last_frame,frames,from_ms,to_ms,worst_delay_ms,cause
    missing,1,2,2,300,,,lost

From 300 ms on, frames 1 and 2 are `missing`: they were never passed on, so the gap has no end. The cause is that frame 1 was `lost`. It never arrived, but an acknowledgment released it, so the controller stopped sending it. Frame 2 did arrive, but the receiver passes frames on only in order.

To do the same in a browser, open http://127.0.0.1:8080, upload samples/kiln-3.txt, and choose Gaps beside a link. That page explains each cause, and each time on it leads to its step. NOTES.md defines all of the causes, and the fates that a frame can have.

## Writing a capture

A capture is UTF-8 text in the console's own format, so one in any other has to be converted first.

    link zone-1 window=4 timeout=300 first=253
    0 zone-1 send T=1021
    20 zone-1 recv 253
    40 zone-1 ack 253
    5000 zone-1 window 8

A `link` line declares a link, with its window (1 to 127 frames), its timeout in milliseconds, and the sequence number of its first frame (0 if left out). Every other line has a time in milliseconds, a link and one of these:

- `send PAYLOAD` says that the controller has a new frame to send. The replay numbers it, and works out any retransmissions.
- `recv SEQ` says that this frame reached the supervisor. A lost frame has no such line.
- `ack SEQ` says that an acknowledgment of this frame, and all before it, reached the controller.
- `window SIZE` says that the controller and the receiver were given a new window size, from 1 to 127. Queued frames that now have room are sent, and the timer runs on. If the window holds more frames than that, it sends no new ones, and its size comes down as they're released.

All links share one clock, and a link's own times can't go backward. Blank lines and those that start with `#` are skipped. Lines end with LF or CR LF, and a CR at either end of a line is ignored. If a line, even a comment, has a CR with something other than blanks and CRs both before and after it, the capture is refused.

## When a replay can mislead

- **A capture that missed a `recv` line hides that link's later gaps.** It can't be told from a false acknowledgment, so the replay's receiver waits for that frame for good, and every later frame counts as missing. Whenever a link's first missing frame was released, each page of its frames and gaps says so above the table, and names the frame. The spreadsheets don't.
- **A link whose recording stops early is blamed for the silence.** Its timer runs until the last time in the whole capture, so a frame that was still unacknowledged goes on timing out. One mistyped time on another link does the same.
- **A controller that restarts its numbering must be declared as a new link.** Otherwise its later frames can look late or missing, with no anomaly and no notice.

## Routes

| Route | What it does |
|-|-|
| `GET /` | Lists the captures, and has the upload form |
| `POST /replays` | Takes a form with `kiln` and a `capture` file, and redirects to its replay |
| `GET /replays/ID` | Sums up each link |
| `GET /replays/ID/links/NAME?page=1` | Shows a link's steps and their timeline, 200 to a page |
| `GET /replays/ID/links/NAME/events.csv` | Downloads all of a link's steps |
| `GET /replays/ID/links/NAME/frames?page=1` | Shows each frame's times, delay, retransmissions and fate, 200 to a page, and counts the fates |
| `GET /replays/ID/links/NAME/frames.csv` | Downloads those rows |
| `GET /replays/ID/links/NAME/gaps?page=1` | Shows each run of late or missing frames and its cause, 200 to a page |
| `GET /replays/ID/links/NAME/gaps.csv` | Downloads those rows |
| `GET /replays/ID/capture` | Downloads the capture as it was uploaded |
| `POST /replays/ID/delete` | Deletes the replay and its capture |

The frames and the gaps take `from` and `to`, which keep the frames offered in that span and the gaps that overlap it. The gaps also take `late`, the longest delay that's on time, which is the link's timeout if left out. All three are in milliseconds, as in `gaps.csv?late=150`.

## Settings and limits

`HOST`, `PORT` and `DATA` set the address and the data folder, and `HOSTS` lists the names that the server answers to. **Nobody signs in,** so anyone who can reach the console can upload, read and delete captures. Keep it on a private network.

A capture may have 16 MiB, and a larger one gets 413. The densest need 3 GB of memory, and about 375 MB of disk each. `STET_MEMORY=3G` sets the memory limit, and an upload that doesn't fit gets 507. NOTES.md has the other limits.

A deletion doesn't give the disk back at once. With memory full, small replays may have to be deleted before a dense one can be.

Frames and gaps are worked out from a link's stored steps at each request. On the densest captures a page takes about a second and 100 MB of memory, so with 3 GB, those past about 20 at once get 503.

## What's proved

The four rules of SPEC.md are proved, for any traffic on a link:

1. **Sequence numbers less than 128 apart are ordered correctly,** even across the wrap from 255 to 0.
2. **An acknowledgment never releases a frame that hasn't been sent.** One whose number belongs to none of the last 128 frames sent is reported as an anomaly, and moves nothing.
3. **The window never holds more unacknowledged frames than its size.** That's the size that the capture last asked for, unless the window already held more. Then their number is its size, and no new frame is sent.
4. **The receiver passes frames on in order, with none repeated or skipped,** as soon as they and all before them have been accepted.

These are proved too:

- **The replay follows the capture.** Each link gets its own replay, in which every line of traffic is acted on once, in order, and timeouts are counted exactly. An acknowledgment releases frames just when it names one in the window, and a frame stays queued only while there's no room for it. A sent frame is recognized when it arrives, unless its number has been used again or it's further behind the receiver than the widest window so far.
- **A link's totals add up its steps,** and those are split into pages that hold every one, in order.
- **Every frame offered is given exactly one row,** with the payload, times, retransmissions and fate that the steps call for.
- **Every late or missing frame is put in exactly one gap,** and no other frame is in any. Each gap is a longest run of its kind, with the right times, worst delay and cause.
- **A replay is saved and deleted with all of its pages,** and doesn't change in between. Saving or deleting one leaves the others alone. This assumes that Stet's store works as documented.

The exact rules are in src/replay_rules.stet, src/frame_rules.stet, src/gap_rules.stet and src/state.stet. The proofs cover calls that return, so they don't rule out a panic, or a request that runs out of time or memory.

## What's checked at run time

- A change to the stored data is refused if it would alter a replay, or leave one without all of its pages.
- To save memory, a frame's row is finished once 256 later frames have been sent. Each later step is checked, and one that would change that row fails the request.

## What's only tested

- **Reading a capture is only tested.** Generated captures have to read back as they were written, or be refused for a CR, with any mix of line endings.
- **That the rules fit a real link is only tested,** against a model of a live one on a noisy line, and not against the controllers themselves.
- **That some steps count as anomalies is only tested.** Every step's kind is proved, but not that a stale acknowledgment or the arrival of an unsent frame is marked as one.
- **Everything between the stored steps and what you see is only tested.** That's fetching the steps, handing rows to a page or a spreadsheet, each cell, the timeline, `from` and `to`, paging, the counts of fates and the notice about a missed line. The frames and gaps of generated links are compared with slow models, and the sample's spreadsheets with what earlier versions gave.
- **Uploads and deletions are only tested.** The tests check that a valid upload is accepted and saved with its own replay, that a repeated one is accepted only if its stored copy still downloads whole, and that a request deletes only the replay that it names. They include crashes, disk faults, races and the limits.
- **The largest inputs are only tested,** on the built server. The scripts in test/ take the largest capture through every route, and fill the memory and the 1 GiB quota. test/quota.sh needs that much free disk.

## Working on it

`stet prove --thorough` checks the proofs, and `stet test --thorough --scripts` runs all of the tests. A module's own tests are beside it, and those that run the whole server are in src/scenes, with a file for each subject.

An upload (src/uploads.stet) is read by src/capture.stet, replayed by src/link.stet and stored by src/state.stet. A link's views (src/links.stet) read it back through src/stored_link.stet.

To check a stored copy, src/uploads.stet calls `server/blobs`, a module that this kit of Stet leaves out, so `grade notes` points it out. Nothing that the kit documents can do that job, and NOTES.md has it as an open question.
