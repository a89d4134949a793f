# Notes

## Open questions about the spec
None.

## What must always hold
1. Two sequence numbers less than 128 apart are ordered correctly, even across the wrap from 255 to 0.
2. An acknowledgment never releases a frame that hasn't been sent. It's reported as an anomaly.
3. A window never holds more unacknowledged frames than its configured size.
4. The receiver passes each frame on exactly once, in sequence order.
5. A replay is saved whole, with its capture, or not at all, and never changes afterwards.
6. The pages and the spreadsheet show every step of a replay, in order.
7. A frame that can still be on the line is recognized when it arrives, unless its number has been used again.
8. Every frame offered has exactly one row and one fate, and they agree with the link's steps and totals.
9. Every late or missing frame is in exactly one gap, and no other frame is in any.
10. A frame stays queued only while the window has no room for it.
11. No record in an accepted capture is hidden by a line ending.
12. When an upload is accepted, its capture can be downloaded, byte for byte.

## Other rules
- A capture is in the console's own text format (README.md). One in any other has to be converted first.
- There are no accounts. Anyone who can reach the console can upload, read and delete captures.
- The retransmitter takes cumulative acknowledgments, has one timer, resends the whole window when that runs out, and never gives up. The receiver holds frames that arrive early.
- A sequence number means the frame that has it among the last 128 sent. An arrival's may also mean an older one, whose number hasn't been used again, as far back as a window before the frame that the receiver is waiting for. That window is the widest that the link has had so far. Any other is of an unsent frame, even one just before a link's `first`.
- So an acknowledgment of the number before `first` is of an unsent frame, and not a harmless repeat. So is one that's over 128 behind the newest frame, even if it's just behind the last acknowledgment of a wide window.
- Five things are anomalies: an acknowledgment of an unsent frame, one older than the last, one of a frame that the receiver hasn't passed on, the arrival of an unsent frame, and an arrival beyond the receiver's window. A duplicate frame isn't, and nor is a repeated acknowledgment, even of a frame that hasn't been passed on.
- An acknowledgment of a sent frame that the receiver hasn't passed on still releases it, since a controller can't tell. No other anomaly changes anything.
- The receiver's window is the size of the controller's. It waits for a missing frame for good, so nothing later is passed on, and it doesn't take a frame 256 later for that one.
- A frame that finds the window full is queued, and is sent as soon as there's room.
- The timer starts when a frame enters an empty window, and restarts at a timeout or a release, but not at a `window` line. A timeout comes before a record with the same time.
- A link's timer runs until the last time in the whole capture. Timeouts with no record of that link between them are one step, with their count.
- The Frame column counts a link's frames from 0 and doesn't wrap. Seq is the number on the wire.
- At either end of a line, the blanks that are ignored along with CRs are spaces, tabs and form feeds. A line that isn't UTF-8 is told that, even if it has a CR in it too.
- A stored replay may have a CR in a payload, and keeps it. Uploading its capture again is refused, as any with such a line is.
- A capture is taken as whole, even if its last line has no ending.
- A controller that restarts its numbering must be declared as a new link.
- A capture with a bad line is refused whole, and the first such line is named.
- Uploading the same bytes under the same kiln name leads to the replay that's already there, even if an older version of the console made it. To replay a capture afresh, delete it first.
- If that replay's stored copy is missing or damaged, the upload gets 409 with the replay's address, and changes nothing. If reading the copy fails for another reason, which may pass, it gets 503, as a download does.
- A capture may have 1,000 links. A link's name has up to 64 letters, digits, `-` or `_`, a payload up to 1,024 bytes without the blanks around it, a time up to 15 digits, and a kiln's name up to 100 characters.
- There may be 100,000 stored captures, which may add up to 1 GiB. An upload that doesn't fit gets 403, and a deletion frees its capture's room at once.
- That quota doesn't count replays, which can take 20 times their capture's size on disk, and 200 KB of memory for 1,000 links. If the machine fills first, uploads get 507.
- An upload of any size that there isn't memory to receive, replay or save gets 507 and isn't stored, even while smaller ones still fit. It may get that even if it has a bad line, is already here, or is over the limit by less than 64 KiB, since only reading it would show those. If memory ran out during the save, its file stays in the data folder until the next start.
- Large uploads take turns, and one that has waited 20 seconds gets 429.
- In a spreadsheet, a payload that could run as a formula has a `'` before it. So does such a part after a comma or a semicolon, as in `a,'-b`. Any other is as it was written, even a code such as `0042` or `12E3`, which Excel will read as a number.
- A spreadsheet has all of its rows, though Excel opens only 1,048,576 rows.
- A download of a spreadsheet fails if its replay is deleted before it ends.

### Changing a window's size
- A `window` line gives both ends its size at once, if the unacknowledged frames fit in it. Queued frames that then have room are sent, with that line's time and line number.
- If they don't fit, the size at both ends goes down only to their number, and follows it down at each release until it reaches the line's. Meanwhile the window is full, so nothing new is sent, and a timeout resends all of it. A later `window` line takes the earlier one's place.
- The line's step reads `The size goes from 4 to 8.`, or if the frames don't fit, `The size goes from 4 to 1 as frames are released, and is 3 for now.` The first number is the size at the step before. A line that repeats the size gets a step too.
- The receiver keeps the frames that it holds, even beyond a smaller window, and passes them on in their turn. Another arrival of one is a duplicate.
- A step's count and meter use the size at that step. The top of a link's pages and the replay's table give the size that it was declared with.

### Frames and gaps
- Both views come from a replay's stored steps, so an older replay has them too, with its arrivals read as they were then.
- Each `send` line is a frame. Its times are those of that line, its first sending, its first arrival (even if that was dropped), its passing on and its release. What never happened is blank. An arrival or acknowledgment of an unsent frame belongs to no frame.
- A frame's delay runs from its offer to its passing on. Its retransmissions are the timeouts while it was in the window, even after it was passed on.
- Its fate is the first that fits: `passed on`, `held` (the receiver has it, and awaits an earlier one), `dropped` (it arrived only beyond the receiver's window), `lost` (released, and never arrived), `unanswered` (sent) or `queued`. The page counts fates over the whole link, however it's narrowed.
- A frame is missing if it wasn't passed on, and late if its delay is over `late` milliseconds, by default the link's timeout. A gap is a longest run of consecutive frames that are all late or all missing.
- A gap runs from its first frame's offer to its last frame's passing on. A missing gap has no end and no worst delay, and its cause is its first frame's fate.
- A late gap's cause is the first that fits its first frame: `window full` (it waited longer to be sent than it then took to be passed on), `retransmitted` (before it was passed on) or `slow line`.
- `from` and `to` keep the frames that were offered in that span, ends included, and the gaps that overlap it. A gap is always shown whole.
- A setting that's empty or all blanks counts as left out. One that a capture wouldn't take as a time, or a `from` after `to`, gets 400 and is named. The frames have no `late` setting, and ignore it.
- With no rows, page 1 says so and the spreadsheet has only its header. Any page past the last gets 404.
