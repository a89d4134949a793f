# Notes

## Open questions about the spec
1. **May the console go on using `server/blobs`?** The kit leaves that module out, and says to do without such modules. Rule 12 and the 409 for a damaged copy need a stored capture to be read during an upload, and nothing that the kit documents can do that: `server/attachments` can only send a file to a caller, and for reading one it points to `server/blobs`. So `damaged_replay` in src/uploads.stet still calls `blobs.read`. Without that call, an upload could be led to a replay whose capture can't be downloaded.

## What must always hold
1. Two sequence numbers less than 128 apart are ordered correctly, even across the wrap from 255 to 0.
2. An acknowledgment never releases a frame that hasn't been sent. It's reported as an anomaly.
3. A window never holds more unacknowledged frames than its size at that step. That's the size that the capture last asked for, unless the window already held more, and then it takes no new frame until it has room within that size.
4. The receiver passes each frame on exactly once, in sequence order.
5. A replay is saved whole, with its capture, or not at all, and never changes afterwards.
6. The pages and the spreadsheet show every step of a replay, in order.
7. A frame that can still be on the line is recognized when it arrives, unless its number has been used again.
8. Every frame offered has exactly one row and one fate, and they agree with the link's steps and totals.
9. Every late or missing frame is in exactly one gap, and no other frame is in any.
10. A frame stays queued only while the window has no room for it.
11. No record in an accepted capture is hidden by a line ending.
12. When an upload is accepted, its capture can be downloaded, byte for byte.

## Other rules

### Reading a capture
- A capture with a bad line is refused whole, and the first such line is named. A line that isn't UTF-8 is told that, even if it has a CR in it too.
- Spaces, tabs and form feeds at either end of a line are ignored, as CRs are. The last line needs no ending.
- A capture may have 1,000 links. A link's name has up to 64 letters, digits, `-` or `_`, a payload up to 1,024 bytes without the blanks around it, a time up to 15 digits, and a kiln's name up to 100 characters.

### Uploading
- Uploading the same bytes under the same kiln name leads to the replay that's already there, unless the capture would be refused today. A replay that an older version made keeps that version's readings in every view, so to replay a capture afresh, delete it first.
- If that replay's stored copy is missing or damaged, the upload gets 409 with the replay's address, and changes nothing. If reading the copy fails for another reason, which may pass, it gets 503, as a download does.
- An upload that there's no room for isn't stored. It gets 403 past the quota of 100,000 captures or 1 GiB, which a deletion frees at once. The quota doesn't count replays, which can take over 20 times their capture's size on disk, and 200 KB of memory for 1,000 links, so the disk or the memory may fill first. Then it gets 507, even while smaller ones still fit. For lack of memory, it may get that even if it has a bad line, is already here, or is too large by less than 64 KiB, and if the save had begun, its file stays in the data folder until the next start.
- Large uploads take turns, and one that has waited 20 seconds gets 429.

### Replaying a link
- The retransmitter takes cumulative acknowledgments, has one timer, resends the whole window when that runs out, and never gives up. The receiver holds frames that arrive early, and doesn't take a frame 256 later for one that it's waiting for.
- A sequence number means the frame that has it among the last 128 sent. An arrival's may also mean an older one whose number hasn't been used again, as far back as the link's widest window so far before the frame that the receiver is waiting for. Any other number is of an unsent frame, even an acknowledgment of the number before `first`, or of one just behind the last acknowledgment of a wide window.
- Five things are anomalies: an acknowledgment of an unsent frame, one older than the last, one of a frame that the receiver hasn't passed on, the arrival of an unsent frame, and an arrival beyond the receiver's window. Only the third changes anything: it still releases the frame, since a controller can't tell. A duplicate frame isn't an anomaly, and nor is a repeated acknowledgment, even of a frame that hasn't been passed on.
- The timer starts when a frame enters an empty window, and restarts at a timeout or a release. A timeout comes before a record with the same time, and timeouts with no record of that link between them are one step, with their count.
- Both ends always have the same window size. If a `window` line asks for fewer frames than the window holds, their number is the size, which follows them down at each release until it reaches the line's, or a later line takes its place. The receiver keeps the frames that it holds beyond a smaller window, and passes them on in their turn. Another arrival of one is a duplicate.

### Steps
- The Frame column counts a link's frames from 0 and doesn't wrap. Seq is the number on the wire.
- A queued frame is sent with the time and line number of the line that made room for it.
- Every `window` line has a step, even if it repeats the size. It reads `The size goes from 4 to 8.`, or if the frames don't fit, `The size goes from 4 to 1 as frames are released, and is 3 for now.` The first number is the size at the step before.
- A step's count and meter use the size at that step. The top of the steps' pages and the replay's table give the size that the link was declared with.

### Frames and gaps
- Each `send` line is a frame. Its times are those of that line, its first sending, its first arrival (even if that was dropped), its passing on and its release. What never happened is blank. An arrival or acknowledgment of an unsent frame belongs to no frame.
- A frame's delay runs from its offer to its passing on. Its retransmissions are the timeouts while it was in the window, even after it was passed on.
- Its fate is the first that fits: `passed on`, `held` (the receiver has it, and awaits an earlier one), `dropped` (it arrived only beyond the receiver's window), `lost` (released, and never arrived), `unanswered` (sent) or `queued`. The page counts fates over the whole link, however it's narrowed.
- A frame is missing if it wasn't passed on, and late if its delay is over `late`. A gap is a longest run of consecutive frames that are all late or all missing.
- A gap runs from its first frame's offer to its last frame's passing on. A missing gap has no end and no worst delay, and its cause is its first frame's fate.
- A late gap's cause is the first that fits its first frame: `window full` (it waited longer to be sent than it then took to be passed on), `retransmitted` (before it was passed on) or `slow line`.
- The span of `from` and `to` includes its ends, and a gap that overlaps it is shown whole.
- A setting that's empty or all blanks counts as left out. One that a capture wouldn't take as a time, or a `from` after `to`, gets 400 and is named. The frames have no `late` setting, and ignore it.
- With no rows, page 1 says so and the spreadsheet has only its header. Any page past the last gets 404.

### Spreadsheets
- A payload that could run as a formula has a `'` before it. So does such a part after a comma, a semicolon, a tab or an opening quote, as in `a,'-b` and `"'-x"`, and `'=x` gets a second one. Any other is as it was written, even a code such as `0042` or `12E3`, which Excel will read as a number. The pages show every payload as it was written.
- A spreadsheet has all of its rows, though Excel opens only 1,048,576. Its download fails if its replay is deleted before it ends.
