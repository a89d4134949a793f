# Notes

## Open questions about the spec
- **What does a capture look like?** The spec gives no format, so the console defines a text one (README.md). Real captures may need converting.
- **Is this the controllers' retransmitter?** The spec gives only its rules. This one takes cumulative acknowledgments, has one timer, resends the whole window when that runs out, and never gives up. The receiver holds frames that arrive early.
- **Who may use the console?** The spec names no accounts, so it has none, and suits a private network. Anyone who can reach it can upload, read and delete captures.
- **What does the supervisor do at a gap that's never filled?** Here it waits for good, so nothing later is passed on, and one lost frame in 1,000 can make 2,000 anomalies. A real one may skip the gap, or take the frame 256 later for the missing one.
- **Does the supervisor acknowledge before it has a link's first frame?** If that frame is lost, it might answer the next with the number before `first`. Here that's an acknowledgment of an unsent frame. It could be a harmless repeat instead.
- **Is a repeated acknowledgment of a frame that never arrived an anomaly?** Here only the first is. Counting the repeats would mark more rows for the same fault.
- **Is an acknowledgment over 128 behind the newest frame stale, or unsent?** Its number fits both. Here it's called unsent, as the controller would see it, even if it's just behind the last acknowledgment of a wide window. Either way it's an anomaly, and releases nothing.
- **Can a payload be a code, such as `0042` or `12E3`?** The spreadsheet has it as written, so Excel will read those as 42 and 12000. A `'` before them would stop that, but the library's setting for it also marks readings such as `21.5`, which then can't be added up.
- **Should the quota count replays too?** It counts only captures. A replay can take 20 times its capture's size on disk, and one with 1,000 links keeps 200 KB in memory. So the machine may fill first, and uploads then get 507.

## What must always hold
1. Two sequence numbers less than 128 apart are ordered correctly, even across the wrap from 255 to 0.
2. An acknowledgment never releases a frame that hasn't been sent. It's reported as an anomaly.
3. A window never holds more unacknowledged frames than its configured size.
4. The receiver passes each frame on exactly once, in sequence order.
5. A replay is saved whole, with its capture, or not at all, and never changes afterwards.
6. The pages and the spreadsheet show every step of a replay, in order.
7. A frame that can still be on the line is recognized when it arrives, unless its number has been used again.

## Other rules
- A sequence number means the frame that has it among the last 128 sent. An arrival's may also mean an older one, whose number hasn't been used again, as far back as a window before the frame that the receiver is waiting for. Any other is of an unsent frame, even one just before a link's `first`.
- Five things are anomalies: an acknowledgment of an unsent frame, one older than the last, one of a frame that the receiver hasn't passed on, the arrival of an unsent frame, and an arrival beyond the receiver's window. A duplicate frame isn't, and nor is a repeated acknowledgment, even of a frame that hasn't been passed on.
- An acknowledgment of a sent frame that the receiver hasn't passed on still releases it, since a controller can't tell. No other anomaly changes anything.
- The receiver's window is the size of the controller's. It waits at a gap for good, and doesn't take a frame 256 later for the missing one.
- A frame that finds the window full is queued, and is sent as soon as there's room.
- The timer starts when a frame enters an empty window, and restarts at a timeout or a release. A timeout comes before a record with the same time.
- A link's timer runs until the last time in the whole capture. Timeouts with no record of that link between them are one step, with their count.
- The Frame column counts a link's frames from 0 and doesn't wrap. Seq is the number on the wire.
- A capture's lines end with LF or CR LF. A lone CR doesn't end one, so it can be part of a payload or a comment.
- A capture with a bad line is refused whole, and the first such line is named.
- Uploading the same bytes under the same kiln name leads to the replay that's already there, even if an older version of the console made it. To replay a capture afresh, delete it first.
- A capture may have 1,000 links. A link's name has up to 64 letters, digits, `-` or `_`, a payload up to 1,024 bytes without the blanks around it, a time up to 15 digits, and a kiln's name up to 100 characters.
- There may be 100,000 stored captures, which may add up to 1 GiB. An upload that doesn't fit gets 403, and a deletion frees its capture's room at once.
- Large uploads take turns, and one that has waited 20 seconds gets 429.
- In the spreadsheet, a payload that could run as a formula has a `'` before it. So does such a part after a comma or a semicolon, as in `a,'-b`.
- A spreadsheet has every step, though Excel opens only 1,048,576 rows.
- A download of a spreadsheet fails if its replay is deleted before it ends.
