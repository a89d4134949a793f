# Notes

## Open questions about the spec
- **What does a capture look like?** The spec gives no format, so the console defines a text one (README.md). Real captures may need converting.
- **Is this the controllers' retransmitter?** The spec gives only its rules. This one takes cumulative acknowledgments, has one timer, resends the whole window when that runs out, and never gives up. The receiver holds frames that arrive early.
- **Who may use the console?** The spec names no accounts, so it has none, and suits a private network. Anyone who can reach it can upload, read and delete captures.

## What must always hold
1. Two sequence numbers less than 128 apart are ordered correctly, even across the wrap from 255 to 0.
2. An acknowledgment never releases a frame that hasn't been sent. It's reported as an anomaly.
3. A window never holds more unacknowledged frames than its configured size.
4. The receiver passes each frame on exactly once, in sequence order.
5. A replay is saved whole, with its capture, or not at all, and never changes afterwards.
6. The pages and the spreadsheet show every step of a replay, in order.
7. A frame that can still be on the line is recognized when it arrives, unless its number has been used again.

## Other rules
- A sequence number means the frame that has it among the last 128 sent. An arrival's may also mean an older one, whose number hasn't been used again, as far back as a window before the frame that the receiver is waiting for. Any other is of an unsent frame, even one just before a link's `first`.
- Five things are anomalies: an acknowledgment of an unsent frame, one older than the last, one of a frame that the receiver hasn't passed on, the arrival of an unsent frame, and an arrival beyond the receiver's window. A duplicate frame isn't, and nor is a repeated acknowledgment, even of a frame that hasn't been passed on.
- An acknowledgment of a sent frame that the receiver hasn't passed on still releases it, since a controller can't tell. No other anomaly changes anything.
- The receiver's window is the size of the controller's. It waits at a gap for good, and doesn't take a frame 256 later for the missing one.
- A frame that finds the window full is queued, and is sent as soon as there's room.
- The timer starts when a frame enters an empty window, and restarts at a timeout or a release. A timeout comes before a record with the same time.
- A link's timer runs until the last time in the whole capture. Timeouts with no record of that link between them are one step, with their count.
- The Frame column counts a link's frames from 0 and doesn't wrap. Seq is the number on the wire.
- A capture with a bad line is refused whole, and the first such line is named.
- Uploading the same bytes under the same kiln name leads to the replay that's already there, even if an older version of the console made it. To replay a capture afresh, delete it first.
- A capture may have 1,000 links. A link's name has up to 64 letters, digits, `-` or `_`, a payload up to 1,024 bytes without the blanks around it, a time up to 15 digits, and a kiln's name up to 100 characters.
- There may be 100,000 stored captures, which may add up to 1 GiB. An upload that doesn't fit gets 403, and a deletion frees its capture's room at once.
- Large uploads take turns, and one that has waited 20 seconds gets 429.
- In the spreadsheet, a payload that could run as a formula has a `'` before it.
- A download of a spreadsheet fails if its replay is deleted before it ends.
