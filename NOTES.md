# Notes

## Open questions about the spec
- **What does a capture look like?** The spec gives no format, so the console defines a text one (README.md). Real captures may need converting.
- **Is this the controllers' retransmitter?** The spec gives only its rules. This one takes cumulative acknowledgments, has one timer, resends the whole window when that runs out, and never gives up. The receiver holds frames that arrive early.
- **Who may use the console?** The spec names no accounts, so it has none, and suits a private network. Anyone who can reach it can upload, read and delete captures.

## What must always hold
1. Two sequence numbers less than 128 apart are ordered correctly, even across the wrap from 255 to 0.
2. An acknowledgment never releases a frame that hasn't been sent. It's reported as an anomaly.
3. A window never holds more unacknowledged frames than its configured size.
4. The receiver passes each frame on exactly once, in sequence order.
5. A replay is saved whole, with its capture, or not at all, and never changes afterwards.
6. The pages and the spreadsheet show every step of a replay, in order.
