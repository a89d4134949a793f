# Reviews

## 2027-01-07, at f57d429: no bug found

### What was tried, on the built server
- 1,500 generated captures (2.5 million steps), with wraps, noise, ties, 15-digit times and sizes that change between 1 and 127, against a separate model in Python. The three spreadsheets (but for the events' detail), narrowing, each step's count and meter, and the links from frames to steps all agreed.
- A folder of 60 replays, written by the build from before `window` lines and then killed. The pages that were compared, and every spreadsheet and capture, were the same bytes on this build.
- Odd text in captures, kiln names, file names and settings, a form that's cut short, and another site's form.
- Ten shapes of capture of about 16 MiB, with up to 1,000 links. Each uploaded in about 4 s or less, in under 1.5 GB of memory. The 1 GiB quota was filled with ordinary traffic under a 3 GB limit.
- Eight large uploads at once, 30 views at once, deletions during uploads and downloads, and kills during an upload. The only refusals were the documented 429 and 503, and nothing was left half saved.
- Stored files that were cut short, altered or removed, a data folder behind a link, and two servers on one folder. Each gave the right answer or an error.

Not tried: a browser, a spreadsheet program, or a disk that's really full.

### For the owner to decide
README.md or NOTES.md allows each of these, but each could mislead or hurt someone. In a capture, ` / ` separates lines.

1. **A window can hold more than a `window` line asks for** (the open question in NOTES.md). After `link a window=4 timeout=100 / 0 a send p / 0 a send q / 0 a send r / 10 a window 1`, the size is 3 at both ends, and nothing is an anomaly. So `20 a recv 2` is `held`, where a receiver that took size 1 at once would drop it. If the real one does that, the frames and gaps after such a line are wrong.
2. **One line that the capture missed makes every later frame missing.** With 300 frames that were all acknowledged, and only frame 1's `recv` line left out, the one gap is `missing,1,299,299,10,,,lost`. The real gaps after it can't be seen.
3. **A capture that's cut short is taken as whole,** if its last line still reads. `10 a ack 12` cut to `10 a ack 1` gave an `ack of unsent frame` that never happened. Should a last line with no line ending get a warning?
4. **Ordinary noise at the start is an anomaly.** In `link a window=4 timeout=100 / 0 a send p / 0 a send q / 10 a recv 1 / 20 a ack 255`, the receiver is only saying that it has nothing yet, but that's an `ack of unsent frame`.
5. **Anyone who can reach the console can delete any capture,** for good.
6. **The quota doesn't protect the disk.** The densest capture took 375 MB, a little over what README.md and NOTES.md say, so a full quota could take 24 GB. Nor does a deletion give the disk back at once: with five of nine such replays deleted, the folder had 2.8 GB, and 1.6 GB after a restart.
7. **Uploading a capture again doesn't mend a damaged stored copy.** The upload leads to the old replay, as if all were well, and the download still fails. The replay has to be deleted first.
8. **Spreadsheets change a few more payloads than NOTES.md says.** It names a `'` at the start, and after a comma or a semicolon. One is also put after a tab, a lone CR or an opening quote: `dT<tab>-x` gives `dT<tab>'-x`, `"-x"` gives `"'-x"`, and `'=x` gives `''=x`. That looks like the safe choice, so it's probably the note that should change.
