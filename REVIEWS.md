# Reviews

## 2027-01-07, at f57d429: no bug found

### What was tried, on the built server
- 1,500 generated captures (2.5 million steps), with wraps, noise, ties, 15-digit times and sizes that change between 1 and 127, against a separate model in Python. The three spreadsheets (but for the events' detail), narrowing, each step's count and meter, and the links from frames to steps all agreed.
- A folder of 60 replays, written by the build from before `window` lines and then killed. The pages that were compared, and every spreadsheet and capture, were the same bytes on this build.
- Odd text in captures, kiln names, file names and settings, a form that's cut short, and another site's form.
- Ten shapes of capture of about 16 MiB, with up to 1,000 links. Each uploaded in about 4 s or less, in under 1.5 GB of memory. The 1 GiB quota was filled with ordinary traffic under a 3 GB limit.
- Eight large uploads at once, 30 views at once, deletions during uploads and downloads, and kills during an upload. The only refusals were the documented 429 and 503, and nothing was left half saved.
- Stored files that were cut short, altered or removed, a data folder behind a link, and two servers on one folder. Each gave the right answer or an error.

Not tried: a browser, a spreadsheet program, or a disk that's really full.

### For the owner to decide
README.md or NOTES.md allows each of these, but each could mislead or hurt someone. In a capture, ` / ` separates lines.

1. **A window can hold more than a `window` line asks for** (the open question in NOTES.md). After `link a window=4 timeout=100 / 0 a send p / 0 a send q / 0 a send r / 10 a window 1`, the size is 3 at both ends, and nothing is an anomaly. So `20 a recv 2` is `held`, where a receiver that took size 1 at once would drop it. If the real one does that, the frames and gaps after such a line are wrong.
2. **One line that the capture missed makes every later frame missing.** With 300 frames that were all acknowledged, and only frame 1's `recv` line left out, the one gap is `missing,1,299,299,10,,,lost`. The real gaps after it can't be seen.
3. **A capture that's cut short is taken as whole,** if its last line still reads. `10 a ack 12` cut to `10 a ack 1` gave an `ack of unsent frame` that never happened. Should a last line with no line ending get a warning?
4. **Ordinary noise at the start is an anomaly.** In `link a window=4 timeout=100 / 0 a send p / 0 a send q / 10 a recv 1 / 20 a ack 255`, the receiver is only saying that it has nothing yet, but that's an `ack of unsent frame`.
5. **Anyone who can reach the console can delete any capture,** for good.
6. **The quota doesn't protect the disk.** The densest capture took 375 MB, a little over what README.md and NOTES.md say, so a full quota could take 24 GB. Nor does a deletion give the disk back at once: with five of nine such replays deleted, the folder had 2.8 GB, and 1.6 GB after a restart.
7. **Uploading a capture again doesn't mend a damaged stored copy.** The upload leads to the old replay, as if all were well, and the download still fails. The replay has to be deleted first.
8. **Spreadsheets change a few more payloads than NOTES.md says.** It names a `'` at the start, and after a comma or a semicolon. One is also put after a tab, a lone CR or an opening quote: `dT<tab>-x` gives `dT<tab>'-x`, `"-x"` gives `"'-x"`, and `'=x` gives `''=x`. That looks like the safe choice, so it's probably the note that should change.

## 2027-01-07, at cd261c7: no bug found

This review looked where the one above didn't. That one's eight points still stand.

### What was tried, on the built server
- 200 generated captures (925,000 steps, of every kind). The events' detail, the timeline's bands, dots and sequence labels, and the links to later anomalies and timeouts all agreed with a separate check in Python.
- A folder of 81 replays from the first build that recorded its types (476f99b), with kills while this build was starting on it. The events were the same but for cdb8c25's rewording, and the frames agreed with them. Going back to the old build was refused, and lost nothing.
- 100,010 uploads, 16 at a time. Exactly 100,000 were kept, and the list had them all in order after a kill. Its "Older" link also kept its place through deletions.
- Slow callers: an upload of over a minute, and downloads of up to a minute and a half. Also HEAD, a resumed download of a capture, uploads whose caller left, and a deletion during an HTTP/1.0 download, which failed as it should.
- Sixty rounds of uploading 16 MiB twice and deleting it, after which neither memory nor disk had grown. In a simulation, a capture outlasted its twin's deletion, nine days and three power failures.
- Captures of 16 MiB with a timeout before nearly every line, on 14 to 1,000 links. Each uploaded in under 3 s.
- Running out of room, by a limit on file size and by filling 3 GB of memory. Every upload that was accepted was still listed after a kill.
- A form inside a capture, links named `link`, `send`, `frames` or `5`, a capture joined to itself, other encodings and line endings, odd page numbers, and a browser's `Host` and `Origin` headers.

Still not tried: a browser or a spreadsheet program, since neither was installed, and a disk that's really full.

### For the owner to decide
These carry on from the list above, and the worst comes first.

9. **A controller that restarts its numbering gives wrong frames, with no anomaly.** A capture has no way to say that it did. In `link a window=2 timeout=100 / 0 a send p / 10 a recv 0 / 20 a ack 0 / 1000 a send q / 1010 a recv 0 / 1020 a ack 0 / 2000 a send r / 2010 a recv 1 / 2020 a ack 1`, each frame got through in 10 ms. The console gives `q` a delay of 1,010 ms and 10 retransmissions, and calls `r` unanswered. Can a real controller restart during a firing?
10. **A replay from before cd3eb17 keeps that build's misreadings, and nothing on its pages says so.** Take `link a window=127 timeout=1000`, 130 lines of `0 a send`, `1 a recv N` for each N from 1 to 126, and then `2 a ack 126 / 3 a recv 0`. The old replay's gap is `missing,0,129,130,0,,,lost`, where a fresh one's is `missing,127,129,3,0,,,unanswered`. Uploading it again leads to the old one. This matters only if such a build was ever used.
11. **Mixed line endings can hide records without a warning.** After a `link` line that ends in LF, `0 a send p<CR>10 a recv 0<CR>20 a ack 0` is one `send` with a long payload, so a frame that got through is `unanswered`. After a comment, such records vanish. A file with only CRs is refused.
12. **A link whose recording stops early is blamed for the silence.** `link a window=2 timeout=100 / link b window=2 timeout=100 / 0 a send p / 3600000 b send x` gives `a` 36,000 timeouts and retransmissions. One mistyped time on another link would do the same.
13. **Memory can fill long before the quota does.** With 3 GB, that took about 12,250 captures of 1,000 links, a third of the quota. A small upload then got the 507 that NOTES.md gives, but a 16 MiB one got a 500 that said "it may have been done". The densest replay couldn't show its frames (503) or be deleted (507), even after a restart. Small replays could still be deleted.
14. **A page on another machine of the private network may be able to delete a replay** through an engineer's browser, if it knows the replay's id. With `HOSTS` unset, a deletion with `Origin: http://192.168.1.77` was carried out. It was refused if it also had `Sec-Fetch-Site: cross-site`, which browsers don't send to a plain http address on another machine. This adds little to point 5.
