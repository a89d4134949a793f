# Kiln Link Window Console

An HTTP service that replays a kiln's captured link traffic through a sliding-window retransmitter. Each link gets a page with its window at every step, a timeline of timeouts and retransmissions, and any acknowledgment that made no sense. Two more views show what became of each frame, and list the gaps where frames were late or missing. The events, the frames and the gaps each download as a spreadsheet.

## Running it

    stet build
    tmp/main

Open http://127.0.0.1:8080 and upload a capture, or:

    replay=$(curl -s -w '%{redirect_url}' -F 'kiln=Kiln 3' -F capture=@samples/kiln-3.txt 127.0.0.1:8080/replays)
    curl "$replay/links/zone-1/events.csv"
    curl "$replay/links/zone-1/gaps.csv?late=150"

`HOST`, `PORT` and `DATA` set the address and the data folder, and `HOSTS` lists the names that the server answers to. **Nobody signs in,** so keep it on a private network. The densest captures need 3 GB of memory, and about 375 MB of disk each. `STET_MEMORY=3G` sets the memory limit, and an upload that doesn't fit gets 507.

| Route | What it does |
|-|-|
| `GET /` | Lists the captures, and has the upload form |
| `POST /replays` | Takes a form with `kiln` and a `capture` file, and redirects to its replay |
| `GET /replays/ID` | Sums up each link |
| `GET /replays/ID/links/NAME?page=1` | Shows a link's steps, 200 to a page |
| `GET /replays/ID/links/NAME/events.csv` | Downloads all of a link's steps |
| `GET /replays/ID/links/NAME/frames?page=1` | Shows each frame's times, delay, retransmissions and fate, 200 to a page, and counts the fates |
| `GET /replays/ID/links/NAME/frames.csv` | Downloads those rows |
| `GET /replays/ID/links/NAME/gaps?page=1` | Shows each run of late or missing frames and its cause, 200 to a page |
| `GET /replays/ID/links/NAME/gaps.csv` | Downloads those rows |
| `GET /replays/ID/capture` | Downloads the capture as it was uploaded |
| `POST /replays/ID/delete` | Deletes the replay and its capture |

The frames and the gaps take `from` and `to`, which keep the frames offered in that span and the gaps that overlap it. The gaps also take `late`, the longest delay that's on time, which is the link's timeout if left out. All three are in milliseconds. On these pages, each time links to its step. NOTES.md defines the fates and the causes.

**A capture that missed a `recv` line hides that link's later gaps.** It can't be told from a false acknowledgment, so the replay's receiver waits for that frame for good, and every later frame counts as missing. Whenever a link's first missing frame was released, each page of its frames and gaps says so above the table, and names the frame. The spreadsheets don't.

**A link whose recording stops early is blamed for the silence.** Its timer runs until the last time in the whole capture, so a frame that was still unacknowledged goes on timing out. One mistyped time on another link does the same.

**A deletion doesn't give the disk back at once.** With memory full, small replays may have to be deleted before a dense one can be.

Both views are worked out from a link's stored steps at each request. On the densest captures a page takes about a second and 100 MB of memory, so with 3 GB, those past about 20 at once get 503.

## Captures

A capture is UTF-8 text of up to 16 MiB, and a larger one gets 413. Blank lines and those that start with `#` are skipped. Lines end with LF or CR LF, and a CR at either end of a line is ignored. If a line, even a comment, has a CR with something other than blanks and CRs both before and after it, the capture is refused.

    link zone-1 window=4 timeout=300 first=253
    0 zone-1 send T=1021
    20 zone-1 recv 253
    40 zone-1 ack 253
    5000 zone-1 window 8

`link` declares a link: its window (1 to 127 frames), its timeout in milliseconds, and the sequence number of its first frame (0 if left out). Every other line has a time in milliseconds, a link and one of these:

- `send PAYLOAD`: the controller has a new frame to send. The replay numbers it, and works out any retransmissions.
- `recv SEQ`: that frame reached the supervisor. A lost frame has no such line.
- `ack SEQ`: an acknowledgment of that frame, and all before it, reached the controller.
- `window SIZE`: the controller and the receiver were given a new window size, from 1 to 127. Queued frames that now have room are sent, and the timer runs on. If the window holds more frames than that, it sends no new ones, and its size comes down as they're released.

All links share one clock, and a link's own times can't go backward.

## What's proved

**Sequence numbers.** Two that are less than 128 apart are ordered correctly, across wraparound too.

**A link's replay,** for any traffic:

- Every `send`, `recv`, `ack` and `window` line is acted on, once and in order, at its own time. The only other steps are for the frames that a line lets through or makes room for, and for timeouts, which are counted exactly. No step is missing, and frames carry their own payloads. src/replay_rules.stet has the exact rules.
- An acknowledgment releases frames exactly when it names one in the window, and releases them up to that one. It never releases one that hasn't been sent.
- An acknowledgment whose number belongs to none of the last 128 frames sent is reported as an anomaly, and moves nothing. One that releases frames is an anomaly exactly when the receiver hasn't passed them all on.
- A sent frame is recognized when it arrives, unless its number has been used again, or it's more than a window behind the receiver. That means the widest window that the link has had so far. A recognized frame is passed on if it's the one that's awaited, and is an anomaly only if it's beyond the receiver's window.
- The window never holds more frames than its size. That's the size that the capture last asked for, with one exception: if a `window` line asks for fewer frames than the window holds, it keeps them, and their number counts as its size until enough are released. No new frame is sent meanwhile.
- A frame stays queued only while the window has no room for it. If a step leaves room for a queued frame, the next step sends it, at the same time and line.
- Frames are passed on in order, with none repeated or skipped, as soon as they and all before them have been accepted, and only after they were sent.

Reading the lines from the file is only tested. Every step is proved to be of the right kind, but apart from the cases above, which kinds count as anomalies is only tested. That includes stale acknowledgments and arrivals of unsent frames.

**A capture's report.** Each link of a capture that can be read gets its own replay, split into pages that hold every step in order. The link's totals add up those steps, and a page is noted as having timeouts or anomalies exactly when it has some. Showing all this is only tested.

**A link's frames,** for the steps of any replay:

- Every frame offered has exactly one row, in order. The row has that frame's payload, the first step at which it was offered, sent, arrived, passed on and released, and the number of timeouts while it was in the window. src/frame_rules.stet has the exact rules.
- Its fate is the one that the link's totals and arrivals call for, and the rows' retransmissions add up to the link's.

**A link's gaps,** for those frames and any `late`:

- Every late or missing frame is in exactly one gap, and no other frame is in any.
- The gaps are in order. Each is a longest run of its kind, with the right times, worst delay and cause.

For both frames and gaps, it's working them out that's proved. Fetching the stored steps and handing the rows to a page or a spreadsheet are only tested. So are `from` and `to`, paging, the page's counts of fates, the notice about a missed line and the showing of each cell.

**The stored data,** assuming that Stet's store works as documented:

- Whatever the route, a replay is saved with all of its pages, each with the right number and count of steps, and with no others. It's deleted with all of them. In between, neither it nor its pages change.
- Saving a new replay stores just the capture, totals and pages that it was given, and deleting one leaves the others alone.

It's only tested that a valid upload is accepted, that it saves the uploaded file with that file's own replay, and that a request deletes no replay but the one that it asks to.

The proofs cover calls that return. They don't rule out a panic, or a request that runs out of time or memory.

## What's checked at run time

- The first rule on stored data is also checked at every change. A change that breaks it is refused.
- To save memory, a frame's row is finished once 256 later frames have been sent. Each later step is checked, and one that would change that row fails the request.

## What's only tested

- Reading a capture, including generated ones that have to read back as they were written, or be refused for a CR, with any mix of line endings.
- That the rules of a replay fit a real link. Replays are compared with a model of a live one on a noisy line, with and without changes of size, and not with the controllers themselves.
- The pages, with their totals, each step's count and meter, and the links between them, the timeline and the spreadsheets.
- That the sample's spreadsheets are byte for byte what earlier versions gave. That a data folder from before `window` lines still opens and shows the same was tried by hand.
- The frames and gaps of generated noisy links, against slow models.
- That uploading a capture again is accepted only if its stored copy still downloads whole, with generated damage to that copy.
- Uploads and deletions through crashes and disk faults, requests that race, the limits on what's stored, and the 429 for an upload that waits too long.
- On the built server: the largest capture through every route, its upload with a `window` line, captures that are too large, a deletion during a download, uploads of up to 16 MiB as a low memory limit is reached, and the 1 GiB quota, with its being freed by a deletion. test/quota.sh needs that much free disk.
