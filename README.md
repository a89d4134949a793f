# Kiln Link Window Console

An HTTP service that replays a kiln's captured link traffic through a sliding-window retransmitter. Each link gets a page with its window at every step, a timeline of timeouts and retransmissions, and any acknowledgment that made no sense. Its events download as a spreadsheet.

## Running it

    stet build
    tmp/main

Open http://127.0.0.1:8080 and upload a capture, or:

    replay=$(curl -s -w '%{redirect_url}' -F 'kiln=Kiln 3' -F capture=@samples/kiln-3.txt 127.0.0.1:8080/replays)
    curl "$replay/links/zone-1/events.csv"

`HOST`, `PORT` and `DATA` set the address and the data folder, and `HOSTS` lists the names that the server answers to. **Nobody signs in,** so keep it on a private network. The densest captures need about 2 GB of memory.

| Route | What it does |
|-|-|
| `GET /` | Lists the captures, and has the upload form |
| `POST /replays` | Takes a form with `kiln` and a `capture` file, and redirects to its replay |
| `GET /replays/ID` | Sums up each link |
| `GET /replays/ID/links/NAME?page=1` | Shows a link's steps, 200 to a page |
| `GET /replays/ID/links/NAME/events.csv` | Downloads all of a link's steps |
| `GET /replays/ID/capture` | Downloads the capture as it was uploaded |
| `POST /replays/ID/delete` | Deletes the replay and its capture |

## Captures

A capture is UTF-8 text of up to 16 MiB. Blank lines and those that start with `#` are skipped.

    link zone-1 window=4 timeout=300 first=253
    0 zone-1 send T=1021
    20 zone-1 recv 253
    40 zone-1 ack 253

`link` declares a link: its window (1 to 127 frames), its timeout in milliseconds, and the sequence number of its first frame (0 if left out). Every other line has a time in milliseconds, a link and one of these:

- `send PAYLOAD`: the controller has a new frame to send. The replay numbers it, and works out any retransmissions.
- `recv SEQ`: that frame reached the supervisor. A lost frame has no such line.
- `ack SEQ`: an acknowledgment of that frame, and all before it, reached the controller.

All links share one clock, and a link's own times can't go backward.

## What's proved

- Two sequence numbers less than 128 apart are ordered correctly, across wraparound too.
- An acknowledgment releases frames exactly when it names one in the window, and never releases one that hasn't been sent. The retransmitter identifies one for any of the next 128 frames as unsent.
- At no step of a replay does the window hold more frames than its size.
- A replay passes frames on in order, with none repeated or skipped, and only after they were sent. The receiver gives up its next frame exactly when it has received it.
- The retransmitter sends a waiting frame whenever it's asked to and has room, and counts timeouts exactly.

## What's checked at run time

Every change to the stored data is refused unless each replay is saved or deleted whole, and is otherwise left as it is.

## What's only tested

- Reading a capture, and that the replay acts on each of its records, carries the right payloads and reports each anomaly. Replays are compared with a model of a live link on a noisy line.
- The totals, the pages, the timeline and the spreadsheet.
- Uploads through crashes and disk faults, requests that race, and the largest capture on the built server.
