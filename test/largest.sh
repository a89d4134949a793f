#!/bin/sh
# Takes the largest capture through every route of the built server, with a kill in between.
set -e
. "$(dirname "$0")/helpers.sh"

# The shortest records, with each frame queued and later sent, make about as many steps as a
# capture can. Each acknowledgment releases a full window.
acks=14500
frames=$((acks * 127))
awk -v acks=$acks -v frames=$frames 'BEGIN {
  print "link a window=127 timeout=1"
  for (i = 0; i < frames; i++) print "0 a send"
  for (i = 1; i <= acks; i++) print "0 a ack " (i * 127 - 1) % 256
}' >capture.txt
size=$(wc -c <capture.txt)
head -c $((16 * 1024 * 1024 - size)) /dev/zero | tr '\0' '\n' >>capture.txt

start
replay=$(curl -s -o reply -w '%{redirect_url}' -F kiln=K1 -F capture=@capture.txt "$URL/replays")
[ -n "$replay" ] || fail "the upload was refused: $(tail -4 reply)"

crash
start

steps=$((frames + acks + frames - 127))
expect "the replay" 200 "$(status "$replay")"
expect "the last page" 200 "$(status "$replay/links/a?page=$(((steps + 199) / 200))")"
grep -q "id=\"step-$steps\"" reply || fail "the last step is missing"

# One engineer's long download doesn't shut out another's.
curl -sf -o other.csv "$replay/links/a/events.csv" &
other=$!
expect "the spreadsheet" 200 "$(status "$replay/links/a/events.csv")"
wait $other || fail "the other download failed"
cmp reply other.csv
expect "its rows" $((steps + 1)) "$(wc -l <reply)"

# Nearly all of the frames are queued at once, which is the most that a view has to keep in memory.
link="$replay/links/a"
curl -sf -o other.csv "$link/frames.csv" &
other=$!
expect "the last page of frames" 200 "$(status "$link/frames?page=$(((frames + 199) / 200))")"
grep -q "<tr><td>$((frames - 1))</td>" reply || fail "the last frame is missing"
grep -q "0 dropped, 1,841,500 lost, 0 unanswered" reply || fail "the fates are miscounted"
expect "the gaps" 200 "$(status "$link/gaps")"
grep -q "<td>missing</td><td>0</td><td>$((frames - 1))</td>" reply || fail "the gap is missing"
grep -q "Frame 0 (seq 0) was released at 0 ms" reply || fail "the notice is missing"
expect "the gaps' spreadsheet" 200 "$(status "$link/gaps.csv")"
expect "its row" "missing,0,$((frames - 1)),$frames,0,,,lost" "$(sed 1d reply | tr -d '"\r')"
expect "a spreadsheet of no frames" 200 "$(status "$link/frames.csv?from=1")"
expect "its rows" 1 "$(wc -l <reply)"
wait $other || fail "the frames' download failed"
expect "the frames' rows" $((frames + 1)) "$(wc -l <other.csv)"

expect "the capture" 200 "$(status "$replay/capture")"
cmp reply capture.txt

# The replay is deleted during a download, which mustn't pass for a whole spreadsheet. curl exits
# with 18 for a reply that's cut short.
download() { curl -s "$link/$1.csv" && echo 0 >"$1.status" || echo $? >"$1.status"; }
download frames | {
  read -r _
  download events | {
    read -r _
    expect "the deletion" 303 "$(status -X POST "$replay/delete")"
    cat >/dev/null
  }
  cat >/dev/null
}
expect "the interrupted download" 18 "$(cat events.status)"
expect "the interrupted download of frames" 18 "$(cat frames.status)"

# The same traffic after a window line has every step keep its size, which takes the most room.
{
  printf 'link a window=1 timeout=1\n0 a window 127\n'
  sed 1d capture.txt
} | head -c $((16 * 1024 * 1024)) >resized.txt
replay=$(curl -s -o reply -w '%{redirect_url}' -F kiln=K1 -F capture=@resized.txt "$URL/replays")
[ -n "$replay" ] || fail "the resized upload was refused: $(tail -4 reply)"
expect "its last page" 200 "$(status "$replay/links/a?page=$(((steps + 200) / 200))")"
grep -q "id=\"step-$((steps + 1))\"" reply || fail "its last step is missing"
grep -q "127 of 127" reply || fail "its last page doesn't have the new size"

# A capture that's too large is told the limit, whether or not its request declares a length.
for size in $((16 * 1024 * 1024 + 1)) 19000000 40000000; do
  cat capture.txt capture.txt capture.txt | head -c $size >over.txt
  for header in 'Expect:' 'Expect: 100-continue' 'Transfer-Encoding: chunked'; do
    expect "$size bytes, with $header" 413 \
      "$(status -H "$header" -F kiln=K1 -F capture=@over.txt "$URL/replays")"
    grep -qF "A capture may have 16 MiB at most." reply || fail "$size bytes aren't told the limit"
  done
done

stop
