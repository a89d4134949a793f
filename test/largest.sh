#!/bin/sh
# Takes the largest capture through every route of the built server, with a kill in between.
set -e

start() {
  "$PROGRAM" >>server.log 2>&1 &
  server=$!
  for _ in $(seq 300); do
    if curl -sf -o /dev/null "$URL/healthz"; then return; fi
    sleep 0.1
  done
  fail "the server didn't start"
}

fail() {
  echo "$1" >&2
  cat server.log >&2
  exit 1
}

expect() { [ "$2" = "$3" ] || fail "$1: expected $2, got $3"; }
status() { curl -s -o reply -w '%{http_code}' "$@"; }

# The shortest records, with each frame queued and later sent, make about as many steps as a
# capture can. Each acknowledgment releases a full window.
acks=14500
frames=$((acks * 127))
awk -v acks=$acks -v frames=$frames 'BEGIN {
  print "link a window=127 timeout=1"
  for (i = 0; i < frames; i++) print "0 a send"
  for (i = 1; i <= acks; i++) print "0 a ack " (i * 127 - 1) % 256
}' >capture.txt
size=$(wc -c <capture.txt)
head -c $((16 * 1024 * 1024 - size)) /dev/zero | tr '\0' '\n' >>capture.txt

trap 'kill -9 $server 2>/dev/null || true' EXIT
start
replay=$(curl -s -o reply -w '%{redirect_url}' -F kiln=K1 -F capture=@capture.txt "$URL/replays")
[ -n "$replay" ] || fail "the upload was refused: $(tail -4 reply)"

kill -9 $server
wait $server || true
start

steps=$((frames + acks + frames - 127))
expect "the replay" 200 "$(status "$replay")"
expect "the last page" 200 "$(status "$replay/links/a?page=$(((steps + 199) / 200))")"
grep -q "id=\"step-$steps\"" reply || fail "the last step is missing"

# One engineer's long download doesn't shut out another's.
curl -sf -o other.csv "$replay/links/a/events.csv" &
other=$!
expect "the spreadsheet" 200 "$(status "$replay/links/a/events.csv")"
wait $other || fail "the other download failed"
cmp reply other.csv
expect "its rows" $((steps + 1)) "$(wc -l <reply)"

expect "the capture" 200 "$(status "$replay/capture")"
cmp reply capture.txt

# The replay is deleted during a download, which mustn't pass for a whole spreadsheet. curl exits
# with 18 for a reply that's cut short.
{ curl -s "$replay/links/a/events.csv" && echo 0 >download.status || echo $? >download.status; } | {
  read -r _
  expect "the deletion" 303 "$(status -X POST "$replay/delete")"
  cat >/dev/null
}
expect "the interrupted download" 18 "$(cat download.status)"

echo >>capture.txt
expect "one byte more" 413 "$(status -F kiln=K1 -F capture=@capture.txt "$URL/replays")"

kill $server
wait $server
