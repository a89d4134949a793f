#!/bin/sh
# Fills the built server's memory with replays. An upload that doesn't fit has to get 507.
set -e
. "$(dirname "$0")/helpers.sh"

# Prints the status of an upload for kiln $1 of the file $2, and keeps the reply.
upload() { status -F "kiln=$1" -F "capture=@$2" "$URL/replays"; }

# Uploads up to $2 captures of 1,000 links, for kilns that begin with $1, and stops at the first
# that's refused. Prints the last one's status.
fill() {
  for i in $(seq "$2"); do
    printf '%s\n' next "url $URL/replays" "form kiln=$1-$i" 'form capture=@links.txt' \
      silent fail 'output /dev/null' 'write-out "%{http_code}\n"'
  done | sed 1d | curl --fail-early -K - | tail -1
}

# Prints 1 if kiln $1 is among the newest in the list, and 0 if it isn't.
listed() { curl -sf -o list "$URL/" && grep -c ">$1</a>" list; }

# A replay of 1,000 links stays in memory, and one of many frames needs it while it's being made.
seq 1000 | sed 's/.*/link l& window=1 timeout=1/' >links.txt
awk 'BEGIN {
  print "link a window=1 timeout=10"
  for (i = 0; i < 1864132; i++) print "0 a send"
  print ""
}' >frames.txt
expect "the large capture's size" $((16 * 1024 * 1024)) "$(wc -c <frames.txt)"

# Between them, these run out of memory while they arrive, while their form is read, while they're
# replayed and while they're saved.
for kib in 256 1024 2048 4096 8192; do head -n $((kib * 1024 / 9)) frames.txt >$kib.txt; done
{ head -1 frames.txt; tr '\0' '#' </dev/zero; } | head -c $((16 * 1024 * 1024)) >comment.txt
captures="256.txt 1024.txt 2048.txt 4096.txt 8192.txt frames.txt comment.txt"

# Checks that an upload for kiln $1, whose status was $2, is either saved or refused for room.
saved_or_refused() {
  case "$2 $(listed "$1")" in
    "303 1") ;;
    "507 0") grep -qE "no room to save it|memory is full" reply || fail "$1's 507 isn't explained" ;;
    *) fail "the upload for $1 got $2, and has $(listed "$1") rows in the list" ;;
  esac
}

# With the lower limit, there's never room to receive the largest capture.
for mib in 256 64; do
  start STET_MEMORY=${mib}M DATA=data-${mib}M

  # Each round takes a fifth of the memory.
  answer=303
  for round in $(seq 8); do
    for capture in $captures; do
      kiln=${mib}M-$round-$capture
      saved_or_refused "$kiln" "$(upload "$kiln" "$capture")"
    done

    [ "$answer" = 303 ] || break
    answer=$(fill "K$round" "$mib")
  done

  expect "the small upload that doesn't fit" 507 "$answer"
  expect "a large upload after it" 507 "$(upload large frames.txt)"
  expect "its rows in the list" 0 "$(listed large)"

  # What was refused isn't found in the store later.
  crash
  start STET_MEMORY=${mib}M DATA=data-${mib}M
  expect "its rows after a restart" 0 "$(listed large)"
  stop
done
