#!/bin/sh
# Fills the built server's 1 GiB quota to the byte, and frees some of it by a deletion.
set -e
. "$(dirname "$0")/helpers.sh"

# Prints the status of an upload for kiln $1 of the file $2, and keeps the reply in $1.reply.
upload() { curl -s -i -o "$1.reply" -w '%{http_code}\n' -F "kiln=$1" -F "capture=@$2" "$URL/replays"; }
replay_of() { tr -d '\r' <"$1.reply" | sed -n 's/^location: //ip'; }

# Writes a capture of $1 bytes. Nearly all of it is one comment, which is quick to replay.
capture() { { echo "link a window=1 timeout=1"; tr '\0' '#' </dev/zero; } | head -c "$1"; }

capture $((16 * 1024 * 1024)) >large.txt
capture $((8 * 1024 * 1024)) >half.txt
capture 26 >tiny.txt

start
for i in $(seq 63); do expect "upload $i" 303 "$(upload "K$i" large.txt)"; done
expect "half of the last 16 MiB" 303 "$(upload half half.txt)"

# Two uploads race for the room that's left, which fits one of them.
upload left half.txt >left.status &
left=$!
upload right half.txt >right.status
wait $left
expect "the race" "303 403" "$(sort left.status right.status | paste -sd ' ' -)"

expect "a tiny capture" 403 "$(upload tiny tiny.txt)"
grep -q "no room for this capture" tiny.reply || fail "the refusal isn't explained"
if curl -sf "$URL/" | grep -q '>tiny<'; then fail "a refused capture is listed"; fi

kept=$(replay_of K1)
expect "a capture that's already here" 303 "$(upload K1 large.txt)"
expect "its replay" "$kept" "$(replay_of K1)"

crash
start
expect "a tiny capture after a restart" 403 "$(upload tiny tiny.txt)"

# A deletion frees just as much as its capture took.
expect "the deletion" 303 "$(status -X POST "$URL$(replay_of K2)/delete")"
expect "a capture in its place" 303 "$(upload new large.txt)"
expect "a tiny capture after that" 403 "$(upload tiny tiny.txt)"
curl -sf "$URL$kept/capture" | cmp - large.txt

stop
