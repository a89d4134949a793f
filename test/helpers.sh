# What the scripts in this folder share. It has no #! line, so it isn't run as one of them.

# Starts the built server, with any settings that are given as NAME=VALUE, and waits for it.
start() {
  env "$@" "$PROGRAM" >>server.log 2>&1 &
  server=$!
  for _ in $(seq 300); do
    if curl -sf -o /dev/null "$URL/healthz"; then return; fi
    sleep 0.1
  done
  fail "the server didn't start"
}

stop() {
  kill $server
  wait $server
}

crash() {
  kill -9 $server
  wait $server || true
}

trap 'kill -9 $server 2>/dev/null || true' EXIT

fail() {
  echo "$1" >&2
  tail -50 server.log >&2
  exit 1
}

# Fails unless $3, which is what was found for $1, is $2.
expect() { [ "$2" = "$3" ] || fail "$1: expected $2, got $3"; }

# Prints the status of the request that curl makes with these arguments, and keeps its reply.
status() { curl -s -o reply -w '%{http_code}' "$@"; }
