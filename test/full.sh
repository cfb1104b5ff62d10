#!/usr/bin/env bash
# A client that finds the server full is told so, and the others carry on.
set -eu

# The server sizes itself by its limit on open files.
coproc { ulimit -n 256; exec "$PROGRAM" --listen "127.0.0.1:$PORT"; }
server=$COPROC_PID
trap 'kill "$server"' EXIT
read -r -t 30 _ <&"${COPROC[0]}"

ask_status() {
  echo STATUS >&"$1"
  read -r -t 30 reply <&"$1"
}

exec {first}<>"/dev/tcp/127.0.0.1/$PORT"
ask_status "$first"
status=$reply
[[ $status == "OK "* ]]

for _ in {1..256}; do
  exec {client}<>"/dev/tcp/127.0.0.1/$PORT"
  ask_status "$client"
  [[ $reply == "$status" ]] || break
done

[[ $reply == "ERR full" ]] || { echo "the last client got: $reply"; exit 1; }
ask_status "$first"
[[ $reply == "$status" ]] || { echo "the first client got: $reply"; exit 1; }
