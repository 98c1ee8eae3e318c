#!/usr/bin/env bash
# Sends SIGHUP while the built server is still reading its events for the first time. They come
# through a pipe, which holds it there until the signal has been sent.
set -eu

mkfifo events.csv output
TOKEN=0123456789abcdef "$PROGRAM" --listen "127.0.0.1:$PORT" --events events.csv > output &
server=$!
trap 'kill "$server" 2> /dev/null || true' EXIT
exec 3< output

header=id,customer,date,kind,edition,through,months,refunds
timeout 30 sh -c "{ echo $header; kill -HUP $server; } > events.csv"

read -r -t 30 _ <&3 || { echo "the server didn't start" >&2; exit 1; }
kill "$server"
wait "$server"
