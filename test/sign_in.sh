#!/bin/bash
# Checks that the built server signs a reader in, and stops cleanly. The runner sets PROGRAM and PORT.
set -e
trap 'kill "$pid" 2> /dev/null || true' EXIT

mkdir books
printf 'indicator %s 6\n' capital number letter unknown > table
READERS=ann:ann-0123456789abcdef "$PROGRAM" --listen "127.0.0.1:$PORT" --table table --books books > ready &
pid=$!
for _ in $(seq 300); do [ -s ready ] || sleep 0.1; done

exec 3<> "/dev/tcp/127.0.0.1/$PORT"
echo 'HELLO ann-0123456789abcdef' >&3
read -r -t 10 reply <&3
[ "$reply" = 'WELCOME ann' ]

kill "$pid"
wait "$pid"
