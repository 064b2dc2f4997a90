#!/bin/sh
# Runs the built program, $PROGRAM, on a real folder and the real clock. It starts in an empty folder.
set -eu

wait_for() {
  for _ in $(seq 600); do
    if grep -qF -- "$1" said; then return; fi
    sleep 0.1
  done

  echo "expected '$1', but got: $(cat said)"
  exit 1
}

"$PROGRAM" --help | grep -q usage

mkdir logs
: > said
timeout 300 "$PROGRAM" logs --budget 4 --aging 0 --notice 2s 2> said &
watchdog=$!
trap 'kill $watchdog' EXIT
wait_for '"msg":"watching"'

# The timestamps are in 2100, ahead of this machine's clock, so they set the time however slow it is.
echo "4102444800000000007 locked 0 4000" >> logs/servo.log
mv logs/servo.log logs/servo-1.log
echo "4102444801000000000 holdover 0 4001" >> logs/servo.log
wait_for '"msg":"holdover started","start":"2100-01-01T00:00:00.000000007Z"'
wait_for '"msg":"deadline projected","deadline":"2100-01-01T00:00:05Z"'

# Nothing more is written, and the alerts come anyway.
wait_for '"msg":"alert: the deadline has passed","deadline":"2100-01-01T00:00:05Z"'

rm -r logs
wait_for "can't read the logs"
mkdir logs
echo "4102444809000000000 locked 0 4000" >> logs/servo.log
wait_for '"end":"2100-01-01T00:00:09Z","budget":"exceeded"'
wait_for '"msg":"alert cleared"'
