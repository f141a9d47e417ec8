#!/bin/sh
# Takes and restores backups as README.md says to, while messages are being added.
set -eu

seq 20000 | awk '{ printf "%d\t%d\t%0100d\n", $1 % 50, $1, $1 }' | "$PROGRAM" import chat > /dev/null
for time in $(seq 20001 30000); do
  if [ -e stop ]; then break; fi
  "$PROGRAM" add chat $((time % 50)) "$time" live
done &
trap 'touch stop; wait' EXIT

for attempt in $(seq 30); do
  rm -rf backup
  flock -s chat cp -r chat backup
  "$PROGRAM" check backup > /dev/null
done

touch stop
wait $!

# The journal of a crash stays behind with the folder that it was for.
"$PROGRAM" scan backup > expected
echo stray > chat/journal
cp -r backup chat.new
mv chat chat.old && mv chat.new chat
"$PROGRAM" scan chat | cmp - expected
