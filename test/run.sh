#!/bin/sh
# Tests the output and exit codes of the built program, $PROGRAM. It runs in an empty folder.
set -eu

# Runs a command, saves what it prints in the files out and err, and checks its exit code.
expect_exit() {
  expected_code=$1
  shift
  code=0
  "$@" > out 2> err || code=$?
  if [ "$code" != "$expected_code" ]; then
    echo "$*: expected exit code $expected_code, but got $code: $(cat err)"
    exit 1
  fi
}

printf '7\t20\tsecond\n7\t10\tfirst\n' > in
expect_exit 0 "$PROGRAM" import chat in
expect_exit 0 "$PROGRAM" add chat 3 99 'hello there'
expect_exit 0 "$PROGRAM" scan chat
printf '3\t99\thello there\n7\t10\tfirst\n7\t20\tsecond\n' | diff - out

expect_exit 1 "$PROGRAM" add chat 7 10 other
expect_exit 2 "$PROGRAM" scan missing

# A file may be named by its descriptor.
expect_exit 0 "$PROGRAM" import chat /dev/fd/3 3< in

# A text is stored as the bytes that were given, whether or not they're UTF-8.
text=$(printf 'caf\351 \303\251 \364\217\273\277')
expect_exit 0 "$PROGRAM" add chat 4 1 "$text"
expect_exit 0 "$PROGRAM" get chat 4 1
printf '4\t1\t%s\n' "$text" | cmp - out

# A scan can feed an import of its own archive, even with more than a pipe holds.
awk 'BEGIN { for (i = 1; i <= 100000; i++) printf "1\t%d\tmessage %d\n", i, i }' > in
expect_exit 0 "$PROGRAM" import copies in
expect_exit 0 timeout 30 sh -c '"$0" scan copies | sed s/^1/2/ | "$0" import copies' "$PROGRAM"
expect_exit 0 "$PROGRAM" scan copies -c 2
sed s/^1/2/ in | cmp - out

# It can also feed a loop that adds to its archive, and doesn't give that loop its own messages.
awk 'BEGIN { for (i = 1; i <= 2000; i++) printf "1\t%d\t%0100d\n", i, i }' > in
expect_exit 0 "$PROGRAM" import looped in
expect_exit 0 timeout 120 sh -c \
  '"$0" scan looped | while read -r c t x; do "$0" add looped 2 "$t" "$x" || exit; done' "$PROGRAM"
expect_exit 0 "$PROGRAM" scan looped
sed s/^1/2/ in | cat in - | cmp - out

# Or a loop of deletes, whose pages go to long texts under the same keys.
awk 'BEGIN { for (i = 1; i <= 800; i++) printf "1\t%d\t%03000d\n", i, i }' > in
expect_exit 0 "$PROGRAM" import emptied in
expect_exit 0 timeout 120 sh -c '"$0" scan emptied | while read -r c t x; do
  "$0" delete emptied -c "$c" --from "$t" --to "$t" && "$0" add emptied "$c" "$t" "new$x" || exit
done' "$PROGRAM"
sed 's/.*/deleted 1 message/' in | cmp - out
expect_exit 0 "$PROGRAM" scan emptied
awk '{ printf "%s\t%s\tnew%s\n", $1, $2, $3 }' in | cmp - out

# A delete that can't write its messages keeps them all, even if there's only one short line.
expect_exit 0 "$PROGRAM" scan copies
mv out whole
for last in 1 100000; do
  for output in '> /dev/full' '>&-'; do
    expect_exit 2 sh -c '"$0" delete copies --to "$1" --print '"$output" "$PROGRAM" "$last"
    grep -q '^splits: standard output: ' err
  done
done
expect_exit 0 sh -c '{ "$0" delete copies --from 1 --print; echo $? > code; } | head -1' "$PROGRAM"
test "$(cat code)" != 0
expect_exit 0 "$PROGRAM" scan copies
cmp whole out

# What it prints can go straight back into the same archive.
expect_exit 0 timeout 30 sh -c '"$0" delete copies --from 1 --print | "$0" import copies' "$PROGRAM"
echo 'deleted 200,000 messages' | cmp - err
echo 'stored 200,000 messages, skipped 0 already there' | cmp - out
expect_exit 0 "$PROGRAM" scan copies
cmp whole out

expect_exit 2 "$PROGRAM" delete missing -c 1
test ! -e missing

printf 'garbage' | dd of=chat/pages bs=1 seek=5000 conv=notrunc 2> /dev/null
expect_exit 3 "$PROGRAM" scan chat
