# Reviews

## 2027-01-09, at f2e10dc

### Bugs
**1. A backup that's restored after a crash loses messages, and `scan` doesn't say so.**

    seq 200000 | awk '{ printf "1\t%d\t%0100d\n", $1, $1 }' | ./splits import chat
    cp -r chat backup
    ./splits delete chat --to 5000
    ./splits delete chat --from 150001 &
    until [ -e chat/journal ]; do :; done; kill -9 $!; wait    # a crash during the commit
    cp backup/* chat/
    ./splits scan chat | wc -l

- Right: the backup's 200,000 messages, or else damage with exit code 3 (rules 1 and 6). No command
  was running during the copy, so this isn't the gap that NOTES.md names.
- Seen: 144,496 lines, and exit code 0. They have the times 1 to 2,752 and 8,257 to 150,000, which
  the archive never held at once. The times 5,001 to 8,256 are missing, though both the backup and
  the crashed archive had them.
- `add chat 2 1 hi` then succeeds, and the archive stays that way. Only `check` notices, with "page
  158 is damaged: it isn't free". Putting the backup's `pages` in place with `mv` does the same.
  Replacing the whole folder works.

**2. A few readers that overlap keep a writer out for as long as they go on.**

    seq 3000000 | awk '{ printf "%d\t%d\t%074d\n", $1, $1, $1 }' | ./splits import chat
    for n in 1 2 3; do
      (while [ ! -e stop ]; do ./splits scan chat --to 5 > /dev/null; done) & sleep 0.07
    done
    timeout 240 ./splits add chat 1 2 hello; touch stop

- Right: the message is stored within a second or so. Each scan takes 0.2 s, and the `add` takes
  2 ms by itself. NOTES.md says that a writer waits for the others "and they wait for it".
- Seen: the `add` was still waiting after four minutes, while about 3,970 scans that began after it
  had finished. Its only word was "waiting for the lock on chat: end the run that has it", with
  advice about WASI.
- On another archive of that size, an `add` was still waiting after 70 s beside two loops of such
  scans, two loops of `report`, or six loops of whole scans. One loop delays it by 0.3 s at most.

**3. Minor: `import` exits with 101 if its last line can't be written.**

    printf '3\t1\thi\n' | ./splits import chat > /dev/full

- Right: exit code 2, which README.md gives for a file error, and which `scan` and `delete` use here.
- Seen: "The program couldn't write its standard output.", and 101. The message was stored.

### For the owner to decide
Each of these was tried, and could hurt a user. README.md or NOTES.md already names these:
- **`delete --print` into a pipe that fails.** With `| head -1` or `| gzip > /dev/full`, 500 messages
  were deleted and lost. With a reader that was slow to start, so were 1,200, or about 128 KiB.
- **A backup copied over `pages` while `delete --print` prints.** It printed 4,000 messages, deleted
  5,000, and exited with 0.
- **A disk that drops a synced write.** With an outdated leaf, `scan` left a message out, and `get`
  said that there was none. With an outdated header, one `add` cut the file from 34 pages to 6.
- **Two messages at one time.** If both say "ok", one is skipped as a repeat. If they differ, the
  whole import is refused.
- **One damaged leaf.** `scan` gave 96 of 1,000 messages, and `delete --to` deleted nothing. The rest
  can only be reached by options that miss that leaf, and no command repairs or drops it.

These aren't named anywhere:
- **A repeated option keeps only its last value, with no warning.** `delete chat -c 1 -c 2` succeeds
  and leaves conversation 1. `--to 1 --to 2` deletes the messages at time 2, though README.md says
  that a message has to match all of the options.
- **Any folder is taken as an archive.** `add notes 1 1 hi` silently removes a user's own file
  `notes/journal.new`. An archive at `chat/journal` makes `chat` unreadable.
- **Hard links aren't refused,** as symbolic ones are. After `cp -al chat backup`, a delete in one
  erases the messages in both.

### Tried, with nothing found
- About 290 drawn histories of imports and deletes, beside a plain map, with extreme keys, texts at
  the sizes where pages fill, and archives larger than the cache. Rules 10, 11 and 13 held, and
  `check` passed after each step.
- 22 patterns of inserts at five sizes, and about 1,100 drawn sets of steady runs. The pages behind
  the runs were full, but for the exceptions in NOTES.md.
- Two importers, two `delete --print`s and a scanner at once, with 1,322 imports killed and deletes
  killed too. None of 1.35 million acknowledged messages was lost, and no import was partly stored.
- `delete --print` with output that's closed, read-only, full, nonblocking, at its size limit, unread
  for two minutes or piped into its own archive, and under eight signals. An import whose input is
  closed or reset, or that's interrupted.
- Every byte in a text, a text of 2.3 GB, three million scattered keys, texts that look like options,
  linked folders, and a file of pages that's cut short.

### What README.md calls proved
These five slips were planted together in a copy, and `stet prove` still passed. None is in the
program, and README.md now says that these jobs aren't proved:
- The pages are synced before the journal is copied over them, and not after.
- A delete doesn't count what it removed, so that later messages get numbers that were used before.
  `delete --print` relies on those numbers to spare what it hasn't printed.
- `--from` and `--to` change places.
- An insert stores only the start of its text.
- A page that's listed as free is taken though it isn't free.
