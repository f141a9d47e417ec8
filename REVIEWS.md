# Reviews

## 2027-01-09, at f2e10dc

### Bugs
**1. A backup that's restored after a crash loses messages, and `scan` doesn't say so.**

    seq 200000 | awk '{ printf "1\t%d\t%0100d\n", $1, $1 }' | ./splits import chat
    cp -r chat backup
    ./splits delete chat --to 5000
    ./splits delete chat --from 150001 &
    until [ -e chat/journal ]; do :; done; kill -9 $!; wait    # a crash during the commit
    cp backup/* chat/
    ./splits scan chat | wc -l

- Right: the backup's 200,000 messages, or else damage with exit code 3 (rules 1 and 6). No command
  was running during the copy, so this isn't the gap that NOTES.md names.
- Seen: 144,496 lines, and exit code 0. They have the times 1 to 2,752 and 8,257 to 150,000, which
  the archive never held at once. The times 5,001 to 8,256 are missing, though both the backup and
  the crashed archive had them.
- `add chat 2 1 hi` then succeeds, and the archive stays that way. Only `check` notices, with "page
  158 is damaged: it isn't free". Putting the backup's `pages` in place with `mv` does the same.
  Replacing the whole folder works.

**2. A few readers that overlap keep a writer out for as long as they go on.**

    seq 3000000 | awk '{ printf "%d\t%d\t%074d\n", $1, $1, $1 }' | ./splits import chat
    for n in 1 2 3; do
      (while [ ! -e stop ]; do ./splits scan chat --to 5 > /dev/null; done) & sleep 0.07
    done
    timeout 240 ./splits add chat 1 2 hello; touch stop

- Right: the message is stored within a second or so. Each scan takes 0.2 s, and the `add` takes
  2 ms by itself. NOTES.md says that a writer waits for the others "and they wait for it".
- Seen: the `add` was still waiting after four minutes, while about 3,970 scans that began after it
  had finished. Its only word was "waiting for the lock on chat: end the run that has it", with
  advice about WASI.
- On another archive of that size, an `add` was still waiting after 70 s beside two loops of such
  scans, two loops of `report`, or six loops of whole scans. One loop delays it by 0.3 s at most.

**3. Minor: `import` exits with 101 if its last line can't be written.**

    printf '3\t1\thi\n' | ./splits import chat > /dev/full

- Right: exit code 2, which README.md gives for a file error, and which `scan` and `delete` use here.
- Seen: "The program couldn't write its standard output.", and 101. The message was stored.

### For the owner to decide
Each of these was tried, and could hurt a user. README.md or NOTES.md already names these:
- **`delete --print` into a pipe that fails.** With `| head -1` or `| gzip > /dev/full`, 500 messages
  were deleted and lost. With a reader that was slow to start, so were 1,200, or about 128 KiB.
- **A backup copied over `pages` while `delete --print` prints.** It printed 4,000 messages, deleted
  5,000, and exited with 0.
- **A disk that drops a synced write.** With an outdated leaf, `scan` left a message out, and `get`
  said that there was none. With an outdated header, one `add` cut the file from 34 pages to 6.
- **Two messages at one time.** If both say "ok", one is skipped as a repeat. If they differ, the
  whole import is refused.
- **One damaged leaf.** `scan` gave 96 of 1,000 messages, and `delete --to` deleted nothing. The rest
  can only be reached by options that miss that leaf, and no command repairs or drops it.

These aren't named anywhere:
- **A repeated option keeps only its last value, with no warning.** `delete chat -c 1 -c 2` succeeds
  and leaves conversation 1. `--to 1 --to 2` deletes the messages at time 2, though README.md says
  that a message has to match all of the options.
- **Any folder is taken as an archive.** `add notes 1 1 hi` silently removes a user's own file
  `notes/journal.new`. An archive at `chat/journal` makes `chat` unreadable.
- **Hard links aren't refused,** as symbolic ones are. After `cp -al chat backup`, a delete in one
  erases the messages in both.

### Tried, with nothing found
- About 290 drawn histories of imports and deletes, beside a plain map, with extreme keys, texts at
  the sizes where pages fill, and archives larger than the cache. Rules 10, 11 and 13 held, and
  `check` passed after each step.
- 22 patterns of inserts at five sizes, and about 1,100 drawn sets of steady runs. The pages behind
  the runs were full, but for the exceptions in NOTES.md.
- Two importers, two `delete --print`s and a scanner at once, with 1,322 imports killed and deletes
  killed too. None of 1.35 million acknowledged messages was lost, and no import was partly stored.
- `delete --print` with output that's closed, read-only, full, nonblocking, at its size limit, unread
  for two minutes or piped into its own archive, and under eight signals. An import whose input is
  closed or reset, or that's interrupted.
- Every byte in a text, a text of 2.3 GB, three million scattered keys, texts that look like options,
  linked folders, and a file of pages that's cut short.

### What README.md calls proved
These five slips were planted together in a copy, and `stet prove` still passed. None is in the
program, and README.md now says that these jobs aren't proved:
- The pages are synced before the journal is copied over them, and not after.
- A delete doesn't count what it removed, so that later messages get numbers that were used before.
  `delete --print` relies on those numbers to spare what it hasn't printed.
- `--from` and `--to` change places.
- An insert stores only the start of its text.
- A page that's listed as free is taken though it isn't free.

## 2027-01-09, at 611f12a
The code is as it was for the review above, so its three bugs are still open. This one looked
elsewhere, and didn't go through what README.md calls proved.

### Bugs
**1. If its file is rewritten during an import, the import can store a text that nobody wrote.**

    for v in a b; do
      seq 10000 | awk -v v=$v '{ t = sprintf("%070d", 0); gsub(/0/, v, t)
        printf "%d\t%d\t%s\n", $1 * 7919 % 9000, $1, t }' > $v.tsv
    done
    for i in $(seq 100); do
      rm -rf chat; cp a.tsv in.tsv
      ./splits import chat in.tsv & sleep 0.002; cp b.tsv in.tsv    # a fresh export lands
      wait $! && ./splits scan chat | grep ab && break
    done

- Right: all of one version of the file, or else a refusal that stores nothing. README.md says that
  a command stores all of its messages or none, and no text in either file has both letters.
- Seen: "stored 10,000 messages", and exit code 0. The archive had 5,939 texts from the old file,
  4,060 from the new one, and one, `abbb…b`, that starts in one and ends in the other. `check`
  passed. Importing either file again was refused, with "already has another message".
- It's a race. Of 200 tries, 41 stored such a text, 156 were refused with "in.tsv: it's busy", and 3
  were right. With 200,000 lines it was 1 try in 150. A writer that doesn't empty the file first, as
  in `cat b.tsv 1<> in.tsv`, got through in each of three tries, one of them with `import chat <
  in.tsv`. Replacing the file with `mv` is safe.
- It needs no race if the import is waiting for its turn. A file of 1,000 lines was then rewritten
  with 3,000 others, each of the same length. The import stored the first 1,000 of the new lines and
  none of the old, and exited with 0.

### For the owner to decide
Each of these was tried, and could hurt a user.
- **Busy writers make a scan take minutes.** NOTES.md says that a scan "may wait for a writer partway
  through", but it may do so at every 64 KiB. On three million messages, `scan | gzip` takes 2.5 s.
  Beside two loops that each import 100,000 messages at a time, it took 100 s, and about 1,600 imports
  finished meanwhile. `delete --print | gzip` went from 5 s to 84 s, in just the setting that its
  ticket describes. With four loops, a scan was a fifth done after two minutes.
- **A backup that's copied while messages are added is usually damaged,** and README.md doesn't say
  how to take one. With an `add` every 20 ms, 34 of 40 copies by `cp -r` failed `check`. `scan` still
  exited with 0 on 31 of those, and in one it left out three messages that were stored long before.
  `flock -s chat cp -r chat backup` gave 20 sound copies of 20.
- **Short runs can leave the leaves emptier than plain halving does,** which none of README.md's
  figures shows. NOTES.md allows it, as these are the pages where runs start. Take 400 conversations
  in turn, each with 21 live messages of 100 bytes that alternate with 21 of history. The leaves are
  34.4% full, against 51.6% with halving, and with 30 of each, 49.2% against 73.8%. Two daily imports
  of ten 56-byte messages for each of 1,000 conversations give 49.4% against 62.0%, though after 20
  days it's 91.8% against 55.1%.
- **An earlier version calls a newer archive damaged.** It refuses it and changes nothing, as
  README.md says, but with "page 0 is damaged" and exit code 3. Someone might restore an old backup
  over a sound archive.

### Tried, with nothing found
- 160 archives that were written by builds of four earlier commits, most with an import that was
  then run under a drawn kill, and then deleted from and added to by this one. They agreed with a
  plain map, passed `check`, and kept no deleted text.
- 600 scans and `delete --print`s that were paused between batches while others imported and deleted,
  with about 3,900 of those writers killed at a write or a sync. Rules 1, 2 and 14 held.
- About 1,950 runs of the built program with one system call made to fail, by EIO, EINTR or ENOSPC.
  Each left the old archive or the new one, and none reported a false success. The only wrong exit
  code was that of bug 3 above.
- 6,400 drawn patterns of bursts, at eight sizes of text. None panicked or failed `check`.
- Every Unicode character in `add`, negative and oddly written numbers, empty and misspelled options,
  CRLF, paths with links, `..` or odd bytes, named pipes, input that's partly read, and all three
  standard streams closed.
- Time and memory for up to five million messages in 50,000 interleaved conversations, and 2 GB of
  long texts, imported, deleted and imported again. That many growing points outgrow the cache, so
  five million take about 30 s to import, not 3 s. No command took over 360 MB.
