# Splits That Read the Pattern

A storage engine for a chat archive, and a command that drives it. Messages are kept in a page tree,
by conversation and time. Each leaf remembers where its last eight inserts landed, and when it
overflows:
- **During an ascending or descending run,** it's cut at the growing point, so the pages behind the
  run stay full. What was ahead of the run joins the neighbor, or gets a page if that has no room.
- **After a scattered insert,** entries shift into the leaves on either side. Only if those can't
  help is a leaf added. A message that's before or after all the others in its leaf may be the start
  of a run, so it takes the new leaf alone. For any other, two full pages become three.

## Using it
Build it with `stet build -o splits`.

    ./splits add chat 7 1700000000 'hello there'
    ./splits get chat 7 1700000000

    # 50 conversations grow forward, while their history arrives backward.
    awk 'BEGIN { for (i = 1; i <= 100000; i++)
      printf "%d\t%d\tlive\n%d\t%d\told\n", i % 50, 1700000000 + i, i % 50, 1700000000 - i }' |
      ./splits import chat

    ./splits scan chat --conversation 7 --from 1699999900 --to 1700000100
    ./splits scan chat --to 1699950000      # what's this old, in every conversation
    ./splits delete chat --to 1699950000    # erases just those
    ./splits report chat    # how full the leaves are, beside plain halving
    ./splits leaves chat    # each leaf's keys, fullness and run
    ./splits check chat     # reads every page, to look for damage

`add` and `import` create the archive's folder if it's missing. `import` reads standard input, or a
file named after the archive. A line is `CONVERSATION<tab>TIME<tab>TEXT`, both there and in what
`scan` prints. The first two are signed 64-bit numbers, and time may be in any unit. A text may be of
any length. In a line it has `\\`, `\n`, `\r`, `\t` and `\xNN` for backslashes and control characters.

Each command stores all of its messages or none. A message that's already there is skipped, so it's
safe to run a command again. A different text for a stored key is refused. The exit code is 1 for
refused input or a missing message, 2 for a wrong command line or a file error, and 3 for damage.

### Importing
An import whose last line has no newline is refused, since it may have been cut off. A cut just after
a newline can't be noticed, and importing the whole input then adds the rest.

An import stores one version of its file, whether that's named or given by `<`. If the file changes
or grows before all of it has been read, the import exits with 2 and stores nothing. It goes by the
file's size and time, and reads it a second time to compare. Replacing a file with `mv` is always
safe. These changes can't be noticed:
- **A rewrite that began before the import, and is paused or dead for all of it.** The half-written
  file then looks like a version. If a file is named, an import first waits up to a second for any
  program that has it open for writing, where the system can tell, as Linux can for your own files.
- **One that keeps the size and the time,** if both readings get the same mix of versions.
- **A change to a file that comes through a pipe,** as in `cat in.tsv | splits import chat`. Nor is
  one noticed after `<>` or in input that's been partly read, if the file can't be opened as
  /dev/stdin.

### Several commands at once
No command holds up a writer while it waits for its output to be read, so a scan can go to `less`, or
to a loop that adds to the same archive or deletes from it. `scan`, `get` and `leaves` each print the
archive as it stood at one moment before their first line, except that a scan may leave out a message
that's been deleted since.

Commands take turns in the order that they came, so a writer only waits for those that were there
before it. A scan that has had to wait reads further ahead in its turn, by at most 32 MiB. On three
million messages, `scan | gzip -1` takes 2 s by itself, and 6 s beside two loops that each import
100,000 messages at a time, or 10 s if those are scattered all over the archive.

### How full the leaves get
`report` replays the messages that remain, in the order that they came, in a tree that always splits
in the middle. These are its figures for a million messages of 100 bytes, of which 40 fill a leaf to
98.4%:

| Inserts | Leaves full | With halving | Time to import |
|-|-:|-:|-:|
| One ascending run | 98.4% | 49.2% | 0.5 s |
| One descending run | 98.4% | 51.6% | 0.5 s |
| 500 conversations, each growing both ways | 96.4% | 50.6% | 1 s |
| Random keys | 86.5% | 68.7% | 5 s |
| Whole conversations of 8 to 30 messages, in random order | 65.6% | 61.0% | 1 s |

A run may leave its last page nearly empty, so batches of little more than one page stay poor. These
are the figures for 400 conversations that are imported in turn, each newest first. History that
comes newest batch first, with each batch oldest first, fills its leaves to the same degree.

| Messages in each | 41 | 50 | 80 | 81 | 100 | 500 |
|-|-:|-:|-:|-:|-:|-:|
| Leaves full | 50.4% | 61.5% | 98.4% | 66.4% | 82.0% | 94.6% |

## Deleting
`splits delete ARCHIVE [-c ID] [--from TIME] [--to TIME] [--print]` deletes all of the messages that
match all of its options, ends included, or none of them if it's stopped. It needs at least one of
`-c`, `--from` and `--to`, and an archive that exists. Like `scan`, it refuses one of those that's
given twice, and exits with 2. A deleted key is free for any text, so importing an old export brings
its messages back.

Once a delete has reported success, no file in the archive's folder holds any part of a deleted text.
That has limits:
- **Keys may linger.** A deleted message's conversation and time may stay as a fence in a branch, and
  a long text leaves a gap of its size.
- **The disk may keep old blocks.** Pages are written over and journals are removed, but a file
  system, a snapshot or a flash drive can keep what was there. Backups and exports aren't touched.
- **A delete that was killed or failed may not have erased anything,** even if a scan no longer shows
  its messages. Run it again, which finishes the job even if it then prints `deleted 0 messages`.

The file never shrinks. A leaf that has lost messages is joined to its neighbors while they fit in
one page, and the pages that hold nothing any more are used again before the file grows. `report`
counts those as `free pages`, and `check` makes sure that each page is either free or in use.

These are the figures for 10,000 messages a day in 500 conversations, with texts of 74 bytes and one
in fifty of 3,000, when each day ends by deleting what's over 30 days old (test/retention.py):

| After 120 days | |
|-|-:|
| Leaves full | 95.6% |
| With halving | 50.8% |
| The file, beside its 51.3 MB after 31 days | 1.9% larger |

Among five million messages of 100 bytes, deleting one takes under 2 ms, as adding one does. Importing
them all takes about 3 s and 125 MB. Deleting the older half takes 0.7 s and 5 MB, or 1.5 s and 11 MB
if that's half of every leaf. A delete needs about 50 bytes of memory for each page that it changes,
and disk space for a copy of those that it doesn't free. Its worst case is half of every leaf when the
texts are near 990 bytes, which takes about a quarter longer than importing them in key order.

Archives of earlier versions open as they are. Once this version has changed one, the versions from
before `delete` refuse it.

### Setting messages aside
    splits delete chat --to 1699950000 --print > old.tsv

With `--print`, a delete first writes its messages to standard output, just as `scan` would, so
importing `old.tsv` brings them all back. It only deletes them once all are written, and then says
`deleted 1,200 messages` on standard error. If they can't all be written, it deletes nothing, and
exits with 2, or with 141 for a closed pipe.

Writers go on while it prints. What they store meanwhile is neither printed nor deleted, even if it
matches, and is left for the next delete. If another delete takes a message meanwhile, that one may
still be printed, but isn't counted. It takes as long as a scan and a delete together, and no more
memory.

- **It can't know what becomes of the lines once they're written.** A pipe takes them in before its
  reader has read them, so after `| head`, or a `| gzip` that fails, they may be both deleted and
  lost. Nor is the file synced, so a power cut soon afterward can lose its lines, though the delete
  lasts.
- **If it was killed or failed, keep its file, and run it again into a new one.** It may have deleted
  the messages already, and a second `> old.tsv` would then empty their only copy.

## Backups
A plain `cp -r` is often damaged if anything writes meanwhile. So hold the folder's lock, which makes
writers wait, and copy the whole folder to a name that isn't in use:

    flock -s chat cp -r chat backup
    ./splits check backup && sync

Don't run `splits` on the archive from inside that `flock`. It would wait behind any writer that's
waiting for the lock.

To restore it, stop the commands that use the archive, and replace the whole folder:

    cp -r backup chat.new && sync
    mv chat chat.old && mv chat.new chat

Don't copy it into the folder, as with `cp backup/* chat/`. A crash may have left a file `journal`
there, which belongs to the pages that you replaced. Every command then exits with 3, prints no
message and changes nothing, until you restore it as above or remove that journal. Never remove the
journal of an archive that you haven't restored.

These can't be noticed:
- **A backup of the very state that the killed command began from.** That command may take effect
  whole, as it would have without the restore.
- **Some restores, if an earlier version wrote the journal.** It doesn't say which pages it's for,
  so it's only refused if the header's counts rule it out, or the result fails `check`. A backup
  that only differs in pages that the journal replaces then gives the crashed archive, whole. One of
  another history, as when two copies have each been changed, can be mixed with it. A backup whose
  first page is damaged is only judged by `check` too. An earlier version itself notices nothing.
- **A backup that an earlier version wrote,** if it has the same header as the crashed archive had,
  and only differs in pages that the journal replaces. That gives the crashed archive, whole.
- **A copy over `pages` while a command is running.**
- **A backup that was taken without the lock, by any command but `check`.** A scan of it may
  succeed, and leave messages out.

## What's proved
The rules below are proved. Several of them rely on these jobs, which are only tested:
- Reading the command line, so that `-c`, `--from` and `--to` mean what they say.
- Putting leaves back in the tree after a split, a shift or a join, so that the branches lead to
  every stored message, even when a writer changes them during a scan.
- Storing, fetching and printing a text just as it was given.
- Telling which messages came after a command began. The proofs go by a number that each one gets as
  it's stored, and take it that those numbers keep rising, even after a delete.

**Order**
- A leaf's messages are always in key order, with no key twice, and so are a branch's fences. No
  insert, split or shift loses, repeats or reorders a message in the leaves that it's given.
- Whatever the pages hold, a scan visits keys in order, each at most once. It visits only messages
  that match its options, and none that came after it began.
- A scan that succeeds has read the leaf for every key that matches, and has passed over no matching
  message there, except those that came after it began.
- A message is only added if its key's leaf has none under that key, and it's only skipped if the
  text that was fetched for it is the same.

**Making room**
- A run's insert never evens pages out or splits them in three. Its leaf is cut right at the new
  message, which moves on to another page only if the one behind has no room for it. Telling a run
  from scattered inserts is only tested, and so is that its next message goes to the same page. A
  later scattered insert may still take entries from the pages behind a run.
- A scattered insert into a tree of several leaves adds one only after a search for a shift has
  failed. That search was given the overfull leaf, and the room in the leaves that the branches give
  for the keys just outside its range. It fails only if no shift to the left, the right or both
  would make room.
- An insert that's before or after all the messages in its leaf never deals two leaves' messages
  into three, and never both shifts and adds a leaf. The split that's meant for it puts it alone on
  one side. That it gets that split, and that no other leaf changes, is only tested.
- Each part of a split is nonempty and fits its page, and a planned shift fits the room it was told
  of.

**Deleting**
- A delete takes from a leaf just the messages that match its options. One that succeeds has read
  the leaf for every key that matches, and has deleted in each leaf that had such a message.
- Joining two leaves loses, repeats and reorders no message. That a delete joins all that it should
  is only tested.
- With `--print`, a delete leaves the messages that came after it began. It only removes the others
  once a scan with the same options has finished without a failed write. That every scanned message
  is written out by then is only tested, and so is that the scan and the delete get the same archive.
- A delete calls for the erasing of each removed message's text, and of no other. Erasing part of a
  text page zeroes those bytes and keeps the rest. That it's given the right parts is only tested,
  and so is that no file has a deleted text afterward.
- A delete never changes the number of pages, or the report's counts of how room was made.
- While the header lists a free page, storing a new page doesn't add to the number of pages. That
  every page that holds nothing gets on that list is only tested.

**Pages**
- The header, a leaf with its insert history, a branch, a text page and a free page each read back as
  they were written. That the cache writes each changed page to its place is only tested, though the
  compiler refuses an edit to a page that was only lent for reading.
- Reading a page fails unless its checksum is right. No bytes can make the decoder of a leaf, a
  branch, a text page or a free page panic.

**Commits**
- Until its commit, a change only writes to its draft of the journal, and past the pages that the
  committed header counts. It never cuts those pages off.
- A commit syncs the new pages and the journal before it names the journal, and copies nothing over
  the old pages until then.
- The journal is only removed once the file of pages has been synced. That this sync comes after the
  copying, as it must for a commit to outlast a power cut, is only tested.
- A writer syncs the folder before it finishes a killed writer's commit, and before it begins a
  change.
- An archive's files are only changed through an open folder, and never by a path that could lead
  to another archive by then.
- Those are proofs about the order and the places of writes. That they add up to all or nothing is
  only tested, and so are what the journal holds, and which files are renamed and removed.

## What's tested, or checked as it runs
- **Tested, on whole trees:** that scans agree with a plain map. That the pages behind runs are
  full, also when the runs come in a drawn order, among strays and over many commands, grow
  toward each other or pass through many conversations. That scattered inserts only split when they
  have to, and that a leaf that's added for an insert at an edge leaves the others as they were.
- **Tested, with deletes:** that they agree with a plain map, leave no deleted text in any file, and
  leave no leaf that should have been joined. That runs go on after them, that a scan stays whole
  under them, and that they work on an earlier version's pages. That one is all or nothing whatever
  fails, and erases what a command that was killed at any step has left.
- **Tested, with `--print`:** that a message that's gone has been printed, whatever fails and while
  others import, delete or move the archive. That a full disk or a closed output deletes nothing.
- **Tested, with faults:** that a kill, a power cut or a disk fault at each file operation,
  including those of a three-page change, leaves the old archive or the new one. So does a power cut
  during or after the recovery from a kill, or in a change that has outgrown the cache. Also
  commands that run at once and the order of their turns, writers that commit or fail in the middle
  of a scan, an archive that's moved during a change or a scan, and damage to each kind of page.
- **Tested, with backups:** that one that's restored over a kill at any step gives its own messages
  or is refused, but for the cases under "Backups", and that the crash alone is recovered from.
- **Also tested:** that the pages' layouts stay as they are, the line format, input that's cut off
  at any byte or rewritten at any step, and the report. The scripts in test/ run the built program
  on archives larger than its cache, kill it as it commits, leave each command's output unread while
  others write, and time commands beside loops of others.
- **Checked as it runs:** the checksum of every page that's read, that a page that's listed as free
  is free before it's used again, and that a leaf's keys and a branch's fences are in the range that
  their parents give them. A failure is reported as damage, and the proof about scans relies on the
  check of the leaves. Also that a moved fence stays between those beside it, that a key is new to
  its leaf, and that a page fits before it's written. A failure there would stop the command before
  its commit.
- **Checked by checksums:** that a journal was written for the pages beside it, and that an import's
  file hasn't changed.
- **Not guaranteed:** that a scan notices a page that's sound but outdated, as when a disk drops a
  write that it said it had synced. `check` can find that, if it's run before the next write.

## Where things are
From the top down, in src/:
- `main` reads the command line, and `commands` carries it out, with `input`, `output`, `lines`,
  `report`, `halving` and `audit`. `access` claims which code may touch files.
- `tree` inserts and scans, `deletion` deletes, and `selection` says which messages.
- `index` finds leaves through the branches, and `texts` keeps long texts.
- `pattern` notices runs, and `crossing` follows one over its leaf's fence.
- `overflow` chooses how to make room, and `placement` and `shifting` work it out.
- `archive` opens one, `pager` is the cache, `page_file` reads the files, and a `transaction` changes them by way of a
  `journal`, which `origin` ties to them. `restore` refuses a journal that's for other pages.
- `turns` has commands wait in line for the archive's lock.
- `page`, `header`, `branch`, `leaf`, `entry`, `text_page`, `free_page` and `key` are what's stored.
- proofs/ has the lemmas that show that a leaf and a branch read back.
