# Splits That Read the Pattern

`splits` keeps a chat archive on disk. It stores each message under its conversation and its time,
prints the messages back in that order, and erases the ones that you no longer want. A command
that's killed or loses power stores all of its messages or none.

It's built to keep the archive small. Many conversations grow at once, while imported history
arrives newest first, and a store that always splits a full page in the middle would leave such a
file half empty. This one notices the order in which messages arrive, and splits its pages to suit
that.

## A first archive
Build the program with `stet build -o splits`. These commands then make an archive in the folder
`chat`. Each imported line has a conversation, a time and a text, with tabs between them.

    $ printf '7\t20\tsee you at noon\n7\t10\tlunch?\n3\t15\thello\n' | ./splits import chat
    stored 3 messages, skipped 0 already there
    $ ./splits add chat 7 30 'on my way'
    $ ./splits scan chat
    3	15	hello
    7	10	lunch?
    7	20	see you at noon
    7	30	on my way
    $ ./splits scan chat --conversation 7 --from 20
    7	20	see you at noon
    7	30	on my way
    $ ./splits delete chat --to 15
    deleted 2 messages
    $ ./splits check chat
    ok: 2 messages in 2 pages

## The commands
| Command | What it does |
|-|-|
| `add ARCHIVE CONVERSATION TIME TEXT` | It stores one message. |
| `import ARCHIVE [FILE]` | It stores all the lines of a file, or of standard input. |
| `get ARCHIVE CONVERSATION TIME` | It prints one message. |
| `scan ARCHIVE [-c ID] [--from TIME] [--to TIME]` | It prints the matching messages in order. |
| `delete ARCHIVE [-c ID] [--from TIME] [--to TIME] [--print]` | It erases the matching messages. |
| `report ARCHIVE` | It says how full the pages are, beside plain halving. |
| `leaves ARCHIVE` | It lists each page of messages, with its keys, fullness and run. |
| `check ARCHIVE` | It reads every page, to look for damage. |

A message's conversation and time are its *key*. Both are signed 64-bit numbers, and time may be in
any unit. A text may be of any length. A line is `CONVERSATION<tab>TIME<tab>TEXT`, both in what
`import` reads and in what `scan` prints. There a text has `\\`, `\n`, `\r`, `\t` and `\xNN` for
backslashes and control characters. `-c` is short for `--conversation`, and `--from` and `--to`
include their ends. Without `-c`, they apply to every conversation.

Each command stores all of its messages or none. A message that's already there is skipped, so it's
safe to run a command again. A different text for a stored key is refused.

The exit code is 1 for refused input or a missing message, 2 for a wrong command line or a file
error, and 3 for damage. However, `import` and `--help` exit with 101 if their output can't be
written. The import's messages are stored all the same.

### The archive's folder
`add` and `import` create the archive's folder if it's missing. Give each archive a folder of its
own, since any folder is taken as an archive, and a command that writes removes a file `journal.new`
from it. An archive at `chat/journal` makes `chat` unreadable.

Archives of earlier versions open as they are. Once this version has changed one, the versions from
before `delete` refuse it. They do that by calling it damaged, with exit code 3, though it's sound.

### Importing
An import whose last line has no newline is refused, since it may have been cut off. A cut just
after a newline can't be noticed, and importing the whole input then adds the rest.

An import stores one version of its file, whether that's named or given by `<`. If the file changes
or grows before all of it has been read, the import exits with 2 and stores nothing. It goes by the
file's size and time, and reads it a second time to compare. Replacing a file with `mv` is always
safe. These changes can't be noticed:
- **A rewrite that began before the import, and is paused or dead for all of it.** The half-written
  file then looks like a version. If a file is named, an import first waits up to a second for any
  program that has it open for writing, where the system can tell, as Linux can for your own files.
- **One that keeps the size and the time,** if both readings get the same mix of versions.
- **A change to a file that comes through a pipe,** as in `cat in.tsv | splits import chat`. Nor is
  one noticed after `<>` or in input that's been partly read, if the file can't be opened as
  /dev/stdin.

### Several commands at once
No command holds up a writer while it waits for its output to be read, so a scan can go to `less`,
or to a loop that adds to the same archive or deletes from it. `scan`, `get` and `leaves` each print
the archive as it stood at one moment before their first line, except that a scan may leave out a
message that's been deleted since.

Commands take turns in the order that they came, so a writer only waits for those that were there
before it. A scan that has had to wait reads further ahead in its turn, by at most 32 MiB. On three
million messages, `scan | gzip -1` takes 2 s by itself, and 6 s beside two loops that each import
100,000 messages at a time, or 10 s if those are scattered all over the archive.

## How the pages stay full
An archive is a tree of pages. The messages are in its *leaves*, in key order. The *branches* above
them lead to the right leaf by *fences*, which are the keys that part one leaf from the next.

Each leaf remembers where its last eight inserts landed. Eight that each land right next to the one
before are a *run*, which is ascending for live messages and descending for history. Any others are
*scattered*. When a leaf overflows, it makes room in one of two ways:
- **During a run,** it's cut at the growing point, so the pages behind the run stay full. What was
  ahead of the run joins the neighboring leaf, or gets a page if that has no room.
- **After a scattered insert,** messages shift into the leaves on either side. Only if those can't
  help is a leaf added. A message that's before or after all the others in its leaf may be the start
  of a run, so it takes the new leaf alone. For any other, two full pages become three.

In this archive, 50 conversations grow forward while their history arrives backward:

    $ seq 100000 | awk -v OFS='\t' '{ print $1 % 50, $1, "live"; print $1 % 50, -$1, "old" }' |
        ./splits import busy
    stored 200,000 messages, skipped 0 already there
    $ ./splits report busy | grep full
      in this archive            1,500  96.7% full
      with plain halving         2,860  50.7% full

`report` replays the messages that remain, in the order that they came, in a tree that always splits
in the middle, which it calls plain halving. These are its figures for a million messages of 100
bytes, of which 40 fill a leaf to 98.4%:

| Inserts | Leaves full | With halving | Time to import |
|-|-:|-:|-:|
| One ascending run | 98.4% | 49.2% | 0.5 s |
| One descending run | 98.4% | 51.6% | 0.5 s |
| 500 conversations, each growing both ways | 96.4% | 50.6% | 1 s |
| Random keys | 86.5% | 68.7% | 5 s |
| Whole conversations of 8 to 30 messages, in random order | 65.6% | 61.0% | 1 s |

A run may leave its last page nearly empty, so batches of little more than one page stay poor. These
are the figures for 400 conversations that are imported in turn, each newest first. History that
comes newest batch first, with each batch oldest first, fills its leaves to the same degree.

| Messages in each | 41 | 50 | 80 | 81 | 100 | 500 |
|-|-:|-:|-:|-:|-:|-:|
| Leaves full | 50.4% | 61.5% | 98.4% | 66.4% | 82.0% | 94.6% |

Short runs in both directions can leave the leaves emptier than halving does. For 400 conversations
in turn, with 21 messages of 100 bytes each way, they're 34.4% full, against 51.6% with halving.

## Deleting
`splits delete ARCHIVE [-c ID] [--from TIME] [--to TIME] [--print]` deletes all of the messages that
match all of its options, ends included, or none of them if it's stopped. It needs at least one of
`-c`, `--from` and `--to`, and an archive that exists. Like `scan`, it refuses one of those that's
given twice, and exits with 2. A deleted key is free for any text, so importing an old export brings
its messages back.

Once a delete has reported success, no file in the archive's folder holds any part of a deleted
text. That has limits:
- **Keys may linger.** A deleted message's conversation and time may stay as a fence in a branch,
  and a long text leaves a gap of its size.
- **The disk may keep old blocks.** Pages are written over and journals are removed, but a file
  system, a snapshot or a flash drive can keep what was there. Backups and exports aren't touched.
- **A delete that was killed or failed may not have erased anything,** even if a scan no longer
  shows its messages. Run it again, which finishes the job even if it then prints `deleted 0
  messages`.

The file never shrinks. A leaf that has lost messages is joined to its neighbors while they fit in
one page, and the pages that hold nothing any more are used again before the file grows. `report`
counts those as `free pages`, and `check` makes sure that each page is either free or in use.

These are the figures for 10,000 messages a day in 500 conversations, with texts of 74 bytes and one
in fifty of 3,000, when each day ends by deleting what's over 30 days old (test/retention.py):

| After 120 days | |
|-|-:|
| Leaves full | 95.6% |
| With halving | 50.8% |
| The file, beside its 51.3 MB after 31 days | 1.9% larger |

Among five million messages of 100 bytes, deleting one takes under 2 ms, as adding one does.
Importing them all takes about 3 s and 125 MB. Deleting the older half takes 0.7 s and 5 MB, or 1.5
s and 11 MB if that's half of every leaf. A delete needs about 50 bytes of memory for each page that
it changes, and disk space for a copy of those that it doesn't free. Its worst case is half of every
leaf when the texts are near 990 bytes, which takes about a quarter longer than importing them in
key order.

### Setting messages aside
To keep a copy of what you delete, add `--print`:

    ./splits delete chat --to 20 --print > old.tsv

The delete then first writes its messages to standard output, just as `scan` would, so
importing `old.tsv` brings them all back. It only deletes them once all are written, and then says
`deleted 1,200 messages` on standard error. If they can't all be written, it deletes nothing, and
exits with 2, or with 141 for a closed pipe.

Writers go on while it prints. What they store meanwhile is neither printed nor deleted, even if it
matches, and is left for the next delete. If another delete takes a message meanwhile, that one may
still be printed, but isn't counted. It takes as long as a scan and a delete together, and no more
memory.

- **It can't know what becomes of the lines once they're written.** A pipe takes them in before its
  reader has read them, so after `| head`, or a `| gzip` that fails, they may be both deleted and
  lost. Nor is the file synced, so a power cut soon afterward can lose its lines, though the delete
  lasts.
- **If it was killed or failed, keep its file, and run it again into a new one.** It may have
  deleted the messages already, and a second `> old.tsv` would then empty their only copy.

## Backups
A plain `cp -r` is often damaged if anything writes meanwhile. So hold the folder's lock, which
makes writers wait, and copy the whole folder to a name that isn't in use:

    flock -s chat cp -r chat backup
    ./splits check backup && sync

Don't copy it by hard links, as `cp -al` does. Such a copy shares its deletes with the original.

Don't run `splits` on the archive from inside that `flock`. It would wait behind any writer that's
waiting for the lock.

To restore it, stop the commands that use the archive, and replace the whole folder:

    cp -r backup chat.new && sync
    mv chat chat.old && mv chat.new chat

Don't copy it into the folder, as with `cp backup/* chat/`. A crash may have left a file `journal`
there, which belongs to the pages that you replaced. Every command then exits with 3, prints no
message and changes nothing, until you restore it as above or remove that journal. Never remove the
journal of an archive that you haven't restored.

These mistakes can't be noticed:
- **A backup of the very state that the killed command began from.** That command may take effect
  whole, as it would have without the restore.
- **Some restores, if an earlier version wrote the journal.** It doesn't say which pages it's for,
  so it's only refused if the header's counts rule it out, or the result fails `check`. A backup
  that only differs in pages that the journal replaces then gives the crashed archive, whole. One of
  another history, as when two copies have each been changed, can be mixed with it. A backup whose
  first page is damaged is only judged by `check` too. An earlier version itself notices nothing.
- **A backup that an earlier version wrote,** if it has the same header as the crashed archive had,
  and only differs in pages that the journal replaces. That gives the crashed archive, whole.
- **A copy over `pages` while a command is running.**
- **A backup that was taken without the lock, by any command but `check`.** A scan of it may
  succeed, and leave messages out.

## What's proved
`stet prove` shows that these rules hold for every input. They're about the steps of a command. That
those steps add up to the right answer also relies on the jobs under "What's only tested".

**Order**
- A leaf's messages are always in key order, with no key twice, and so are a branch's fences. No
  insert, split or shift loses, repeats or reorders a message in the leaves that it's given.
- Whatever the pages hold, a scan visits keys in order, each at most once. It visits only messages
  that match its options, and none that came after it began.
- A scan that succeeds has read the leaf for every key that matches, and has passed over no matching
  message there, except those that came after it began.
- A message is only added if its key's leaf has none under that key, and it's only skipped if the
  text that was fetched for it is the same.

**Making room**
- An insert that's taken for a run's never evens pages out or splits them in three. Its leaf is cut
  right at the new message, which moves on to another page only if the one behind has no room for
  it.
- A scattered insert into a tree of several leaves adds one only after a search for a shift has
  failed. That search was given the overfull leaf, and the room in the leaves that the branches give
  for the keys just outside its range. It fails only if no shift to the left, the right or both
  would make room.
- An insert that's before or after all the messages in its leaf never deals two leaves' messages
  into three, and never both shifts and adds a leaf. The split that's meant for it puts it alone on
  one side.
- Each part of a split is nonempty and fits its page, and a planned shift fits the room it was told
  of.

**Deleting**
- A delete takes from a leaf just the messages that match its options. One that succeeds has read
  the leaf for every key that matches, and has deleted in each leaf that had such a message.
- Joining two leaves loses, repeats and reorders no message.
- With `--print`, a delete leaves the messages that came after it began. It only removes the others
  once a scan with the same options has finished without a failed write.
- A delete calls for the erasing of each removed message's text, and of no other. Erasing part of a
  text page zeroes those bytes and keeps the rest.
- A delete never changes the number of pages, or the report's counts of how room was made.
- While the header lists a free page, storing a new page doesn't add to the number of pages.

**Pages**
- The header, a leaf with its insert history, a branch, a text page and a free page each read back
  as they were written.
- Reading a page fails unless its checksum is right. No bytes can make the decoder of a leaf, a
  branch, a text page or a free page panic.
- The compiler refuses an edit to a page that was only lent for reading.

**Commits**

A change first writes the pages that it replaces to a draft of a *journal*. It commits by giving
that draft its name, and then copies those pages into place.
- Until its commit, a change only writes to its draft of the journal, and past the pages that the
  committed header counts. It never cuts those pages off.
- A commit syncs the new pages and the journal before it names the journal, and copies nothing over
  the old pages until then.
- The journal is only removed once the file of pages has been synced.
- A writer syncs the folder before it finishes a killed writer's commit, and before it begins a
  change.
- An archive's files are only changed through an open folder, and never by a path that could lead
  to another archive by then.

## What's only tested
`stet test --scripts` runs the tests.

**The jobs that the proofs rely on**
- The command line is read so that `-c`, `--from` and `--to` mean what they say.
- Leaves are put back in the tree after a split, a shift or a join, so that the branches lead to
  every stored message, even when a writer changes them during a scan.
- A text is stored, fetched and printed just as it was given.
- The number that each message gets as it's stored keeps rising, even after a delete. The proofs go
  by that number to tell which messages came after a command began.
- The cache writes each changed page to its place.

**Making room**
- Scans of whole trees agree with a plain map.
- Runs are told from scattered inserts, and a run's next message goes to the same page. The pages
  behind runs are full, also when the runs come in a drawn order, among strays and over many
  commands, grow toward each other or pass through many conversations. A later scattered insert may
  still take messages from those pages.
- Scattered inserts into whole trees only split when they have to.
- An insert at a leaf's edge gets the split that's meant for it, and no other leaf changes then.

**Deleting**
- Deletes agree with a plain map, and join all the leaves that they should. Runs go on after them,
  a scan stays whole under them, and they work on an earlier version's pages.
- The right parts of the text pages are erased, and no file has a deleted text afterward, even if a
  command that was killed at any step has left one.
- Every page that holds nothing gets on the list of free pages.
- With `--print`, every scanned message is written out before any is deleted, and the scan and the
  delete get the same archive. So a message that's gone has been printed, whatever fails and while
  others import, delete or move the archive. A full disk or a closed output deletes nothing.

**Faults and backups**
- A command is all or nothing. A kill, a power cut or a disk fault at each file operation, including
  those of a three-page change or a delete, leaves the old archive or the new one. So does a power
  cut during or after the recovery from a kill, or in a change that has outgrown the cache.
- The journal holds the right pages, and the right files are renamed and removed. The file of pages
  is synced after the journal is copied into it, as it must be for a commit to outlast a power cut.
- Commands may run at once, and get their turns in order. Writers may commit or fail in the middle
  of a scan, and an archive may be moved during a change or a scan.
- Damage to each kind of page is reported.
- A backup that's restored over a kill at any step gives its own messages or is refused, but for the
  cases under "Backups". The crash alone is recovered from.

**The rest**
- The pages' layouts stay as they are. The tests also cover the line format, the report, and input
  that's cut off at any byte or rewritten at any step.
- The scripts in test/ run the built program on archives larger than its cache, kill it as it
  commits, leave each command's output unread while others write, and time commands beside loops of
  others.

## What's checked as it runs
- The program checks the checksum of every page that it reads, that a page that's listed as free is
  free before it's used again, and that a leaf's keys and a branch's fences are in the range that
  their parents give them. A failure is reported as damage. The proof about scans relies on the
  check of the leaves.
- It checks that a moved fence stays between those beside it, that a key is new to its leaf, and
  that a page fits before it's written. A failure there would stop the command before its commit.
- It checks by checksums that a journal was written for the pages beside it, and that an import's
  file hasn't changed.

A scan may not notice a page that's sound but outdated, as when a disk drops a write that it said it
had synced. `check` can find that, if it's run before the next write.

## Where things are
SPEC.md is the brief, and NOTES.md has the rules that this page doesn't give. These are the modules
in src/, from the top down:
- `main` reads the command line, and `access` claims which code may touch files.
- `commands` carries a command out, with `input`, `output`, `lines`, `report`, `halving` and
  `audit`.
- `archive` opens an archive to read or to change it.
- `tree` inserts and scans, `deletion` deletes, and `selection` says which messages.
- `index` finds leaves through the branches, and `texts` keeps long texts.
- `pattern` notices runs, and `crossing` follows one over its leaf's fence.
- `overflow` chooses how to make room, and `placement` and `shifting` work it out.
- `pager` is the cache. It reads through `page_file`, and writes through a `transaction`.
- `journal` has the journal's layout, `origin` ties one to its pages, and `restore` refuses one
  that's for other pages.
- `turns` has commands wait in line for the archive's lock.
- `page`, `header`, `branch`, `leaf`, `entry`, `text_page`, `free_page` and `key` are what's stored.
- proofs/ has the lemmas that show that a leaf and a branch read back.

The .tests files are beside them. They share the helpers in `samples`, `sample_archive` and
`sample_tool`, and the Python scripts in test/ share program.py.
