# Splits That Read the Pattern

A storage engine for a chat archive, and a command that drives it. Messages are kept in a page tree,
by conversation and time. Each leaf remembers where its last eight inserts landed, and when it
overflows:
- **During an ascending or descending run,** it's cut at the growing point, so the pages behind the
  run stay full. What was ahead of the run joins the neighbor, or gets a page if that has no room.
- **After a scattered insert,** entries shift into the leaves on either side. Only if those can't
  help do two full pages become three.

## Using it
Build it with `stet build -o splits`.

    ./splits add chat 7 1700000000 'hello there'
    ./splits get chat 7 1700000000

    # 50 conversations grow forward, while their history arrives backward.
    awk 'BEGIN { for (i = 1; i <= 100000; i++)
      printf "%d\t%d\tlive\n%d\t%d\told\n", i % 50, 1700000000 + i, i % 50, 1700000000 - i }' |
      ./splits import chat

    ./splits scan chat --conversation 7 --from 1699999900 --to 1700000100
    ./splits report chat    # how full the leaves are, beside plain halving
    ./splits leaves chat    # each leaf's keys, fullness and run
    ./splits check chat     # reads every page, to look for damage

`add` and `import` create the archive's folder if it's missing. `import` reads standard input, or a
file named after the archive. A line is `CONVERSATION<tab>TIME<tab>TEXT`, both there and in what
`scan` prints. The first two are signed 64-bit numbers, and time may be in any unit. A text may be of
any length. In a line it has `\\`, `\n`, `\r`, `\t` and `\xNN` for backslashes and control characters.

Each command stores all of its messages or none. A message that's already there is skipped, so it's
safe to run a command again. A different text for a stored key is refused. The exit code is 1 for
refused input or a missing message, 2 for a wrong command line or a file error, and 3 for damage.

`report` replays the archive's own inserts, in the order that they came, in a tree that always splits
in the middle. These are its figures for a million messages of 100 bytes, of which 40 fill a leaf to
98.4%:

| Inserts | Leaves full | With halving | Time to import |
|-|-:|-:|-:|
| One ascending run | 98.4% | 49.2% | 0.5 s |
| One descending run | 98.4% | 51.6% | 0.5 s |
| 500 conversations, each growing both ways | 96.5% | 50.6% | 1 s |
| Random keys | 86.6% | 68.7% | 5 s |
| Whole conversations of 8 to 30 messages, in random order | 65.6% | 61.0% | 1 s |

## What's proved
- A leaf's messages are always in key order, with no key twice. No insert into a leaf, split or shift
  loses, repeats or reorders one.
- A run's split cuts right at the new message, and moves the run on to another page only if the one
  behind has no room for that message. Telling a run from scattered inserts is only tested.
- A scattered insert adds a leaf only after a search for a shift has failed, and that search fails
  only if no shift to the left, the right or both would make room. Finding the neighbors is only
  tested.
- Each part of a split is nonempty and fits its page, and a planned shift fits the room it was told of.
- A commit syncs the new pages and the journal before it names the journal, and copies nothing over
  the old pages until then. The journal is only removed once the pages are synced. That a change
  leaves the old pages alone before its commit is only tested, and so is recovery.
- No bytes can make the decoder of a leaf, a branch or a text page panic.

## What's tested, or checked as it runs
- **Tested:** that scans return each message once and in order, against a plain map; that whole trees
  keep the promises about fullness; that a kill, a power cut or a disk fault at each file operation,
  including those of a three-page change, leaves the old archive or the new one; commands that run at
  once; refusing to replace a message; and the page formats, the line format and the report. The
  scripts in test/ run the built program on archives larger than its cache, and kill it as it commits.
- **Checked as it runs:** the checksum of every page that's read, that a leaf's keys are in the range
  that its parents give it, and that a page fits before it's written.

## Where things are
From the top down, in src/:
- `main`, `lines`, `report`, `halving` and `audit` are the commands.
- `tree` inserts and scans, `index` finds leaves through the branches, and `texts` keeps long texts.
- `pattern` notices runs, `overflow` chooses what to do, and `placement` and `shifting` work it out.
- `pager` is the cache, and `page_file` has the files and the journal.
- `page`, `header`, `branch`, `leaf`, `entry`, `text_page` and `key` are what's stored.
