# Notes

## Rules that must always hold
1. Every scan returns each message that was stored when it began, and no other: once, in key order,
   and with the text that it was given. One that's deleted meanwhile is given whole or left out.
2. A command that is killed or loses power, even during a three-page change, stores or deletes all
   of its messages or none. One that reports success has done so for good.
3. A steady run of equal-sized inserts leaves the leaves behind it full, so that one more of its
   messages wouldn't fit. A run is steady while no two strays come into its leaf in a row. These
   pages may be partly empty:
   - Those where a run starts, as it shares them with what was there. A join after a delete may
     have it share its page again.
   - Two or three where a message that's dated ahead of the run makes it start again.
   - Those that a scattered insert has taken entries from, by a shift or by turning two into three.
   - Those that have lost messages to a delete.
   - Branch pages, which are about 1% of the file, and are split in half.
4. A scattered insert causes a split only when the neighboring pages can't help.
5. A stored message is never replaced by another.
6. A damaged page is reported, and is never read as if it were messages.
7. However slowly a command's output is read, writers go on.
8. An import never stores a line whose end it didn't see.
9. Once there are several leaves, adding one for an insert at a leaf's edge leaves the others as
   full as they were.
10. A delete leaves every message that it doesn't name as it was.
11. Once a delete has succeeded, no file in the archive's folder holds any part of a deleted text,
    whatever killed commands left there.
12. The file of pages never grows while it has a free one. Each page is either free or in use.
13. After a delete, no leaf is empty unless it's the only one, and no leaf that lost messages would
    fit in one page together with a neighbor.
14. A delete with `--print` removes no message unless it has written all of its messages out in
    full.
15. Readers that start later never keep a waiting writer out.
16. A backup that's restored after a crash is never silently mixed with the archive that it
    replaced, within the limits that README.md gives under "Backups", as for an earlier version's
    journal.
17. An import that succeeds has stored one version of its file, whole, within the limits that
    README.md gives under "Importing", as for a rewrite that's paused throughout the import.

## Other rules
### Commands
- Two messages with the same conversation and time have the same key, so a chat that can have such
  ties needs a finer unit of time.
- `add` takes any bytes as its text, even with a dash first. Only `--`, `-h`, `-help` and `--help`
  are refused, unless `--` comes before them.
- If `--from` is after `--to`, no message matches.
- An import reads a pipe to its end before it takes its turn. Piped input of over 1 MiB is kept on
  the archive's disk until the import ends.
- `leaves` keeps its output in memory until it has read every leaf. `report` and `check` take up to
  about 100 bytes of memory for each message.
- A run's cut that needs no new page counts as a shift in the report. A new leaf for a scattered
  insert at an edge counts as "two pages into three".

### Runs and pages
- A run is eight inserts that each land right next to the one before, in one direction, or fewer if
  they're all that the archive holds. It may go on from one conversation into the next, as an import
  in key order does, and it goes on after a delete if its latest message remains. Each stray insert
  in the same leaf sets the count back by one. Rising keys that fall between stored ones count as
  scattered.
- A leaf follows at most eight runs and strays at once. When a delete joins two leaves that have
  more between them, the strays are forgotten first.
- Two runs that grow toward each other each keep their own pages.
- A shift evens the pages out, but a neighbor that has a run takes only what it must.
- Pages are 4,096 bytes. A message takes 26 bytes of a leaf beside its text. A text of over 990
  bytes is kept outside the leaves, takes 24 there, and otherwise doesn't count in their fullness.
- A page of long texts is free once all of its texts are deleted. Until then, the gaps between them
  aren't filled. In an archive from before `delete`, a long text that came right after a page was
  filled exactly also keeps that page in use, though none of its bytes are there.
- A branch that loses leaves is joined to one beside it, if they fit in one page.

### Turns
- Readers may share a turn, but a writer has its turn alone. An earlier version or `flock` takes its
  turn without standing in line.
- A scan takes a new turn for each 64 KiB that it prints, so it may wait for a writer partway
  through. It then reads 64 KiB more in that turn for each millisecond that it waited. `delete
  --print` does the same, and takes one more turn to delete.
- A command that's suspended while it waits is passed over within two seconds, though it's in the
  way again for that long every four minutes. One that's suspended in its turn holds up the others.
  A wait of ten seconds is mentioned on standard error.

### Files, failures and damage
- A command stays with the archive that it opened, even if that folder is moved or another takes its
  name. The folder may be reached by a symbolic link, but the files in it may not be such links. If
  the file `pages` is removed or replaced while `delete --print` prints, that fails and deletes
  nothing.
- A command that only reads changes nothing on disk, even after a crash. The next writer tidies up.
- After a file error, a command's messages may all have been stored or deleted. Running it again
  settles that. A refused or failed first command may leave an empty archive.
- A scan that meets damage stops there, after printing the messages before it. `delete --print` may
  have printed only some of those, and deletes none.
- The first change to an archive that an earlier version wrote reads each page's checksum. While an
  earlier version's journal is there, or page 0 is torn, every command first does what `check` does,
  so damage anywhere refuses it.
- If a disk drops a write that it said it had synced, a later write can make things worse. After an
  outdated header, a writer cuts off the newer pages. After an outdated text page, a new long text
  can take an older one's place, and `check` then passes.
