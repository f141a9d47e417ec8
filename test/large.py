#!/usr/bin/env python3
"""Imports more than the cache holds, in each pattern, and compares the scan with a plain sort."""
import os
import random
import re
import shutil

from program import output_of

COUNT = 500_000
rng = random.Random(1)

# Each pattern's key for message i, and the least fullness that it has to reach. Twenty of these
# messages fill a leaf to 98.4%.
PATTERNS = {
    "ascending": (lambda i: (1, i), 98.4),
    "descending": (lambda i: (1, -i), 98.4),
    "live and imported": (lambda i: (rng.randrange(500), rng.choice([i, -i])), 95),
    "scattered": (lambda i: (rng.randrange(1000), rng.getrandbits(60)), 85.7),
    "closing a gap": (lambda i: (1, rng.choice([i, 2 * COUNT - i])), 98.3),
}

# In these, only the leaves where the runs end may have room. Two runs that start in one leaf may
# also leave room where they start, which is in the first leaf and the last.
GROWING_ENDS = {"ascending": 1, "descending": 1, "closing a gap": 2}


def lines(keys):
    return b"".join(b"%d\t%d\t%0174d\n" % (conversation, time, time) for conversation, time in keys)


for name, (key_of, least_fullness) in PATTERNS.items():
    keys = [key_of(i) for i in range(COUNT)]

    # The second import rewrites committed pages, so those go through the journal.
    output_of("import", "chat", input=lines(keys[: COUNT * 3 // 4]))
    output_of("import", "chat", input=lines(keys[COUNT * 3 // 4 :]))
    assert output_of("scan", "chat") == lines(sorted(keys)), name
    output_of("check", "chat")

    ours, halving = map(float, re.findall(rb"([\d.]+)% full", output_of("report", "chat")))
    print(f"{name}: {ours}% full, and {halving}% with halving")
    assert ours >= least_fullness and halving < 70, name

    if name in GROWING_ENDS:
        counts = [int(line.split(b"\t")[3]) for line in output_of("leaves", "chat").splitlines()[1:]]
        if name == "closing a gap":
            counts = counts[1:-1]
        assert sum(count != 20 for count in counts) <= GROWING_ENDS[name], name

    # Half of them go, and some come back into the pages that this has freed.
    middle = sorted(time for _, time in keys)[COUNT // 2]
    assert output_of("delete", "chat", "--from", str(middle)) == b"deleted 250,000 messages\n", name
    assert output_of("scan", "chat") == lines(sorted(key for key in keys if key[1] < middle)), name
    size = os.path.getsize("chat/pages")
    output_of("import", "chat", input=lines([key for key in keys if key[1] >= middle][: COUNT // 4]))
    assert os.path.getsize("chat/pages") == size, name
    output_of("check", "chat")
    shutil.rmtree("chat")

# A message may be larger than the cache too.
huge = b"1\t1\t" + b"0123456789" * 10_000_000 + b"\n"
output_of("import", "chat", input=huge)
assert output_of("get", "chat", "1", "1") == huge
assert output_of("delete", "chat", "-c", "1") == b"deleted 1 message\n"
with open("chat/pages", "rb") as pages:
    assert b"012345" not in pages.read()
shutil.rmtree("chat")
