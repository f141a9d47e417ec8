#!/usr/bin/env python3
"""Keeps 30 days of messages for 120 days, and checks that the file stops growing."""
import os
import random
import re
import shutil

from program import output_of

PER_DAY = 10_000
rng = random.Random(1)


def lines(messages):
    return b"".join(b"%d\t%d\t%s\n" % (conversation, time, (b"<%07d>" % time * 334)[:size])
                    for conversation, time, size in messages)


days, file_sizes = [], []
for day in range(120):
    times = range(day * PER_DAY, (day + 1) * PER_DAY)
    days.append([(rng.randrange(500), time, 3000 if rng.randrange(50) == 0 else 74) for time in times])
    output_of("import", "chat", input=lines(days[-1]))
    deleted = output_of("delete", "chat", "--to", str((day - 29) * PER_DAY - 1))
    assert deleted == (b"deleted 10,000 messages\n" if day >= 30 else b"deleted 0 messages\n"), day
    file_sizes.append(os.path.getsize("chat/pages"))

assert output_of("scan", "chat") == lines(sorted(message for day in days[-30:] for message in day))
assert output_of("check", "chat").startswith(b"ok: 300,000 messages")

assert os.listdir("chat") == ["pages"]
with open("chat/pages", "rb") as pages:
    assert min(re.findall(rb"<(\d{7})>", pages.read())) == b"%07d" % (90 * PER_DAY)

ours, halving = map(float, re.findall(rb"([\d.]+)% full", output_of("report", "chat")))
growth = 100 * (file_sizes[119] / file_sizes[30] - 1)
print(f"{ours}% full, and {halving}% with halving")
print(f"{file_sizes[30]:,} bytes after 31 days, and {growth:.1f}% more after 120")
assert ours >= 85 and growth <= 15
shutil.rmtree("chat")
