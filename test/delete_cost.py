#!/usr/bin/env python3
"""Deletes half of five million messages, which mustn't cost more than importing them all."""
import os
import shutil
import subprocess

PROGRAM = os.environ["PROGRAM"]
COUNT = 5_000_000


def cost_of(*arguments, prints):
    """Returns the processor's seconds, which other tests hardly disturb, and the most memory in KB."""
    with subprocess.Popen([PROGRAM, *arguments], stdout=subprocess.PIPE) as process:
        assert process.stdout.read().startswith(prints), arguments
        _, status, usage = os.wait4(process.pid, 0)
    assert status == 0, arguments
    print(f"{arguments[0]}: {usage.ru_utime + usage.ru_stime:.2f} s, {usage.ru_maxrss:,} KB")
    return usage.ru_utime + usage.ru_stime, usage.ru_maxrss


with open("in", "wb") as file:
    file.writelines(b"%d\t%d\t%074d\n" % (i % 500, i, i) for i in range(COUNT))

import_seconds, import_memory = cost_of("import", "chat", "in", prints=b"stored 5,000,000 messages")
os.remove("in")

seconds, _ = cost_of("delete", "chat", "-c", "7", "--to", "7", prints=b"deleted 1 message\n")
assert seconds < import_seconds / 50

seconds, memory = cost_of("delete", "chat", "--from", str(COUNT // 2), prints=b"deleted 2,500,000 messages\n")
assert seconds <= import_seconds and memory <= import_memory

cost_of("check", "chat", prints=b"ok: 2,499,999 messages")

# What a delete prints isn't kept in memory.
with open("old", "wb") as file:
    with subprocess.Popen([PROGRAM, "delete", "chat", "--from", "0", "--print"], stdout=file) as process:
        _, status, usage = os.wait4(process.pid, 0)
assert status == 0 and usage.ru_maxrss <= import_memory / 2
cost_of("import", "chat", "old", prints=b"stored 2,499,999 messages, skipped 0")
os.remove("old")
shutil.rmtree("chat")
