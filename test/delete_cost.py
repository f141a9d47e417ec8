#!/usr/bin/env python3
"""Deletes half of five million messages, which mustn't cost more than importing them all."""
import os
import shutil

from program import cost_of

COUNT = 5_000_000


def measure(*arguments, prints):
    with open("out", "w+b") as out:
        cost = cost_of(*arguments, stdout=out)
        out.seek(0)
        assert out.read().startswith(prints), arguments
    print(f"{arguments[0]}: {cost.processor_seconds:.2f} s, {cost.memory_kb:,} KB")
    return cost


with open("in", "wb") as file:
    file.writelines(b"%d\t%d\t%074d\n" % (i % 500, i, i) for i in range(COUNT))

importing = measure("import", "chat", "in", prints=b"stored 5,000,000 messages")
os.remove("in")

one = measure("delete", "chat", "-c", "7", "--to", "7", prints=b"deleted 1 message\n")
assert one.processor_seconds < importing.processor_seconds / 50

half = measure("delete", "chat", "--from", str(COUNT // 2), prints=b"deleted 2,500,000 messages\n")
assert half.processor_seconds <= importing.processor_seconds and half.memory_kb <= importing.memory_kb

measure("check", "chat", prints=b"ok: 2,499,999 messages")

# What a delete prints isn't kept in memory.
with open("old", "wb") as file:
    printing = cost_of("delete", "chat", "--from", "0", "--print", stdout=file)
assert printing.memory_kb <= importing.memory_kb / 2
measure("import", "chat", "old", prints=b"stored 2,499,999 messages, skipped 0")
os.remove("old")
shutil.rmtree("chat")
