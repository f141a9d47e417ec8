#!/usr/bin/env python3
"""Kills real imports of scattered messages, which are full of three-page changes, and deletes."""
import os
import random
import re
import time

from program import output_of, start

rng = random.Random(1)


def lines(keys):
    return b"".join(b"%d\t%d\t%0300d\n" % (conversation, at, at) for conversation, at in keys)


def write_batch(count):
    keys = [(rng.randrange(50), rng.getrandbits(60)) for _ in range(count)]
    with open("batch", "wb") as file:
        file.write(lines(keys))
    return keys


def kill(attempt, *arguments):
    """The kills take turns at landing just before the commit and just after it."""
    awaited = "chat/journal" if attempt % 2 else "chat/journal.new"
    process = start(*arguments)
    while process.poll() is None and not os.path.exists(awaited):
        pass
    time.sleep(rng.random() / 500)
    process.kill()
    return process.wait()


stored = write_batch(20_000)
output_of("import", "chat", "batch")

for attempt in range(30):
    batch = write_batch(1000)
    exit_code = kill(attempt, "import", "chat", "batch")

    seen = output_of("scan", "chat")
    everything = lines(sorted(stored + batch))
    assert seen == everything or (exit_code != 0 and seen == lines(sorted(stored))), attempt
    output_of("check", "chat")
    print(f"exit code {exit_code}, left {sorted(os.listdir('chat'))}")

    output_of("import", "chat", "batch")
    assert output_of("scan", "chat") == everything and os.listdir("chat") == ["pages"], attempt
    stored += batch

for attempt in range(20):
    last = (attempt + 1) << 55
    delete = ["delete", "chat", "--to", str(last)]
    kept = [key for key in stored if key[1] > last]
    exit_code = kill(attempt, *delete)

    seen = output_of("scan", "chat")
    assert seen == lines(sorted(kept)) or (exit_code != 0 and seen == lines(sorted(stored))), attempt
    output_of("check", "chat")

    # Each text is its time, and comes after its length.
    output_of(*delete)
    assert os.listdir("chat") == ["pages"], attempt
    with open("chat/pages", "rb") as pages:
        texts = re.findall(rb"\x2c\x01(\d{300})", pages.read())
    assert sorted(map(int, texts)) == sorted(at for _, at in kept), attempt
    stored = kept
