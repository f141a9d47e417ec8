#!/usr/bin/env python3
"""Kills real imports of scattered messages, which are full of three-page changes."""
import os
import random
import subprocess
import time

PROGRAM = os.environ["PROGRAM"]
rng = random.Random(1)


def output_of(*arguments):
    return subprocess.run([PROGRAM, *arguments], stdout=subprocess.PIPE, check=True).stdout


def lines(keys):
    return b"".join(b"%d\t%d\t%0300d\n" % (conversation, at, at) for conversation, at in keys)


def write_batch(count):
    keys = [(rng.randrange(50), rng.getrandbits(60)) for _ in range(count)]
    with open("batch", "wb") as file:
        file.write(lines(keys))
    return keys


stored = write_batch(20_000)
output_of("import", "chat", "batch")

for attempt in range(30):
    batch = write_batch(1000)

    # The kills take turns at landing just before the commit and just after it.
    awaited = "chat/journal" if attempt % 2 else "chat/journal.new"
    process = subprocess.Popen([PROGRAM, "import", "chat", "batch"], stdout=subprocess.DEVNULL)
    while process.poll() is None and not os.path.exists(awaited):
        pass
    time.sleep(rng.random() / 500)
    process.kill()
    exit_code = process.wait()

    seen = output_of("scan", "chat")
    everything = lines(sorted(stored + batch))
    assert seen == everything or (exit_code != 0 and seen == lines(sorted(stored))), attempt
    output_of("check", "chat")
    print(f"exit code {exit_code}, left {sorted(os.listdir('chat'))}")

    output_of("import", "chat", "batch")
    assert output_of("scan", "chat") == everything and os.listdir("chat") == ["pages"], attempt
    stored += batch
