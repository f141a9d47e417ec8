#!/usr/bin/env python3
"""Stops imports partway through their file, which they get in each way, and rewrites it.

A simulated machine can't show this, since its standard input is never a file.
"""
import os
import shutil
import signal
import time

from program import run, start

HEADING = b"conversation\ttime\ttext\n"


def version(letter, count=100_000):
    return b"".join(b"1\t%d\t%s\n" % (1_000_000 + i, letter * 70) for i in range(count))


FIRST, SAME_SIZE, LONGER_LINES, SHORTER = version(b"a"), version(b"b"), version(b"bc"), version(b"b", 50_000)


def bytes_read(process):
    with open(f"/proc/{process.pid}/io") as counts:
        return int(counts.readline().split()[1])


def try_import(way, second, keeps_time=False):
    shutil.rmtree("chat", ignore_errors=True)
    heading = HEADING if way == "partly read" else b""
    with open("in", "wb") as file:
        file.write(heading + FIRST)
    was = os.stat("in")

    with open("in", "r+b" if way == "open for writing too" else "rb", buffering=0) as given:
        given.read(len(heading))
        process = start("import", "chat", "in") if way == "by name" else start("import", "chat", stdin=given)

    if second is not None:
        while process.poll() is None and bytes_read(process) < 500_000:
            pass
        process.send_signal(signal.SIGSTOP)
        with open("in", "r+b") as file:
            file.write(heading + second)
            file.truncate()
        if keeps_time:
            os.utime("in", ns=(was.st_atime_ns, was.st_mtime_ns))
        process.send_signal(signal.SIGCONT)

    exit_code = process.wait()
    stored = run("scan", "chat").stdout
    is_whole = exit_code == 0 and stored in (FIRST, second)
    assert is_whole or (second is not None and exit_code == 2 and stored == b""), (way, exit_code)


for way in ["by name", "redirected", "partly read", "open for writing too"]:
    for second in [None, SAME_SIZE, LONGER_LINES, SHORTER]:
        try_import(way, second)
    try_import(way, SAME_SIZE, keeps_time=True)

# A rewrite may have begun before the import, and pause for under a second. A file may also just be
# held open.
for rest in [b"1\t2\tsecond\n", b""]:
    shutil.rmtree("chat", ignore_errors=True)
    with open("in", "wb", buffering=0) as file:
        file.write(b"1\t1\tfirst\n")
        began = time.monotonic()
        process = start("import", "chat", "in")
        time.sleep(0.2)
        file.write(rest)
        pause = time.monotonic() - began
        exit_code = process.wait()
    if rest and pause >= 1:
        print("This machine is too busy to make a short pause.")
        continue
    stored = run("scan", "chat").stdout
    assert (exit_code, stored) == (0, b"1\t1\tfirst\n" + rest) or (rest and (exit_code, stored) == (2, b""))
shutil.rmtree("chat", ignore_errors=True)
