#!/usr/bin/env python3
"""Runs commands on three million messages, beside loops of others that never leave a gap."""
import contextlib
import fcntl
import os
import shutil
import signal
import subprocess
import threading
import time

from program import cost_of, output_of, start

COUNT = 3_000_000


def write_lines(name, keys):
    with open(name, "wb") as file:
        file.writelines(b"%d\t%d\t%074d\n" % (conversation, at, at) for conversation, at in keys)


def fresh_archive(keys):
    shutil.rmtree("chat", ignore_errors=True)
    write_lines("in", keys)
    output_of("import", "chat", "in", timeout=120)
    os.remove("in")


@contextlib.contextmanager
def loops(commands):
    """Runs each command again and again. Gives a list for each, of how long its runs have taken."""
    stop, runs = threading.Event(), [[] for _ in commands]

    def repeat(command, seconds):
        while not stop.is_set():
            seconds.append(cost_of(*command.split(), timeout=120).clock_seconds)

    threads = [threading.Thread(target=repeat, args=pair) for pair in zip(commands, runs)]
    try:
        for thread in threads:
            thread.start()
            time.sleep(0.07)
        yield runs
        assert all(thread.is_alive() for thread in threads), commands
    finally:
        stop.set()
        for thread in threads:
            thread.join()


def check_writer_among_readers():
    fresh_archive((i, i) for i in range(1, COUNT + 1))
    with loops(["scan chat --to 5"] * 3):
        cost = cost_of("add", "chat", "1", "2", "hello", timeout=5)
        print(f"an add among scans: {cost.clock_seconds:.1f} s")


def cost_into_gzip(command):
    """Returns how many seconds it took, its most memory in KB, and the size of what it printed."""
    with open("out.gz", "w+b") as out, subprocess.Popen(["gzip", "-1"], stdin=subprocess.PIPE, stdout=out) as gzip:
        cost = cost_of(*command.split(), stdout=gzip.stdin, timeout=100)
        gzip.communicate()
        assert gzip.returncode == 0, command
        out.seek(-4, os.SEEK_END)
        return cost.clock_seconds, cost.memory_kb, int.from_bytes(out.read(), "little")


def check_scan_among_writers():
    fresh_archive((i % 3000, i) for i in range(1, COUNT + 1))
    write_lines("recent", ((i % 3000, -i) for i in range(100_000)))
    output_of("import", "chat", "recent", timeout=120)

    # Where a scan takes 1.4 s by itself, it may take 15 s. Other tests may slow this machine down.
    alone, _, size = cost_into_gzip("scan chat --from 1")
    for command, writers in [
        ("scan chat --from 1", ["import chat recent"] * 2),
        ("delete chat --from 1 --print", ["import chat recent"] * 2),
    ]:
        with loops(writers) as runs:
            counts = [len(each) for each in runs]
            seconds, memory, printed = cost_into_gzip(command)
            done = [len(each) - count for each, count in zip(runs, counts)]
        print(f"{command} beside {done} of {writers[0]}: {seconds:.1f} s, not {alone:.1f} s, and {memory:,} KB")
        assert printed == size and seconds < 13.6 + alone and min(done) >= 3 and memory < 60_000


def check_stuck_waiters():
    """One is suspended as it waits, and the other can't write its notice of a long wait."""
    fresh_archive([(1, 1)])
    reading, writing = os.pipe()
    os.write(writing, b"." * fcntl.fcntl(writing, fcntl.F_SETPIPE_SZ, 1 << 20))
    folder = os.open("chat", os.O_RDONLY)
    fcntl.flock(folder, fcntl.LOCK_EX)
    suspended = start("add", "chat", "1", "2", "suspended")
    unread = start("check", "chat", stdout=writing, stderr=writing)
    try:
        os.close(writing)
        time.sleep(1)
        suspended.send_signal(signal.SIGSTOP)
        time.sleep(11)
        os.close(folder)
        output_of("add", "chat", "1", "3", "later", timeout=20)

        suspended.send_signal(signal.SIGCONT)
        with open(reading, "rb") as output:
            assert output.read().lstrip(b".").startswith(b"waiting for the lock on chat\n")
        assert suspended.wait() == 0 and unread.wait() == 0
    finally:
        suspended.kill()
        unread.kill()


check_writer_among_readers()
check_scan_among_writers()
check_stuck_waiters()
shutil.rmtree("chat")
