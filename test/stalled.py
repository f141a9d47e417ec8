#!/usr/bin/env python3
"""Leaves each command's output unread, at drawn points, while other commands write.

The writers have to finish, and the output has to be what it would have been without them. A
simulated machine can't show this, since its output never fills up.
"""
import fcntl
import functools
import os
import random
import select
import shutil
import signal
from subprocess import PIPE, TimeoutExpired

import program
from program import start

WAIT_SECONDS = 20
rng = random.Random(1)

# A command that's held up by an unread output would otherwise wait for ever.
run = functools.partial(program.run, timeout=WAIT_SECONDS)


def store(keys, sizes=(0, 100, 100, 900, 900, 3000)):
    lines = b"".join(b"%d\t%d\t%s\n" % (*key, b"x" * rng.choice(sizes)) for key in keys)
    assert run("import", "chat", input=lines).returncode == 0


def scattered(count):
    return [(rng.randrange(5), rng.getrandbits(60)) for _ in range(count)]


def write():
    """Splits and shifts pages all over the archive, and adds a run and a live message."""
    conversation, start, step = rng.randrange(6), rng.getrandbits(60), rng.choice([1, -1])
    store(scattered(300) + [(conversation, start + step * i) for i in range(100)])
    assert run("add", "chat", "5", str(rng.getrandbits(60)), "live").returncode == 0


def fresh_archive():
    shutil.rmtree("chat", ignore_errors=True)
    shutil.copytree("original", "chat")


def check_slow_reader(command, meanwhile):
    """Calls `meanwhile` once the command has begun to print, and again as more is read."""
    fresh_archive()
    expected = run(*command)
    assert expected.returncode == 0 and len(expected.stdout) > 2 << 16, command
    with start(*command, stdout=PIPE, stderr=PIPE) as process:
        try:
            assert select.select([process.stdout], [], [], WAIT_SECONDS)[0], command
            seen = b""
            for act in meanwhile:
                act()
                seen += process.stdout.read(rng.randrange(len(expected.stdout) // len(meanwhile)))
            assert seen + process.stdout.read() == expected.stdout and process.wait() == 0, command
        finally:
            process.kill()


def check_scan_under_deletes():
    """It may leave out what's deleted while it waits, but gives all the rest, and nothing else."""
    fresh_archive()
    before = run("scan", "chat").stdout.splitlines()
    with start("scan", "chat", stdout=PIPE, stderr=PIPE) as process:
        try:
            seen = b""
            for _ in range(10):
                seen += process.stdout.read(1 + rng.randrange(3_000_000))
                first = rng.getrandbits(60)
                assert run("delete", "chat", "--from", str(first), "--to", str(first + (1 << 56))).returncode == 0
                write()
            seen = (seen + process.stdout.read()).splitlines()
            assert process.wait() == 0
        finally:
            process.kill()

    expected = set(seen) | set(run("scan", "chat").stdout.splitlines())
    assert seen == [line for line in before if line in expected] and len(seen) < len(before)


def printing_delete(meanwhile, is_read_to_end=True):
    """Returns what `delete --print` of every message printed, its exit code and its last words."""
    fresh_archive()
    with start("delete", "chat", "--from", str(-1 << 63), "--print", stdout=PIPE, stderr=PIPE) as process:
        try:
            seen = b""
            for act in meanwhile:
                seen += process.stdout.read(1 + rng.randrange(3_000_000))
                act()
            if is_read_to_end:
                seen += process.stdout.read()
            process.stdout.close()
            return seen, process.wait(WAIT_SECONDS), process.stderr.read()
        finally:
            process.kill()


def check_printing_deletes():
    """It takes just what it has printed, though all that arrives meanwhile matches its options."""
    before = run("scan", "original").stdout
    report = f"deleted {len(before.splitlines()):,} messages\n".encode()
    arrived = []

    def add_history():
        keys = scattered(400)
        store(keys, sizes=[100])
        arrived.extend(keys)

    assert printing_delete([add_history] * 8) == (before, 0, report)
    assert run("scan", "chat").stdout == b"".join(b"%d\t%d\t%s\n" % (*key, b"x" * 100) for key in sorted(arrived))

    # The first message has been printed by then, and the last hasn't.
    ends = [line.split(b"\t")[:2] for line in (before.splitlines()[0], before.splitlines()[-1])]

    def replace_ends():
        for conversation, at in ends:
            assert run("delete", "chat", "-c", conversation, "--from", at, "--to", at).stdout == b"deleted 1 message\n"
            assert run("add", "chat", conversation, at, "new").returncode == 0

    fewer = f"deleted {len(before.splitlines()) - 2:,} messages\n".encode()
    assert printing_delete([replace_ends]) == (b"".join(before.splitlines(True)[:-1]), 0, fewer)
    assert run("scan", "chat").stdout == b"".join(b"%s\t%s\tnew\n" % tuple(key) for key in ends)

    def swap():
        os.rename("chat", "moved")
        shutil.copytree("original", "chat")

    assert printing_delete([swap]) == (before, 0, report)
    assert run("scan", "moved").stdout == b"" and run("scan", "chat").stdout == before
    remove()

    _, exit_code, _ = printing_delete([lambda: None] * 3, is_read_to_end=False)
    assert exit_code == -signal.SIGPIPE and run("scan", "chat").stdout == before


def check_full_pipe(command, exit_code=0, room=0):
    """Even one line has to wait, if another command has filled the pipe but for `room` bytes."""
    reading, writing = os.pipe()

    # The program would enlarge a smaller pipe, and not have to wait.
    fcntl.fcntl(writing, fcntl.F_SETPIPE_SZ, 1 << 20)
    os.set_blocking(writing, False)
    try:
        while True:
            os.write(writing, b"." * 4096)
    except BlockingIOError:
        os.set_blocking(writing, True)
    assert len(os.read(reading, room)) == room

    with start(*command, stdout=writing, stderr=writing) as process, open(reading, "rb") as output:
        try:
            os.close(writing)
            try:
                process.wait(0.5)
                raise AssertionError(f"{command} ended with its output unread")
            except TimeoutExpired:
                assert run("add", "chat", "-1", str(rng.getrandbits(60)), "live").returncode == 0
            assert output.read().endswith(b"\n") and process.wait() == exit_code, command
        finally:
            process.kill()


def move():
    os.rename("chat", "moved")
    write()


def remove():
    shutil.rmtree("moved")


store(scattered(30_000) + [(9, 1)])
store([(7, 1)], sizes=[3_000_000])
os.rename("chat", "original")

for command in ["scan chat", "scan chat -c 2 --from 1000", "get chat 7 1", "leaves chat"]:
    check_slow_reader(command.split(), [write] * 6)
    check_slow_reader(command.split(), [write, move, write, remove, write])

check_scan_under_deletes()
check_printing_deletes()

fresh_archive()
for command in ["scan chat -c 9", "get chat 9 1", "leaves chat", "report chat", "check chat", "import chat"]:
    check_full_pipe(command.split())
check_full_pipe("delete chat -c 3".split())
check_full_pipe("delete chat -c 2 --print".split())
check_full_pipe("delete chat -c 2 --print".split())  # This time it only has its last line to write.
check_full_pipe("get chat 9 2".split(), exit_code=1)

# These stall in their last messages, which come alone or after two whole batches.
for count, room in [(1, 0), (180, 160 << 10)]:
    store([(-2, at) for at in range(count)], sizes=[1000])
    check_full_pipe("scan chat -c -2".split(), room=room)
    check_full_pipe("delete chat -c -2 --print".split(), room=room)

# A command that meets damage has the lines before it to print, and then its error.
last_leaf = int(run("leaves", "chat").stdout.splitlines()[-1].split(b"\t")[0])
with open("chat/pages", "r+b") as pages:
    pages.seek(last_leaf * 4096 + 100)
    pages.write(b"garbage")
for command in ["scan chat -c 4 --from %d" % (990 << 50), "leaves chat", "report chat", "check chat"]:
    check_full_pipe(command.split(), exit_code=3)

shutil.rmtree("chat")
shutil.rmtree("original")
