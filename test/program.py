"""The ways in which the scripts run the built program. This isn't a script itself."""
import collections
import os
import subprocess
import time

PROGRAM = os.environ["PROGRAM"]

# Other tests hardly disturb the processor's seconds, as they do the clock's.
Cost = collections.namedtuple("Cost", "clock_seconds processor_seconds memory_kb")


def start(*arguments, stdin=subprocess.DEVNULL, stdout=subprocess.DEVNULL, stderr=None):
    """Returns the process, without waiting for it."""
    return subprocess.Popen([PROGRAM, *arguments], stdin=stdin, stdout=stdout, stderr=stderr)


def run(*arguments, input=b"", timeout=None):
    """Returns the exit code and the output of a command that may fail."""
    return subprocess.run([PROGRAM, *arguments], input=input, capture_output=True, timeout=timeout)


def output_of(*arguments, input=b"", timeout=None):
    """Returns what a command printed. It has to succeed."""
    outcome = run(*arguments, input=input, timeout=timeout)
    assert outcome.returncode == 0, (arguments, outcome.returncode, outcome.stderr)
    return outcome.stdout


def cost_of(*arguments, stdout=subprocess.DEVNULL, timeout=None):
    """Measures a command, which may print to a file. It has to succeed."""
    limit = ["timeout", str(timeout)] if timeout else []
    began = time.monotonic()
    with subprocess.Popen([*limit, PROGRAM, *arguments], stdout=stdout) as process:
        _, status, usage = os.wait4(process.pid, 0)
    assert status == 0, arguments
    return Cost(time.monotonic() - began, usage.ru_utime + usage.ru_stime, usage.ru_maxrss)
