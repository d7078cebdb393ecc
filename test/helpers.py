"""Helpers for the Python scripts beside this file."""
import os
import subprocess
import time
from collections import namedtuple

Answer = namedtuple("Answer", "code stdout stderr")


def write(path, text=""):
    """Writes a file, and makes the folders that it's in."""
    os.makedirs(os.path.dirname(path) or ".", exist_ok=True)
    with open(path, "w") as file:
        file.write(text)


def run(*arguments, timeout=None):
    """Runs the built program."""
    command = [os.environ["PROGRAM"], *arguments]
    result = subprocess.run(command, capture_output=True, text=True, timeout=timeout)
    return Answer(result.returncode, result.stdout, result.stderr)


def run_timed(label, *arguments, timeout=None):
    """Runs it, and also prints and returns how many seconds that took."""
    began = time.monotonic()
    answer = run(*arguments, timeout=timeout)
    seconds = time.monotonic() - began
    print(f"{label}: {seconds:.2f} s", flush=True)
    return answer, seconds
