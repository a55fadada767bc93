"""Starts the built program for the scripts in this folder."""
import os
import pathlib
import subprocess
import sys

TIMEOUT_SECONDS = 60


def start(*options):
    """Starts a run, whose output is kept for `finish`."""
    return subprocess.Popen([os.environ["PROGRAM"], *map(str, options)], stdout=subprocess.PIPE)


def finish(process):
    """Waits for a run to end, and returns its exit code and its output."""
    try:
        output, _ = process.communicate(timeout=TIMEOUT_SECONDS)
    finally:
        process.kill()
    return process.returncode, output.decode()


def run(*options):
    """Returns the output of a run that has to succeed."""
    exit_code, output = finish(start(*options))
    assert exit_code == 0, (options, exit_code)
    return output


def skip(reason):
    """Ends a script that can't do its checks on this machine."""
    pathlib.Path(os.environ["SKIP_FILE"]).write_text(reason)
    sys.exit()
