#!/usr/bin/env python3
"""Stops the built program partway through saving a book, and changes its folder meanwhile."""
import os
import pathlib
import shutil
import signal
import tempfile

from program import finish, run, skip, start

TOP = os.getcwd()
BOOK = ["--book", "24xcalm:5"]


def make_book(seed, folder, *options):
    return run(*BOOK, "-s", seed, "-o", folder, *options)


def files_in(folder):
    return {file.name: file.read_bytes() for file in pathlib.Path(folder).iterdir()}


def save_during(change, is_link=False):
    """Saves the first book in `book`, in a new working folder. Returns its exit code and output."""
    # A save takes milliseconds, so it can end before the signal comes.
    for _ in range(100):
        os.chdir(tempfile.mkdtemp(dir=TOP))
        if is_link:
            os.mkdir("real")
            os.symlink("real", "book")

        process = start(*BOOK, "-s", 1, "-o", "book")
        while not os.path.exists("book/page-002.svg") and process.poll() is None:
            pass
        process.send_signal(signal.SIGSTOP)
        try:
            if process.returncode is None:
                os.waitid(os.P_PID, process.pid, os.WSTOPPED | os.WEXITED | os.WNOWAIT)
            is_partway = not os.path.exists("book/page-027.svg")
            if is_partway:
                change()
        finally:
            process.send_signal(signal.SIGCONT)
            outcome = finish(process)
        if is_partway:
            return outcome

    skip("every save ended before it could be stopped")


def replace_with_book():
    os.rename("book", "old")
    make_book(100, "book")


def replace_with_empty_folder():
    os.rename("book", "old")
    os.mkdir("book")


def point_at_finished_book():
    make_book(100, "finished", "--first-page", "50")
    os.remove("book")
    os.symlink("finished", "book")


def remove_and_make_book():
    shutil.rmtree("book")
    make_book(100, "book")


contents = make_book(1, "first")
make_book(100, "second")
make_book(100, "later", "--first-page", "50")
first, second, later = map(files_in, ["first", "second", "later"])

assert save_during(replace_with_book) == (0, contents)
assert files_in("old") == first and files_in("book") == second

assert save_during(replace_with_empty_folder) == (0, contents)
assert files_in("old") == first and files_in("book") == {}

assert save_during(point_at_finished_book, is_link=True) == (0, contents)
assert files_in("real") == first and files_in("finished") == later

assert save_during(remove_and_make_book) == (1, "")
assert files_in("book") == second
