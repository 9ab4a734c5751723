"""Runs the archive program for the test scripts, each of which takes its path as the argument."""
import os
import subprocess
import sys
import tempfile
from pathlib import Path

ARCHIVE = os.path.abspath(sys.argv[1])
FILE, ASIDE = Path("t"), Path("aside")


def run(*args, **options):
    """Returns the exit code, and the bytes that were printed on each stream."""
    options = {"stdout": subprocess.PIPE, "stderr": subprocess.PIPE, "timeout": 120, **options}
    done = subprocess.run([ARCHIVE, *args], **options)
    return done.returncode, done.stdout, done.stderr


def output_of(command, text, *args):
    """Returns what a command prints for a text. It has to succeed, and FILE is left alone."""
    Path("good").write_bytes(text)
    code, printed, errors = run(command, "good", *args)
    assert code == 0, errors
    return printed


def sift(text, **options):
    """Sifts a text from FILE to a new ASIDE, and returns what `run` does."""
    FILE.write_bytes(text)
    ASIDE.unlink(missing_ok=True)
    return run("sift", FILE, ASIDE, **options)


def run_tests(script_globals):
    """Calls each of a script's test_ functions, in an empty folder of its own."""
    for name, test in script_globals.items():
        if name.startswith("test_"):
            with tempfile.TemporaryDirectory() as folder:
                os.chdir(folder)
                test()
