"""Runs the built program for the scripts beside this file."""
import os
import subprocess


def run(*arguments, stdout=subprocess.PIPE, stderr=subprocess.PIPE, timeout=None):
    """Returns the finished process, whatever its exit code, with its output as bytes."""
    return subprocess.run([os.environ["PROGRAM"], *arguments], stdout=stdout, stderr=stderr, timeout=timeout)


def output(*arguments):
    """Returns the text that's printed by a run that has to succeed."""
    process = run(*arguments)
    assert process.returncode == 0, f"{arguments} exited with {process.returncode}: {process.stderr}"
    return process.stdout.decode()
