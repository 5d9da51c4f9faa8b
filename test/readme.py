#!/usr/bin/env python3
"""Plays the example in README.md on a fresh server."""
import pathlib

from harness import Server, run_cases

README = pathlib.Path(__file__).resolve().parent.parent / "README.md"


def the_example_runs_as_shown():
    section = README.read_text().split("## Running your first job\n")[1].split("\n## ")[0]
    lines = [line.strip() for line in section.splitlines() if line.startswith("    ")]
    assert lines[-1].startswith("done "), "the example doesn't end with its job"
    with Server() as server:
        caller = server.connect()
        for line in lines:
            if line.startswith("> "):
                caller.send(line.removeprefix("> "))
            else:
                assert (got := caller.receive()) == line, f"got {got!r}, and not {line!r}"


run_cases(the_example_runs_as_shown)
