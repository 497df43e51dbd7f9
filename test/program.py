"""Runs the built program, $PROGRAM, on a register, for the scripts in this folder."""

import json
import os
import subprocess
from pathlib import Path


def run(register, seconds, options=()):
    Path("group.json").write_text(json.dumps(register))
    command = [os.environ["PROGRAM"], *options, "group.json"]
    return subprocess.run(command, capture_output=True, text=True, timeout=seconds)


def report_on(register, seconds, options=()):
    outcome = run(register, seconds, options)
    assert outcome.returncode == 0, outcome.stderr
    return outcome.stdout


def report_in_thousands(register, seconds):
    """The report with --thousands, after its first line."""
    preface, report = report_on(register, seconds, ["--thousands"]).split("\n\n", 1)
    assert preface == "Amounts are in thousands, and may not add up because of rounding."
    return report
