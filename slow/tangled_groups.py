#!/usr/bin/env python3
"""Checks that tangled groups get their exact report within a minute each.

Run it after `stet build`. It takes about two minutes in all, so the gate doesn't.
"""

import contextlib
import os
import sys
import tempfile
from pathlib import Path

project = Path(__file__).resolve().parent.parent
sys.dont_write_bytecode = True
sys.path.insert(0, str(project / "test"))
os.environ.setdefault("PROGRAM", str(project / "tmp" / "main"))

from groups import check_group, group, rng

with tempfile.TemporaryDirectory() as folder, contextlib.chdir(folder):
    for companies in [
        # Each company has a holder that's listed above it, and another anywhere in the group.
        group(1000, lambda n: [rng.randrange(n), rng.randrange(1000)]),
        # Fewer companies with more holders.
        group(450, lambda n: [rng.randrange(n), rng.randrange(450), rng.randrange(450)]),
        # One loop that runs through the whole group.
        group(3000, lambda n: [0, n % 2999 + 1]),
    ]:
        check_group(companies, seconds=60)
