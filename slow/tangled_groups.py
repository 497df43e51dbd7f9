#!/usr/bin/env python3
"""Checks that tangled groups get their exact report within a minute each.

Run it after `stet build`. It takes about two minutes in all, so the gate doesn't.
"""

import contextlib
import os
import sys
import tempfile
from pathlib import Path

project = Path(__file__).resolve().parent.parent
sys.dont_write_bytecode = True
sys.path.insert(0, str(project / "test"))
os.environ.setdefault("PROGRAM", str(project / "tmp" / "main"))

from large_group import check, rng

with tempfile.TemporaryDirectory() as folder, contextlib.chdir(folder):
    # Each company has a holder that's listed above it, and another anywhere in the group.
    check(1000, lambda n: [rng.randrange(n), rng.randrange(1000)], seconds=60)

    # Fewer companies with more holders, and one loop that runs through the whole group.
    check(450, lambda n: [rng.randrange(n), rng.randrange(450), rng.randrange(450)], seconds=60)
    check(3000, lambda n: [0, n % 2999 + 1], seconds=60)
