#!/usr/bin/env python3
"""Runs the built program on large groups, and checks what it prints with Python's own fractions."""

import sys

sys.dont_write_bytecode = True

from groups import check_group, group, scattered_group

check_group(scattered_group(3000))
check_group(group(30, lambda _: range(30)))  # All hold all.
