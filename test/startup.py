#!/usr/bin/env python3
"""Checks how the built server refuses to start."""
import os
import subprocess

from harness import COMMAND, Client, running_server


def expect_refusal(command, code, reason, **settings):
    run = subprocess.run(command, env=os.environ | settings, capture_output=True, timeout=10)
    assert run.returncode == code and reason in run.stderr and run.stdout == b"", run


expect_refusal(COMMAND[:1], 2, b"--listen")
expect_refusal(COMMAND, 2, b"needs at least 32M of memory", STET_MEMORY="31M")
with running_server():
    expect_refusal(COMMAND, 1, b"in use")
    assert Client().ask("ann", "\n").startswith("Hello, ann.")
