#!/usr/bin/env python3
"""Starts the server with lists of tokens that it has to refuse."""
import os
import subprocess

from server import LONGEST_SUPPLIER, environment, token_of

for bad in [
    {"DESIGNER_TOKENS": f"dana:{token_of('acme')}"},
    {"DESIGNER_TOKENS": f"{LONGEST_SUPPLIER}:{token_of('dana')}"},
    {"SUPPLIER_TOKENS": f"a/b:{token_of('acme')}"},
]:
    program = [os.environ["PROGRAM"]]
    ended = subprocess.run(program, env=environment(**bad), capture_output=True, timeout=30)
    assert ended.returncode == 2, (bad, ended)
