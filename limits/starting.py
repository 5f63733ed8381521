#!/usr/bin/env python3
"""Measures what PROGRAM takes to start or refuse some of the hardest deals, for test/limits.sh."""
import os
import resource
import subprocess

# With no terminal, a deal that starts gets as far as saying so.
STARTED = (1, "there's no terminal")
REFUSED = (2, "no win found")

spent = 0
for holds, deal, (code, words) in [
    (2, 29199, STARTED),
    (2, 6254, STARTED),
    (0, 52, REFUSED),
    (2, 15058, REFUSED),  # This takes a long search for each number of holds.
]:
    command = [os.environ["PROGRAM"], "--holds", str(holds), str(deal)]
    run = subprocess.run(command, stdin=subprocess.DEVNULL, capture_output=True, text=True)
    assert run.returncode == code and words in run.stderr, run

    # The time is the processor's, since other scripts run beside this one.
    usage = resource.getrusage(resource.RUSAGE_CHILDREN)
    megabytes = usage.ru_maxrss * 1024 // 1_000_000
    seconds = usage.ru_utime + usage.ru_stime - spent
    spent += seconds
    assert megabytes < 250 and seconds < 5, f"{command[1:]} took {megabytes} MB and {seconds:.1f} s"
