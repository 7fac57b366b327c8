#!/usr/bin/env python3
"""Plays in a real Chromium, kills it, and expects every move to be there afterward.

A page test can't do this, since its browser never crashes.
"""
import sys, time

sys.dont_write_bytecode = True
from harness import begin, doomed_browser, new_profile, serve_site, wait_until_open

# The dice, the peppermints and the yawns that are left, as a screen reader would give them.
LABELS = "[...document.querySelectorAll('.place, .tokens')].map(it => it.ariaLabel).join('; ')"


def yawn(run, seat):
    wait_until_open(run)
    for _ in range(2):
        run(f"document.getElementById('seat-{seat}').click()")
    time.sleep(0.5)
    wait_until_open(run)


begin()
server = serve_site()
with new_profile() as profile:
    with doomed_browser(profile, server, choir=1) as run:
        # Chromium writes its first save to disk after five seconds, and then holds back.
        yawn(run, 7)
        time.sleep(6)
        yawn(run, 15)
        played = run(LABELS)
        assert "4 yawns left" in played, played

    # What a crash took is put back a moment after the page opens.
    with doomed_browser(profile, server, choir=1) as run:
        wait_until_open(run)
        deadline = time.monotonic() + 10
        while run(LABELS) != played:
            assert time.monotonic() < deadline, f"Played: {played}\nFound: {run(LABELS)}"
            time.sleep(0.1)
