#!/usr/bin/env python3
"""Lists 200 concerts in a real Chromium, with a worker, and again when that can't be loaded.

A page test can't do this, since its workers are only simulated.
"""
import sys, time

sys.dont_write_bytecode = True
from harness import FULL_COUNTS, FULL_DIARY, begin, counts_seen, page_with, serve_site, watch_counts


def list_concerts(is_offline):
    server = serve_site()
    with page_with(FULL_DIARY, server) as run:
        if is_offline:
            server.shutdown()
            server.server_close()

        watch_counts(run)
        while all(text.startswith("Working out") for text in counts_seen(run)):
            time.sleep(0.1)

        *waiting, counts = counts_seen(run)
        assert counts == FULL_COUNTS, counts
        assert all(text.startswith("Working out") for text in waiting), waiting
        assert len(set(waiting)) >= 10, f"The page froze, and drew only {waiting}"


begin()
list_concerts(is_offline=False)
list_concerts(is_offline=True)
