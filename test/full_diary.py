#!/usr/bin/env python3
"""Lists 200 concerts in a real Chromium, with a worker, and again when that can't be loaded.

A page test can't do this, since its workers are only simulated.
"""
import functools, http.server, json, os, sys, tempfile, threading, time

sys.dont_write_bytecode = True
from crash import begin, doomed_browser, wait_until_open

DIARY = json.dumps({"entries": [{"number": n, "moves": ["finish"]} for n in range(200, 0, -1)]})

# Opens the list, and notes what's above it in each frame that's drawn.
WATCH = """
    var seen = [];
    document.querySelector('[aria-label="Your concerts"]').click();
    requestAnimationFrame(function note() {
        seen.push(document.querySelector('.counts').textContent);
        requestAnimationFrame(note);
    });
"""


def list_concerts(is_offline):
    files = functools.partial(http.server.SimpleHTTPRequestHandler, directory=os.environ["SITE"])
    server = http.server.ThreadingHTTPServer(("127.0.0.1", 0), files)
    threading.Thread(target=server.serve_forever, daemon=True).start()
    address = f"http://127.0.0.1:{server.server_port}/?choir=201"

    with tempfile.TemporaryDirectory(ignore_cleanup_errors=True) as profile:
        with doomed_browser(profile, address) as run:
            wait_until_open(run)
            run(f"localStorage.concerts = '{DIARY}'; document.body.remove(); location.reload()")
            wait_until_open(run)
            if is_offline:
                server.shutdown()
                server.server_close()

            run(WATCH)
            while not run("seen.some(text => !text.startsWith('Working out'))"):
                time.sleep(0.1)

            *waiting, counts = json.loads(run("JSON.stringify([...new Set(seen)])"))
            assert counts == "You’re ahead in 7, behind in 187 and level in 6.", counts
            assert all(text.startswith("Working out") for text in waiting), waiting
            assert len(waiting) >= 10, f"The page froze, and drew only {waiting}"


if __name__ == "__main__":
    begin()
    list_concerts(is_offline=False)
    list_concerts(is_offline=True)
