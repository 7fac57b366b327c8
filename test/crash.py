#!/usr/bin/env python3
"""Plays in a real Chromium, kills it, and expects every move to be there afterward.

A page test can't do this, since its browser never crashes.
"""
import contextlib, fcntl, functools, http.server, json, os, shutil, signal, subprocess, sys
import tempfile, threading, time

CHROMIUM = os.environ.get("CHROME_PATH") or shutil.which("chromium") or shutil.which("chrome")

# The dice, the peppermints and the yawns that are left, as a screen reader would give them.
LABELS = "[...document.querySelectorAll('.place, .tokens')].map(it => it.ariaLabel).join('; ')"


@contextlib.contextmanager
def doomed_browser(profile, address):
    """Gives a function that runs JavaScript in the page, and kills the browser at the end."""
    (its_input, commands), (replies, its_output) = os.pipe(), os.pipe()
    ends = [fcntl.fcntl(end, fcntl.F_DUPFD, 10) for end in (its_input, its_output)]
    flags = ["--headless", "--remote-debugging-pipe", "--disable-background-networking"]
    process = subprocess.Popen(
        [CHROMIUM, *flags, f"--user-data-dir={profile}"] + ["--no-sandbox"] * (os.getuid() == 0),
        preexec_fn=lambda: [os.dup2(ends[0], 3), os.dup2(ends[1], 4)],  # Chromium's own numbers.
        close_fds=False, start_new_session=True, stderr=subprocess.DEVNULL,
    )

    def call(method, session=None, **params):
        command = {"id": 1, "method": method, "params": params}
        os.write(commands, json.dumps(command | (session or {})).encode() + b"\0")
        while True:
            reply = json.loads(b"".join(iter(lambda: os.read(replies, 1), b"\0")))
            if "id" in reply:
                return reply.get("result", {})

    try:
        tab = call("Target.createTarget", url=address)
        session = call("Target.attachToTarget", **tab, flatten=True)
        yield lambda code: call("Runtime.evaluate", session, expression=code).get("result", {}).get("value")
    finally:
        os.killpg(process.pid, signal.SIGKILL)
        process.wait()


def wait_until_open(run):
    while not run("document.querySelector('.stage.open') != null"):
        time.sleep(0.1)


def yawn(run, seat):
    wait_until_open(run)
    for _ in range(2):
        run(f"document.getElementById('seat-{seat}').click()")
    time.sleep(0.5)
    wait_until_open(run)


def begin():
    """Skips the script if there's no Chromium, and ends it if it hangs."""
    if not CHROMIUM:
        with open(os.environ["SKIP_FILE"], "w") as reason:
            reason.write("It needs Chromium.")
        sys.exit()

    signal.signal(signal.SIGALRM, lambda *_: sys.exit("The page stopped answering."))
    signal.alarm(180)


def main():
    begin()
    files = functools.partial(http.server.SimpleHTTPRequestHandler, directory=os.environ["SITE"])
    server = http.server.ThreadingHTTPServer(("127.0.0.1", 0), files)
    threading.Thread(target=server.serve_forever, daemon=True).start()
    address = f"http://127.0.0.1:{server.server_port}/?choir=1"

    with tempfile.TemporaryDirectory(ignore_cleanup_errors=True) as profile:
        with doomed_browser(profile, address) as run:
            # Chromium writes its first save to disk after five seconds, and then holds back.
            yawn(run, 7)
            time.sleep(6)
            yawn(run, 15)
            played = run(LABELS)
            assert "4 yawns left" in played, played

        # What a crash took is put back a moment after the page opens.
        with doomed_browser(profile, address) as run:
            wait_until_open(run)
            deadline = time.monotonic() + 10
            while run(LABELS) != played:
                assert time.monotonic() < deadline, f"Played: {played}\nFound: {run(LABELS)}"
                time.sleep(0.1)


if __name__ == "__main__":
    main()
