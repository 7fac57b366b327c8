"""What the scripts share: a server for the built site, and a real Chromium to open it in.

It has no #! line, so Stet doesn't run it as a script.
"""
import contextlib, fcntl, functools, http.server, json, os, shutil, signal, subprocess, sys
import tempfile, threading, time

CHROMIUM = os.environ.get("CHROME_PATH") or shutil.which("chromium") or shutil.which("chrome")

# As many concerts as a diary holds, each sung without a yawn, and the record that they make.
FULL_DIARY = {number: ["finish"] for number in range(200, 0, -1)}
FULL_COUNTS = "You’re ahead in 7, behind in 187 and level in 6."

OPEN_RECORD = """document.querySelector('[aria-label="Your concerts"]').click()"""


def begin():
    """Skips the script if there's no Chromium, and ends it if it hangs."""
    if not CHROMIUM:
        with open(os.environ["SKIP_FILE"], "w") as reason:
            reason.write("It needs Chromium.")
        sys.exit()

    signal.signal(signal.SIGALRM, lambda *_: sys.exit("The page stopped answering."))
    signal.alarm(180)


def serve_site(handler=http.server.SimpleHTTPRequestHandler):
    """Starts a server, which lasts until it's shut down or the script ends."""
    files = functools.partial(handler, directory=os.environ["SITE"])
    server = http.server.ThreadingHTTPServer(("127.0.0.1", 0), files)
    threading.Thread(target=server.serve_forever, daemon=True).start()
    return server


def new_profile():
    return tempfile.TemporaryDirectory(ignore_cleanup_errors=True)


@contextlib.contextmanager
def doomed_browser(profile, server, choir):
    """Opens a choir, gives a function that runs JavaScript there, and then kills the browser."""
    (its_input, commands), (replies, its_output) = os.pipe(), os.pipe()
    ends = [fcntl.fcntl(end, fcntl.F_DUPFD, 10) for end in (its_input, its_output)]
    flags = ["--headless", "--remote-debugging-pipe", "--disable-background-networking"]
    process = subprocess.Popen(
        [CHROMIUM, *flags, f"--user-data-dir={profile}"] + ["--no-sandbox"] * (os.getuid() == 0),
        preexec_fn=lambda: [os.dup2(ends[0], 3), os.dup2(ends[1], 4)],  # Chromium's own numbers.
        close_fds=False, start_new_session=True, stderr=subprocess.DEVNULL,
    )

    def call(method, session=None, **params):
        command = {"id": 1, "method": method, "params": params}
        os.write(commands, json.dumps(command | (session or {})).encode() + b"\0")
        while True:
            reply = json.loads(b"".join(iter(lambda: os.read(replies, 1), b"\0")))
            if "id" in reply:
                return reply.get("result", {})

    try:
        address = f"http://127.0.0.1:{server.server_port}/?choir={choir}"
        tab = call("Target.createTarget", url=address)
        session = call("Target.attachToTarget", **tab, flatten=True)
        yield lambda code: call("Runtime.evaluate", session, expression=code).get("result", {}).get("value")
    finally:
        os.killpg(process.pid, signal.SIGKILL)
        process.wait()


def wait_until_open(run):
    while not run("document.querySelector('.stage.open') != null"):
        time.sleep(0.1)


@contextlib.contextmanager
def page_with(concerts, server):
    """Opens the page in a fresh browser that has these concerts saved, with the latest first."""
    diary = json.dumps({"entries": [{"number": n, "moves": m} for n, m in concerts.items()]})
    with new_profile() as profile, doomed_browser(profile, server, choir=500) as run:
        wait_until_open(run)

        # Today's diary is in an area whose keys are Stet's own affair. The earlier version's has a
        # plain key, and the page reads it just the same until a move is made.
        run(f"localStorage.concerts = '{diary}'")

        # With the old page's stage gone, the wait can end only once the new one has loaded.
        run("document.body.remove(); location.reload()")
        wait_until_open(run)
        yield run


def watch_counts(run):
    """Opens the record, and starts to note what's above the list in each frame that's drawn."""
    run("""
        var seen = [];
        %s;
        requestAnimationFrame(function note() {
            const text = document.querySelector('.counts').textContent;
            if (text != seen.at(-1)) seen.push(text);
            requestAnimationFrame(note);
        });
    """ % OPEN_RECORD)


def counts_seen(run):
    """What `watch_counts` has noted so far, with an item for each change."""
    return json.loads(run("JSON.stringify(seen)"))
