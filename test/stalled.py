#!/usr/bin/env python3
"""Lists concerts in a real Chromium, after the page's server has stopped answering.

A page test can't do this, since its workers are only simulated, and load no script.
"""
import contextlib, http.server, sys, threading, time

sys.dont_write_bytecode = True
from harness import FULL_COUNTS, FULL_DIARY, OPEN_RECORD
from harness import begin, counts_seen, page_with, serve_site, watch_counts


def yawns(*seats):
    return [{"yawn": seat} for seat in seats]


SIX = {
    63: ["finish"],
    28: yawns(17, 1, 10, 2) + ["finish"],
    9: yawns(8, 4, 1, 6) + ["finish"],
    13: ["finish"],
    87: yawns(18, 16, 16, 16, 16, 17),
    1: yawns(7, 4, 3, 13, 18, 0),
}
SIX_FIGURES = "26 13 +13, 105 100 +5, 52 58 −6, 27 27 ±0, 31 79 −48, 23 59 −36"
SIX_COUNTS = "You’re ahead in 2, behind in 3 and level in 1."

CLOSE_RECORD = "document.querySelector('.history footer button').click()"
COUNTS = "document.querySelector('.counts')?.textContent"
FIGURES = """[...document.querySelectorAll('.history tr:has(a)')]
    .map(row => [...row.cells].slice(3).map(cell => cell.textContent).join(' ')).join(', ')"""


class Files(http.server.SimpleHTTPRequestHandler):
    """Holds each request that comes during a stall, even after the server has recovered."""

    def do_GET(self):
        if self.server.stall == "before its answer":
            self.server.answers_late.wait()
        super().do_GET()

    def copyfile(self, file, reply):
        reply.write(file.read(100))
        if self.server.stall == "partway through":
            self.server.answers_late.wait()
        super().copyfile(file, reply)


@contextlib.contextmanager
def stalled_page(concerts, stall="before its answer"):
    """Loads the page with these concerts saved, stalls its server, and gives both."""
    server = serve_site(Files)
    server.stall, server.answers_late = None, threading.Event()
    with page_with(concerts, server) as run:
        server.stall = stall
        yield run, server


def expect_counts(run, expected, seconds):
    deadline = time.monotonic() + seconds
    while (found := run(COUNTS)) != expected:
        assert time.monotonic() < deadline, f"After {seconds} s, the list says: {found}"
        time.sleep(0.1)


def list_six_concerts():
    with stalled_page(SIX) as (run, _):
        run(OPEN_RECORD)
        expect_counts(run, SIX_COUNTS, 10)
        assert run(FIGURES) == SIX_FIGURES, run(FIGURES)


def list_full_diary(recovers):
    with stalled_page(FULL_DIARY) as (run, server):
        run(OPEN_RECORD)
        if recovers:
            time.sleep(3)
            server.stall = None
            run(CLOSE_RECORD)
            run(OPEN_RECORD)
        expect_counts(run, FULL_COUNTS, 17 if recovers else 20)


def answer_late(stall, while_filling_in):
    """However a stall begins and ends, the page goes on drawing, and never counts backward."""
    with stalled_page(FULL_DIARY, stall) as (run, server):
        watch_counts(run)
        if while_filling_in:
            while run(COUNTS).endswith(" 200 to go"):
                time.sleep(0.05)
            server.answers_late.set()

        expect_counts(run, FULL_COUNTS, 20)
        figures = run(FIGURES)
        server.answers_late.set()
        time.sleep(1)
        assert run(FIGURES) == figures

        *waiting, counts = counts_seen(run)
        to_go = [int(text.split()[-3]) for text in waiting]
        assert counts == FULL_COUNTS and to_go == sorted(to_go, reverse=True), (to_go, counts)
        assert len(to_go) >= 10, f"The page froze, and drew only {to_go}"


begin()
list_six_concerts()
list_full_diary(recovers=False)
list_full_diary(recovers=True)
answer_late("before its answer", while_filling_in=True)
answer_late("partway through", while_filling_in=False)
