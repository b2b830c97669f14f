#!/usr/bin/env python3
"""Runs the built program, $PROGRAM, with real sockets, signals and sizes."""
import contextlib
import json
import os
import random
import signal
import subprocess
import sys
import threading
import time

sys.dont_write_bytecode = True
from fake_provider import Provider, travel_time


@contextlib.contextmanager
def running(options, jobs, should_answer=lambda call: True):
    """Starts a provider, and the program with these (stops, seconds allowed) as its input file."""
    with open("jobs", "w") as file:
        for stops, within in jobs:
            print(json.dumps({"id": "route", "stops": list(stops), "within": within}), file=file)

    with Provider(0, should_answer) as provider, open("jobs") as file:
        threading.Thread(target=provider.serve_forever, daemon=True).start()
        gather = subprocess.Popen(
            [os.environ["PROGRAM"], *options.split()],
            env={**os.environ, "PROVIDER_URL": f"http://127.0.0.1:{provider.server_port}"},
            stdin=file,
            stdout=subprocess.PIPE,
        )
        try:
            yield gather, provider
        finally:
            gather.kill()
            gather.wait()
            provider.shutdown()


def statuses(gather):
    """Waits for the end, checks every complete table, and returns the statuses in input order."""
    reports = [json.loads(line) for line in gather.communicate(timeout=120)[0].splitlines()]
    for report in reports:
        if report["status"] == "complete":
            stops = report["stops"]
            assert report["seconds"] == [[travel_time(a, b) for b in stops] for a in stops]
    return [report["status"] for report in sorted(reports, key=lambda report: report["line"])]


def quota_holds_when_reused_connections_drop():
    """An HTTP client likes to repeat such a call by itself, and no quota would count that."""

    def only_first_on_connection(call):
        is_first = not hasattr(call, "was_used")
        call.was_used = True
        return is_first

    options = "--quota 2/400ms --concurrency 1 --tile-size 2"
    with running(options, [("abcd", 100)], only_first_on_connection) as (gather, provider):
        assert statuses(gather) == ["complete"]
        times = provider.arrivals
        assert len(times) > 4, "no connection was reused"
        assert all(later - earlier >= 0.4 for earlier, later in zip(times, times[2:])), times


def retry_after_holds_when_the_reply_breaks_off(status, body):
    def say_busy(call):
        call.wfile.write(b"HTTP/1.1 %d Busy\r\nretry-after: 60\r\n%s" % (status, body))

    with running("--quota 100/1s", [("ab", 2)], say_busy) as (gather, provider):
        assert statuses(gather) == ["expired"]
        assert len(provider.arrivals) == 1, f"{len(provider.arrivals)} calls came"


def provider_sees_a_cancel_only_after_the_last_deadline():
    hung_up = threading.Event()

    def stall(call):
        with contextlib.suppress(ConnectionResetError):  # The client may hang up with a reset.
            call.rfile.read(1)
        hung_up.set()

    # The quota keeps the third route waiting, and so the program running, after the cancel.
    began = time.monotonic()
    jobs = [("ab", 1), ("ba", 4), ("cd", 100)]
    with running("--quota 1/1h --timeout 1h", jobs, stall) as (gather, provider):
        assert hung_up.wait(60) and time.monotonic() - began >= 4
        assert gather.poll() is None and len(provider.arrivals) == 1

        gather.send_signal(signal.SIGTERM)
        assert statuses(gather) == ["expired", "expired", "stopped"]
        assert gather.returncode == -signal.SIGTERM


def a_full_output_pipe_holds_up_no_calls():
    jobs = [([f"{route}-{stop}" for stop in range(30)], 100) for route in range(100)]
    with running("--quota 100000/1s", jobs) as (gather, provider):
        give_up = time.monotonic() + 60
        while len(provider.arrivals) < 100 * 9:
            assert time.monotonic() < give_up
            time.sleep(0.05)
        assert statuses(gather) == ["complete"] * 100


def unreadable_input_is_not_taken_for_no_jobs():
    folder = os.open(".", os.O_RDONLY)
    settings = {**os.environ, "PROVIDER_URL": "http://127.0.0.1:1"}
    run = subprocess.run([os.environ["PROGRAM"], "--quota", "1/1s"], env=settings, stdin=folder)
    assert run.returncode == 3


def a_stop_while_reading_loses_no_job_that_was_read():
    """A bad line is reported at once, so the reports show when reading began and how far it got."""
    with open("jobs", "w") as file:
        for line in range(1, 300_001):
            job = {"id": "route", "stops": [f"stop {line}"], "within": 3600}
            print(json.dumps([] if line % 100 == 1 else job), file=file)

    with subprocess.Popen(["cat", "jobs"], stdout=subprocess.PIPE) as cat, open("jobs") as file:
        for source in cat.stdout, file:
            with subprocess.Popen(
                [os.environ["PROGRAM"], "--quota", "1/1h"],
                env={**os.environ, "PROVIDER_URL": "http://127.0.0.1:1"},
                stdin=source,
                stdout=subprocess.PIPE,
            ) as gather:
                first = gather.stdout.readline()
                gather.send_signal(signal.SIGTERM)
                lines = sorted(json.loads(report)["line"] for report in [first, *gather.stdout])
            assert lines == list(range(1, len(lines) + 1)) and len(lines) > 1
            assert gather.returncode == -signal.SIGTERM


def a_large_day():
    """One route of 500 stops, and 30 routes of 60 that each have 10 variants with a stop added."""
    city = [f"{number} Harbour Road" for number in range(5000)]
    chance = random.Random(1)
    routes = [chance.sample(city, 500)]
    for _ in range(30):
        usual = chance.sample(city, 60)
        routes += [usual + [chance.choice(city)] for _ in range(10)]

    with running("--quota 100000/1s", [(stops, 600) for stops in routes]) as (gather, provider):
        assert statuses(gather) == ["complete"] * len(routes) and gather.returncode == 0
        calls_alone = 50 * 50 + 300 * 7 * 7
        print(f"{len(provider.arrivals)} calls, and {calls_alone} without sharing")
        assert len(provider.arrivals) < calls_alone * 0.6


quota_holds_when_reused_connections_drop()
retry_after_holds_when_the_reply_breaks_off(429, b"content-length: 100\r\n\r\nslow d")
retry_after_holds_when_the_reply_breaks_off(503, b"transfer-encoding: chunked\r\n\r\n9\r\nslow d")
provider_sees_a_cancel_only_after_the_last_deadline()
a_full_output_pipe_holds_up_no_calls()
unreadable_input_is_not_taken_for_no_jobs()
a_stop_while_reading_loses_no_job_that_was_read()
a_large_day()
