#!/usr/bin/env python3
"""Runs the built program, $PROGRAM, while nobody is reading its standard error."""
import contextlib
import json
import os
import re
import signal
import socket
import subprocess
import threading
import time

FAILURE = b"gather: a call failed: "


@contextlib.contextmanager
def failing(jobs, within, stderr):
    """Starts the program on jobs of one stop each, with a provider that refuses connections."""
    with open("jobs", "w") as file:
        for job in range(jobs):
            print(json.dumps({"id": "route", "stops": [f"stop {job}"], "within": within}), file=file)

    with socket.socket() as not_listening, open("jobs") as file:
        not_listening.bind(("127.0.0.1", 0))
        gather = subprocess.Popen(
            [os.environ["PROGRAM"], "--quota", "100000/1s"],
            env={**os.environ, "PROVIDER_URL": f"http://127.0.0.1:{not_listening.getsockname()[1]}"},
            stdin=file,
            stdout=subprocess.PIPE,
            stderr=stderr,
        )
        watchdog = threading.Timer(30, gather.kill)
        watchdog.start()
        try:
            yield gather
        finally:
            watchdog.cancel()
            gather.kill()
            gather.wait()


def expect_reports(gather, jobs, status):
    lines = [gather.stdout.readline() for _ in range(jobs)]
    assert all(lines), f"only {sum(map(bool, lines))} reports came"
    reports = [json.loads(line) for line in lines]
    assert [(r["line"], r["status"]) for r in reports] == [(n + 1, status) for n in range(jobs)]


def reports_come_at_the_deadline_and_the_command_ends(stderr):
    began = time.monotonic()
    with failing(3000, 2, stderr) as gather:
        expect_reports(gather, 3000, "expired")
        assert 2 <= time.monotonic() - began < 6
        assert gather.wait() == 1 and gather.stdout.read() == b""


def a_stop_still_reports_every_job():
    with failing(3000, 3600, subprocess.PIPE) as gather:
        assert gather.stderr.readline().startswith(FAILURE), "a failure is logged when it happens"
        time.sleep(1)
        gather.send_signal(signal.SIGTERM)
        expect_reports(gather, 3000, "stopped")
        assert gather.wait() == -signal.SIGTERM


def a_late_reader_gets_whole_lines_and_a_count_of_the_rest():
    with failing(12000, 4, subprocess.PIPE) as gather:
        expect_reports(gather, 12000, "expired")
        lines = gather.stderr.read().splitlines()
        others = [line for line in lines if not line.startswith(FAILURE)]
        assert len(lines) > 10000 and len(others) == 2, others
        assert others[0] == b"gather: 0 complete, 12000 unfinished"
        assert re.fullmatch(rb"gather: left out \d{1,3}(,\d{3})* messages", others[1])


reports_come_at_the_deadline_and_the_command_ends(subprocess.PIPE)

ours, theirs = socket.socketpair()  # As a service manager's log would be.
reports_come_at_the_deadline_and_the_command_ends(theirs)

reader, writer = os.pipe()
os.close(reader)
reports_come_at_the_deadline_and_the_command_ends(writer)

a_stop_still_reports_every_job()
a_late_reader_gets_whole_lines_and_a_count_of_the_rest()
