#!/usr/bin/env python3
"""Runs the built program, $PROGRAM, on jobs that take it a long time to cut into tiles."""
import contextlib
import json
import os
import random
import signal
import subprocess
import sys
import threading
import time

sys.dont_write_bytecode = True
from fake_provider import Provider

# How long a busy machine may take over something that's due at once.
SLACK = 4
GRACE = 2

chance = random.Random(1)


def day_of_routes(routes, stops, customers):
    """Returns jobs, as (stops, seconds allowed), that all draw on the same customers."""
    city = [f"{number} Harbour Road" for number in range(customers)]
    return [(chance.sample(city, stops), 3600) for _ in range(routes)]


@contextlib.contextmanager
def running(jobs, is_piped=False):
    """Starts the program on these jobs, with a provider that hangs up on every call."""
    with open("jobs", "w") as file:
        for stops, within in jobs:
            print(json.dumps({"id": "route", "stops": stops, "within": within}), file=file)

    with Provider(0, lambda call: False) as provider, open("jobs") as file:
        threading.Thread(target=provider.serve_forever, daemon=True).start()
        cat = subprocess.Popen(["cat", "jobs"], stdout=subprocess.PIPE) if is_piped else None
        gather = subprocess.Popen(
            [os.environ["PROGRAM"], "--quota", "10/1s"],
            env={**os.environ, "PROVIDER_URL": f"http://127.0.0.1:{provider.server_port}"},
            stdin=cat.stdout if cat else file,
            stdout=subprocess.PIPE,
            stderr=subprocess.DEVNULL,
        )
        watchdog = threading.Timer(60, gather.kill)
        watchdog.start()
        try:
            yield gather, provider
        finally:
            watchdog.cancel()
            for process in filter(None, [gather, cat]):
                process.kill()
                process.wait()
            provider.shutdown()


def wait_for_calls(provider, calls, seconds):
    give_up = time.monotonic() + seconds
    while len(provider.arrivals) < calls:
        assert time.monotonic() < give_up, f"only {len(provider.arrivals)} calls came"
        time.sleep(0.05)


def a_stop_reports_a_large_file_of_overlapping_routes():
    jobs = day_of_routes(routes=100_000, stops=10, customers=30)
    with running(jobs) as (gather, _):
        time.sleep(3)
        gather.send_signal(signal.SIGTERM)
        reports = gather.stdout.readlines()
        assert len(reports) == len(jobs), f"only {len(reports)} reports came"


def deadlines_and_a_stop_are_kept_whatever_the_work(jobs):
    for within in 1, 2, 3:
        jobs.insert(chance.randrange(len(jobs)), (["far away"], within))

    with running(jobs) as (gather, provider):
        began = time.monotonic()
        reports = []
        for within in 1, 2, 3:
            reports.append(gather.stdout.readline())
            delay = time.monotonic() - began - within
            assert delay < SLACK, f"a report came {delay:.0f} s late"

        time.sleep(chance.random())
        gather.send_signal(signal.SIGTERM)
        stopped = time.monotonic()
        reports.append(gather.stdout.readline())
        assert time.monotonic() - stopped < GRACE + SLACK
        reports += gather.stdout

        expected = [(n + 1, "expired" if job[1] <= 3 else "stopped") for n, job in enumerate(jobs)]
        assert sorted((r["line"], r["status"]) for r in map(json.loads, reports)) == expected
        assert all(arrival < stopped + GRACE for arrival in provider.arrivals)


def calls_go_on_while_jobs_pour_in():
    jobs = day_of_routes(routes=60_000, stops=20, customers=40)
    with running(jobs, is_piped=True) as (_, provider):
        wait_for_calls(provider, 11, seconds=1 + SLACK)  # The quota allows ten at first.


def a_large_file_of_overlapping_routes_is_soon_under_way():
    with running(day_of_routes(routes=100_000, stops=10, customers=100)) as (_, provider):
        wait_for_calls(provider, 1, seconds=30)


a_stop_reports_a_large_file_of_overlapping_routes()
calls_go_on_while_jobs_pour_in()
a_large_file_of_overlapping_routes_is_soon_under_way()

for stops in 10, 25, 100:
    for most_customers in 3 * stops, 1_000_000:
        customers = chance.randint(most_customers // 2, most_customers)
        jobs = day_of_routes(400_000 // stops, stops, customers)
        deadlines_and_a_stop_are_kept_whatever_the_work(jobs)
