#!/usr/bin/env python3
"""Runs the built program, $PROGRAM, on jobs that take it a long time to cut into tiles."""
import contextlib
import json
import os
import random
import signal
import subprocess
import sys
import threading
import time

sys.dont_write_bytecode = True
from fake_provider import Provider

# How long a busy machine may take over something that's due at once.
SLACK = 4

chance = random.Random(1)


def day_of_routes(routes, stops, customers):
    """Returns jobs, as (stops, seconds allowed), that all draw on the same customers."""
    city = [f"{number} Harbour Road" for number in range(customers)]
    return [(chance.sample(city, stops), 3600) for _ in range(routes)]


@contextlib.contextmanager
def running(jobs):
    """Starts the program on a file of these jobs, with a provider that hangs up on every call."""
    with open("jobs", "w") as file:
        for stops, within in jobs:
            print(json.dumps({"id": "route", "stops": stops, "within": within}), file=file)

    with Provider(0, lambda call: False) as provider, open("jobs") as file:
        threading.Thread(target=provider.serve_forever, daemon=True).start()
        gather = subprocess.Popen(
            [os.environ["PROGRAM"], "--quota", "10/1s"],
            env={**os.environ, "PROVIDER_URL": f"http://127.0.0.1:{provider.server_port}"},
            stdin=file,
            stdout=subprocess.PIPE,
            stderr=subprocess.DEVNULL,
        )
        watchdog = threading.Timer(60, gather.kill)
        watchdog.start()
        try:
            yield gather, provider
        finally:
            watchdog.cancel()
            gather.kill()
            gather.wait()
            provider.shutdown()


def a_stop_reports_a_large_file_of_overlapping_routes():
    jobs = day_of_routes(routes=100_000, stops=10, customers=30)
    with running(jobs) as (gather, _):
        time.sleep(3)
        gather.send_signal(signal.SIGTERM)
        reports = gather.stdout.readlines()
        assert len(reports) == len(jobs), f"only {len(reports)} reports came"


a_stop_reports_a_large_file_of_overlapping_routes()
