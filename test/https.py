#!/usr/bin/env python3
"""Runs the built program, $PROGRAM, against a provider that has a certificate of its own making."""
import json
import os
import shutil
import ssl
import subprocess
import sys
import threading

sys.dont_write_bytecode = True
from fake_provider import Provider, travel_time

if not shutil.which("openssl"):
    with open(os.environ["SKIP_FILE"], "w") as file:
        file.write("it needs openssl to make a certificate")
    sys.exit(0)

subprocess.run(
    "openssl req -x509 -newkey rsa:2048 -nodes -keyout key.pem -out cert.pem -subj /CN=provider"
    " -addext subjectAltName=IP:127.0.0.1 -addext basicConstraints=critical,CA:FALSE".split(),
    check=True,
    capture_output=True,
)
tls = ssl.SSLContext(ssl.PROTOCOL_TLS_SERVER)
tls.load_cert_chain("cert.pem", "key.pem")


def report_for(within, **settings):
    run = subprocess.run(
        [os.environ["PROGRAM"], "--quota", "10/1s"],
        env={**os.environ, "PROVIDER_URL": f"https://127.0.0.1:{provider.server_port}", **settings},
        input=json.dumps({"id": "route", "stops": ["a", "b"], "within": within}).encode(),
        capture_output=True,
        timeout=60,
    )
    return json.loads(run.stdout)


with Provider(0) as provider:
    provider.socket = tls.wrap_socket(provider.socket, server_side=True)
    threading.Thread(target=provider.serve_forever, daemon=True).start()

    untrusted = report_for(within=3)
    assert untrusted["status"] == "expired" and "certificate" in untrusted["reason"], untrusted
    assert not provider.arrivals

    trusted = report_for(within=30, SSL_CERT_FILE=os.path.abspath("cert.pem"))
    assert trusted["seconds"] == [[travel_time(a, b) for b in "ab"] for a in "ab"], trusted
    provider.shutdown()
