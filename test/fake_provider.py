"""A provider with made-up times. To try the command, run: python3 test/fake_provider.py PORT"""
import json
import sys
import time
import zlib
from http.server import BaseHTTPRequestHandler, ThreadingHTTPServer


def travel_time(origin, destination):
    return 0 if origin == destination else 60 + zlib.crc32(f"{origin}>{destination}".encode()) % 1800


class Call(BaseHTTPRequestHandler):
    protocol_version = "HTTP/1.1"
    disable_nagle_algorithm = True

    def do_POST(self):
        tile = json.loads(self.rfile.read(int(self.headers["content-length"])))
        self.server.arrivals.append(time.monotonic())
        if not self.server.should_answer(self):
            self.close_connection = True
            return

        rows = [[travel_time(a, b) for b in tile["destinations"]] for a in tile["origins"]]
        body = json.dumps({"seconds": rows}).encode()
        self.send_response(200)
        self.send_header("content-type", "application/json")
        self.send_header("content-length", len(body))
        self.end_headers()
        self.wfile.write(body)

    def log_message(self, *_):
        pass


class Provider(ThreadingHTTPServer):
    """Hangs up on any call for which `should_answer` returns false."""

    request_queue_size = 128

    def __init__(self, port, should_answer=lambda call: True):
        super().__init__(("127.0.0.1", port), Call)
        self.should_answer = should_answer
        self.arrivals = []


if __name__ == "__main__":
    Provider(int(sys.argv[1])).serve_forever()
