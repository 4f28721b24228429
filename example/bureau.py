"""Runs a command with BUREAU_URL set to a made-up bureau, which lasts as long as the command does.

    python3 example/bureau.py COMMAND...

The bureau listens on the loopback address, and its answers are in answers.json.
"""
import json
import os
import subprocess
import sys
import threading
from http.server import BaseHTTPRequestHandler, HTTPServer
from pathlib import Path
from urllib.parse import parse_qs, urlparse

ANSWERS = json.loads(Path(__file__).with_name("answers.json").read_text())


class Handler(BaseHTTPRequestHandler):
    def do_GET(self):
        policy = parse_qs(urlparse(self.path).query)["policy"][0]
        answer = next((each for each in ANSWERS if each["policy"] == policy), None)
        body = json.dumps(answer).encode() if answer else b""
        self.send_response(200 if answer else 404)
        self.send_header("Content-Length", str(len(body)))
        self.end_headers()
        self.wfile.write(body)

    def log_message(self, *_):
        pass


server = HTTPServer(("127.0.0.1", 0), Handler)
threading.Thread(target=server.serve_forever, daemon=True).start()
url = f"http://127.0.0.1:{server.server_port}"
sys.exit(subprocess.run(sys.argv[1:], env={**os.environ, "BUREAU_URL": url}).returncode)
