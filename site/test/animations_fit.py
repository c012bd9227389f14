#!/usr/bin/env python3
"""Nothing makes the page scroll sideways while it moves.

Stet's page tests finish each animation before they measure, so this plays the built site in
Chromium and stops the animations partway. It serves animations_fit.html, which posts its findings.
"""
import http.server
import os
import pathlib
import queue
import signal
import subprocess
import sys
import tempfile
import threading

reports = queue.Queue()


class Handler(http.server.SimpleHTTPRequestHandler):
    def __init__(self, *arguments):
        super().__init__(*arguments, directory=os.environ["SITE"])

    def translate_path(self, path):
        if path == "/check":
            return str(pathlib.Path(__file__).with_suffix(".html"))
        return super().translate_path(path)

    def do_POST(self):
        report = self.rfile.read(int(self.headers["Content-Length"])).decode()
        self.send_response(204)
        self.end_headers()
        reports.put(report)

    def log_message(self, *arguments):
        pass


server = http.server.ThreadingHTTPServer(("127.0.0.1", 0), Handler)
threading.Thread(target=server.serve_forever, daemon=True).start()
with tempfile.TemporaryDirectory(ignore_cleanup_errors=True) as profile:
    command = [os.environ.get("CHROME_PATH", "chromium"), "--headless", f"--user-data-dir={profile}"]
    if os.geteuid() == 0:
        command.append("--no-sandbox")  # Chromium won't start as root without this.
    command.append(f"http://127.0.0.1:{server.server_port}/check")
    browser = subprocess.Popen(command, stderr=subprocess.DEVNULL, start_new_session=True)
    try:
        report = reports.get(timeout=180)
    finally:
        os.killpg(browser.pid, signal.SIGKILL)
        browser.wait()

if report != "ok":
    sys.exit(report)
