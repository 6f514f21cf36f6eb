#!/usr/bin/env python3
"""Opens wrapping.html in Chromium, beside the built site, and prints the faults that it reports.

A page test can't do this, since it can't draw the copied HTML by itself.
"""
import http.server
import os
import pathlib
import queue
import shutil
import signal
import subprocess
import sys
import tempfile
import threading

reports = queue.Queue()


class Handler(http.server.SimpleHTTPRequestHandler):
    def translate_path(self, path):
        if path == "/wrapping.html":
            return str(pathlib.Path(__file__).with_suffix(".html"))
        self.directory = os.environ["SITE"]
        return super().translate_path(path)

    def do_POST(self):
        report = self.rfile.read(int(self.headers["Content-Length"])).decode()
        self.send_response(204)
        self.end_headers()
        reports.put(report)

    def log_message(self, *_):
        pass


server = http.server.ThreadingHTTPServer(("127.0.0.1", 0), Handler)
threading.Thread(target=server.serve_forever, daemon=True).start()
chromium = os.environ.get("CHROME_PATH") or shutil.which("chromium") or "google-chrome"
with tempfile.TemporaryDirectory(ignore_cleanup_errors=True) as profile:
    address = f"http://127.0.0.1:{server.server_port}/wrapping.html"
    browser = subprocess.Popen(
        [chromium, "--headless", "--no-sandbox", f"--user-data-dir={profile}", address],
        stderr=subprocess.DEVNULL,
        start_new_session=True,
    )
    try:
        faults = reports.get(timeout=180)
    finally:
        os.killpg(browser.pid, signal.SIGKILL)
        browser.wait()

sys.exit(faults or 0)
