#!/usr/bin/env python3
"""Checks that a move replaces a save that was damaged by half of a surrogate pair.

Stet's text can't hold one, so no page test can store it. This runs the built page in a frame.
"""
import http.server
import json
import os
import shutil
import signal
import subprocess
import sys
import tempfile
import threading

RECORDS = [{"file": 7, "score": 1200, "largest_circle": 8}]
DAMAGED = '{"file":3,"moves":["dr\ud800"],"records":' + json.dumps(RECORDS) + "}"

# It draws once, and posts what's stored once the page shows the card.
DRIVER = f"""<!doctype html><body><script type="module">
localStorage.setItem("permit-office", {json.dumps(DAMAGED)});
const frame = document.body.appendChild(document.createElement("iframe"));
frame.src = "/";
async function find(selector) {{
  while (!frame.contentDocument.querySelector(selector)) await new Promise(go => setTimeout(go, 50));
  return frame.contentDocument.querySelector(selector);
}}
(await find("#draw")).click();
await find(".paper");
fetch("/driver", {{ method: "POST", body: JSON.stringify({{ ...localStorage }}) }});
</script>"""

stored, is_posted = {}, threading.Event()


class Handler(http.server.SimpleHTTPRequestHandler):
    def __init__(self, *args):
        super().__init__(*args, directory=os.environ["SITE"])

    def do_GET(self):
        if self.path != "/driver":
            return super().do_GET()
        self.send_response(200)
        self.send_header("Content-Type", "text/html")
        self.end_headers()
        self.wfile.write(DRIVER.encode())

    def do_POST(self):
        stored.update(json.loads(self.rfile.read(int(self.headers["Content-Length"]))))
        is_posted.set()

    def log_message(self, *args):
        pass


server = http.server.ThreadingHTTPServer(("127.0.0.1", 0), Handler)
threading.Thread(target=server.serve_forever, daemon=True).start()

chromium = os.environ.get("CHROME_PATH") or shutil.which("chromium") or sys.exit("No Chromium.")
with tempfile.TemporaryDirectory(ignore_cleanup_errors=True) as profile:
    flags = ["--headless", "--remote-debugging-port=0", f"--user-data-dir={profile}"]
    if os.environ.get("STET_NO_BROWSER_SANDBOX"):
        flags.append("--no-sandbox")
    command = [chromium, *flags, f"http://127.0.0.1:{server.server_port}/driver"]
    browser = subprocess.Popen(command, stderr=subprocess.DEVNULL, start_new_session=True)
    try:
        assert is_posted.wait(120), "The page didn't draw a card."
    finally:
        os.killpg(browser.pid, signal.SIGKILL)
        browser.wait()

saved = json.loads(stored["permit-office"])
assert (saved["moves"], saved["records"]) == (["draw"], RECORDS), f"The save is {saved!a}."
assert stored["permit-office.unread"].startswith('{"file":3,"moves":["dr')
