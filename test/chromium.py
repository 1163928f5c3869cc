"""Serves the built site to a Chromium of its own, for the scripts beside this file."""
import contextlib
import functools
import http.server
import json
import os
import shutil
import signal
import subprocess
import sys
import tempfile
import threading
import time


class Tab:
    """Chromium reads its DevTools commands from descriptor 3, and answers on 4."""

    def __init__(self, chromium, profile, address):
        self.address = address
        self.browser = subprocess.Popen(
            ["sh", "-c", 'exec "$@" 3<&0 4>&1 >/dev/null 2>&1', "sh", chromium, "--headless",
             "--no-sandbox", "--remote-debugging-pipe", f"--user-data-dir={profile}"],
            stdin=subprocess.PIPE, stdout=subprocess.PIPE)
        self.calls, self.session = 0, {}
        target = self.call("Target.createTarget", url="about:blank")
        self.session = self.call("Target.attachToTarget", flatten=True, **target)

    def call(self, method, **params):
        self.calls += 1
        command = {"id": self.calls, "method": method, "params": params, **self.session}
        self.browser.stdin.write(json.dumps(command).encode() + b"\0")
        self.browser.stdin.flush()
        while True:
            reply = json.loads(b"".join(iter(lambda: self.browser.stdout.read(1).strip(b"\0"), b"")))
            if reply.get("id") == self.calls:
                assert "error" not in reply, reply
                return reply["result"]

    def ask(self, script):
        reply = self.call("Runtime.evaluate", expression=script, returnByValue=True, awaitPromise=True)
        return reply["result"].get("value")

    def wait_until(self, condition):
        deadline = time.monotonic() + 60
        while not self.ask(condition):
            assert time.monotonic() < deadline, f"it never became true that {condition}"
            time.sleep(0.05)

    def open_town(self, code, entries):
        """Opens a town from a save that has just these entries, and waits for the page to save."""
        # Storage can be set only from the site's own address, and the icon runs none of the game.
        self.call("Page.navigate", url=f"{self.address}/icon.svg")
        self.wait_until("location.pathname == '/icon.svg'")
        save = json.dumps({"entries": entries})
        self.ask(f"localStorage.journal = {json.dumps(save)}")
        self.call("Page.navigate", url=f"{self.address}/?town={code}")
        self.wait_until("localStorage.journal.includes('last_visited')")

    def close(self):
        # Chromium leaves once nobody can send it commands.
        self.browser.stdin.close()
        self.browser.wait()


class QuietFiles(http.server.SimpleHTTPRequestHandler):
    def log_message(self, *_):
        pass


@contextlib.contextmanager
def open_tab(kind=Tab):
    names = [os.environ.get("CHROME"), os.environ.get("CHROME_PATH"),
             "chrome-headless-shell", "chromium", "chromium-browser", "google-chrome"]
    chromium = next(filter(None, map(shutil.which, filter(None, names))), None)
    if chromium is None:
        sys.exit("Chromium isn't on the PATH, and CHROME_PATH doesn't name it.")

    signal.alarm(300)
    files = functools.partial(QuietFiles, directory=os.environ["SITE"])
    server = http.server.ThreadingHTTPServer(("127.0.0.1", 0), files)
    threading.Thread(target=server.serve_forever, daemon=True).start()
    with tempfile.TemporaryDirectory(ignore_cleanup_errors=True) as profile:
        tab = kind(chromium, profile, f"http://127.0.0.1:{server.server_port}")
        try:
            yield tab
        finally:
            tab.close()
