"""Serves a built site on the loopback address, and drives one tab of Chromium over a pipe."""
import contextlib
import functools
import http.server
import json
import os
import shutil
import signal
import subprocess
import tempfile
import threading

NAMES = ["chrome-headless-shell", "chromium", "chromium-browser", "google-chrome"]


class QuietHandler(http.server.SimpleHTTPRequestHandler):
    def log_message(self, *_):
        pass


class Tab:
    def __init__(self, process, address):
        self.process, self.address = process, address
        self.last_id, self.session, self.events = 0, {}, set()
        target = self.call("Target.createTarget", url="about:blank")
        self.session = self.call("Target.attachToTarget", flatten=True, **target)
        self.call("Page.enable")

    def receive(self):
        text = bytearray()
        while not text.endswith(b"\0"):
            waiting = self.process.stdout.peek()
            if not waiting:
                raise RuntimeError("Chromium has exited")
            text += self.process.stdout.read(waiting.find(b"\0") + 1 or len(waiting))
        message = json.loads(text[:-1])
        self.events.add(message.get("method"))
        return message

    def call(self, method, **params):
        self.last_id += 1
        request = {"id": self.last_id, "method": method, "params": params, **self.session}
        self.process.stdin.write(json.dumps(request).encode() + b"\0")
        self.process.stdin.flush()
        while (reply := self.receive()).get("id") != self.last_id:
            pass
        if "error" in reply or "exceptionDetails" in reply["result"]:
            raise RuntimeError(f"{method} failed: {reply}")
        return reply["result"]

    def load(self, first_script):
        """Loads the site afresh, with a script that runs before any of its own."""
        script = self.call("Page.addScriptToEvaluateOnNewDocument", source=first_script)
        self.events.clear()
        self.call("Page.navigate", url=self.address)
        while "Page.loadEventFired" not in self.events:
            self.receive()
        self.call("Page.removeScriptToEvaluateOnNewDocument", **script)

    def run(self, script):
        reply = self.call("Runtime.evaluate", expression=script, awaitPromise=True, returnByValue=True)
        return reply["result"].get("value")


@contextlib.contextmanager
def open_site(folder):
    choices = [os.environ.get("CHROME"), os.environ.get("CHROME_PATH"), *map(shutil.which, NAMES)]
    program = next(filter(None, choices), None)
    if not program:
        raise RuntimeError("this test needs Chromium, on PATH or at CHROME_PATH")

    handler = functools.partial(QuietHandler, directory=folder)
    server = http.server.ThreadingHTTPServer(("127.0.0.1", 0), handler)
    threading.Thread(target=server.serve_forever, daemon=True).start()
    with tempfile.TemporaryDirectory(ignore_cleanup_errors=True) as profile:
        flags = ["--headless", "--remote-debugging-pipe", f"--user-data-dir={profile}"]
        flags += ["--disable-gpu", "--disable-dev-shm-usage", "--disable-background-networking"]
        if os.environ.get("STET_NO_BROWSER_SANDBOX") == "1":
            flags.append("--no-sandbox")

        # Chromium reads commands from descriptor 3, and answers on 4.
        process = subprocess.Popen(
            ["sh", "-c", 'exec "$0" "$@" 3<&0 4>&1 </dev/null >/dev/null 2>&1', program, *flags],
            stdin=subprocess.PIPE, stdout=subprocess.PIPE, start_new_session=True,
        )
        try:
            yield Tab(process, f"http://127.0.0.1:{server.server_port}/")
        finally:
            os.killpg(process.pid, signal.SIGKILL)
            process.wait()
