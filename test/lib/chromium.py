"""Drives the built site in Chromium, for input that the page tests' steps can't give."""
import contextlib
import functools
import http.server
import json
import os
import shutil
import subprocess
import tempfile
import threading


class QuietHandler(http.server.SimpleHTTPRequestHandler):
    def log_message(self, *_):
        pass


class Tab:
    """Talks the DevTools protocol, whose messages are JSON with a zero byte after each."""

    def __init__(self, browser):
        self.browser, self.unread, self.last_id, self.session = browser, b"", 0, {}
        target = self.call("Target.createTarget", url="about:blank")
        self.session = self.call("Target.attachToTarget", flatten=True, **target)

    def call(self, method, **params):
        self.last_id += 1
        request = {"id": self.last_id, "method": method, "params": params, **self.session}
        self.browser.stdin.write(json.dumps(request).encode() + b"\0")
        self.browser.stdin.flush()
        while True:
            reply = self.next_message()
            if reply.get("id") == self.last_id:
                assert "result" in reply, reply
                return reply["result"]

    def next_message(self):
        while b"\0" not in self.unread:
            more = self.browser.stdout.read1()
            assert more, "Chromium has quit"
            self.unread += more
        message, self.unread = self.unread.split(b"\0", 1)
        return json.loads(message)

    def run(self, script):
        answer = self.call("Runtime.evaluate", expression=script, returnByValue=True, awaitPromise=True)
        assert "exceptionDetails" not in answer, answer
        return answer["result"].get("value")

    def wait_frames(self, count):
        """The toy ticks at least once a frame, so this holds up on a slow machine."""
        self.run(f"(async () => {{ for (let i = 0; i < {count}; i++) await new Promise(requestAnimationFrame) }})()")


@contextlib.contextmanager
def open_page():
    files = functools.partial(QuietHandler, directory=os.environ["SITE"])
    server = http.server.ThreadingHTTPServer(("127.0.0.1", 0), files)
    threading.Thread(target=server.serve_forever, daemon=True).start()
    program = os.environ.get("CHROME_PATH") or shutil.which("chromium") or shutil.which("google-chrome")
    assert program, "This needs Chromium, on PATH or at CHROME_PATH."
    with tempfile.TemporaryDirectory(ignore_cleanup_errors=True) as profile:
        flags = ["--headless", "--mute-audio", "--remote-debugging-pipe", f"--user-data-dir={profile}"]

        # Chromium won't start its sandbox as root.
        if os.geteuid() == 0:
            flags.append("--no-sandbox")

        # It listens on descriptor 3, and answers on 4.
        command = ["sh", "-c", 'exec "$@" 3<&0 4>&1 >/dev/null 2>&1', "sh", program, *flags]
        with subprocess.Popen(command, stdin=subprocess.PIPE, stdout=subprocess.PIPE) as browser:
            try:
                tab = Tab(browser)
                tab.call("Emulation.setDeviceMetricsOverride", width=900, height=600, deviceScaleFactor=1, mobile=False)
                tab.call("Page.enable")
                tab.call("Page.navigate", url=f"http://127.0.0.1:{server.server_port}/")
                while tab.next_message().get("method") != "Page.loadEventFired":
                    pass
                yield tab
            finally:
                browser.terminate()
