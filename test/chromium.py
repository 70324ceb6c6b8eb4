"""What the scripts share: the built site on a local port, and a Chromium to play it in."""
import functools
import http.server
import json
import os
import shutil
import signal
import subprocess
import sys
import threading
import time


class Browser:
    """One tab of Chromium, driven over its debugging pipe. Leaving the `with` kills it."""

    def __init__(self, program, profile, address, flags=()):
        self.command = [
            program, "--headless", "--no-sandbox", "--remote-debugging-pipe", *flags,
            f"--user-data-dir={profile}", "about:blank",
        ]
        self.address = address
        self.session = {}
        self.calls = 0
        self.unread = b""

    def __enter__(self):
        # Chromium reads the pipe from descriptor 3, and writes it to 4.
        launch = ["sh", "-c", 'exec "$@" 3<&0 4>&1 </dev/null >/dev/null 2>&1', "sh"]
        self.process = subprocess.Popen(
            launch + self.command,
            stdin=subprocess.PIPE, stdout=subprocess.PIPE, bufsize=0, start_new_session=True,
        )
        tab = self.call("Target.createTarget", url=self.address)
        self.session = self.call("Target.attachToTarget", flatten=True, **tab)
        return self

    def __exit__(self, *_):
        os.killpg(self.process.pid, signal.SIGKILL)
        self.process.wait()

    def call(self, method, **params):
        self.calls += 1
        request = {"id": self.calls, "method": method, "params": params, **self.session}
        self.process.stdin.write(json.dumps(request).encode() + b"\0")
        while True:
            while b"\0" not in self.unread:
                self.unread += self.process.stdout.read(65536) or sys.exit("Chromium has gone.")
            message, self.unread = self.unread.split(b"\0", 1)
            reply = json.loads(message)
            if reply.get("id") == self.calls:
                return reply.get("result", {})

    def evaluate(self, expression):
        answer = self.call("Runtime.evaluate", expression=expression, returnByValue=True)
        return answer.get("result", {}).get("value")

    def wait_for(self, expression, complaint):
        deadline = time.monotonic() + 20
        while time.monotonic() < deadline:
            if self.evaluate(expression) is True:
                return
            time.sleep(0.1)
        sys.exit(complaint)

    def click(self, label):
        self.wait_for(
            f"""[...document.querySelectorAll("button:enabled")]
                .some(it => (it.ariaLabel ?? it.textContent.trim()) == "{label}"
                    && (it.click(), true))""",
            f"There's no button called {label}.",
        )

    def expect_story(self, words):
        self.wait_for(
            f'document.querySelector(".story p").textContent.includes("{words}")',
            f"The story doesn't say: {words}.",
        )


class Site(http.server.SimpleHTTPRequestHandler):
    def log_message(self, *_):
        pass


def find_chromium():
    """Skips the script if there's none."""
    program = os.environ.get("CHROME") or os.environ.get("CHROME_PATH") or shutil.which("chromium")
    if not program:
        with open(os.environ["SKIP_FILE"], "w") as skip:
            skip.write("This needs Chromium.")
        sys.exit()
    return program


def serve_site():
    """Returns the site's address. It's served until the script ends."""
    site = functools.partial(Site, directory=os.environ["SITE"])
    server = http.server.ThreadingHTTPServer(("127.0.0.1", 0), site)
    threading.Thread(target=server.serve_forever, daemon=True).start()
    return f"http://127.0.0.1:{server.server_port}/"
