"""Drives the built site in Chromium, over DevTools, for the scripts beside this file."""
import functools, http.server, json, os, shutil, subprocess, sys, tempfile, threading, time


class Site(http.server.SimpleHTTPRequestHandler):
    def log_message(self, *_):
        pass


def wait_until(condition, complaint):
    deadline = time.monotonic() + 90
    while not condition():
        if time.monotonic() > deadline:
            sys.exit(f"failed: {complaint}")
        time.sleep(0.2)


class Tab:
    def __init__(self, chromium, profile, flags):
        # Chromium takes DevTools commands on descriptor 3, and answers on 4.
        self.process = subprocess.Popen(
            ["sh", "-c", 'exec "$@" 3<&0 4>&1 >/dev/null 2>&1', "sh", chromium, "--headless",
             "--no-sandbox", "--remote-debugging-pipe", f"--user-data-dir={profile}", *flags],
            stdin=subprocess.PIPE, stdout=subprocess.PIPE, bufsize=0)
        self.unread, self.calls, self.session = b"", 0, {}
        target = self.call("Target.createTarget", url="about:blank")
        self.session = self.call("Target.attachToTarget", flatten=True, **target)
        self.call("Page.enable")
        self.call("Emulation.setDeviceMetricsOverride",
                  width=1280, height=800, deviceScaleFactor=1, mobile=False)

        # The fork is then at rest at once, so pictures can be compared.
        self.call("Emulation.setEmulatedMedia",
                  features=[{"name": "prefers-reduced-motion", "value": "reduce"}])

    def call(self, method, **params):
        self.calls += 1
        session = {} if method.startswith("Browser.") else self.session
        message = {"id": self.calls, "method": method, "params": params, **session}
        self.process.stdin.write(json.dumps(message).encode() + b"\0")
        while True:
            while b"\0" not in self.unread:
                self.unread += self.process.stdout.read(1 << 20) or sys.exit("Chromium has gone")
            reply, self.unread = self.unread.split(b"\0", 1)
            reply = json.loads(reply)
            if reply.get("id") == self.calls:
                assert "result" in reply, reply
                return reply["result"]

    def run(self, script):
        reply = self.call("Runtime.evaluate", expression=script, returnByValue=True, awaitPromise=True)
        assert "exceptionDetails" not in reply, reply
        return reply["result"].get("value")

    def run_before_the_page(self, script):
        self.call("Page.addScriptToEvaluateOnNewDocument", source=script)

    def visit(self, address):
        self.call("Page.navigate", url=address)
        wait_until(lambda: self.run("!!document.querySelector('canvas')"), "the page didn't load")

    def texts(self, selector):
        return self.run(f"[...document.querySelectorAll('{selector}')].map(it => it.textContent)")

    def button(self, label):
        return f"""[...document.querySelectorAll("button")]
            .find(it => (it.ariaLabel ?? it.textContent) == "{label}")"""

    def press(self, *labels):
        for label in labels:
            self.run(f"{self.button(label)}.click()")

    def join(self, pairs):
        ends = pairs.replace("-", " ").split()
        self.run(";".join(f"{self.button(f'End {end}')}.click()" for end in ends))

    def click_with_mouse(self, label):
        box = self.run(f"{self.button(label)}.getBoundingClientRect().toJSON()")
        at = {"x": box["x"] + box["width"] / 2, "y": box["y"] + box["height"] / 2}
        for step in ["mousePressed", "mouseReleased"]:
            self.call("Input.dispatchMouseEvent", type=step, button="left", clickCount=1, **at)


def run_check(check, flags=()):
    """Calls `check` with a tab in a fresh browser, and the site's address."""
    chromium = (os.environ.get("CHROME") or os.environ.get("CHROME_PATH")
                or shutil.which("chromium") or shutil.which("google-chrome"))
    if not chromium:
        with open(os.environ["SKIP_FILE"], "w") as reason:
            reason.write("it needs Chromium")
        return

    server = http.server.ThreadingHTTPServer(
        ("127.0.0.1", 0), functools.partial(Site, directory=os.environ["SITE"]))
    threading.Thread(target=server.serve_forever, daemon=True).start()

    with tempfile.TemporaryDirectory(ignore_cleanup_errors=True) as profile:
        tab = Tab(chromium, profile, flags)
        try:
            check(tab, f"http://127.0.0.1:{server.server_port}")
        finally:
            tab.process.terminate()
            tab.process.wait()
            server.shutdown()
