#!/usr/bin/env python3
"""The picture comes back by itself after the browser resets its graphics.

A page test can't take a 2D canvas away, so this drives the built site over DevTools.
"""
import functools, http.server, json, os, shutil, subprocess, sys, tempfile, threading, time

# A script can't import these from site/src/rules/dishes.tests.
OPENING = "1-9 2-10 3-12 4-11 5-14 6-13 7-8 15-16"
LUNCH_NOODLES = "1-8 2-10 3-5 4-7 6-9"

# Only a canvas that's on a GPU is reset by a crash. This one is drawn in software, which is slow.
WITH_GPU = ["--use-angle=swiftshader", "--enable-unsafe-swiftshader", "--ignore-gpu-blocklist"]

# This runs before the page, and keeps each canvas that the page paints on.
WATCH_CANVASES = """
  window.canvases = new Set();
  window.restorations = 0;
  const getContext = HTMLCanvasElement.prototype.getContext;
  HTMLCanvasElement.prototype.getContext = function (...options) {
    if (!canvases.has(this)) this.addEventListener("contextrestored", () => restorations++);
    canvases.add(this);
    return getContext.apply(this, options);
  };
"""

# The most that any pixel's color differs between two screenshots, out of 255.
DIFFERENCE = """async (...screenshots) => {
  const [a, b] = await Promise.all(screenshots.map(async png => {
    const image = await createImageBitmap(new Blob([Uint8Array.from(atob(png), it => it.charCodeAt())]));
    const pen = new OffscreenCanvas(image.width, image.height).getContext("2d", {willReadFrequently: true});
    pen.drawImage(image, 0, 0);
    return pen.getImageData(0, 0, image.width, image.height).data;
  }));
  return a.reduce((most, level, i) => Math.max(most, Math.abs(level - b[i])), 0);
}"""


class Site(http.server.SimpleHTTPRequestHandler):
    def log_message(self, *_):
        pass


def wait_until(condition, complaint):
    deadline = time.monotonic() + 90
    while not condition():
        if time.monotonic() > deadline:
            sys.exit(f"failed: {complaint}")
        time.sleep(0.2)


class Tab:
    def __init__(self, chromium, profile, flags):
        # Chromium takes DevTools commands on descriptor 3, and answers on 4.
        self.process = subprocess.Popen(
            ["sh", "-c", 'exec "$@" 3<&0 4>&1 >/dev/null 2>&1', "sh", chromium, "--headless",
             "--no-sandbox", "--remote-debugging-pipe", f"--user-data-dir={profile}", *flags],
            stdin=subprocess.PIPE, stdout=subprocess.PIPE, bufsize=0)
        self.unread, self.calls, self.session = b"", 0, {}
        target = self.call("Target.createTarget", url="about:blank")
        self.session = self.call("Target.attachToTarget", flatten=True, **target)
        self.call("Page.enable")
        self.call("Page.addScriptToEvaluateOnNewDocument", source=WATCH_CANVASES)
        self.call("Emulation.setDeviceMetricsOverride",
                  width=1280, height=800, deviceScaleFactor=1, mobile=False)

        # The fork is then at rest at once, so pictures can be compared.
        self.call("Emulation.setEmulatedMedia",
                  features=[{"name": "prefers-reduced-motion", "value": "reduce"}])

    def call(self, method, **params):
        self.calls += 1
        session = {} if method.startswith("Browser.") else self.session
        message = {"id": self.calls, "method": method, "params": params, **session}
        self.process.stdin.write(json.dumps(message).encode() + b"\0")
        while True:
            while b"\0" not in self.unread:
                self.unread += self.process.stdout.read(1 << 20) or sys.exit("Chromium has gone")
            reply, self.unread = self.unread.split(b"\0", 1)
            reply = json.loads(reply)
            if reply.get("id") == self.calls:
                assert "result" in reply, reply
                return reply["result"]

    def run(self, script):
        reply = self.call("Runtime.evaluate", expression=script, returnByValue=True, awaitPromise=True)
        assert "exceptionDetails" not in reply, reply
        return reply["result"].get("value")

    def visit(self, address):
        self.call("Page.navigate", url=address)
        wait_until(lambda: self.run("window.canvases?.size > 0"), "the page didn't load")

    def texts(self, selector):
        return self.run(f"[...document.querySelectorAll('{selector}')].map(it => it.textContent)")

    def button(self, label):
        return f"""[...document.querySelectorAll("button")]
            .find(it => (it.ariaLabel ?? it.textContent) == "{label}")"""

    def press(self, *labels):
        for label in labels:
            self.run(f"{self.button(label)}.click()")

    def join(self, pairs):
        ends = pairs.replace("-", " ").split()
        self.run(";".join(f"{self.button(f'End {end}')}.click()" for end in ends))

    def click_with_mouse(self, label):
        box = self.run(f"{self.button(label)}.getBoundingClientRect().toJSON()")
        at = {"x": box["x"] + box["width"] / 2, "y": box["y"] + box["height"] / 2}
        for step in ["mousePressed", "mouseReleased"]:
            self.call("Input.dispatchMouseEvent", type=step, button="left", clickCount=1, **at)

    def picture(self):
        self.run("new Promise(done => requestAnimationFrame(() => requestAnimationFrame(done)))")
        box = self.run("document.querySelector('canvas').getBoundingClientRect().toJSON()")
        return self.call("Page.captureScreenshot", clip={**box, "scale": 1}, optimizeForSpeed=True)["data"]

    # Chromium rounds colors a little differently on a canvas that it has painted on before.
    def shows(self, picture):
        return self.run(f"({DIFFERENCE})('{picture}', '{self.picture()}')") <= 2

    def still_picture(self):
        pictures = [self.picture()]
        wait_until(lambda: pictures.append(self.picture()) or pictures[-1] == pictures[-2],
                   "the picture didn't come to rest")
        return pictures[-1]


def survives_a_crash(tab, subject):
    before, restorations = tab.still_picture(), tab.run("restorations")
    tab.call("Browser.crashGpuProcess")
    wait_until(lambda: tab.run("restorations") > restorations, "the crash reset no canvas")
    wait_until(lambda: tab.shows(before), f"{subject} didn't come back after a reset")


def two_resets(tab, site):
    tab.visit(f"{site}/?dish=4242")
    tab.join(OPENING)
    tab.press("Ask the fork")
    survives_a_crash(tab, "the dish")

    # The picture is as it was, so each number is under its own button, as picture.tests shows.
    tab.click_with_mouse("End 1")
    tab.click_with_mouse("End 16")
    assert {"1–16", "9–15"} <= set(tab.texts(".chip")), tab.texts(".chip")
    tab.press("Name the noodles")
    assert tab.texts(".remark h2") == ["No. Test 1 rules that out"]
    assert "would have made 7 loops. The fork counted 2." in tab.texts(".remark p")[0]
    survives_a_crash(tab, "the slate")
    assert tab.texts(".turns") == ["2 turns, with 1 wrong naming"]


# A browser gives its canvases back one at a time, and needn't lose them all. A hidden tab has no
# frame between the loss and the return, and nor does this.
def survives_losing_any_canvas(tab, subject):
    before = tab.still_picture()
    for index in range(tab.run("canvases.size")):
        tab.run(f"""{{
          const canvas = [...canvases][{index}];
          canvas.dispatchEvent(new Event("contextlost"));
          canvas.getContext("2d").reset();
          canvas.dispatchEvent(new Event("contextrestored"));
        }}""")
        wait_until(lambda: tab.shows(before), f"{subject} changed with canvas {index} reset")

        # A wiped layer only shows when the picture is next painted, as it is for a pin.
        if tab.texts(".chip") and not tab.texts(".slate-cover"):
            tab.press("Pin 1–2")
            tab.picture()
            tab.press("Pin 1–2")
            wait_until(lambda: tab.shows(before), f"{subject} lost canvas {index} for good")


def every_picture(tab, site):
    tab.visit(f"{site}/?dish=4242&portion=lunch")
    tab.press("Join the rest", "Ask the fork")
    survives_losing_any_canvas(tab, "the dish")
    tab.press("Name the noodles")
    survives_losing_any_canvas(tab, "the slate")
    tab.press("Back to the dish")
    tab.join(LUNCH_NOODLES)
    tab.press("Name the noodles")
    assert tab.texts(".remark h2") == ["Bravo! Solved in 2 turns"]
    survives_losing_any_canvas(tab, "the rack")
    tab.press("Practice", "End 1")
    survives_losing_any_canvas(tab, "the see-through dish, with an end in the hand,")


def main():
    chromium = (os.environ.get("CHROME") or os.environ.get("CHROME_PATH")
                or shutil.which("chromium") or shutil.which("google-chrome"))
    if not chromium:
        with open(os.environ["SKIP_FILE"], "w") as reason:
            reason.write("it needs Chromium")
        return

    server = http.server.ThreadingHTTPServer(
        ("127.0.0.1", 0), functools.partial(Site, directory=os.environ["SITE"]))
    threading.Thread(target=server.serve_forever, daemon=True).start()

    for check, flags in [(every_picture, ["--disable-gpu"]), (two_resets, WITH_GPU)]:
        with tempfile.TemporaryDirectory(ignore_cleanup_errors=True) as profile:
            tab = Tab(chromium, profile, flags)
            try:
                check(tab, f"http://127.0.0.1:{server.server_port}")
            finally:
                tab.process.terminate()
                tab.process.wait()


main()
