#!/usr/bin/env python3
"""The picture comes back by itself after the browser resets its graphics.

A page test can't take a 2D canvas away, so this drives the built site over DevTools.
"""
from chromium import run_check, wait_until

# A script can't import these from site/src/rules/dishes.tests.
OPENING = "1-9 2-10 3-12 4-11 5-14 6-13 7-8 15-16"
LUNCH_NOODLES = "1-8 2-10 3-5 4-7 6-9"

# Only a canvas that's on a GPU is reset by a crash. This one is drawn in software, which is slow.
WITH_GPU = ["--use-angle=swiftshader", "--enable-unsafe-swiftshader", "--ignore-gpu-blocklist"]

# This runs before the page, and keeps each canvas that the page paints on.
WATCH_CANVASES = """
  window.canvases = new Set();
  window.restorations = 0;
  const getContext = HTMLCanvasElement.prototype.getContext;
  HTMLCanvasElement.prototype.getContext = function (...options) {
    if (!canvases.has(this)) this.addEventListener("contextrestored", () => restorations++);
    canvases.add(this);
    return getContext.apply(this, options);
  };
"""

# The most that any pixel's color differs between two screenshots, out of 255.
DIFFERENCE = """async (...screenshots) => {
  const [a, b] = await Promise.all(screenshots.map(async png => {
    const image = await createImageBitmap(new Blob([Uint8Array.from(atob(png), it => it.charCodeAt())]));
    const pen = new OffscreenCanvas(image.width, image.height).getContext("2d", {willReadFrequently: true});
    pen.drawImage(image, 0, 0);
    return pen.getImageData(0, 0, image.width, image.height).data;
  }));
  return a.reduce((most, level, i) => Math.max(most, Math.abs(level - b[i])), 0);
}"""


def watch(tab, address):
    tab.run_before_the_page(WATCH_CANVASES)
    tab.visit(address)
    wait_until(lambda: tab.run("canvases.size > 0"), "the page painted on no canvas")


def picture(tab):
    tab.run("new Promise(done => requestAnimationFrame(() => requestAnimationFrame(done)))")
    box = tab.run("document.querySelector('canvas').getBoundingClientRect().toJSON()")
    return tab.call("Page.captureScreenshot", clip={**box, "scale": 1}, optimizeForSpeed=True)["data"]


# Chromium rounds colors a little differently on a canvas that it has painted on before.
def shows(tab, earlier):
    return tab.run(f"({DIFFERENCE})('{earlier}', '{picture(tab)}')") <= 2


def still_picture(tab):
    pictures = [picture(tab)]
    wait_until(lambda: pictures.append(picture(tab)) or pictures[-1] == pictures[-2],
               "the picture didn't come to rest")
    return pictures[-1]


def survives_a_crash(tab, subject):
    before, restorations = still_picture(tab), tab.run("restorations")
    tab.call("Browser.crashGpuProcess")
    wait_until(lambda: tab.run("restorations") > restorations, "the crash reset no canvas")
    wait_until(lambda: shows(tab, before), f"{subject} didn't come back after a reset")


def two_resets(tab, site):
    watch(tab, f"{site}/?dish=4242")
    tab.join(OPENING)
    tab.press("Ask the fork")
    survives_a_crash(tab, "the dish")

    # The picture is as it was, so each number is under its own button, as picture.tests shows.
    tab.click_with_mouse("End 1")
    tab.click_with_mouse("End 16")
    assert {"1–16", "9–15"} <= set(tab.texts(".chip")), tab.texts(".chip")
    tab.press("Name the noodles")
    assert tab.texts(".remark h2") == ["No. Test 1 rules that out"]
    assert "would have made 7 loops. The fork counted 2." in tab.texts(".remark p")[0]
    survives_a_crash(tab, "the slate")
    assert tab.texts(".turns") == ["2 turns, with 1 wrong naming"]


# A browser gives its canvases back one at a time, and needn't lose them all. A hidden tab has no
# frame between the loss and the return, and nor does this.
def survives_losing_any_canvas(tab, subject):
    before = still_picture(tab)
    for index in range(tab.run("canvases.size")):
        tab.run(f"""{{
          const canvas = [...canvases][{index}];
          canvas.dispatchEvent(new Event("contextlost"));
          canvas.getContext("2d").reset();
          canvas.dispatchEvent(new Event("contextrestored"));
        }}""")
        wait_until(lambda: shows(tab, before), f"{subject} changed with canvas {index} reset")

        # A wiped layer only shows when the picture is next painted, as it is for a pin.
        if tab.texts(".chip") and not tab.texts(".slate-cover"):
            tab.press("Pin 1–2")
            picture(tab)
            tab.press("Pin 1–2")
            wait_until(lambda: shows(tab, before), f"{subject} lost canvas {index} for good")


def every_picture(tab, site):
    watch(tab, f"{site}/?dish=4242&portion=lunch")
    tab.press("Join the rest", "Ask the fork")
    survives_losing_any_canvas(tab, "the dish")
    tab.press("Name the noodles")
    survives_losing_any_canvas(tab, "the slate")
    tab.press("Back to the dish")
    tab.join(LUNCH_NOODLES)
    tab.press("Name the noodles")
    assert tab.texts(".remark h2") == ["Bravo! Solved in 2 turns"]
    survives_losing_any_canvas(tab, "the rack")
    tab.press("Practice", "End 1")
    survives_losing_any_canvas(tab, "the see-through dish, with an end in the hand,")


run_check(every_picture, ["--disable-gpu"])
run_check(two_resets, WITH_GPU)
