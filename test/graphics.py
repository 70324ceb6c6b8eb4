#!/usr/bin/env python3
"""Restarts Chromium's graphics, which wipes every canvas, and expects the pictures to come back.

A page test can't do this, since its canvases aren't on a GPU.
"""
import contextlib
import sys
import tempfile
import time

from chromium import Browser, find_chromium, serve_site

FLAGS = """--window-size=1280,900 --enable-gpu --use-gl=angle --use-angle=swiftshader
    --enable-unsafe-swiftshader --ignore-gpu-blocklist --enable-gpu-rasterization""".split()

# Chromium doesn't always smooth edges in the same way. So a picture is read as the mean color of
# each square of 8 by 8 pixels, on white, and those may differ by this much out of 255.
SLACK = 12
READ_PICTURE = """canvas => {
    const {width, height} = canvas, across = Math.ceil(width / 8)
    const pen = new OffscreenCanvas(width, height).getContext("2d", {willReadFrequently: true})
    pen.fillStyle = "white"
    pen.fillRect(0, 0, width, height)
    pen.drawImage(canvas, 0, 0)
    const sums = Array(across * Math.ceil(height / 8) * 4).fill(0)
    pen.getImageData(0, 0, width, height).data.forEach((level, at) => {
        const x = (at >> 2) % width, y = Math.floor((at >> 2) / width)
        sums[((y >> 3) * across + (x >> 3)) * 4 + at % 4] += level
    })
    return sums.map(sum => Math.round(sum / 64))
}"""


@contextlib.contextmanager
def mill_pond(program, address):
    with tempfile.TemporaryDirectory(ignore_cleanup_errors=True) as profile:
        with Browser(program, profile, address, FLAGS) as browser:
            browser.click("Mill pond")
            yield browser


def pictures(browser, selector):
    return browser.evaluate(f"""[...document.querySelectorAll("{selector}")].map({READ_PICTURE})""")


def once_still(browser, selector):
    """Returns the pictures, once they have been the same for a second."""
    seen = pictures(browser, selector)
    for _ in range(30):
        time.sleep(1)
        last, seen = seen, pictures(browser, selector)
        if seen == last:
            return seen
    sys.exit("The page never comes to rest.")


def restart_graphics(browser):
    """Returns once the canvases have been wiped, which may be before they're given back."""
    browser.evaluate("""
        window.isLost = window.isRestored = false
        document.addEventListener("contextlost", () => isLost = true, true)
        document.addEventListener("contextrestored", () => isRestored = true, true)
    """)
    browser.call("Browser.crashGpuProcess")
    browser.wait_for("isLost", "The canvases weren't lost, so this tested nothing.")


def are_alike(first, second):
    return list(map(len, first)) == list(map(len, second)) and all(
        abs(a - b) <= SLACK for one, other in zip(first, second) for a, b in zip(one, other)
    )


def expect_again(browser, selector, before, complaint):
    browser.wait_for("isRestored", "The canvases weren't given back.")
    deadline = time.monotonic() + 30
    while not are_alike(pictures(browser, selector), before):
        if time.monotonic() > deadline:
            sys.exit(complaint)
        time.sleep(0.5)


def pictures_come_back(browser):
    browser.click("Let the children build")
    browser.click("Hurry them")
    before = once_still(browser, "#town, .tile-icon")
    assert len(set(map(tuple, before))) == 10, "There should be a town and nine kinds of tile."
    restart_graphics(browser)
    expect_again(browser, "#town, .tile-icon", before, "The pictures didn't come back.")
    browser.expect_story("have finished Morningside")
    browser.click("Undo")
    browser.expect_story("You are Grandmother")


def hamlet(browser):
    pass


def amended_card(browser):
    browser.click("Let the children build")
    browser.click("Hurry them")
    browser.click("Townhouse")
    browser.evaluate("""document.querySelector("#map").focus()""")
    for key in ["ArrowLeft", "Enter"]:
        browser.call("Input.dispatchKeyEvent", type="keyDown", key=key)
    browser.wait_for("""!!document.querySelector(".amendment canvas")""", "There's no amendment.")


def finished_town(browser):
    for button in ["Let the children build"] + ["Hand down the card"] * 5:
        browser.click(button)
        browser.click("Hurry them")
    browser.click("See the family style")


def every_canvas_comes_back(browser, play):
    """This names no canvas, so it covers any that's added later."""
    still = {"name": "prefers-reduced-motion", "value": "reduce"}
    browser.call("Emulation.setEmulatedMedia", features=[still])
    play(browser)

    # The second time, the town changes and changes back while there's nothing to draw on.
    before = once_still(browser, "canvas")
    for buttons in [[], ["Undo", "Redo"]]:
        restart_graphics(browser)
        for button in buttons:
            browser.click(button)
        expect_again(browser, "canvas", before, f"A canvas didn't come back, in {play.__name__}.")


def main():
    program, address = find_chromium(), serve_site()
    with mill_pond(program, address) as browser:
        pictures_come_back(browser)
    for play in [hamlet, amended_card, finished_town]:
        with mill_pond(program, address) as browser:
            every_canvas_comes_back(browser, play)


main()
