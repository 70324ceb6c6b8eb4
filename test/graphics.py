#!/usr/bin/env python3
"""Restarts Chromium's graphics, which wipes every canvas, and expects the pictures to come back.

A page test can't do this, since its canvases aren't on a GPU.
"""
import contextlib
import sys
import tempfile
import time

from chromium import Browser, find_chromium, serve_site

FLAGS = """--window-size=1280,900 --enable-gpu --use-gl=angle --use-angle=swiftshader
    --enable-unsafe-swiftshader --ignore-gpu-blocklist --enable-gpu-rasterization""".split()

PICTURES = """[...document.querySelectorAll("#town, .tile-icon")].map(it => it.toDataURL())"""
EVERY_CANVAS = """[...document.querySelectorAll("canvas")].map(it => it.toDataURL())"""


@contextlib.contextmanager
def mill_pond(program, address):
    with tempfile.TemporaryDirectory(ignore_cleanup_errors=True) as profile:
        with Browser(program, profile, address, FLAGS) as browser:
            browser.click("Mill pond")
            yield browser


def once_still(look):
    """Returns what `look` sees, once it has seen the same for a second."""
    seen = look()
    for _ in range(30):
        time.sleep(1)
        last, seen = seen, look()
        if seen == last:
            return seen
    sys.exit("The page never comes to rest.")


def restart_graphics(browser):
    """Returns once the canvases have been wiped, which may be before they're given back."""
    browser.evaluate("""
        window.isLost = window.isRestored = false
        document.addEventListener("contextlost", () => isLost = true, true)
        document.addEventListener("contextrestored", () => isRestored = true, true)
    """)
    browser.call("Browser.crashGpuProcess")
    browser.wait_for("isLost", "The canvases weren't lost, so this tested nothing.")


def expect_again(look, before, complaint):
    deadline = time.monotonic() + 30
    while look() != before:
        if time.monotonic() > deadline:
            sys.exit(complaint)
        time.sleep(0.5)


def pictures_come_back(browser):
    browser.click("Let the children build")
    browser.click("Hurry them")
    before = once_still(lambda: browser.evaluate(PICTURES))
    assert len(set(before)) == 10, "There should be a town and nine kinds of tile."
    restart_graphics(browser)
    expect_again(lambda: browser.evaluate(PICTURES), before, "The pictures didn't come back.")
    browser.expect_story("have finished Morningside")
    browser.click("Undo")
    browser.expect_story("You are Grandmother")


def hamlet(browser):
    pass


def amended_card(browser):
    browser.click("Let the children build")
    browser.click("Hurry them")
    browser.click("Townhouse")
    browser.evaluate("""document.querySelector("#map").focus()""")
    for key in ["ArrowLeft", "Enter"]:
        browser.call("Input.dispatchKeyEvent", type="keyDown", key=key)
    browser.wait_for("""!!document.querySelector(".amendment canvas")""", "There's no amendment.")


def finished_town(browser):
    for button in ["Let the children build"] + ["Hand down the card"] * 5:
        browser.click(button)
        browser.click("Hurry them")
    browser.click("See the family style")


def every_canvas_comes_back(browser, play):
    """This names no canvas, so it covers any that's added later.

    Screenshots won't do, since the browser shades the edges of buttons a little differently
    after a restart.
    """
    still = {"name": "prefers-reduced-motion", "value": "reduce"}
    browser.call("Emulation.setEmulatedMedia", features=[still])
    play(browser)

    def look():
        return browser.evaluate(EVERY_CANVAS)

    # The second time, the town changes and changes back while there's nothing to draw on.
    before = once_still(look)
    for buttons in [[], ["Undo", "Redo"]]:
        restart_graphics(browser)
        for button in buttons:
            browser.click(button)
        browser.wait_for("isRestored", "The canvases weren't given back.")
        expect_again(look, before, f"A canvas didn't come back, in {play.__name__}.")


def main():
    program, address = find_chromium(), serve_site()
    with mill_pond(program, address) as browser:
        pictures_come_back(browser)
    for play in [hamlet, amended_card, finished_town]:
        with mill_pond(program, address) as browser:
            every_canvas_comes_back(browser, play)


main()
