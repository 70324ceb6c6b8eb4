#!/usr/bin/env python3
"""Restarts Chromium's graphics, which wipes every canvas, and expects the pictures to come back.

A page test can't do this, since its canvases aren't on a GPU.
"""
import contextlib
import sys
import tempfile
import time

from chromium import Browser, find_chromium, serve_site

FLAGS = """--window-size=1280,900 --enable-gpu --use-gl=angle --use-angle=swiftshader
    --enable-unsafe-swiftshader --ignore-gpu-blocklist --enable-gpu-rasterization""".split()

PICTURES = """[...document.querySelectorAll("#town, .tile-icon")].map(it => it.toDataURL())"""


@contextlib.contextmanager
def mill_pond(program, address):
    with tempfile.TemporaryDirectory(ignore_cleanup_errors=True) as profile:
        with Browser(program, profile, address, FLAGS) as browser:
            browser.click("Mill pond")
            yield browser


def once_still(look):
    """Returns what `look` sees, once it has seen the same for a second."""
    seen = look()
    for _ in range(30):
        time.sleep(1)
        last, seen = seen, look()
        if seen == last:
            return seen
    sys.exit("The page never comes to rest.")


def restart_graphics(browser):
    """Returns once the canvases have been wiped, which may be before they're given back."""
    browser.evaluate("""
        window.isLost = false
        document.addEventListener("contextlost", () => isLost = true, true)
    """)
    browser.call("Browser.crashGpuProcess")
    browser.wait_for("isLost", "The canvases weren't lost, so this tested nothing.")


def expect_again(look, before, complaint):
    deadline = time.monotonic() + 30
    while look() != before:
        if time.monotonic() > deadline:
            sys.exit(complaint)
        time.sleep(0.5)


def pictures_come_back(browser):
    browser.click("Let the children build")
    browser.click("Hurry them")
    before = once_still(lambda: browser.evaluate(PICTURES))
    assert len(set(before)) == 10, "There should be a town and nine kinds of tile."
    restart_graphics(browser)
    expect_again(lambda: browser.evaluate(PICTURES), before, "The pictures didn't come back.")
    browser.expect_story("have finished Morningside")
    browser.click("Undo")
    browser.expect_story("You are Grandmother")


def main():
    program, address = find_chromium(), serve_site()
    with mill_pond(program, address) as browser:
        pictures_come_back(browser)


main()
