#!/usr/bin/env python3
"""Plays a game in Chromium, kills the browser, and expects the town to be there afterward.

A page test can't do this, since it has no way to kill its browser.
"""
import tempfile
import time

from chromium import Browser, find_chromium, serve_site


def main():
    program, address = find_chromium(), serve_site()
    with tempfile.TemporaryDirectory(ignore_cleanup_errors=True) as profile:
        with Browser(program, profile, address) as browser:
            for button in ["Let the children build", "Hand down the card", "Hand down the card"]:
                browser.click(button)
                browser.click("Hurry them")

                # Chromium writes its local storage after five seconds, and then once a minute.
                time.sleep(6)

            browser.expect_story("have finished Southfold")

        with Browser(program, profile, address) as browser:
            browser.expect_story("have finished Southfold")


main()
