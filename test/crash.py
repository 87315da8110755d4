#!/usr/bin/env python3
"""Kills a real browser two seconds after a move, and opens the page again."""
import time

from support.chromium import open_browser


def crash(browser, first_script=""):
    time.sleep(2)
    browser.kill()
    browser.launch(first_script)


def expect(browser, expected):
    found = browser.shown("h1 small, .purse dd, .progress, .offer, [role=alert]:not(:empty)")
    assert found == expected, f"found {found!r}, expected {expected!r}"


purse = "Betting Night 7 | ♪599.16 | −♪400.84 | +♪1,599.16"

# The wait gives the browser time to write the night as it was before the bet.
with open_browser() as browser:
    browser.start_night(7)
    time.sleep(15)
    browser.buy("fjorland", 20)
    browser.hear_rounds(1)
    crash(browser)
    expect(browser, f"{purse} | 1 of 12 juries")

# Here it has had no time to write anything.
with open_browser() as browser:
    browser.start_night(7)
    browser.buy("fjorland", 20)
    crash(browser)
    expect(browser, f"{purse} | 0 of 12 juries")
    browser.visit()
    expect(browser, f"{purse} | 0 of 12 juries")

# If the browser won't open the backup this time, the fresh night mustn't take its place.
with open_browser() as browser:
    browser.start_night(7)
    browser.buy("fjorland", 20)
    crash(browser, "localStorage.clear(); indexedDB.open = () => { throw new Error('refused') }")
    assert browser.shown("#cash") == "♪1,000.00"
    browser.visit()
    expect(browser, f"{purse} | 0 of 12 juries")

# If only the backup can be written, it's later than the save that the browser kept.
with open_browser() as browser:
    browser.start_night(7)
    browser.evaluate("""{
      const set = Storage.prototype.setItem
      Storage.prototype.setItem = function (key, text) {
        if (text.length > (this.getItem(key) ?? "").length) throw new Error("full")
        set.call(this, key, text)
      }
    }""")
    browser.buy("fjorland", 20)
    browser.wait_for("document.body.innerText.includes(\"couldn't be saved\")")
    time.sleep(2)
    browser.visit()
    expect(browser, f"{purse} | 0 of 12 juries")
