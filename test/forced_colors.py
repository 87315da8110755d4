#!/usr/bin/env python3
"""Looks at the page's pixels in forced colors, which Stet's page tests can't turn on."""
import json
import sys
from pathlib import Path

from support.chromium import matches, open_browser

# These are hidden, or dimmed on purpose.
NOT_FOR_READING = ":is(.sr-only, :disabled, .gone, .out:not([aria-current=true]))"

faults = []


def force_colors(browser, theme):
    media = {
        "forced-colors": "active",
        "prefers-color-scheme": theme,
        "prefers-reduced-motion": "reduce",
    }
    features = [{"name": name, "value": value} for name, value in media.items()]
    browser.send("Emulation.setEmulatedMedia", features=features)
    browser.resize(1280, 1200)
    browser.evaluate((Path(__file__).parent / "support/contrast.js").read_text())


def screenshot(browser):
    return browser.send("Page.captureScreenshot", optimizeForSpeed=True)["data"]


def measure(browser, function, *arguments):
    return browser.evaluate(f"{function}(...{json.dumps(arguments)})")


def plain_shares(browser, selector):
    """For each match, the share of its box in which it stands out from what's behind it."""
    drawn = screenshot(browser)
    browser.evaluate(f"{matches(selector)}.forEach(it => it.style.visibility = 'hidden')")
    behind = screenshot(browser)
    browser.evaluate(f"{matches(selector)}.forEach(it => it.style.visibility = '')")
    counts = measure(browser, "plainPixels", selector, drawn, behind)
    return [round(plain / pixels, 3) for plain, pixels in counts]


def expect_plain(browser, where, selector, count, low, high=1):
    shares = plain_shares(browser, selector)
    if len(shares) != count or not all(low <= share <= high for share in shares):
        faults.append(f"{where}: expected {count} of {selector} from {low} to {high}: {shares}")


def expect_readable(browser, where, selector):
    if faint := measure(browser, "faintTexts", selector, NOT_FOR_READING, screenshot(browser)):
        faults.append(f"{where}: these are faint: {faint}")


def expect_all_plain(browser, where):
    """Every text on the screen can be read, and every bar and line of a chart can be seen."""
    expect_readable(browser, where, "body")
    for mark in [".bar", ".outline", ".course line", "polyline", ".sparkline path"]:
        selector = f"{mark}:not({NOT_FOR_READING}, {NOT_FOR_READING} *)"
        if 0 in (shares := plain_shares(browser, selector)):
            faults.append(f"{where}: some of {mark} are faint: {shares}")


for theme in ["dark", "light"]:
    with open_browser() as browser:
        force_colors(browser, theme)
        browser.start_night(7)
        browser.buy("fjorland", 20)
        assert browser.shown(".result") == " | ".join(["−401"] * 5 + ["+1,599"] + ["−401"] * 6)
        expect_plain(browser, f"{theme}, a bet", ".bar", 12, low=0.75)

        browser.hear_rounds(3)
        assert browser.shown(".entry[aria-current=true] :is(.points, .price)") == "36 | ♪75.34"
        expect_readable(browser, f"{theme}, the picked row", ".entry[aria-current=true]")

        # A preview's bars are striped, where those of a trade that's been made are solid.
        browser.click("[role=tab]", "Hedge")
        assert browser.shown(".result") == " | ".join(["+338"] * 5 + ["+1,338"] + ["+338"] * 6)
        expect_plain(browser, f"{theme}, a preview", ".bar", 12, low=0.3, high=0.7)
        expect_plain(browser, f"{theme}, a preview", ".outline", 12, low=0.01, high=0.25)

        # With one bet, the two lines lie on top of each other.
        browser.hear_rounds(15)
        browser.click("button", "See how you did")
        expect_readable(browser, f"{theme}, the final chart", ".course")
        for line in ["polyline.trading", "polyline.holding"]:
            expect_plain(browser, f"{theme}, the final chart", line, 1, low=0.003)

for theme, width, height in [("dark", 1280, 1200), ("light", 1280, 1200), ("light", 390, 2400)]:
    with open_browser() as browser:
        force_colors(browser, theme)
        browser.resize(width, height)
        browser.start_night(7)
        browser.buy("fjorland", 20)

        # At the last of these, Corvenna has had its televote and is out.
        for rounds, country in [(0, "elsinia"), (2, "aldmark"), (14, "corvenna")]:
            browser.hear_rounds(rounds)
            browser.click(f"#row-{country} button")
            expect_all_plain(browser, f"{theme}, {width} wide, {country} picked")

        browser.hear_rounds(2)
        browser.click("button", "See how you did")
        expect_all_plain(browser, f"{theme}, {width} wide, the final screen")

sys.exit("\n".join(faults) or 0)
