#!/usr/bin/env python3
"""A busy page hears of a press after it happened, which it never does in a page test."""
import time

from chromium import expect, expect_soon, open_browser


def space(tab, is_down, when):
    tab.send(
        "Input.dispatchKeyEvent", type="keyDown" if is_down else "keyUp",
        key=" ", code="Space", windowsVirtualKeyCode=32, timestamp=when,
    )


def click_title(tab):
    tab.click("Bags on the Board")
    expect(tab.run("document.activeElement.tagName"), "BODY", "what has the focus")


def swing(browser, hold, move_focus, held_ms, tries=5):
    """Gives the swing's line. The focus moves at 300 ms, and the page is busy from 850 to 1,150."""
    tab = browser.open_tab()
    tab.run("localStorage.clear()")
    tab.reload()
    tab.run("document.querySelector('canvas').focus()")
    began = time.time()

    def wait_until(ms):
        time.sleep(max(0, began + ms / 1000 - time.time()))

    hold(tab, True, began)
    wait_until(300)
    move_focus(tab)
    wait_until(850)
    tab.send("Runtime.evaluate", expression=f"while (Date.now() < {1000 * began + 1150});")
    wait_until(held_ms)
    hold(tab, False, began + held_ms / 1000)

    # On a crowded machine this script can itself be too slow to let go in time.
    if time.time() > began + 1.15 and tries > 1:
        tab.call("Page.close")
        return swing(browser, hold, move_focus, held_ms, tries - 1)

    expect_soon(lambda: len(tab.texts(".swing-news p")), 1, "lines on the swing")
    line = tab.texts(".swing-news p")[0]
    match = tab.kept()
    expect(len(match["bags"]) + ("in_air" in match), 1, "bags thrown")
    tab.call("Page.close")
    return line


with open_browser() as browser:
    expect(swing(browser, space, click_title, 900), "On the mark · 8 cm", "at 900 ms")
    expect(swing(browser, space, click_title, 965), "60 ms late · 14 cm", "at 965 ms")
