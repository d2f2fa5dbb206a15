#!/usr/bin/env python3
"""A busy page hears of a press after it happened, which it never does in a page test."""
import time

from chromium import expect, expect_soon, open_browser, start_clock


# Each of these gets ready to hold a swing, and gives what presses or lets go at a stated time.
def key(tab, focused, **names):
    tab.run(f"document.querySelector('{focused}').focus()")
    return lambda is_down, when: tab.send(
        "Input.dispatchKeyEvent", type="keyDown" if is_down else "keyUp", timestamp=when, **names
    )


def space(tab):
    return key(tab, "canvas", key=" ", code="Space")


def enter(tab):
    return key(tab, "button.primary", key="Enter", code="Enter")


def mouse(tab):
    x, y = tab.middle_of("Throw")
    return lambda is_down, when: tab.send(
        "Input.dispatchMouseEvent", type="mousePressed" if is_down else "mouseReleased",
        x=x, y=y, button="left", clickCount=1, timestamp=when,
    )


def finger(tab):
    x, y = tab.middle_of("Throw")
    return lambda is_down, when: tab.send(
        "Input.dispatchTouchEvent", type="touchStart" if is_down else "touchEnd",
        touchPoints=[{"x": x, "y": y}] if is_down else [], timestamp=when,
    )


def click_title(tab):
    tab.click("Bags on the Board")
    expect(tab.run("document.activeElement.tagName"), "BODY", "what has the focus")


def drop_focus(tab):
    tab.run("document.activeElement.blur()")


def focus_slider(tab):
    tab.run("document.querySelector('input').focus()")


def open_dialog(tab):
    tab.run("document.querySelector('aside > button').click()")
    expect_soon(lambda: tab.run("!!document.activeElement.closest('dialog')"), True, "the dialog")


def swing(browser, grip, move_focus, held_ms, tries=5):
    """Gives the swing's line. The focus moves at 300 ms, and the page is busy from 850 to 1,150."""
    tab = browser.open_new_match()
    hold, at = grip(tab), start_clock()
    began = at(0)
    hold(True, began)
    at(300)
    move_focus(tab)
    at(850)
    tab.send("Runtime.evaluate", expression=f"while (Date.now() < {1000 * began + 1150});")
    hold(False, at(held_ms))

    # On a crowded machine this script can itself be too slow to let go in time.
    if time.time() > began + 1.15 and tries > 1:
        tab.call("Page.close")
        return swing(browser, grip, move_focus, held_ms, tries - 1)

    expect_soon(lambda: len(tab.texts(".swing-news p")), 1, "lines on the swing")
    line = tab.texts(".swing-news p")[0]
    match = tab.kept()
    expect(len(match["bags"]) + ("in_air" in match), 1, "bags thrown")
    tab.call("Page.close")
    return line


with open_browser() as browser:
    expect(swing(browser, space, click_title, 900), "On the mark · 8 cm", "at 900 ms")
    expect(swing(browser, space, click_title, 965), "60 ms late · 14 cm", "at 965 ms")

    # Whatever holds a swing, and wherever the focus goes, only the letting go decides.
    wrong = [
        (grip.__name__, move_focus.__name__, line)
        for grip in [space, enter, mouse, finger]
        for move_focus in [drop_focus, focus_slider, open_dialog]
        if (line := swing(browser, grip, move_focus, 900)) != "On the mark · 8 cm"
    ]
    expect(wrong, [], "swings that were timed wrongly")
