#!/usr/bin/env python3
"""A page test has no pen, no second mouse button to hold, and no click without a press."""
import math
import time

from chromium import expect, expect_soon, open_browser, start_clock

ADVICE = "Hold to swing, and let go on the mark"
MAIN_BUTTON, RIGHT_BUTTON = 1, 2


def players_bags(tab):
    """How many the player has thrown, in a round that they began."""
    match = tab.kept()
    return (len(match["bags"]) + ("in_air" in match) + 1) // 2


def point(tab, kind, place, **details):
    tab.call("Input.dispatchMouseEvent", type=kind, x=place[0], y=place[1], **details)


def expect_swing(hold, line, what, tries=5):
    """`hold` makes one swing in a new tab, and gives the tab and the swing's clock."""
    tab, at = hold()

    # On a crowded machine this script can itself be so slow that the bag goes by itself.
    if time.time() > at(0) + 1.45 and tries > 1:
        tab.call("Page.close")
        return expect_swing(hold, line, what, tries - 1)

    expect_soon(lambda: len(tab.texts(".swing-news p")), 1, f"lines on {what}")
    expect(tab.texts(".swing-news p"), [line], what)
    expect_soon(lambda: tab.texts("[role=status]"), ["You to throw"], f"the turn after {what}")
    expect(players_bags(tab), 1, f"bags thrown by {what}")
    return tab


def check_click_with_no_press(browser):
    tab = browser.open_new_match()
    click_throw = "document.querySelector('button.primary').click()"
    tab.run(click_throw)
    expect_soon(lambda: tab.texts(".swing-news p"), [ADVICE], "the advice after a bare click")
    expect(tab.texts("[role=status]"), ["You to throw"], "the turn after a bare click")

    tab.click("Steady hand")
    expect_soon(lambda: tab.texts(".swing-news p"), [], "the advice with Steady hand")
    expect(players_bags(tab), 0, "bags thrown by a bare click with Swing")

    # The throw is read at once, since it's kept only until it has landed.
    tab.run(click_throw)
    match = tab.kept()
    spot = match["in_air"]["spot"]
    expect(math.hypot(spot["across"], spot["along"] - 420) <= 120, True, f"landing at {spot}")
    expect((match["bags"], match.get("last_timing")), ([], None), "a steady first throw")
    expect_soon(lambda: tab.texts("[role=status]"), ["You to throw"], "the next turn")
    expect(players_bags(tab), 1, "bags thrown by a bare click with Steady hand")
    tab.call("Page.close")


def check_pen(browser):
    def hold():
        tab = browser.open_new_match(width=390)
        pen = {"pointerType": "pen", "button": "left", "clickCount": 1}
        point(tab, "mousePressed", (190, 250), **pen)
        point(tab, "mouseMoved", (205, 144), buttons=MAIN_BUTTON, **pen)
        point(tab, "mouseReleased", (205, 144), **pen)
        throw, at = tab.middle_of("Throw"), start_clock()
        point(tab, "mousePressed", throw, timestamp=at(0), **pen)
        point(tab, "mouseReleased", throw, timestamp=at(835), **pen)
        return tab, at

    tab = expect_swing(hold, "60 ms early · 14 cm", "a pen's swing")
    expect(tab.kept()["last_aim"]["spot"], {"across": -2, "along": 984}, "a pen's aim")
    tab.call("Page.close")


def check_two_buttons(browser, is_hand_changed):
    def hold():
        tab = browser.open_new_match()
        throw, at = tab.middle_of("Throw"), start_clock()

        def use(kind, button, still_down, ms):
            when = at(ms)
            point(tab, kind, throw, button=button, buttons=still_down, clickCount=1, timestamp=when)

        use("mousePressed", "left", MAIN_BUTTON, 0)
        if is_hand_changed:
            at(300)
            for _ in ["Swing", "Steady hand"]:
                tab.press("Tab", 9)
            tab.press("Enter", 13, text="\r")
        use("mousePressed", "right", MAIN_BUTTON + RIGHT_BUTTON, 600)
        use("mouseReleased", "left", RIGHT_BUTTON, 900)
        use("mouseReleased", "right", 0, 1200)
        return tab, at

    hand = "Steady hand" if is_hand_changed else "Swing"
    tab = expect_swing(hold, "On the mark · 8 cm", f"a swing with two buttons, ending on {hand}")
    expect(tab.texts(".hands [aria-pressed=true]"), [hand], "the switch")
    tab.call("Page.close")


# A phone's scroll bar takes no room.
with open_browser("--hide-scrollbars") as browser:
    check_click_with_no_press(browser)
    check_pen(browser)
    for is_hand_changed in [False, True]:
        check_two_buttons(browser, is_hand_changed)
