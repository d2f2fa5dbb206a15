#!/usr/bin/env python3
"""A browser that restarts its graphics wipes the canvas, which a page test can't do."""
import json

from chromium import expect, expect_soon, open_browser

# It's the player's turn at 7 to 5, with Steady hand, and each side has a bag on the board.
with open("site/src/kept_before_swings.json") as file:
    MATCH = json.load(file)


def open_match(browser, width, density):
    tab = browser.open_tab(width=width, density=density)
    tab.keep(MATCH)
    tab.reload()
    return tab


def picture(tab):
    """The yard's colors, two frames from now. Reading the canvas itself could take it off the GPU."""
    return tab.run("""(async () => {
        for (const _ of [1, 2]) await new Promise(requestAnimationFrame);
        const pen = new OffscreenCanvas(120, 120).getContext('2d');
        pen.drawImage(document.querySelector('canvas'), 0, 0, 120, 120);
        return [...pen.getImageData(0, 0, 120, 120).data];
    })()""")


def differences(one, other):
    return sum(a != b for a, b in zip(one, other))


def restart_graphics(tab):
    tab.run("""
        window.isRestored = false;
        document.querySelector('canvas').oncontextrestored = () => window.isRestored = true
    """)
    tab.browser.call("Browser.crashGpuProcess")
    expect_soon(lambda: tab.run("window.isRestored"), True, "whether the canvas was restored")


for width, density, hole in [(1280, 2, (490, 358)), (390, 3, (205, 144))]:
    # A phone's scroll bar takes no room.
    with open_browser("--hide-scrollbars") as browser:
        tab = open_match(browser, width, density)
        before = picture(tab)
        expect(min(before[3::4]), 255, "the least opacity of the yard")
        restart_graphics(tab)
        expect(differences(picture(tab), before), 0, f"changed colors at a width of {width}")

        tab.click_at(*hole)
        tab.click("Throw")
        aim = tab.kept()["last_aim"]["spot"]
        expect(abs(aim["across"]) <= 9 and abs(aim["along"] - 990) <= 9, True, f"aiming at {aim}")


def resize(tab):
    tab.resize(760, 700, density=2)


def throw(tab):
    tab.click("Throw")


# Whatever is going on, and however often it happens, the yard ends up as a new page would paint it.
with open_browser("--disable-gpu-process-crash-limit") as browser:
    tab = open_match(browser, 800, 1.5)
    for before_restart in [resize, throw]:
        before_restart(tab)
        picture(tab)
        restart_graphics(tab)
        expect_soon(lambda: tab.texts("[role=status]"), ["You to throw"], "the turn")
        after = picture(tab)
        tab.reload()
        expect(differences(after, picture(tab)), 0, f"wrong colors after a {before_restart.__name__}")
