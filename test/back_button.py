#!/usr/bin/env python3
"""The Back button brings an old page back to life, which it never does in a page test."""
from chromium import expect, expect_soon, open_browser

with open_browser() as browser:
    tab = browser.open_tab()
    tab.run("window.isFirstPage = true")
    tab.load("Page.navigate", url=browser.address + "licenses.txt")
    tab.open_game()

    # A second visit gets to 12 to 0.
    tab.click("Steady hand")
    match = tab.kept()
    match["game"]["red_score"] = 12
    tab.keep(match)

    history = tab.call("Page.getNavigationHistory")["entries"]
    for entry in [history[-2], history[-3]]:
        tab.load("Page.navigateToHistoryEntry", entryId=entry["id"])
    expect(tab.run("window.isFirstPage"), True, "whether Back brought the first page back")
    expect(tab.texts(".score strong"), ["12", "0"], "the scores after Back")

    tab.click("Throw")
    tab.reload()
    expect_soon(lambda: tab.texts("[role=status]"), ["You to throw"], "the turn")
    expect(tab.texts(".score strong"), ["12", "0"], "the scores after a throw and a reload")
    expect([it[-6:] for it in tab.texts(".score small")], ["3 left"] * 2, "the bags")

    # A window that was in view all along has only the focus to go by.
    match["game"]["red_score"] = 15
    tab.keep(match)
    tab.run("dispatchEvent(new Event('focus'))")
    expect(tab.texts(".score strong"), ["15", "0"], "the scores on getting the focus")
