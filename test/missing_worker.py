#!/usr/bin/env python3
"""The rival thinks in a second script, which a page test never has to fetch."""
from chromium import Site, expect, expect_soon, open_browser

refused = []


class SiteWithNoWorker(Site):
    def do_GET(self):
        if "worker" not in self.path:
            return super().do_GET()
        refused.append(self.path)
        self.send_error(404)


def round_so_far(tab):
    return tab.texts("[role=status]"), tab.texts(".score small"), tab.kept()["bags"]


with open_browser(site=SiteWithNoWorker) as browser:
    tab = browser.open_tab()
    tab.click("Steady hand")
    tab.run("document.querySelector('canvas').focus()")
    for _ in range(23):
        tab.press("ArrowLeft", 37)
    tab.click("Throw")
    expect(tab.kept()["last_aim"]["spot"], {"across": -450, "along": 420}, "the aim")

    expect_soon(lambda: tab.texts("[role=status]"), ["You to throw"], "the turn")
    expect(refused != [], True, "whether the page asked for the missing script")
    expect(len(tab.texts(".thought")), 4, "plans rated")
    expect(len(tab.texts(".thought.chosen")), 1, "plans marked")
    expect([it[-6:] for it in tab.texts(".score small")], ["3 left"] * 2, "the bags")

    before = round_so_far(tab)
    tab.reload()
    expect(round_so_far(tab), before, "the round after a reload")
    expect(tab.texts(".thought"), [], "plans after a reload")
