#!/usr/bin/env python3
"""If the browser won't copy a dish's link, the page shows it, and leaves it up.

A page test's clipboard never refuses, so this takes the permission away from the built site.
"""
import time
from chromium import run_check, wait_until


def link_stays_up(tab, site):
    link = f"{site}/?dish=4242&portion=lunch"
    for permission in [{}, {"allowWithoutSanitization": True}]:
        tab.call("Browser.setPermission", setting="denied",
                 permission={"name": "clipboard-write", **permission})
    tab.visit(link)
    tab.click_with_mouse("Share this dish")
    wait_until(lambda: tab.texts(".toast"), "the page said nothing")
    for seconds in [0, 15]:
        time.sleep(seconds)
        notices = [notice.rstrip("× ") for notice in tab.texts(".toast")]
        assert notices == [f"This browser wouldn't copy the link, so here it is: {link}"], notices


run_check(link_stays_up, ["--disable-gpu"])
