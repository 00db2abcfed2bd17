#!/usr/bin/env -S python3 -B
"""Presses Copy HTML in a browser that refuses the clipboard, which a page test's tab never does."""

from support.chromium import Chromium, wait_for


def copy_html(browser, permission):
    """Returns what the page says, and the copies' notices."""
    browser.send("Browser.setPermission", permission={"name": "clipboard-write"}, setting=permission)
    browser.open()
    browser.click("[role=tab]", "Online menu")
    browser.click("button", "Copy HTML")
    [toast] = wait_for("the page's answer", lambda: browser.texts("[data-kind]"))
    return toast, browser.texts("#copies section")


with Chromium() as browser:
    toast, notices = copy_html(browser, "denied")
    assert toast.startswith("This browser wouldn't copy it. Download the web page instead."), toast
    assert notices == [], notices

    toast, [notice] = copy_html(browser, "granted")
    assert toast.startswith("Copied.") and notice.startswith("The site's table from"), (toast, notice)
