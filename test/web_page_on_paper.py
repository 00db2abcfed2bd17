#!/usr/bin/env -S python3 -B
"""Prints the exported table as a guest would, and reads the paper."""

from support import menus, paper
from support.chromium import Chromium


def export(browser):
    browser.click("[role=tab]", "Online menu")
    table = menus.download_table(browser)
    browser.click("button", "Web page")
    return table, browser.take_file(".html").decode()


def check_the_sample(browser):
    for size, last in (("Letter", "Sesame"), ("A4", "Lupin")):
        browser.open()
        if last == "Lupin":
            browser.click("[aria-label=Settings]")
            browser.click("button", "The UK and EU fourteen")
            browser.click("button", "Done")
        table, page = export(browser)
        assert len(table) == 11 and table[0][-2] == last
        sheets = paper.read(browser.print_html(page, size))
        menus.expect_whole(sheets, table, f"the sample on {size}")
        text = paper.text_of(sheets)
        assert "A sample, with made-up labels. Do not rely on it for any allergy." in text
        assert "Fish and chips Absent Contains Contains Absent Absent Absent Contains Absent Absent" in text


with Chromium() as browser:
    check_the_sample(browser)
