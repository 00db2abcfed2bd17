#!/usr/bin/env -S python3 -B
"""Presses the page's Print button, and reads the paper."""

import re

from support import menus, paper
from support.chromium import Chromium, wait_for


def salted(count):
    dishes = [menus.item("dish", f"Dish {n:03}", parts=[1]) for n in range(1, count + 1)]
    return menus.kitchen([menus.item("ingredient", "Salt", ["absent"] * 14)] + dishes)


def press_print(browser, scroll=0):
    # The button scrolls out of the mouse's reach, though not of the keys'.
    browser.run("""async to => {
        document.querySelector('.panel').scrollTop = to
        await new Promise(done => setTimeout(done, 200))
        const button = [...document.querySelectorAll('button')].find(it => it.textContent == 'Print')
        setTimeout(() => button.click())
    }""", scroll)
    sheets = paper.read(browser.take_file(".pdf"))
    wait_for("the printout to be current", lambda: "The printout" in " ".join(browser.texts(".status.success")))
    return sheets


def check_long_menus(browser):
    for count, scroll in ((120, 0), (84, 0), (250, 0), (250, 4000), (250, 99999)):
        browser.open(salted(count))
        browser.click("[role=tab]", "Online menu")
        names = re.findall(r"Dish \d+", paper.text_of(press_print(browser, scroll)))
        assert names == [f"Dish {n:03}" for n in range(1, count + 1)], f"{len(names)} of {count} dishes were printed"


def check_whole_menus(browser):
    for count, allergens, scroll in ((0, 1, 0), (0, 14, 0), (30, 9, 900), (100, 14, 0), (400, 9, 9000)):
        kitchen = menus.widest_kitchen(menus.ALLERGENS[:allergens], more_dishes=count)
        browser.open(kitchen)
        browser.click("[role=tab]", "Online menu")
        table = menus.download_table(browser)
        assert len(table) == 1 + sum(it["kind"] == "dish" and not it["is_off_menu"] for _, it in kitchen["items"])
        what = f"{len(table) - 1} dishes with {allergens} allergens"
        menus.expect_whole(press_print(browser, scroll), table, f"the printout of {what}", may_split=True)
        for size in ("Letter", "A4"):
            menus.expect_whole(paper.read(browser.print(size)), table, f"the browser's {size} of {what}", may_split=True)


with Chromium(has_printer=True) as browser:
    check_long_menus(browser)
    check_whole_menus(browser)
