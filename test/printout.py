#!/usr/bin/env -S python3 -B
"""Presses the page's Print button, and reads the paper."""

import re

from support import menus, paper
from support.chromium import Chromium, wait_for


def salted(count):
    dishes = [menus.item("dish", f"Dish {n:03}", parts=[1]) for n in range(1, count + 1)]
    return menus.kitchen([menus.item("ingredient", "Salt", ["absent"] * 14)] + dishes)


def press_print(browser, scroll=0):
    # The button scrolls out of the mouse's reach, though not of the keys'.
    browser.run("""async to => {
        document.querySelector('.panel').scrollTop = to
        await new Promise(done => setTimeout(done, 200))
        const button = [...document.querySelectorAll('button')].find(it => it.textContent == 'Print')
        setTimeout(() => button.click())
    }""", scroll)
    sheets = paper.read(browser.take_file(".pdf"))
    notices = wait_for("the printout's notice", lambda: browser.texts(".status.success"))
    assert any(re.fullmatch("The printout from .* is current.", notice) for notice in notices), notices
    return sheets


def check_long_menus(browser):
    for count, scroll in ((120, 0), (84, 0), (250, 0), (250, 4000), (250, 99999)):
        browser.open(salted(count))
        browser.click("[role=tab]", "Online menu")
        names = re.findall(r"Dish \d+", paper.text_of(press_print(browser, scroll)))
        assert names == [f"Dish {n:03}" for n in range(1, count + 1)], f"{len(names)} of {count} dishes were printed"


with Chromium(has_printer=True) as browser:
    check_long_menus(browser)
