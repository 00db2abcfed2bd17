#!/usr/bin/env -S python3 -B
"""Prints the exported table as a guest would, and reads the paper."""

from support import menus, paper
from support.chromium import Chromium, wait_for


def export(browser):
    browser.click("[role=tab]", "Online menu")
    table = menus.download_table(browser)
    browser.click("button", "Web page")
    return table, browser.take_file(".html").decode()


def check_the_sample(browser):
    for size, last in (("Letter", "Sesame"), ("A4", "Lupin")):
        browser.open()
        if last == "Lupin":
            browser.click("[aria-label=Settings]")
            browser.click("button", "The UK and EU fourteen")
            browser.click("button", "Done")
        table, page = export(browser)
        assert len(table) == 11 and table[0][-2] == last
        sheets = paper.read(browser.print_html(page, size))
        menus.expect_whole(sheets, table, f"the sample on {size}")
        text = paper.text_of(sheets)
        assert "A sample, with made-up labels. Do not rely on it for any allergy." in text
        fish_and_chips = next(row for row in table if row[0] == "Fish and chips")
        assert fish_and_chips[table[0].index("Wheat/gluten")] == "Contains"


# Sites that the table might be pasted into, each with a table of its own.
SITES = {
    "a plain site": "",
    "a narrow site in large type": "main { width: 480px; margin: auto; font: 20px 'DejaVu Sans', Verdana }",
    "a site whose column shrinks to fit": "main { display: flex; flex-direction: column; align-items: start }",
}


def site_with(table, style):
    own = "<h1>Hours</h1><table><thead><tr><th>Day<th>Opens<tbody><tr><th>Monday<td>Noon</table>"
    return f"<!doctype html><meta charset=utf-8><style>{style}</style><main>{own}{table}</main>"


def copy_html(browser):
    browser.send("Browser.grantPermissions", permissions=["clipboardReadWrite", "clipboardSanitizedWrite"])
    browser.click("button", "Copy HTML")
    wait_for("the copy", lambda: any("Copied" in toast for toast in browser.texts("[data-kind]")))
    return browser.run("() => navigator.clipboard.readText()")


def check_every_width(browser):
    bare = {name: paper.read(browser.print_html(site_with("", style), "A4"))[0] for name, style in SITES.items()}
    for count in range(1, 15):
        # From Crustaceans on, so that the longest headings are in all but the smallest tables.
        tracked = (menus.ALLERGENS[3:] + menus.ALLERGENS[:3])[:count]
        browser.open(menus.widest_kitchen(sorted(tracked, key=menus.ALLERGENS.index)))
        table, page = export(browser)
        copied = copy_html(browser)
        assert len(table) == 7 and len(table[0]) == count + 2
        for size in ("Letter", "A4"):
            menus.expect_whole(paper.read(browser.print_html(page, size)), table, f"{count} allergens on {size}")

        for name, style in SITES.items():
            sheets = paper.read(browser.print_html(site_with(copied, style), "A4"))
            menus.expect_whole(sheets, table, f"{count} allergens in {name}")
            own = bare[name].runs
            assert sheets[0].runs[: len(own)] == own, f"the table restyles {name}"
            assert not any(sheet.is_landscape for sheet in sheets), f"the table turns the paper of {name}"


def check_a_long_menu(browser):
    dishes = [menus.item("dish", f"Dish {n:03}", parts=[1], garnishes=[2]) for n in range(1, 121)]
    labels = [menus.item("ingredient", "Salt", ["absent"] * 14), menus.item("ingredient", "Mix", ["may_contain"] * 14)]
    browser.open(menus.kitchen(labels + dishes, menus.ALLERGENS))
    table, page = export(browser)
    for html in (page, site_with(copy_html(browser), "")):
        sheets = paper.read(browser.print_html(html, "A4"))
        menus.expect_whole(sheets, table, "a long menu")
        for sheet in sheets:
            text = paper.text_of([sheet])
            assert "Lupin" in text or "Mix" not in text, "a sheet of dishes has no headings"


with Chromium() as browser:
    check_the_sample(browser)
    check_every_width(browser)
    check_a_long_menu(browser)
