#!/usr/bin/env -S python3 -B
"""Compares pictures of a grid, to see which of its cells look selected."""

from support import menus
from support.chromium import Chromium

# For each cell in the first rows, the color near its corner, and that of its symbol.
READ_CELLS = """async (png, grid) => {
    const picture = await createImageBitmap(new Blob([Uint8Array.fromBase64(png)]))
    const pen = new OffscreenCanvas(picture.width, picture.height).getContext('2d')
    pen.drawImage(picture, 0, 0)
    const color = (x, y) => [...pen.getImageData(x, y, 1, 1).data.slice(0, 3)]
    return [...document.querySelectorAll(`${grid} tr:has([data-name])`)].slice(0, 8).map(row =>
        [...row.cells].map(cell => {
            const box = cell.getBoundingClientRect()
            const symbol = cell.querySelector('.symbol')?.getBoundingClientRect()
            return {
                ground: color(box.x + 6, box.y + 6),
                symbol: symbol && color(symbol.x + 3.5, symbol.y + symbol.height / 2),
            }
        }))
}"""


def look(browser, grid):
    """The cells by row and column, once the pointer has left and the colors have settled."""
    browser.send("Input.dispatchMouseEvent", type="mouseMoved", x=1, y=1)
    browser.run("""async () => {
        await new Promise(done => requestAnimationFrame(() => setTimeout(done)))
        document.getAnimations().filter(it => it instanceof CSSTransition).forEach(it => it.finish())
    }""")
    rows = browser.run(READ_CELLS, browser.send("Page.captureScreenshot")["data"], grid)
    return {(row, column): cell for row, cells in enumerate(rows) for column, cell in enumerate(cells)}


def distance(a, b):
    return max(abs(x - y) for x, y in zip(a, b))


def click_cell(browser, grid, row, column, shift=False):
    browser.click(f"{grid} tr[aria-rowindex='{row + 2}'] > :nth-child({column + 1})", shift=shift)


def select(browser, grid, top, left, bottom, right):
    click_cell(browser, grid, top, left)
    click_cell(browser, grid, bottom, right, shift=True)
    return {(row, column) for row in range(top, bottom + 1) for column in range(left, right + 1)}


def expect_only(block, shown, plain, what):
    for at, cell in shown.items():
        change = distance(cell["ground"], plain[at]["ground"])
        assert change >= 20 if at in block else change == 0, f"{what}: the cell at {at} changed by {change}"
        if at in block and cell.get("symbol"):
            assert distance(cell["symbol"], cell["ground"]) >= 40, f"{what}: the mark at {at} is hard to see"


def check_the_sample(browser):
    browser.open()
    browser.click("button", "Keep the recipes")
    for button in (None, "Contains", "May contain", "Absent"):
        block = select(browser, "#ingredients", 0, 1, 5, 4)
        if button:
            browser.click(".fill button", button)
        shown = look(browser, "#ingredients")
        click_cell(browser, "#ingredients", 8, 0)
        expect_only(block, shown, look(browser, "#ingredients"), f"after {button or 'Keep the recipes'}")


def check_every_mark(browser):
    """Each mark is in each column of both grids, on a light screen and a dark one."""
    marks = ["contains", "may_contain", "unknown", "absent"]
    labels = [menus.item("ingredient", f"Label {n}", (marks * 5)[n % 4 :]) for n in range(9)]
    dishes = [menus.item("dish", f"Dish {n}", parts=[n + 1]) for n in range(9)]
    for scheme in ("light", "dark"):
        browser.send("Emulation.setEmulatedMedia", features=[{"name": "prefers-color-scheme", "value": scheme}])
        for grid, other in (("#ingredients", "#recipes"), ("#recipes", "#ingredients")):
            browser.open(menus.kitchen(labels + dishes))
            click_cell(browser, grid, 8, 0)
            plain = look(browser, grid)
            for corners in ((0, 0, 3, 3), (2, 5, 6, 5), (4, 1, 4, 9), (1, 6, 7, 9)):
                block = select(browser, grid, *corners)
                expect_only(block, look(browser, grid), plain, f"{corners} of the {scheme} {grid}")

            click_cell(browser, other, 8, 0)
            expect_only(set(), look(browser, grid), plain, f"the {scheme} {grid}, once it's left")


with Chromium() as browser:
    check_the_sample(browser)
    check_every_mark(browser)
