"""Kitchens to print, and what has to be on their paper."""

import collections
import csv
import io

from . import paper

ALLERGENS = """milk eggs fish crustaceans tree_nuts peanuts gluten soy sesame
    mollusks mustard celery sulfites lupin""".split()


def item(kind, name, marks=(), parts=(), garnishes=(), is_off_menu=False):
    lines = [{"id": part, "is_garnish": part in garnishes} for part in (*parts, *garnishes)]
    return {
        "kind": kind, "name": name, "supplier": "", "label": {"marks": list(zip(ALLERGENS, marks))},
        "parts": lines, "equipment": [], "is_off_menu": is_off_menu,
    }


def kitchen(items, tracked=ALLERGENS[:9], name="The Tin Pot"):
    """The items' ids count from 1."""
    numbered = list(enumerate(items, start=1))
    return {"name": name, "tracked": tracked, "items": numbered, "next_id": len(items) + 1, "origin": "own"}


def download_table(browser):
    """The menu's headings and then its dishes, as the CSV has them."""
    browser.click("button", "CSV")
    rows = list(csv.reader(io.StringIO(browser.take_file(".csv").decode("utf-8-sig"))))
    return rows if rows[0][0] == "Dish" else rows[1:]


def expect_whole(sheets, table, what, may_split=False):
    """Every heading is there, then each dish with its notes and marks, in type of about 8 points.

    With `may_split`, a dish may go on over the next sheet, so its words can be in another order.
    """
    rest = paper.text_of(sheets)
    headings = " ".join(table[0][1:-1])
    assert headings in rest, f"{what} lacks some of {headings}: {rest[:400]}"
    splits = len(sheets) - 1 if may_split else 0
    for name, *marks, notes in table[1:]:
        row = " ".join(filter(None, [name, notes, *marks]))
        if row in rest:
            rest = rest.split(row, 1)[1]
            continue

        splits -= 1
        missing = collections.Counter(row.split())
        words = rest.split()
        while words and +missing:
            missing[words.pop(0)] -= 1
        assert splits >= 0 and not +missing, f"{what} lacks some of {row}: {rest[:400]}"
        rest = " ".join(words)
    smallest = min(run.points for sheet in sheets for run in sheet.runs)
    assert smallest > 7.9, f"{what} has type of {smallest:.1f} points"


def widest_kitchen(tracked, more_dishes=0):
    """Has each wording in every column, long names and notes, and a dish that's off."""
    labels = [item("ingredient", f"Label {mark}", [mark] * 14) for mark in ("contains", "may_contain", "unknown", "absent")]
    dishes = [
        item("dish", "Contains", parts=[1]),
        item("dish", "Contains with a star", parts=[4], garnishes=[1]),
        item("dish", "Unknown with a star", parts=[4], garnishes=[3]),
        item("dish", "Partly unknown with a star", parts=[4], garnishes=[2, 3]),
        item("dish", "Slowly roasted heritage beets with whipped goat cheese and candied walnuts", parts=[2]),
        item("dish", "Absent", parts=[4]),
        item("dish", "Put away", parts=[1], is_off_menu=True),
    ]
    dishes += [item("dish", f"Dish {n:03}", parts=[4], garnishes=[1 + n % 3]) for n in range(more_dishes)]
    return kitchen(labels + dishes, tracked)
