"""Reads what shows on the sheets of a PDF that Chromium wrote."""

import dataclasses
import math
import re
import unicodedata
import zlib


@dataclasses.dataclass
class Run:
    """Some text on one line. It begins `left` points from the sheet's edge."""

    text: str
    left: float
    points: float


@dataclasses.dataclass
class Sheet:
    is_landscape: bool
    runs: list


def text_of(sheets):
    words = " ".join(run.text for sheet in sheets for run in sheet.runs).split()
    return unicodedata.normalize("NFKC", " ".join(words))


def read(pdf):
    objects = {int(number): body for number, body in re.findall(rb"(\d+) 0 obj\n(.*?)\nendobj", pdf, re.S)}

    def linked(body, key):
        return objects[int(re.search(key + rb" (\d+) 0 R", body)[1])]

    def stream(body):
        return zlib.decompress(re.search(rb"stream\n(.*)\nendstream", body, re.S)[1]).decode("latin-1")

    sheets = []
    for page in (body for body in objects.values() if re.match(rb"<</Type /Page\s", body)):
        fonts = {
            name.decode(): letters_of(stream(linked(objects[int(number)], b"/ToUnicode")))
            for name, number in re.findall(rb"(/F\d+) (\d+) 0 R", page)
        }
        edges = [float(edge) for edge in re.search(rb"/MediaBox \[(.*?)\]", page)[1].split()]
        sheets.append(Sheet(edges[2] > edges[3], runs_of(stream(linked(page, b"/Contents")), fonts, edges)))
    return sheets


def letters_of(table):
    letters = {}
    for line in table.split("endcodespacerange")[1].splitlines():
        match re.findall(r"<(\w+)>", line):
            case [glyph, text]:
                letters[int(glyph, 16)] = bytes.fromhex(text).decode("utf-16-be")
            case [first, last, text]:
                for glyph in range(int(first, 16), int(last, 16) + 1):
                    letters[glyph] = chr(int(text, 16) + glyph - int(first, 16))
    return letters


def place(matrix, x, y):
    a, b, c, d, e, f = matrix
    return a * x + c * y + e, b * x + d * y + f


def within(outer, inner):
    """The matrix that applies `inner`, and then `outer`."""
    turn = (*outer[:4], 0, 0)
    return (*place(turn, *inner[:2]), *place(turn, *inner[2:4]), *place(outer, *inner[4:]))


def runs_of(content, fonts, clip):
    """Leaves out any letter that's off the sheet, or that a box clips."""
    runs, stack, operands, matrix = [], [], [], (1, 0, 0, 1, 0, 0)
    for token in re.findall(r"<<.*?>>|<\w+>|[^\s<\[\]]+", content, re.S):
        if not token[0].isalpha():
            operands.append(float(token) if token[0] in "-.0123456789" else token)
            continue

        if token == "q":
            stack.append((matrix, clip))
        elif token == "Q":
            matrix, clip = stack.pop()
        elif token == "cm":
            matrix = within(matrix, operands)
        elif token == "re":
            x, y, width, height = operands
            xs, ys = zip(place(matrix, x, y), place(matrix, x + width, y + height))
            box = (min(xs), min(ys), max(xs), max(ys))
        elif token == "m":
            box = clip
        elif token in ("W", "W*"):
            clip = (*map(max, clip[:2], box[:2]), *map(min, clip[2:], box[2:]))
        elif token == "Tf":
            letters, size = fonts[operands[0]], operands[1]
        elif token == "Tm":
            pen = within(matrix, operands)
            runs.append(Run("", pen[4], size * math.hypot(*pen[:2])))
        elif token == "Td":
            pen = within(pen, (1, 0, 0, 1, *operands))
        elif token == "Tj":
            x, y = place(pen, size / 4, size / 4)
            if clip[0] <= x <= clip[2] and clip[1] <= y <= clip[3]:
                runs[-1].text += "".join(letters[int(glyph, 16)] for glyph in re.findall(r"\w{4}", operands[0]))
        operands = []
    return [run for run in runs if run.text.strip()]
