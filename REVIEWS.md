# Reviews

## 2027-01-09, of 317bcc6

Three bugs, all in what the page draws or prints. None was found in the rules that work out the marks.

**Tried,** on the built page in Chromium, with real clicks, keys, pastes and prints:

- 200 drawn kitchens with nested dishes, equipment, stand-ins and dishes that are off, against a
  brute-force model written for this review. The menu's marks and notes, a guest's lists, a supplier
  change's count and the CSV's notice all agreed with it.
- Blank, ragged and quoted pastes, edits left half typed, odd names in the CSV and the HTML, backups
  that were cut short or altered, two tabs, full storage, and replacing a kitchen and getting it back.
- 120 dishes, 80 preps and 300 ingredients. The slowest step, selecting a fryer's mark while most
  labels were unknown, took 6 s.

### Bugs, worst first

**1. Print leaves out most of a menu of 84 dishes or more, and the printout is called current.**

- Input: 120 dishes, Dish 001 to Dish 120, each made of Salt. In a 1400 × 900 window, open Online
  menu and press the page's **Print** button.
- Right: all 120 are on paper, since the printout is a copy of the menu. The README says that a copy
  is only called current if it has today's rows.
- Seen: eight sheets, with Dish 001 to Dish 023, then "[… +97]", then six sheets with no dishes. The
  page says "The printout from Jan 9, 2027 is current."
- 83 dishes print whole, and 84 give 23. Printing from outside the page gives all 120. To see it
  without a printer, run a Chromium that isn't `--headless`, with `--kiosk-printing` and Save as PDF.

**2. A selected block doesn't show on cells that aren't absent, so a button changes marks that don't
look selected.**

- Input: in the sample, press Keep the recipes. In the lower grid, click Anchovies under Milk, and
  Shift+click Butter under Crustaceans. Press **Absent**.
- Right: the cook can see which 24 cells the button will mark. A block of absent cells is shaded.
- Seen: before the press, only Butter's one cell is outlined, and the panel shows Butter. The other
  23 look just like unselected cells. The press makes all 24 absent, with no message. A cell that
  contains the allergen isn't shaded either, as in bug 3.

**3. A click that ends a rename lands on another ingredient, which then gets the mark.**

- Input: in the sample, select the name Beef, and type Ground beef in the panel's Name field. Without
  pressing Enter, click Brioche bun under Milk. Type `a` and Enter.
- Right: the mark goes to Brioche bun, which was clicked, as it does if Enter ends the rename.
- Seen: the rows shift during the click, and the cursor and the panel end up on Butter. **Butter goes
  from contains to absent for milk, and so does Roast chicken.** The click also selects both rows'
  cells, so pressing Absent in place of typing does the same harm.
- In the upper grid too, such a click can open another dish than the one that was clicked.

### For the owner to decide

Each was seen, and may be as you want it.

- **A guest can still be offered a dish that's off, inside something else.** This is the README's open
  question, and it reaches swaps too. With Beet salad off, the menu and A guest asks say to replace
  Bun with Salad cup, a prep made only of Beet salad. A prep has no box to uncheck. With Burger off, a
  combo's note still reads "replace Bun with Beets in Burger".
- **A replaced kitchen can be lost while the page is still open.** The question says "Undo brings that
  back until you leave this page." Load the sample over your kitchen, and make one edit in a second
  tab: neither tab can undo the load. Nor can one tab, after 200 more edits.
- **Tab stays on the last column.** Type `c`, Tab under Sesame, and go on with the next row's `a`, Tab.
  That overwrites the sesame mark with absent. The grid's hint says only to type a letter, "then Tab".
- **An unsaved supplier change overwrites a later correction.** Begin one for Sugar, and copy the old
  label. In the matrix, mark Sugar as containing peanuts. Saving the change makes it absent again. The
  list of dishes does show that first.
- **Clearing a supplier and then typing another asks nothing,** so the new product keeps the old label.
- **A sheet whose columns are in another order is taken without warning.** Pasting Butter, a, c from
  a sheet that has Eggs before Milk makes Butter absent for milk.
- **Keep the recipes asks nothing,** and wipes marks that you typed on the sample's ingredients. Undo
  brings them back. While the sample is unchanged, Start your own drops an unsaved supplier change
  without asking, and Undo doesn't bring that back.
- **Printing the Matrix screen cuts both grids off.** The sample prints four of its ten dishes.
