# Reviews

The six bugs below have been fixed. The owner has left the other points as they are, and the README
gives those that can lose a kitchen or a mark as [limits](README.md#limits).

## 2027-01-09, of 317bcc6

Three bugs, all in what the page draws or prints. None was found in the rules that work out the marks.

**Tried,** on the built page in Chromium, with real clicks, keys, pastes and prints:

- 200 drawn kitchens with nested dishes, equipment, stand-ins and dishes that are off, against a
  brute-force model written for this review. The menu's marks and notes, a guest's lists, a supplier
  change's count and the CSV's notice all agreed with it.
- Blank, ragged and quoted pastes, edits left half typed, odd names in the CSV and the HTML, backups
  that were cut short or altered, two tabs, full storage, and replacing a kitchen and getting it back.
- 120 dishes, 80 preps and 300 ingredients. The slowest step, selecting a fryer's mark while most
  labels were unknown, took 6 s.

### Bugs, worst first

**1. Print leaves out most of a menu of 84 dishes or more, and the printout is called current.**

- Input: 120 dishes, Dish 001 to Dish 120, each made of Salt. In a 1400 × 900 window, open Online
  menu and press the page's **Print** button.
- Right: all 120 are on paper, since the printout is a copy of the menu. The README says that a copy
  is only called current if it has today's rows.
- Seen: eight sheets, with Dish 001 to Dish 023, then "[… +97]", then six sheets with no dishes. The
  page says "The printout from Jan 9, 2027 is current."
- 83 dishes print whole, and 84 give 23. Printing from outside the page gives all 120. To see it
  without a printer, run a Chromium that isn't `--headless`, with `--kiosk-printing` and Save as PDF.

**2. A selected block doesn't show on cells that aren't absent, so a button changes marks that don't
look selected.**

- Input: in the sample, press Keep the recipes. In the lower grid, click Anchovies under Milk, and
  Shift+click Butter under Crustaceans. Press **Absent**.
- Right: the cook can see which 24 cells the button will mark. A block of absent cells is shaded.
- Seen: before the press, only Butter's one cell is outlined, and the panel shows Butter. The other
  23 look just like unselected cells. The press makes all 24 absent, with no message. A cell that
  contains the allergen isn't shaded either, as in bug 3.

**3. A click that ends a rename lands on another ingredient, which then gets the mark.**

- Input: in the sample, select the name Beef, and type Ground beef in the panel's Name field. Without
  pressing Enter, click Brioche bun under Milk. Type `a` and Enter.
- Right: the mark goes to Brioche bun, which was clicked, as it does if Enter ends the rename.
- Seen: the rows shift during the click, and the cursor and the panel end up on Butter. **Butter goes
  from contains to absent for milk, and so does Roast chicken.** The click also selects both rows'
  cells, so pressing Absent in place of typing does the same harm.
- In the upper grid too, such a click can open another dish than the one that was clicked.

### For the owner to decide

Each was seen, and may be as you want it.

- **A guest can still be offered a dish that's off, inside something else.** This is the README's open
  question, and it reaches swaps too. With Beet salad off, the menu and A guest asks say to replace
  Bun with Salad cup, a prep made only of Beet salad. A prep has no box to uncheck. With Burger off, a
  combo's note still reads "replace Bun with Beets in Burger".
- **A replaced kitchen can be lost while the page is still open.** The question says "Undo brings that
  back until you leave this page." Load the sample over your kitchen, and make one edit in a second
  tab: neither tab can undo the load. Nor can one tab, after 200 more edits.
- **Tab stays on the last column.** Type `c`, Tab under Sesame, and go on with the next row's `a`, Tab.
  That overwrites the sesame mark with absent. The grid's hint says only to type a letter, "then Tab".
- **An unsaved supplier change overwrites a later correction.** Begin one for Sugar, and copy the old
  label. In the matrix, mark Sugar as containing peanuts. Saving the change makes it absent again. The
  list of dishes does show that first.
- **Clearing a supplier and then typing another asks nothing,** so the new product keeps the old label.
- **A sheet whose columns are in another order is taken without warning.** Pasting Butter, a, c from
  a sheet that has Eggs before Milk makes Butter absent for milk.
- **Keep the recipes asks nothing,** and wipes marks that you typed on the sample's ingredients. Undo
  brings them back. While the sample is unchanged, Start your own drops an unsaved supplier change
  without asking, and Undo doesn't bring that back.
- **Printing the Matrix screen cuts both grids off.** The sample prints four of its ten dishes.

## 2027-01-09, a second review, of b2d03f7

Three more bugs, again in what the page draws or prints. The program hasn't changed since the review
above, so its three are still open.

**Tried,** on the built page in Chromium, where that review didn't look:

- The panel's explanations, for 5,670 marks of dishes, preps and equipment in 210 drawn kitchens,
  against a model written for this review. Every source was listed, every path was real and had the
  right mark, and no path said to "remain" went through a line that its advice took off.
- Taps and swipes at a phone's and a tablet's sizes. Touch was emulated, and no real device was tried.
- Double clicks and double taps, Ctrl+Z from many places, refused edits, and an input method's Enter.
- Printing all fourteen allergens, printing the exported web page, scrolling a menu of 250 dishes, and
  changing a whole supplier in a large kitchen.

### Bugs, worst first

**1. On a touch screen, scrolling a grid after a tap selects another ingredient, which then gets the
mark.**

- Input: the sample, on a 390 × 800 touch screen. Tap the name Beef in the lower grid, and scroll its
  panel up a little to reach Sesame, which hides the panel's heading. Swipe the grid up, beginning on
  Berries' row. In the panel, tap Contains beside Sesame.
- Right: a swipe only scrolls, so Beef contains sesame, and so does the Cheeseburger.
- Seen: the swipe selects a block from Beef to Berries, and the panel becomes Berries', with its name
  still out of sight. **Berries get the mark. Beef stays absent for sesame,** and the Cheeseburger
  stays "may contain", with a swap that's said to remove it.
- On a tablet, at 1180 × 820, the grid's buttons mark that whole block. Tap Beef under Milk, swipe up
  from Berries under Crustaceans, and tap Contains: Beef gets milk, eggs, fish and crustaceans.
- In the upper grid too, a swipe after a tap turns the panel to another dish.
- To see it without a device, use DevTools' `Input.dispatchTouchEvent`, with touch emulation on.

**2. After a rename to a longer name, the next click in the panel is lost.**

- Input: in the sample, in a 1400 × 900 window, select the name Butter, and type "Butter, unsalted,
  European style" in the panel's Name field. Without pressing Enter, click Contains beside Peanuts.
- Right: it's renamed and it contains peanuts, as happens with the shorter name Butters.
- Seen: it's renamed, but **it stays absent for peanuts,** with no message. A tablet's tap is lost too.
- The same goes for On the menu. Rename Berry sorbet to "Summer berry sorbet with lemon zest" and
  click that box, and the dish stays on. Unlike bug 3 above, no grid is clicked.

**3. The exported web page loses allergens when it's printed.**

- Input: in the sample, press **Web page** under Online menu. Open allergens.html, and print it with
  the browser's defaults, as a guest might.
- Right: all nine columns are on paper, as they are on the screen.
- Seen: on Letter paper the table ends partway through Peanuts. **Wheat/gluten, Soy and Sesame are on
  no sheet,** so nothing says that the Fish and chips contains wheat. On A4, with a narrower font, it
  ends neatly after Peanuts and looks whole.

### For the owner to decide

Each was seen, and may be as you want it.

- **One click throws away the labels typed into a supplier change.** Type Butter's new label, and then
  check and uncheck Hillside Farm. The label is gone, with no question and no Undo. Discard asks nothing
  either, and Ctrl+Z after it takes back an earlier mark in the matrix, and says so.
- **The arrows don't end a typed mark,** as they do in a spreadsheet. On Beef under Milk, type `m`, Down,
  `a`, Enter. That's read as "ma", so Beef may contain milk, and the row below is never marked.
- **A word that isn't a mark can be dropped with no message.** Type "yes" on Beef under Milk, and click
  Online menu. Beef stays absent. A click on another cell does say that it wasn't kept.
- **The printout splits a dish across sheets.** With the sample and all fourteen allergens, the second
  sheet begins with three of the Cheeseburger's notes, beside empty cells and with no dish's name.
- **A large supplier change is slow.** With 120 dishes and 300 ingredients all chosen, each click on a
  label took 6 s. With 60 dishes and 100 chosen, it took under 1 s.
- **Equipment's panel can list the same path twice.** It was seen where a dish that's cooked there has
  something both in its recipe and as a stand-in.
