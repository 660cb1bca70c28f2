# Reviews

## 2027-01-09, at 83ae2bc

No way was found to break one of SPEC.md's rules on tons, bays, timing or clean stone, and clearing
bays did what it listed. There are two bugs, and three things for the owner to decide.

### What was tried

- In Chromium: the example, a double click on Start next week, Undo, Redo, a reload, edits to worked
  days, and printing in dark mode. Files that were cut short, empty, doubled or opened twice.
- In page tests: odd figures for clearing in an English and a German browser, a bay's form left open
  while another tab starts next week, full storage, and 600 random steps.
- 1,500 random sessions of 40 steps that mixed marking, entries, edits, replanning and clearing. After
  each step the yard could be saved and read back, and every product's tons added up.
- 391 random yards whose orders were cut to what a known plan fills: all were filled. Removing an
  order for 0 t never made the plan worse, in 150 yards.
- 1,000 orders with 100 bays took 6 s to plan and 19 s to replan. Orders for 1,000,000 t through 5 t
  bays gave a plan of 23,000 steps in about a second.

### Bugs

**1. An order goes short when loading another from a different bay would have made room for it.**

Start with an empty yard. Enter Slab, 200 t of concrete, and one setup, which is on the machine, crushes
100 t an hour and makes 90% small from concrete. Bay 1 holds 200 t and has 20 t of clean medium. Bay 2
holds 200 t and has 100 t of mixed medium. Ash orders 20 t of any medium and Birch 180 t of clean
small, both from Monday to Saturday.

- Right: both are filled. Load Ash from Bay 1, which empties it, and crush Slab into it. Opened from a
  file, that plan is accepted. The page even finds it if Ash is made to need clean stone.
- The page loads Ash from Bay 2, crushes nothing all week, and leaves **Birch 180 t short**. Ten Replans
  changed nothing, and nor did making Birch a rush. "What would help?" offers only "Add a bay that holds
  200 t".

It also happens with two bays of one product. Make Bay 1 hold 30 t, and give Bay 2 50 t of clean medium
in place of the mixed. Ash orders 50 t of clean medium, Birch collects on Saturday only, and Saturday
has 0 hours. Loading Ash from Bay 2 alone fills both orders, and is accepted from a file. The page
takes 20 t from Bay 1 and 30 t from Bay 2, and Birch is 153 t short, even after ten Replans.

README.md says that the search may miss a better plan. But these have two bays and two orders, and the
manager is told to build a bay that he doesn't need.

**2. "What happened" saves "1.200" as 1.2 t in a browser where that means 1,200.**

Set the browser to German. Give Bay 1 room for 2,000 t and 1,250 t of clean coarse, with no orders.
Mark Monday as worked, and in its "What happened" count Bay 1 at `1.200`.

- Right: it's read as 1,200 t, or refused. The bay's own form refuses the same text with "That could be
  two numbers. Write 1200 or 1.2."
- The form saves with no warning, and the run sheet has "Counted 1.2 t of clean coarse in Bay 1" and "A
  loss of 1,248.8 t". It also refuses `1200,5`, though "Clear bays with less than" takes `12,6` in that
  browser.

### For the owner to decide

1. **Should blanking a count's weight also take back "Brick got in", while that's still ticked?** Bay 3
   has 20 t of clean small, and Ash needs 20 t of it, clean, from Tuesday. On a worked Monday, count the
   bay at 20 t with brick, and Ash is short. Reopen the form, blank the weight, leave the tick and save.
   Nothing is said, the bay is clean again, and Tuesday's sheet loads it for Ash. The same fields are
   refused when they're first entered. A test expects this, but it can put brick on a clean order's
   truck.
2. **Should a bay be cleared if a carried-over order could be filled by crushing it again?** Ash carries
   over for 36 t of clean medium. Bay 1 has 40 t of clean coarse, which gives 90% medium, and the only
   pile is brick. With 0, Ash is filled next week. With 50, the dialog says just that the coarse "goes on
   Wall", and Ash is 36 t short. The ticket allows that, and the dialog doesn't say that clean stone
   becomes mixed there.
3. **Should a change of setup that wasn't planned be enterable?** README.md names only unplanned runs as
   a gap. "What happened" can only strike a change out, and with the example worked through Wednesday,
   changing "On the machine now" is refused. So if the crew fitted other screens, the rest of the week
   is planned for screens that aren't on the machine.
