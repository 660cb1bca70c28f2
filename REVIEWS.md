# Reviews

## 2027-01-09, at 83ae2bc

No way was found to break one of SPEC.md's rules on tons, bays, timing or clean stone, and clearing
bays did what it listed. There are two bugs, and three things for the owner to decide.

### What was tried

- In Chromium: the example, a double click on Start next week, Undo, Redo, a reload, edits to worked
  days, and printing in dark mode. Files that were cut short, empty, doubled or opened twice.
- In page tests: odd figures for clearing in an English and a German browser, a bay's form left open
  while another tab starts next week, full storage, and 600 random steps.
- 1,500 random sessions of 40 steps that mixed marking, entries, edits, replanning and clearing. After
  each step the yard could be saved and read back, and every product's tons added up.
- 391 random yards whose orders were cut to what a known plan fills: all were filled. Removing an
  order for 0 t never made the plan worse, in 150 yards.
- 1,000 orders with 100 bays took 6 s to plan and 19 s to replan. Orders for 1,000,000 t through 5 t
  bays gave a plan of 23,000 steps in about a second.

### Bugs

**1. An order goes short when loading another from a different bay would have made room for it.**

Start with an empty yard. Enter Slab, 200 t of concrete, and one setup, which is on the machine, crushes
100 t an hour and makes 90% small from concrete. Bay 1 holds 200 t and has 20 t of clean medium. Bay 2
holds 200 t and has 100 t of mixed medium. Ash orders 20 t of any medium and Birch 180 t of clean
small, both from Monday to Saturday.

- Right: both are filled. Load Ash from Bay 1, which empties it, and crush Slab into it. Opened from a
  file, that plan is accepted. The page even finds it if Ash is made to need clean stone.
- The page loads Ash from Bay 2, crushes nothing all week, and leaves **Birch 180 t short**. Ten Replans
  changed nothing, and nor did making Birch a rush. "What would help?" offers only "Add a bay that holds
  200 t".

It also happens with two bays of one product. Make Bay 1 hold 30 t, and give Bay 2 50 t of clean medium
in place of the mixed. Ash orders 50 t of clean medium, Birch collects on Saturday only, and Saturday
has 0 hours. Loading Ash from Bay 2 alone fills both orders, and is accepted from a file. The page
takes 20 t from Bay 1 and 30 t from Bay 2, and Birch is 153 t short, even after ten Replans.

README.md says that the search may miss a better plan. But these have two bays and two orders, and the
manager is told to build a bay that he doesn't need.

**2. "What happened" saves "1.200" as 1.2 t in a browser where that means 1,200.**

Set the browser to German. Give Bay 1 room for 2,000 t and 1,250 t of clean coarse, with no orders.
Mark Monday as worked, and in its "What happened" count Bay 1 at `1.200`.

- Right: it's read as 1,200 t, or refused. The bay's own form refuses the same text with "That could be
  two numbers. Write 1200 or 1.2."
- The form saves with no warning, and the run sheet has "Counted 1.2 t of clean coarse in Bay 1" and "A
  loss of 1,248.8 t". It also refuses `1200,5`, though "Clear bays with less than" takes `12,6` in that
  browser.

### For the owner to decide

1. **Should blanking a count's weight also take back "Brick got in", while that's still ticked?** Bay 3
   has 20 t of clean small, and Ash needs 20 t of it, clean, from Tuesday. On a worked Monday, count the
   bay at 20 t with brick, and Ash is short. Reopen the form, blank the weight, leave the tick and save.
   Nothing is said, the bay is clean again, and Tuesday's sheet loads it for Ash. The same fields are
   refused when they're first entered. A test expects this, but it can put brick on a clean order's
   truck.
2. **Should a bay be cleared if a carried-over order could be filled by crushing it again?** Ash carries
   over for 36 t of clean medium. Bay 1 has 40 t of clean coarse, which gives 90% medium, and the only
   pile is brick. With 0, Ash is filled next week. With 50, the dialog says just that the coarse "goes on
   Wall", and Ash is 36 t short. The ticket allows that, and the dialog doesn't say that clean stone
   becomes mixed there.
3. **Should a change of setup that wasn't planned be enterable?** README.md names only unplanned runs as
   a gap. "What happened" can only strike a change out, and with the example worked through Wednesday,
   changing "On the machine now" is refused. So if the crew fitted other screens, the rest of the week
   is planned for screens that aren't on the machine.

## 2027-01-09, second review, at fae133e

This one looked at rush orders, the advice, README.md's decisions and the forms. Again, no way was
found to break one of SPEC.md's rules on tons, bays, timing or clean stone. There are four bugs, all in
what the planner chooses or advises, and three more things for the owner to decide.

### What was tried

- In Chromium, on the released site: an order, pile or bay edited in two tabs at once, Ctrl+Z behind a
  dialog, a double click on Remove, sorting the orders, odd figures in an order's form, and edits that
  a worked day refuses. Nothing was lost or misread.
- Days of 0 and 16 hours, bays and piles of 0 and 1,000,000 t, and yields that are all rejects or all
  coarse. With 300 orders, planning, advice, the run sheet and "What happened" each took under a second.
- If the planner can't be fetched, the page says "Something went wrong" and stays on "Replanning…". The
  first edit after it's back is planned.
- 500 yards with small rush orders, each compared with the plan for its rush orders alone: one did
  worse, by 2 t. 250 yards, each compared with a tighter limit on screen changes: five did better under
  the limit, and three Replans did as well in each. Removing an unused pile never made 60 plans worse.
- The advice for 300 random yards and about 300 changes to the example, checking that any pile or bay
  that it adds is then used.

### Bugs

Unless it says otherwise, each starts with an empty yard and 8 hours a day. Setups crush 100 t an
hour, and Jaw is on the machine.

**1. A rush order gets nothing, while two orders that aren't rush are filled in its place.**

Enter Slab, 2,000 t of concrete, and three empty bays of 1,000 t. Jaw has screens A and makes 90% medium
from concrete. Wide has screens B and makes 90% coarse from concrete. Grit has screens C and makes 90%
fines from coarse again. Ash orders 700 t of clean medium on Monday only, and Elm the same on Tuesday
only. Birch orders 100 t of clean fines on Tuesday only. Press Birch's bolt.

- Right: Birch is filled, by Wide on Monday and Grit on Tuesday, and the others go short. The page says
  that rush orders are filled first, and README.md ranks rush tons above all others. Pinning Wide on
  Monday gives that plan, and the page keeps it when the pin is taken off.
- The page stays on Jaw, fills Ash and Elm, and leaves **Birch all 100 t short**. "What would help?"
  says that no one change to the pins was found to help. In eight tries, Replan found the plan after 4
  to 8 presses four times, and not in ten presses the other four.

It also happens where the rush would cost nothing in all. With Ash and Elm at 100 t each and Birch at
400 t, the page has Birch 400 t short, where filling him leaves 200 t short. That took 1 to 3 Replans.

**2. An order goes short when tipping a run into an empty bay would have made room for it.**

This is like the first review's bug 1, but the choice is where a run is tipped, and not which bay a
truck is loaded from. Enter Slab, 2,000 t of concrete, which Jaw makes into 10% medium and
80% coarse. Bay 1 holds 400 t and has 20 t of clean medium. Bays 2 and 3 hold 100 t each, and are empty.
Saturday has 0 hours. Birch orders 400 t of clean coarse on Monday only, Ash 20 t of clean medium on
Tuesday only, and Cedar 400 t of clean coarse on Saturday only.

- Right: all three are filled. Tip Monday's medium into Bay 2, so that Ash empties Bay 1, and make
  Cedar's coarse into Bay 1 on Tuesday. Given that plan as a saved one, the page accepts it as 3 of 3.
- The page tips the medium into Bay 1, which is then never empty, and **Cedar is 208 t short**. Ten
  Replans changed nothing. The only advice is "Add a bay that holds 400 t".

**3. "What would help?" advises a bay, or rubble, that its own plan never uses.**

Open the example for the first time. On Machine, set Tuesday to 0 hours and then Thursday to 0 hours,
and press "What would help?" on Plan.

- Right: a gain is put down to a bay only if the bay gives it. Otherwise it's "Change nothing, and use a
  better plan that has turned up", which the dialog has for this.
- It offers **"Add a bay that holds 300 t. Fills 20.6 t more"**, and doesn't offer to change nothing.
  Apply it, and no run tips anything into the new bay all week. So the same tons could be had without it.

Likewise, plan the example afresh with Monday at 0 hours, from a saved yard that has no plan. It offers
"Bring in 400 t more concrete by Monday. Fills 33.4 t more", and that plan crushes none of the 400 t.
This is rare: it was seen in 4 of about 600 yards.

**4. All the concrete is crushed for an order that takes brick, while the brick is left.**

Enter Slab, 200 t of concrete, Wall, 500 t of brick, and two empty bays of 200 t. Jaw makes 80% medium
from concrete and 45% from brick, and the rest is rejects. Ash orders 160 t of any medium, Monday to
Saturday.

- Right: 360 t of Wall is crushed, as it is once Slab is removed. README.md says "Brick is used before
  concrete where either will do."
- The page crushes **all 200 t of Slab and none of Wall**, even after ten Replans. Start next week and
  add 160 t of clean medium, and it's 160 t short. If less crushing is meant to count for more than
  saving the concrete, then it's README.md that's wrong.

### For the owner to decide

1. **Should an added load be able to come before a run?** The one bay has 50 t of clean medium. The plan
   loads it for Ash on Monday, and then crushes small into it. In fact Elm's truck took the 50 t. Setting
   Ash's load to 0 and adding one for Elm is refused with "Monday's run from Slab would put two products
   in one bay", since added loads come last, as the ticket asked. So the day can only be saved with the
   wrong customer filled, and README.md doesn't name this gap.
2. **Should overtime be enterable?** Monday's plan crushes 800 t in its 8 hours, and the crew stayed on
   and crushed 810 t. That "wouldn't fit in the day's hours", and a worked day's hours can't be changed.
   Moving the mark back to change them drops the entries and replans the day.
3. **Should correcting a name leave the plan alone?** In 17 of 60 yards like the example, renaming one
   customer made the planner give other steps, even after a Replan. The page doesn't say that a printed
   sheet is then out of date, and "Worked through" would record the new jobs as the ones that were done.
