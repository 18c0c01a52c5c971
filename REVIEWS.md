# Reviews

## January 9, 2027, at 664f0a5

All of this was seen on the page in Chromium, in US English. Unless a case says otherwise, the quay is the empty one that the menu gives, and the cargo is salt of 1,200 kg/m³ at 32°.

**What was tried, and held**
- 535 random quays with 2 to 8 walls, weak ground, slopes of 15° to 60° and densities of 320 to 8,000 kg/m³, against a separate model with no squares. No capacity was over by more than 0.4% and a ton. Of 445 pairs that were just within the gap, each got its warning.
- 120 random plans with rates, lorry loads, waits and weekends, against a day-by-day count. The stock and the last day's lorries all matched. In the 14 that offered a rate, its button cleared the warning and a ton less brought it back.
- Odd numbers and names, files that were cut short, opened twice or missing fields, replacing a plan and undoing that, two tabs, full storage and the printed layout.
- Size: the largest quay with 12 walls took under 2 s a change, and 5 s for the capacity map. With 50 ships, a change to the gap or the quay took up to 6 s.

### Bugs, worst first

**1. A mistyped arrival date is saved as another date, with no message.**
- Input: in the example, with the salt arriving in January 2027, type `04 31 2027` into "Arrives" key by key. Press Enter, and leave the field.
- Right answer: there's no April 31, so the date stays as it was and the page says so, as it does for a lorry load of 101. README.md says that figures count "once you press Enter or leave the field".
- What it did: it saved April 3, four weeks before the day that was meant, and the warnings followed that date. `02 29 2027` saved February 2, and `01 15 28` saved January 15, **2027**.
- A good date is saved in pieces too. After `12 31 2028`, one Undo gives December 31, 2027, which nobody entered.

**2. A low wall behind a slanting tall one takes most of a heap's capacity, though no cargo can reach it.**
- Input: Wall 1 is 8 m high, from (40, 10) to (99, 69). Wall 2 is 2 m high, from (71, 40) to (100, 40), so it ends against the back of Wall 1. Tip 2,900 t at (66, 44), in front of Wall 1.
- Right answer: the position holds 2,970 t and there's no warning, as when Wall 2 is removed. README.md says that raising or lowering a limit that a full heap doesn't reach never changes what its position holds. A low wall behind one that runs straight across the quay does make no difference.
- What it did: it holds 407 t, with "no room for 2,493 t" and "More would spill over Wall 2". Raising Wall 2 to 8 m gives 2,970 t.
- A slight slant is enough. With Wall 1 from (68, 10) to (72, 69), Wall 2 from (71, 47) to (100, 47) and the heap at (64, 40), it holds 1,291 t in place of 3,410 t.

**3. Escape doesn't cancel a drag of the tonnage slider.** This is a small one.
- Input: in the example, hold the salt's slider, drag it to 4,750 t, press Escape and let go.
- Right answer: 11,000 t. README.md says that Escape cancels a drag, and that the slider counts as one.
- What it did: it kept 4,750 t. Undo takes that back.

### For the owner to decide

The first six are gaps that README.md names.

1. **Should overlapping heaps be judged at a patch's edge, as one heap is?** On ground that bears 60 t/m², put a patch of 3.0 from (69, 10) to (100, 69), and tip two cargoes of 1,880 t of iron ore at (60, 40). By the formula for a cone they put 4.8 t/m² on its edge, and the only warning is "touching". With 2,000 t each, the warning says 3.7 where the edge has 5.6. README.md's example was 3.1 on 3.0.
2. **Should a slit between walls count as shut?** Put 8 m walls from (70, 10) to (70, 40) and from (71, 41) to (71, 69), 2,000 t at (66, 40) and 100 t at (81, 40). There's no warning. If the 0.4 m slit is left open on the quay, the other model has the salt run through it and touch the second heap.
3. **Is this much margin under a wall wanted?** With just Wall 1 of bug 2, the position holds 2,970 t, where about 3,425 t would bring the salt to the wall's top. That's 13% less. Beside a wall that runs straight across the quay it was 7%.
4. **Should a file that leaves out a limit be refused?** One with no `load_limit` and no `patches` opens at 20 t/m² with no weak ground, and doesn't say so. Only a file that was changed by hand would lack them.
5. **Is a warning that comes and goes acceptable?** With cargo of 1,000 kg/m³ at 45°, put a 9 m wall from (42, 20) to (42, 60), a heap at (50, 40), and 48 t at (60, 50) a day later. A heap of 357 t gets a warning, and one of 367 t doesn't. Of 476 t, 121 t must go, but of 480 t only 113 t.
6. **Heaps in a crack are warned of early.** In one 0.9 m wide, two heaps were said to be 6.8 m apart where the other model has 9.7 m.
7. **Should a replaced plan outlast a reload?** After "Start with an empty quay" or opening a file, only Undo has the old plan, and a reload loses it. The page doesn't ask first.
8. **Should weak ground jump when it's nudged?** In the example, make the quay 180 m long, and press Up on the patch. It also moves 10 m along the quay, to get back onto it.
9. **Should a refused figure say what's allowed?** Leaving a lorry load of 101 gives "Lorry loadt: This isn't valid.", with the unit run into the label, and not "Enter from 0 to 100 t."

## January 9, 2027, a second review, at 8a4c6c6

This looked where the first didn't, in Chromium, with the same defaults. The code hasn't changed, so the three bugs above still stand.

**What was tried, and held**
- 1,845 random edits, drags, keys and Undos gave no panic. After every tenth, the totals, warnings, ships' list, table and labels matched a fresh load of the saved plan.
- 1,460 random heaps among walls and weak ground held the same, within 2 t or 0.5%, when the quay was mirrored or turned, lines were reversed, and walls were cut in two or doubled.
- 672 presses on the capacity map, in 140 plans with walls and lorries: each place held what it said, and got a warning just when it wasn't called clear.
- 150 pairs of cargoes that shared a wall, with a gap of 1 m, got no gap warning.
- Numbers in German and French form, time zones from -11 to +14, touch on a phone, dark mode, sorting the table, a PDF of 40 cargoes, 55 walls, and a tab that was frozen or left while another changed the plan.

### Bugs, worst first

**4. A year's ships in walled bays freeze the page for over a minute, at each load and each change to a wall.**
- Input: make four bays from 5 m walls, with five from (x, 25) to (x, 65) at x = 10, 55, 100, 145 and 190, and one from (10, 65) to (190, 65). From March 1, 2027, a ship brings 8,000 t every second day, which stays 2 days. They take the bays in turn, on crests from (27, 48) to (38, 48), and the same 45, 90 and 135 m further on.
- Right answer: a few seconds. No two cargoes share a day, none is collected, and there's no warning. Nothing limits the number of ships, and with a gap of 1 m all 180 load in 9 s.
- What it did: 180 ships took 88 s to load, and 88 s again to raise one wall to 6 m. 120 ships took 38 s for each, and three presses of an arrow key on a wall took 106 s. 60 ships took 8 to 10 s.
- A mixed year of 104 ships in those bays, with lorries, took 37 s to load and 34 s to change the gap.

**5. A second change to the quay's size drops the message about the first, and Undo leaves its heaps moved.**
- Input: in the example, enter a quay length of 50 by mistake, and put it back to 190. The page still says "Moved Salt and Iron ore to fit on the quay." Enter a width of 50, and press the message's Undo.
- Right answer: the salt and the ore are still named, and Undo puts them back. README.md says that the message "stays until it's dismissed, or anything but the quay's size changes, and its Undo takes back any sizes that were tried since".
- What it did: the message became "Moved Wall 1 and Wall 3 to fit on the quay." After its Undo the quay is 190 by 70 m again and there's no message, but the salt is 44 m from where it was, and the ore 106 m. Two presses of the top bar's Undo bring them back.
- A length of 100 and then a width of 50 does it too, with the ore.

**More on bug 2: it needs no slant.** A plain T of walls has it too, so a fix should cover that.
- Input: Wall 1 is 8 m high, from (20, 40) to (180, 40). Wall 2 is a 2 m divider behind it, from (100, 40) to (100, 69). Tip 3,000 t at (100, 34), in front of Wall 1.
- Right answer: it holds 3,406 t, as it does with no divider, since no cargo can get behind Wall 1.
- What it did: it holds 413 t, with "More would spill over Wall 2". If the divider is 8 m high, or begins at (100, 41), it holds 3,406 t.

### For the owner to decide

README.md names the first two.

10. **Should a ship be told that its ground is clear only if the heap is trimmed?** Collect 8,000 t at (60, 40) at 1,200 t a day, and tip 5,000 t at (94, 40) six days later. The page says "every cargo keeps its distance" and "It goes just in time". If the lorries load from the far side, the old toe is about 6 m inside the new heap. On the page, only "How it works" mentions trimming.
11. **Should "just in time" say when it depends on the last day?** In the example, give the salt 100 t a day, a load of 28 t and 6 days. The ore's ship is told "It goes just in time", with no gap warning, though that takes 10,580 t in 378 lorries on one day. Only the salt's panel says so, and that isn't printed.
12. **Should a ship's list have heaps that left long ago?** In bug 4 the list has 10,035 lines for 180 ships, such as "It goes with 352 days to spare".
13. **Should a short bar still show its names?** Beside a stay of 60 days, on a screen 1,440 pixels wide, a 3-day bar reads "Ir" for "Iron ore", and a 1-day bar has no name. The ticket asks for names that are easy to read.
14. **Should cargoes with one name be told apart?** With several called "Salt", the panel's buttons, the table, the lines of what must go and the printed settings all say just "Salt", and not which ship brought it.
15. **Should a swipe on the capacity map move the heap?** On a phone its figures are too small to read, and a pinch to zoom or a swipe to scroll moves the heap to where the first finger lands. In the example, one swipe took the tons with no room from 947 to 10,454. Undo takes it back.
