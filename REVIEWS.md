# Reviews

## January 9, 2027, at 664f0a5

All of this was seen on the page in Chromium, in US English. Unless a case says otherwise, the quay is the empty one that the menu gives, and the cargo is salt of 1,200 kg/m³ at 32°.

**What was tried, and held**
- 535 random quays with 2 to 8 walls, weak ground, slopes of 15° to 60° and densities of 320 to 8,000 kg/m³, against a separate model with no squares. No capacity was over by more than 0.4% and a ton. Of 445 pairs that were just within the gap, each got its warning.
- 120 random plans with rates, lorry loads, waits and weekends, against a day-by-day count. The stock and the last day's lorries all matched. In the 14 that offered a rate, its button cleared the warning and a ton less brought it back.
- Odd numbers and names, files that were cut short, opened twice or missing fields, replacing a plan and undoing that, two tabs, full storage and the printed layout.
- Size: the largest quay with 12 walls took under 2 s a change, and 5 s for the capacity map. With 50 ships, a change to the gap or the quay took up to 6 s.

### Bugs, worst first

**1. A mistyped arrival date is saved as another date, with no message.**
- Input: in the example, with the salt arriving in January 2027, type `04 31 2027` into "Arrives" key by key. Press Enter, and leave the field.
- Right answer: there's no April 31, so the date stays as it was and the page says so, as it does for a lorry load of 101. README.md says that figures count "once you press Enter or leave the field".
- What it did: it saved April 3, four weeks before the day that was meant, and the warnings followed that date. `02 29 2027` saved February 2, and `01 15 28` saved January 15, **2027**.
- A good date is saved in pieces too. After `12 31 2028`, one Undo gives December 31, 2027, which nobody entered.

**2. A low wall behind a slanting tall one takes most of a heap's capacity, though no cargo can reach it.**
- Input: Wall 1 is 8 m high, from (40, 10) to (99, 69). Wall 2 is 2 m high, from (71, 40) to (100, 40), so it ends against the back of Wall 1. Tip 2,900 t at (66, 44), in front of Wall 1.
- Right answer: the position holds 2,970 t and there's no warning, as when Wall 2 is removed. README.md says that raising or lowering a limit that a full heap doesn't reach never changes what its position holds. A low wall behind one that runs straight across the quay does make no difference.
- What it did: it holds 407 t, with "no room for 2,493 t" and "More would spill over Wall 2". Raising Wall 2 to 8 m gives 2,970 t.
- A slight slant is enough. With Wall 1 from (68, 10) to (72, 69), Wall 2 from (71, 47) to (100, 47) and the heap at (64, 40), it holds 1,291 t in place of 3,410 t.

**3. Escape doesn't cancel a drag of the tonnage slider.** This is a small one.
- Input: in the example, hold the salt's slider, drag it to 4,750 t, press Escape and let go.
- Right answer: 11,000 t. README.md says that Escape cancels a drag, and that the slider counts as one.
- What it did: it kept 4,750 t. Undo takes that back.

### For the owner to decide

The first six are gaps that README.md names.

1. **Should overlapping heaps be judged at a patch's edge, as one heap is?** On ground that bears 60 t/m², put a patch of 3.0 from (69, 10) to (100, 69), and tip two cargoes of 1,880 t of iron ore at (60, 40). By the formula for a cone they put 4.8 t/m² on its edge, and the only warning is "touching". With 2,000 t each, the warning says 3.7 where the edge has 5.6. README.md's example was 3.1 on 3.0.
2. **Should a slit between walls count as shut?** Put 8 m walls from (70, 10) to (70, 40) and from (71, 41) to (71, 69), 2,000 t at (66, 40) and 100 t at (81, 40). There's no warning. If the 0.4 m slit is left open on the quay, the other model has the salt run through it and touch the second heap.
3. **Is this much margin under a wall wanted?** With just Wall 1 of bug 2, the position holds 2,970 t, where about 3,425 t would bring the salt to the wall's top. That's 13% less. Beside a wall that runs straight across the quay it was 7%.
4. **Should a file that leaves out a limit be refused?** One with no `load_limit` and no `patches` opens at 20 t/m² with no weak ground, and doesn't say so. Only a file that was changed by hand would lack them.
5. **Is a warning that comes and goes acceptable?** With cargo of 1,000 kg/m³ at 45°, put a 9 m wall from (42, 20) to (42, 60), a heap at (50, 40), and 48 t at (60, 50) a day later. A heap of 357 t gets a warning, and one of 367 t doesn't. Of 476 t, 121 t must go, but of 480 t only 113 t.
6. **Heaps in a crack are warned of early.** In one 0.9 m wide, two heaps were said to be 6.8 m apart where the other model has 9.7 m.
7. **Should a replaced plan outlast a reload?** After "Start with an empty quay" or opening a file, only Undo has the old plan, and a reload loses it. The page doesn't ask first.
8. **Should weak ground jump when it's nudged?** In the example, make the quay 180 m long, and press Up on the patch. It also moves 10 m along the quay, to get back onto it.
9. **Should a refused figure say what's allowed?** Leaving a lorry load of 101 gives "Lorry loadt: This isn't valid.", with the unit run into the label, and not "Enter from 0 to 100 t."
