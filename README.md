# Quayside Stockpile Planner

This page helps you plan heaps of bulk cargo on a quay. You enter each ship's cargo, and drag its heap and any retaining walls into place. The page grows each heap at its natural slope, and lorries then draw it down day by day. It shows how much each position holds, warns you when cargoes would come too close or overload the ground, and says what must go before each ship.

It's written in Stet, and runs in the browser with no server. To start it, run this command and open the address that it prints:

    stet run --watch

## Mending a plan

The page opens with three ships and two warnings. The gravel is too much for its walled bay, and the salt is still in the way when the ore arrives.

1. In the panel, press **Walls** and then **Wall 3**. Type 6 in **Wall height**, and press Enter.
2. Look at the gravel's row in the table. Its position now holds **10,762 t**, so all 10,500 t have room.
3. Under **What must clear before each ship**, press **Collect Salt at 406 t a day**.
4. No warning is left, and the page says "Every ton has room, and every cargo keeps its distance."

To make your own plan, choose **Start with an empty quay** from the menu.

- **Drag** a heap, a wall or a patch of weak ground to move it, and drag its knobs to stretch it. The arrow keys move things too, and Escape cancels a drag on the picture. The ships' list and a warning's last day catch up once you pause or let go.
- **Type figures** in the panel, where they count once you press Enter or leave the field. The slider changes the tonnage in steps of 50 t.
- **Have lorries collect** a cargo at so many tons a day, after a wait, and with or without weekends.
- **Pick a day** on the timeline, or press Play to step through each day that a heap changes. The picture and the table's last two columns show that morning's stock, and the other figures are for the heap as it was tipped. A date outside the current year is written with its year.
- **Ground load** colors the heaps by their weight. **Capacity map** shows what the chosen heap would hold all over the quay, and moves it to the place that you press.
- The plan is saved in the browser, and changes can be undone. The menu prints it, saves it to a file and opens one. A file with an unknown name or figure is refused, but a field that's left out takes its default.

Tons are metric. A quay can be up to 400 by 200 m, and a cargo up to 1,000,000 t.

## The rules

These words are used below.

- A heap's *crest* is the spot or line that it's tipped along, and its *toe* is its outer edge.
- Its *capacity* is the most that its position holds. A heap stops at the first limit that it meets, and the rest of its tons have *no room*.
- The *stacker* is the machine that tips the cargo, and no heap can be higher than it. The *apron* is the strip by the water that's kept clear for cranes. A *patch* is a rectangle of weaker ground.
- The *gap* is the distance, from 1 to 30 m, that you want between cargoes.
- The page divides the quay into *squares* of one metre, and works out a heap's depth on each.
- *Proved* means that the compiler has checked it for every plan whose calculation finishes. *Tested* means that it has been tried on many examples.

The proofs are about heaps on those squares. **That a real heap is no higher, heavier or wider is only tested, and so is all that the page draws and says.** The tests compare heaps with the formulas for a cone and a ridge, and with a slow model that has walls but no squares.

### Every ton is accounted for

On every day from its ship's, each ton is still in the heap, has been collected, or is reported as having no room. Tons with no room get a warning, and are never collected or added to the heap.

Each collection day takes the daily rate, or what's left. If you set a lorry load, of up to 100 t, it takes only as many full lorries as fit within the rate. So a rate under one load takes nothing, which gets no warning. All that's left goes on the cargo's last day. A heap counts at its morning stock all day. An emptied heap is gone the next morning, but one that starts empty keeps its dates.

- It's proved that the tons add up, that none is turned away until the position is full, and that each day and its lorries take what this rule says. A heap is the lowest whose squares weigh its tons, and it never grows as it's collected.
- It's only tested which days are weekends, and that the squares weigh about what a real heap does. With no walls near, a capacity is never too high, and is 0.1% to 0.3% low for a heap that's 10 m high, or by a larger share for a lower one. Among walls it can be a little high or low, by up to 5% and 10 m³ in the tests of short walls.

### No cargo gets through a wall

Cargo lies behind a wall only where it has run round the end, or where its crest goes on over open ground on that side. The part of a crest that's on a wall tips nothing.

A wall is a metre thick, with round ends, and stands for the whole plan. If its last square touches another wall's, the two are joined, which shuts a slit of up to 0.9 m. The joint is as high as the lower wall.

- It's proved that no cargo lies on a wall, and that it gets to each square along straight lines that were checked against the walls near its crest.
- It's only tested that this check is right, that the lines begin off the walls, and that they're the shortest way.

### A capacity respects the walls and the ground

Up to its capacity, a heap is no higher than the stacker or any wall that it leans on, and no heavier than the ground bears. It keeps off the apron and stays on the quay.

- It's proved that a heap keeps these limits at each square's middle, and where it was found to first meet each wall, patch, apron and edge. The capacity is the most whole tons for which that holds.
- It's only tested that those meeting places are right, which walls the cargo on a square can get to, and which limit is named as the cause.

### A limit that a heap doesn't reach makes no difference

Raising or lowering a limit that a full heap doesn't reach never changes its capacity, apart from the margin beside a wall that's listed under the known limits. So a low divider behind a tall wall doesn't limit the heap in front, unless it sticks out there or cargo runs round to it. Where two walls overlap along one line, cargo leans on the taller.

- This is only tested, for the stacker, the ground's load limit, and a wall's length and height.

### Cargoes never come within the gap without a warning

A warning gives the days on which two heaps are too close, and their least distance. Two cargoes of one material count as different cargoes. A neighbor never limits a heap's size. The gap is measured straight through a wall, so set it to 1 m to let cargoes share a wall that runs along or across the quay.

The page measures between *marks*, which are the middles of a heap's squares and points just outside its toe. A warning therefore comes about half a metre early, and at most a metre.

- It's proved that if two heaps cover squares whose middles are within the gap on some day, a warning has that day and no more than that distance. With no collecting, a pair is warned of just when they share a day and their marks are within the gap. With collecting, a warned day has marks within the gap at that day's sizes or some smaller ones, and any other day keeps the gap at that day's sizes or some larger ones.
- It's only tested that the marks are outside all of the real toe, so that a warning is never late, and that it's at most a metre early.

### Overlapping heaps never overload the ground without a warning

Their joint load is judged on every day, at each square's middle and in strips of 10 cm all along each patch's edge. Each heap counts at its deepest on a strip, which can add 0.2 t/m² for each heap of ore. The known limits say what can be missed between the middles.

- It's proved that if heaps are too heavy at a square's middle, a warning names them all from that day or earlier. The same is proved on each strip, for the heaps that have a gap warning and the depths that were found there. Each warning gives the load at a place that's overloaded on its day.
- It's only tested that the strips and their depths are right, that heaps which share a strip have a gap warning, and that the load given is the worst.

### Each ship is told the least that must go before it

A ship's list has each heap that has come by its day and would be within the gap at full size, unless that heap's last day was more than 7 days before. It gives the tons that must go, and the days late or to spare. For a late heap it gives the least daily rate that would do, in whole lorry loads, or says that no rate up to 1,000,000 t would.

- It's proved that the list has just those heaps. Once the stated tons have gone the marks keep the gap, and with a ton more left they don't. An earlier heap is called late just when the pair has a gap warning. The stated rate or any higher one clears that warning, and no lower one does.
- It's only tested that the warning lasts for as many days as the heap is late, while the later heap is full.

### The capacity map can be trusted

If the map says that a place fits, the heap gets no warning once it's moved there.

- It's proved that if nothing else has changed, the heap then holds what the map said, and gets a warning just when the map said that it was too close or too small.
- It's only tested that the heap goes where you press, and that the map follows changes to the plan. This rule and the last also rely on each cargo having its own id, which is only tested.

### A smaller quay tells you what it moves

A smaller quay, or an opened file, brings in each heap or wall that it would leave outside. Weak ground stays where it is. One message names all that any sizes have moved, and its Undo goes back to before the first move. It stays until you dismiss it, undo those moves or change anything but the quay's size.

- It's proved that each size lists just what it moved, and moves no weak ground. The message itself is only tested.

### The plan never takes a date that you didn't enter

A typed date counts when you press Enter or leave the field, and one from the calendar counts at once. A date is refused with a message if it doesn't exist, is unfinished or is outside 2000 to 2099. It's also refused if the digits that you pressed don't spell it, as when the browser turns a 13th month into December.

- This is only tested, in US English.

## Known limits

- A full heap stops a margin short of a wall's top, because the square beside the wall is kept under it too. That's usually 0.4 m of gravel, and up to twice that at a slanting wall, where it took 13% off one capacity. A wall can also limit a heap whose toe stops just short of it.
- Away from a patch's edge, joint load is judged only at the squares' middles. Between them each heap of ore can be 1.4 t/m² heavier, or about twice that against a slanting wall.
- The crew is assumed to trim a heap evenly. One that's dug from one side may be nearer a neighbor than the page says.
- A wall's own weight and strength aren't checked, and no spare height can be set.
- The squares are coarse for tiny spaces. A heap in a crack under a metre wide can be given too little room and warned of several metres early, and a very low ridge can be said to hold nothing.
- Marks shrink unevenly by a few centimetres, so a few tons fewer than a ship is told may sometimes do.
- Escape doesn't cancel a drag of the tonnage slider.
- A swipe on the capacity map moves the heap.
- A plan that was replaced is lost on a reload.
- A patch that's partly off the quay jumps onto it when it's nudged.
- A refused number's message doesn't give the range that's allowed.
- "Just in time" may rest on any number of lorries on the last day.
- A short bar on the timeline cuts its names, and cargoes of one name aren't told apart.
- A year that's typed straight over a just-typed one may be refused.
- Stet's pages are experimental, and this one has only been tried in Chromium.

## The code

The code is in site/src. state/ has what changes as the page is used, views/ has the markup, and picture/ paints the quay. rules/ has the model and its claims, with the longer proofs in rules/proofs/.

| In rules/ | What it has |
|-|-|
| plan, yard, wall, cargo, height | What the planner enters, and the limits on each square |
| limits | What those limits mean. The code is proved against it, so keep the two apart |
| geometry, grid, schedule | Lines, squares and runs of days |
| barrier, exposure | The ground that walls and joints take up, and which parts of them cargo can get to |
| spread, shape, meeting | How far cargo runs, the shape that it makes, and where it first meets each limit |
| position, stockpile | How high a heap can grow, what it weighs, and what's left on each day |
| footprint, lot, nearness | A heap's marks, a heap together with its marks, and when two are too close |
| probe, overloads | Where joint load is judged, and the search for too much of it |
| survey, warnings, clearing, trials, section | A whole plan's heaps, its warnings, the ships' list, the capacity map and the slice |
| layout, plan_file, date_entry, example | Moving things, reading a file, typing a date, and the opening plan |

Tests are beside the code, with their tolerances. They share helpers.tests and rules/samples.tests, and the slow model is rules/ideal.tests. test/year_of_ships.mjs checks that 180 ships in walled bays take under 10 s to open or change.

    stet test --scripts                 # runs the tests, which need Chromium
    stet prove                          # proves the claims
    stet test --for 10m site/src/rules  # looks for rare faults, after a change to how cargo spreads or is marked

The page uses Stet's look, data table, undo, tabs, menu, dialog, toasts, shortcuts, uploads and icons. It leaves out extra/zoomable, since dragging has to move heaps and not pan, and extra/panes, since the page scrolls. It has no tooltips, since its hints are written out where a finger can reach them too.
