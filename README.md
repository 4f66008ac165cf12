# Tug of War Inside

This page lets biology students experiment on the traffic inside a nerve cell, as if under a fluorescence microscope. Its 420 parcels travel on short, overlapping fibers, each with a plus end and a minus end. Every parcel carries two teams of motors: green kinesin pulls toward the plus end, and magenta dynein toward the minus end. Motors grab on, let go under strain, and are swapped with a limited pool, so parcels run, stall, reverse and hop between fibers. The cell's tips glow while deliveries keep coming.

## Running it
You need Stet, node, and a browser with WebGPU. The tests also need Chromium.

    stet run                         # serves the page at http://127.0.0.1:8080
    stet prove --thorough            # proves the claims
    stet test --thorough --scripts   # runs every test

On four cores, the proofs take under 10 seconds and the tests about 25 minutes, since they run whole experiments and draw in software. While you work, `stet test --optimized` runs most of the tests that need no page in about a minute, and `stet test FILE` runs one file's.

## A first experiment
1. Load the page afresh, and choose "Sever the axon's fibers" from Experiments. You get cell 2, whose fibers have been cut in the dashed box.
2. Click Results, and then 3×. Parcels pile up on both sides of the cut.
3. After about 40 seconds, the line above the table says "The last minute: readings from 70 to 120 seconds." Press P to pause before the next reading, which comes 3 seconds later.

Cell 2 always has the same luck, so you'll see just these figures:

| Measure | Cell | Control | Percent |
|-|-:|-:|-:|
| Passes out | 0 | 163 | 0% |
| Passes home | 0 | 156 | 0% |
| Far parcels | 199 | 139 | 143% |
| Loads to axon tips | 6 | 121 | 5% |
| Loads to other tips | 107 | 149 | 72% |

The control is an unseen twin that wasn't cut. Nothing gets past the cut, so the far parcels are trapped, and the axon's tips get only their last few loads. To mend it, choose Lay, drag three fibers over the gap from left to right, and play on.

## The controls
- **Look** follows the parcel that you click, in the close-up. Drag to pan, and scroll or pinch to zoom in until you can see the motors walk.
- **Lay** makes a fiber from inside the cell, with its plus end where you stop. Drag out through the membrane to grow a branch.
- **Cut** removes fibers. **Loosen kinesin** and **Loosen dynein** paint patches where that team slips, and **Wash** removes them.
- **Drug** runs the cell short of one team. **Results** graphs the readings, and saves them as results.csv.

The keys 1 to 6 choose a tool, P pauses, and T hides or shows the trails. Under the picture are three instruments. The close-up shows one parcel's tug of war, and marks it with a white ring. The kymograph plots the traffic in the dashed box, and the census accounts for every parcel and motor.

## The rules that must always hold
A tick is a sixtieth of a second of the cell's time. A fiber is a row of sites, about 0.1 µm apart, that motors can grip. A parcel steps along its fiber, hops when its motors cross to another, and drifts when none of them grips. All of these rules are proved:
- **Nothing is made or lost.** The number of parcels never changes. Each team's motors, on parcels, in the pool and drugged, add up to 1,300, and the census's counts add up to the same totals.
- **A parcel steps only the way of its stronger attached team.** Its motors go to the next site on that side, and the parcel goes that way too, though it may swerve by less than a right angle. So it never steps in a tie, or with no motor attached.
- **A parcel never crosses more than its reach of 1 µm.** In a tick it makes at most one step, hop or drift. A hop ends on a fiber, and a parcel is always within reach of where its motors last stood, which drifting doesn't change.
- **No two parcels ever touch,** even partway through a move. They move one at a time, in straight lines.
- **Only time moves cargo.** No tool moves a parcel, changes a load or flashes a tip, and no tick changes a fiber or a patch. So cuts don't heal, and patches don't fade.
- **Measuring changes nothing.** A cell has just the tick that it would have had unmeasured. So does its control, in step with it, and no tool or drug changes the control.
- **A reading never changes** once it's kept, and no tick, tool or experiment loses it.

## What is proved, and what is only tested
The rules above are proved, and so are the ones below that are marked **Proved**. The proofs have these limits:
- They cover the simulation and the sums on its readings, and not the page. They hold for as long as a cell lasts.
- They say what a parcel may do, and not that it's ever asked to, so a cell whose parcels all stood still would keep them. Nor do they say that the simulation never stops or hangs.
- They take as given the teams' forces, the sizes in rules/parcels.stet, and the floating-point sums that say whether a parcel is inside a disc, or how far a tip is from one. Tests try those on examples.
- Some things are checked as it runs, and would stop the simulation. Those are the indexes and sums that the compiler couldn't prove safe, that a site which is about to be cut is still there, and that a load which is counted was given up at a tip.

Every other rule is at most tested. In particular, these are only tested:
- **The traffic.** Tests check the motors' chances, and what strain, patches and the drug do to them. A cell begins with 420 parcels, which all have their turns and stay inside the membrane, and a healthy one goes on delivering to every tip without jamming.
- **The experiments.** Each caption is checked against its experiment's second minute, in the menu's first five cells. After severing, those cells average at least 11 parcels in the 3 µm before the cut, where a healthy axon has 5 or 6.
- **Mending.** In the second minute after a full wash or three bridges, at least half as many parcels cross the dashed box each way as in a healthy cell, and the heap has gone. One bridge carries some. A cell also recovers once a drug against kinesin is cleared.
- **The readings' bookkeeping.** Tests check that the control is copied before the experiment, which tips are the axon's, that the reading which is kept is the one that was taken, and that each count has the right measure's name. They compare whole readings with figures that were counted independently.
- **The page.** Tests check that it runs the cell, passes on what you do, and shows what's there, in the picture, the words, the table, the graph and the file. They check that its text fits at widths from 320 to 1400 pixels, and that it scrolls in windows up to 1920 by 1080, with and without a touch screen. They use Chromium with a software GPU, and the page hasn't been tried on a real GPU, a real phone or another browser.

## The other rules and limits

### Parcels and motors
- **Proved:** a step, a hop, a drift or a grip that breaks no rule is never refused. A parcel drifts only when no motor is attached.
- **Proved:** a motor that joins, leaves, grabs on or lets go changes nothing for the other team, or on any other parcel. A hop changes neither how many motors a parcel has nor how many grip.
- A team's strength is its gripping motors times its force, which is 5 pN for kinesin and 4 for dynein. A parcel stalls unless one team leads by more than a fifth.
- A hop may go in any direction, whichever team is winning. Gripping another fiber after a cut counts as one.
- A parcel favors kinesin when it leaves the cell body, and dynein once it has reached a tip.
- A parcel's progress is measured every two seconds. One that has gone less than 0.8 µm changes sides, even in the cell body, unless more of the parcels within 4 µm are behind it than ahead. So a heap lasts as long as its cause does, and then comes apart from its edges.
- Parcels are drawn a few ticks behind their true places, and from afar they're drawn larger than life. So two may seem to overlap when they don't.

### Loads and tips
- **Proved:** a parcel is loaded in the cell body, and keeps that one load until it reaches a tip, however often it turns back. So it never delivers twice without being in the cell body in between. A tip flashes just when a loaded parcel is there. In a fresh cell, half of the parcels begin loaded.
- **Proved:** a tool changes the tips only by making a new one, which may take the place of an old one. The new tip's middle is at least 3 µm from the cell as it was before the stroke, and it overlaps none of that. No tool leaves fewer tips, or changes how many are the axon's.
- A stroke whose last site is that far out does get one tip there, even if it stopped for lack of tubulin. If it last left the cell through a tip, or within 0.6 µm of one, that's the tip that moves. Any other stroke lays its fiber, bulges the membrane and leaves every tip as it was. So a bridge that just overshoots the axon's wall leaves the far tips most of their loads.
- Earlier strokes' bulges count as part of the cell. The spines and fine threads on its outside are only drawn, and don't.
- The axon's six tips stay axon tips wherever they're moved, and added tips count as others.
- A tip may stay dark, and the page doesn't say why. If its fiber begins beyond every parcel's reach, it's dark until the gap is bridged. If it's beyond another tip, parcels give up their loads there first. That can happen when a stroke leaves the cell through the nub that a short one left on a tip, and so adds a tip in place of moving that one.

### Fibers, cuts and patches
- **Proved:** no motor grips a site that has been cut. Cutting a site frees just the parcels that stood on it, which keep their motors. Cutting or laying a site leaves every other site as it was.
- **Proved:** the cut that Cut asks for is at least 1.2 µm wide at any zoom. It's only tested that those sites then go, that the cut is as wide as its ring, which is 16 pixels or 1.2 µm, whichever is more, and that one across the whole axon stops its traffic.
- **Proved:** a cell is out of tubulin just when it has 80,000 sites or more, and then Lay adds none.
- There's enough tubulin to about double the fibers, and cutting gives some back.
- A freed parcel only jiggles, and takes hold again once there's a fiber within 1 µm of where its motors last stood. So one that's caught in a cut up to 2 µm wide may leave by the far side, and seem to cross it.
- The slide is 200 by 100 µm. Its edge is unmarked, and a window may show well past it. Fibers stop short of it, so a tip that's near it can't grow outward, and paint leaves no mark beyond it.

### Strokes
- A tool acts only where the pointer was dragged or clicked, and a drag keeps the tool that it began with.
- With any tool, the right button or two fingers pan. The right button never lays, cuts, paints or washes, and a click with it only follows the nearest parcel.
- A stroke ends if another button is pressed or a second finger lands, or if the picture zooms, changes size or is scrolled with the page. What it has done stays, and the rest of that drag only pans, so letting go isn't a click. A turn of the wheel that can zoom no further ends nothing. A touch that's cancelled ends its stroke where it was.
- A tool counts as used when it's clicked or dragged on the picture, even in vain or while paused, and not when it's only chosen or held still. Letting go of Lay counts too, since that ends the fiber and may make a tip. A finger that slides more than about 10 pixels has used its tool, even if a second then lands.

### The drug
- **Proved:** a dose puts 100 of one team's motors in the pool out of action, or all that the pool has of that team if that's fewer. Clearing puts every drugged motor back in its pool. Neither changes anything else, such as a grip or a patch, so an undrugged cell that gets two doses and is cleared before the next tick is just as it was, and has the same luck.
- **Proved:** no tick or tool changes how many are drugged, and the census counts just that many. So doses add up, on one team or both, and never wear off or wash out, or take a motor that comes back to the pool later. An experiment's fresh cell has no drug, and a control never has any.
- The Drug menu acts at once, even while paused, and leaves the chosen tool as it was. Clear the drug is disabled while no motor is drugged.
- A drugged motor isn't drawn and joins no parcel, and parcels find what's left as they would in any pool of that size.
- Only the census shows how many are drugged, which it does whenever there are any. Nothing else says that a dose fell short, and the readings and the file can't tell one dose from several.

### Experiments and hints
- An experiment replaces the cell with a fresh one, as the menu says. It asks no question and can't be undone. Cells are numbered from 1 as they're begun, and one that's replaced before its first reading leaves no record. Nothing is kept over a reload.
- An experiment's caption gives way to the chosen tool's hint when a tool is chosen, even the same one, or at the first dose or use of a tool other than Look. Zooming, panning and following a parcel leave it up, and clearing the drug doesn't bring it back.
- While Lay is chosen and the tubulin has run out, the hint says so, in place of any other hint or caption.
- A caption, and the promise about three bridges, describe the usual cell, and a rare one falls a little short. In 3 healthy cells of 50, one tip had no load in the second minute. "Few", in Make dynein slip, is often a fifth of the control's passes out, and can be a third.

### Readings
A cell's control begins identical, has the same luck and keeps the same time, but the experiment isn't done to it. Time is the cell's own, from when it's first shown.
- **Proved:** every 10 seconds, both cells give a reading of all that was counted since the last. Each pass is counted once, and so is each load, even if two come in one tick. A load is one of the **loads to axon tips** just when it's given up at an axon tip, and is otherwise one of the **loads to other tips**.
- **Proved:** at time 0, a parcel is far if its true center has x ≥ 98 µm, and is otherwise near. A near parcel **passes out**, and becomes far, when x > 114. A far one **passes home**, and becomes near, when x < 82. Those are the dashed box's ends, but going around the box counts too. So the **far parcels** change by passes out less passes home.
- A reading notes the tools, except Look, that were used since the last one. After those come "Drug kinesin", "Drug dynein" and "Clear drug", in that order. Each is noted once, even for a dose that found the pool empty.
- Once a cell is changed, a fifth either way from its control can be chance, and about one figure in 20 is further off than that.
- The control takes as long to run as the cell does, so a slow computer may fall behind at 3×. That changes no reading.

### Results
- **Proved:** given a cell's readings, its last minute is the sum of the latest six, or just the latest for far parcels. Its percentage of the control's is a whole number, with halves rounded up, and there's none if the control's is 0.
- **Proved:** the graph takes just the last five minutes, and its scale reaches every count in them.
- The graph shows one measure, and marks each tool and drug item at the readings that noted it. It ends at the latest reading, and includes the one that's just five minutes older. Until there are five minutes, it spans 0 to 300 seconds.
- The table shows a missing percentage as a dash. The panel begins closed, and readings are taken whether or not it's open. Any kept cell can be chosen while the present one runs on, and an experiment brings the panel back to the present one. results.csv has every kept reading, oldest first.

### Windows and the keyboard
- In a window up to 960 pixels wide, Results goes under the picture and above the instruments, which are then reached by scrolling.
- The plot gives up height to the rows of marks, down to 48 pixels. Past that, Results scrolls, as it does with all eight rows on a phone. On a touch screen 320 pixels wide, the toolbar takes five rows.
- In a window under 700 pixels high, the page scrolls if it doesn't fit. Scroll by anything but the picture, which takes the wheel and fingers for itself.
- From 320 by 320 up, scrolling brings each instrument, the graph and the table wholly into view, one at a time. The exception is an upright tablet with Results open, 561 to 960 pixels wide and over about 940 high. There an instrument is taller than the panel that scrolls it, by 16 pixels at 768 by 1024, so its heading and its caption can't be seen together.
- The keyboard can choose a tool, run an experiment, give or clear the drug, work Results and zoom in on the middle. Panning, following a parcel and using a tool need a pointer. While Results' list of cells has the focus, keys go to that list and aren't shortcuts.
- High-contrast themes aren't catered for. A light one hides the control's line and its key, the census's bars and the scale bar's line, though the figures can still be read.

## The code
The program is in site/src. Start with world.stet, and then rules/transport.stet, whose methods are the only way to move a parcel or a motor. `stet prove` keeps its longest proofs in proofs/.

| Folder | What it has | Its tests' helpers |
|-|-|-|
| rules/ | Parcels, motors and fibers, in whole numbers | Beside the tests |
| cell/ | The cell's shape, and the dice that propose its moves | cell/watching.tests |
| lab/ | Measuring a cell against its control | cell/watching.tests |
| picture/ | Drawing the cell | student.tests and picture/looking.tests |
| ui/ | The controls, the pointer, the hint and the panels | student.tests |
| layout/ | The tests of site/style.css, whose layouts are listed at its end | student.tests and layout/boxes.tests |

The tests of x.stet are in x.tests, and cell/ also has files named for a subject, such as mending.tests. A page test can't hold two mouse buttons, so test/mouse_buttons.mjs does that to the built page. Claims and tests keep their own numbers and models, apart from the code's. Never refresh a test's figures from the program's own answers.

The page uses Stet's look, icons, menus, dialog and shortcuts, extra/gestures, extra/data_table for the results, and the zoom rules and buttons of extra/zoomable. It leaves out the `Zoomable` view, which would enlarge the canvas's pixels and take the drags that the tools need. The census is three bars, and not a table. It also leaves out extra/panes, since the instruments have to become a scrolling row on a phone, and the results have to move from beside the picture to under it. Stet has no part for graphs, so ui/graph.stet draws its own.
