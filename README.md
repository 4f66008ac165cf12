# Tug of War Inside

A nerve cell under a fluorescence microscope, drawn in the browser by WebGPU. Its 420 parcels travel on short, overlapping fibers, each with a plus end and a minus end. Every parcel carries two teams of motors: green kinesin pulls toward the plus end, and magenta dynein toward the minus end. Motors grab on, let go under strain, and are swapped with a limited pool, so parcels run, stall, reverse and hop between fibers. Their trails build up like a long exposure, and the cell's tips glow while deliveries keep coming.

    stet run     # serves it at http://127.0.0.1:8080
    stet prove   # proves the rules
    stet test    # takes some minutes, since it runs whole experiments and draws in software
    stet test --scripts   # also tries two mouse buttons at once, with node and Chromium

## What you can do
- **Look.** Scroll or pinch to zoom in until you can see the motors walk, and drag to pan. Click a parcel to follow its tug of war in the close-up, where it has a white ring inside it. A kymograph plots the traffic in the axon, and a census accounts for every parcel and motor.
- **Lay** a fiber by dragging from inside the cell. Its plus end is where you stop. Drag out through the membrane to grow a new branch, which gets a tip if it ends at least 3 µm from the cell.
- **Cut** fibers, and watch the cargo pile up. A cut is as wide as its ring, which is 16 pixels or 1.2 µm, whichever is more. So one across the whole axon stops its traffic at any zoom.
- **Paint** patches that loosen kinesin's grip or dynein's, and wash them off.
- **Try an experiment,** such as severing the axon or coating it with tau. Each replaces the cell with a fresh one, as the menu says. It asks no question and can't be undone. The old cell's finished readings are kept, but nothing is saved over a reload.
- **Drug** 100 of the pool's kinesins or dyneins at a time, to run the cell short of them, and clear the drug to let it recover.
- **Measure** the cell against a control. Results opens a panel with a graph, the last minute's figures and the earlier cells, and saves them all as results.csv.

The keys 1 to 6 choose a tool, P pauses, and T hides the trails. A drag keeps the tool that it began with. With any tool, the right button or two fingers pan. The right button never lays, cuts, paints or washes, and a click with it only follows the nearest parcel.

A stroke ends if another button is pressed or a second finger lands, or if the picture zooms, changes size or is scrolled with the page. What it has done stays, and the rest of that drag only pans, so letting go isn't a click. A turn of the wheel that can zoom no further ends nothing.

## The drug
The Drug menu acts at once on the present cell, even while paused, and leaves the chosen tool as it was. A dose puts 100 of one team's motors in the pool out of action, or all that the pool has of that team if that's fewer. It takes no motor off a parcel, and none that comes back to the pool later. Doses add up and never wear off, and both teams can be drugged together. Clear the drug puts all that they took back in the pool, and is disabled while no motor is drugged.

A drugged motor isn't part of the pool, isn't drawn, and joins no parcel. Parcels find what's left as they would in any pool of that size. Only the census shows how many of a team are drugged, which it does whenever there are any. Giving or clearing the drug moves no parcel and loosens no grip. Wash doesn't clear the drug, clearing it leaves patches alone, and an experiment's fresh cell has none.

## Measuring
Every cell has a control, which is an unseen twin that begins identical, has the same luck and keeps the same time. No tool or drug touches it, and neither does the experiment. Time is the cell's own, from when it's first shown. Every 10 seconds, both cells give a reading of five measures:
- **Passes out** and **passes home,** in those 10 seconds. At time 0, a parcel is far if its true center has x ≥ 98 µm, and otherwise near. A near parcel passes out, and becomes far, when x > 114. A far one passes home, and becomes near, when x < 82. Those are the dashed box's ends, but going around the box counts too.
- **Far parcels,** at that moment.
- **Loads to axon tips** and **loads to other tips,** in those 10 seconds. The axon's six tips stay axon tips wherever they're moved, and added tips count as others. Two loads in one tick are two.

A reading also notes the tools, except Look, that were used since the last one, even in vain or while paused. After those come "Drug kinesin", "Drug dynein" and "Clear drug", once each and in that order, for the Drug menu's items. A reading never changes once it's taken.

The panel graphs one measure over the last five minutes, and marks each tool and each of those items at the readings that noted it. It also gives the last minute of all five, which is the sum of six readings, or the latest for far parcels. The cell's figure is given as a whole percentage of the control's, with halves rounded up, or as a dash if the control's is 0. Once a cell is changed, a fifth either way can be chance, and sometimes more.

Cells are numbered from 1 as they're begun, and one that's replaced before its first reading leaves no record. Any kept cell can be chosen while the present one runs on, and an experiment brings the panel back to the present one. results.csv has every kept reading, oldest first.

## The rules
Parcels, motors and fibers are kept in whole numbers in site/src/rules. The rest of the program proposes moves, and only `Transport`'s methods can make them.

A tick is a sixtieth of a second of the cell's time. A fiber is a row of sites, about 0.1 µm apart, that motors can grip. A parcel steps along its fiber, hops when its motors cross to another, and drifts when none of them is gripping.

**These are proved of parcels and motors,** in rules/transport.stet, and for a whole tick in cell/cell.stet:
- The number of parcels never changes. Each team's motors, on parcels, in the pool and drugged, always add up to the 1,300 that a cell begins with. The census's counts add up to the same totals.
- In a tick, a parcel makes at most one move, which is a step, a hop or a drift. So its motors never go further than its reach of 1 µm in a tick.
- In a step, a parcel's motors go to the next site of their fiber, on the side of the attached team that pulls strictly harder. The parcel moves that way too, though it may swerve by less than a right angle. So it never steps in a tie, or with no motor attached.
- A hop ends on a fiber, and the parcel is always within its reach of where its motors last stood. A parcel only drifts when no motor is attached, and drifting leaves that place as it was.
- No two parcels ever touch, even partway through a move. They move one at a time, in straight lines.
- A motor that joins, leaves, grabs on or lets go changes nothing for the other team, or on any other parcel. A hop changes neither how many motors a parcel has nor how many grip.
- No motor grips a site that has been cut. Cutting a site frees just the parcels that stood on it, which keep their motors. Cutting or laying a site leaves every other site as it was.
- No tool moves a parcel, and no tick changes a fiber or a patch.
- A cell counts as out of tubulin just when it has 80,000 sites or more, and then Lay adds none.
- A step, a hop, a drift or a grip that breaks none of the rules is never refused.

**These are proved of the drug,** in rules/transport.stet, cell/cell.stet and world.stet:
- A dose moves 100 of its team from the pool to the drugged, or all of that pool if it has fewer. Clearing moves every drugged motor back to its pool.
- Neither changes anything else in the cell, so no parcel moves, no grip loosens and no patch changes. If an undrugged cell gets two doses and is cleared before the next tick, it's just as it was, and has the same luck.
- No tick or tool changes how many are drugged. So until the drug is cleared, the parcels and the pool share only the rest. The census counts just that many as drugged.
- An experiment's fresh cell has no drug, and a control never has any.

**These are proved of loads,** in cell/journeys.stet, and for a whole tick in cell/cell.stet:
- After a tick, a parcel is loaded if it's in the cell body, empty if it's at a tip, and otherwise as it was. So no parcel delivers twice without being in the cell body in between, and turning back neither gains nor loses a load.
- A tip flashes in a tick if a loaded parcel is there, and not otherwise.
- No tool changes a load, flashes a tip or leaves the cell with fewer tips.
- A tool changes the tips only by making a new one, which may take the place of an old one. A new tip's middle is at least 3 µm from the cell as it was before the stroke, and the tip overlaps none of that.

**This is proved of Cut,** in tools.stet: whatever the size of a pixel, the cut that it asks for is at least 1.2 µm wide. That those sites then go, that the ring matches, and that no parcel gets over are only tested.

**These are proved of measuring,** in lab/ and world.stet:
- A measured cell has just the tick that it would have had unmeasured. So does its control, in step with it, and no tool changes the control.
- Parcels begin far or near by the rule above. In every tick, each pass and each load that a parcel gives up is counted once, and a load counts for the axon just when it's given up at an axon tip. No tool changes how many axon tips there are.
- A reading is taken every 10 seconds, and has all that was counted since the last. In both cells, the far parcels change by passes out less passes home.
- Once a reading is kept, no tick, tool or experiment changes or loses it.
- Given a cell's readings, the last minute's figures and their percentages follow the rules above. The graph takes just the last five minutes, and its scale reaches every count in them.

**Where the proofs stop:**
- They cover the simulation and the sums on its readings, and not the page. That the page runs the cell, passes on what you do and shows what's there is only tested.
- They don't say that the simulation never stops or hangs. The rules about a cell hold for as long as it lasts, and an experiment begins a new one.
- That the reading which is kept is the one that was taken, and that each count is given under the right measure's name, are only tested.
- They say what a parcel may do, and not that it's ever asked to. A cell whose parcels all stood still would keep them.
- They take as given the teams' forces, the sizes in rules/parcels.stet, and the floating-point sums that say whether a parcel is inside a disc, or how far a tip is from one. Tests try those on examples.
- A hop may go in any direction, whichever team is winning. It's measured from where the motors last stood, even if that site has since been cut. So a parcel that's caught in a cut up to 2 µm wide may leave by the far side.

**These are checked as it runs,** and would stop the simulation: indexes and sums that the compiler couldn't prove safe, that each site that a stroke is about to cut is still there, and that each load that's counted was given up at a tip.

**These are only tested:**
- The chances of grabbing, letting go and swapping, and what strain and patches do to them. That a parcel stalls in a close contest, and that every parcel has its turn.
- That a cell begins with 420 parcels, that they stay inside the membrane, and that a healthy cell goes on delivering to every tip without jamming.
- That a parcel which a cut has freed takes hold again, if a fiber is within its reach.
- When a parcel counts as stuck, and which way leads out of its crowd.
- That traffic comes back once the damage is mended. In the second minute after a full wash or three bridges, at least half as many parcels pass each way through the dashed box as in a healthy cell, and the heap has gone. One bridge carries some. It's a matter of chance, and a rare cell whose fibers mostly lead to one of the three bridges falls a little short.
- That a stroke which ends 3 µm out does get a tip, and only one, that the tip is at its last site, and which old tip it moves. That a bridge which just overshoots the axon's wall leaves the far tips most of their loads.
- Which sites a stroke lays or cuts, and what the experiments do. Each caption is checked against its experiment's second minute, in the first five cells that the menu gives. The heap on the near side of a cut is small, and swells and shrinks, so its size is also averaged over that minute and those cells. At least 11 parcels have to stand in the 3 µm before the cut, where a healthy axon has 5 or 6.
- What a shortage of either team does to the traffic, and that a cell recovers from one of kinesin. Those figures, and an undrugged cell's, are checked against ones that were counted before there was a drug.
- That the Drug menu's items do what they say, by pointer or keyboard, and when Clear the drug is disabled. That the census shows drugged motors at once, and that the picture leaves them out.
- That the control is copied before the experiment is done, which tips are the axon's, and which tools and drug items a reading notes.
- That the panel shows the chosen cell's readings, and that its table, its graph and the file agree. That it works by keyboard, and that its labels and figures are whole and apart at widths from 320 to 1400 pixels.
- That a tool acts only where the pointer was dragged or clicked, and what ends a stroke. A page test can't hold two buttons, so test/mouse_buttons.mjs does that to the built page.
- That the instruments, the graph and the table can be scrolled into view, in windows from 320 by 320 to 1920 by 1080, with and without a touch screen.
- The picture and the page's text, including when a caption gives way, and when the hint says that the tubulin has run out. Tests look in the drawn picture for parcels, motors, the pool, fibers and which way they point, tails, trails, patches, tips, the close-up's ring and the kymograph's lines. They check that the panels' captions fit, at widths from 320 to 1400 pixels. They use a software GPU, and the page hasn't been tried on a real one.

## Rules and limits where the brief was silent
- A team's strength is its gripping motors times its force, which is 5 pN for kinesin and 4 for dynein. A parcel stalls unless one team leads by more than a fifth.
- A hop takes the place of that tick's step, and so does gripping another fiber after a cut.
- A free parcel only jiggles, so one that's left in a wide cut stays there until a fiber is laid within 1 µm of where its motors last stood. Cuts don't heal, and patches don't fade.
- A parcel that's caught in a narrow cut may leave by either side that's within its reach. So one sometimes seems to cross a cut that's 1 to 2 µm wide.
- A parcel has at most one load. It gives that up at the first tip that it reaches, and gets another only in the cell body. A tip flashes only for a load. In a fresh cell, half of the parcels begin loaded.
- A parcel favors kinesin when it leaves the cell body, and dynein once it has reached a tip.
- A parcel's progress is measured every two seconds. One that has gone less than 0.8 µm changes sides, even in the cell body, unless more of the parcels within 4 µm are behind it than ahead. So a heap lasts as long as its cause does, and then comes apart from its edges.
- A stroke gets a tip at its last site only if that's at least 3 µm from every part of the cell as it was before the stroke, even if it stopped for lack of tubulin. If it last left the cell through a tip, that's the tip that moves there. Any other stroke still lays its fiber and bulges the membrane, and leaves every tip as it was. Earlier strokes' bulges count as part of the cell. The spines and fine threads on its outside are only drawn, and don't.
- A tip that's grown beyond another may stay dark, since parcels reach the other first and give up their loads there. That can happen when a stroke leaves the cell through the nub that a short one left on a tip, and so adds a tip in place of moving that one.
- A fiber that begins beyond every parcel's reach carries nothing, so a tip that moves to it goes dark until the gap is bridged.
- The slide is 200 by 100 µm, and its edge is unmarked. Fibers stop short of it, and paint leaves no mark beyond it.
- There's enough tubulin to about double the fibers. After that, Lay does nothing until some are cut. While Lay is the chosen tool, the hint says so, in place of any other hint or caption.
- A tool counts as used when it's clicked or dragged on the picture, and not when it's only chosen or held still. Letting go of Lay counts too, since that ends the fiber and may make a tip.
- A finger that has begun a stroke has used its tool, even if a second finger then lands.
- A dose that finds the pool empty is still noted, as a tool that's used in vain is.
- An experiment's caption gives way to the chosen tool's hint at the first dose, or the first use of a tool other than Look, even in vain. It also does when a tool is chosen. Zooming, panning and following a parcel leave it up, and clearing the drug doesn't bring it back.
- The plot gives up height to the rows of marks, down to 48 pixels. Past that, the Results panel scrolls, as it does with all eight rows on a phone.
- The graph ends at the latest reading, and includes the one that's just five minutes older. Until there are five minutes, it spans 0 to 300 seconds.
- The Results panel begins closed, and readings are taken whether or not it's open. In a window up to 960 pixels wide, it goes above the other instruments, which are then reached by scrolling. While its list of cells has the focus, keys go to that list and aren't shortcuts.
- In a window under 700 pixels high, the page scrolls if it doesn't fit. From 320 by 320 up, scrolling brings each instrument, the graph and the table wholly into view, one at a time, except on an upright tablet. Scroll by anything but the picture, which takes the wheel and fingers for itself.
- On an upright tablet with Results open, an instrument's heading and its caption can each be seen, but not together. That's in a window 561 to 960 pixels wide and over about 940 high, where an instrument is taller than the panel that scrolls it, by 16 pixels at 768 by 1024.
- The control takes as long to run as the cell does, so a slow computer may fall behind at 3×. That changes no reading.
- A caption, and the promise about three bridges, describe the usual cell. A rare one may fall a little short. "Few", in Make dynein slip, can be a third of the control's passes out.
- Panning, following a parcel and using a tool need a pointer. The keyboard can choose a tool, run an experiment, give or clear the drug, and zoom in on the middle.
- High-contrast themes aren't catered for, and a light one hides the control's line and the census's bars.
- Parcels are drawn a few ticks behind their true places, for smoothness, and from afar they're drawn larger than life. So two may seem to overlap when they don't.

## The code
In site/src, rules/ has the proved state, cell/ has the cell's shape and the dice that drive it, lab/ measures it against its control, picture/ draws it, and ui/ has the controls and panels. Start with world.stet, and then rules/transport.stet. `stet prove` keeps its longest proofs in proofs/.

The page uses Stet's look, icons, menus, dialog and shortcuts, extra/gestures, extra/data_table for the results, and the zoom rules and buttons of extra/zoomable. It leaves out the `Zoomable` view, which would enlarge the canvas's pixels and take the drags that the tools need. The census is three bars, and not a table. It also leaves out extra/panes, since the instruments have to become a scrolling row on a phone, and the results have to move from beside the picture to under it. Stet has no part for graphs, so ui/graph.stet draws its own.
