# Reviews

## 2027-01-08, at a0b40ff
One small bug, in the pointer's handling. None was found in the rules, the drug or the figures. Places are in µm.

### Bug: the right button can cut and paint
- **Input.** In Chromium at 1400 by 860, pause, choose "A fresh, healthy cell" (cell 2), and choose Cut. Press the left button at (98, 45), which is above the dashed box and outside the cell. Press the right button too, and let go of the left. With only the right held, drag to (98, 72), let go, and play for 60 seconds.
- **Right answer.** Nothing is cut on the way. README.md says that the right button pans with any tool, and "never lays, cuts, paints or washes". It also says that a drag keeps its tool, but here the left button was let go before the pointer moved.
- **What it did.** The picture didn't pan, and the axon was severed, which can't be undone. Passes out and home were 0 and 0, against the control's 146 and 213. With Loosen kinesin, the same buttons painted a stripe.

### For the owner to decide
1. **Should a tip move to a fiber that no parcel can reach?** In cell 2, lay from the middle of the axon tip at (188, 18) to (196, 9). The tip moves, but the new fiber begins out of reach of the old ones, so the tip had no load in five minutes. Nothing says why. With all six axon tips drawn out from their middles in cell 1, two stayed dark, and the axon had 28 loads in the second and third minutes, against 220. The case that README.md names, a tip grown beyond another, also stayed dark for five minutes.
2. **Should the slide's edge be shown?** At 1400 by 860, about 120 pixels on each side of the picture are off the slide, and look like the rest. A fiber that's dragged from (120, 58) to (215, 54) ends 18 µm short of the pointer, though README.md says that its plus end is where you stop. A drag of 20 µm to the left from the tip at (5, 45) grows no branch, and paint leaves no mark out there. Neither README.md nor the page mentions an edge.
3. **Should a dose that falls short say so?** This is README.md's open question. Four doses of kinesin on a paused cell 2 drug 100, 200, 247 and 247. Only the census shows that. Readings note "Drug kinesin" for any number of doses, so the file can't tell 100 drugged from 247.
4. **Should a caption outlast the drug?** README.md says that it does. After 30 doses of kinesin, five seconds apart, 12 of cell 2's 14 tips had no load in a minute. The healthy cell's caption says that "cargo still reaches every tip".
5. **Is "a fifth either way can be chance" wide enough?** Students may read it as a limit. In 24 cells, one dose was cleared after a second. Of their 240 figures for the second and third minutes, 12 were more than a fifth from the control's, and they ranged from 77% to 129%.

### What was tried
- **The built page, in Chromium with a software GPU.** The ticket's cases 3 and 4 gave its figures, with the GPU lost partway. Also tried: experiments twice in a row, going back to an earlier cell, saving the file, the keys after using other controls, shutting a menu by clicking the picture with Cut, letting go outside the picture, the middle button, pinching, both ends of the zoom, using up the tubulin, and cutting every parcel adrift.
- **Touch screens** from 320 to 1024 pixels wide, with all eight rows of marks. Nothing overlapped, though at 320 the toolbar takes five rows.
- **The proved rules,** checked afresh through 40 seconds of random tools and doses in each of eight cells: totals, reach, the direction of steps, spacing, and the control. All held.
- **Long runs,** through a native caller. Eight healthy cells hadn't jammed after 30 minutes. Two cells recovered by the second minute from about 1,200 drugged of either team or both, from paint over the whole cell, from 16 minutes of either patch, and from 11 minutes severed.
- **Narrow cuts,** which README.md says a caught parcel may cross. Twelve cuts of 1.2 to 1.9 µm caught 39 parcels, and no parcel crossed in three minutes.
- **What README.md calls proved.** In a scratch copy, three slips left every claim proved: keeping the control's figures as the cell's, giving passes home as passes out, and making many tips in one stroke. README.md now lists those jobs as only tested.

Not tried: a real GPU, or any other browser.

## 2027-01-08, again, at aee4db3
Two bugs, in the layout and the pointer's handling. None was found in the rules, the drug or the figures. The code is as it was for the review above, so its bug still stands. Places are in µm, unless they're called pixels.

### Bug 1: on a phone held sideways, the close-up, the kymograph and the census can't be seen
- **Input.** Load the page in Chromium, as a touch screen of 844 by 390, and scroll to the bottom.
- **Right answer.** The three instruments can be seen, if need be by scrolling the page, as they can at 1093 by 500. README.md offers all three, and the census is the only place that shows how many motors are drugged.
- **What it did.** All three are behind a slit 18 pixels high, which shows the top half of two headings. The slit scrolls, but the close-up's picture alone is 136 pixels high. It's 18 pixels at 915 by 360 and 568 by 320 too, and 35 at 667 by 375. With a mouse at 683 by 325, which is a small laptop zoomed to 200%, a scroll bar leaves 3 pixels.

### Bug 2: zooming out during a drag cuts where the pointer never went
- **Input.** At 1400 by 860, pause, choose "A fresh, healthy cell" (cell 2), and choose Cut. Click Zoom in twice, and pan with the right button from pixel (690, 150) to (690, 550), so that the axon is out of sight below. Press the left button at pixel (690, 500), and move to (700, 500), which is empty slide. Still holding it, turn the wheel ten notches to zoom all the way out. Move 2 pixels to the right, let go, and play for 60 seconds.
- **Right answer.** Nothing is cut. The pointer was dragged 12 pixels, all on empty slide, and the hint says to drag across fibers to cut them. Without the wheel, the same steps leave all five figures equal to the control's.
- **What it did.** The last 2 pixels cut a line from about (100, 40) to (100, 77). That severed the axon, which can't be undone. Passes out and home were 0 and 2, against the control's 146 and 213.

### For the owner to decide
1. **Should a cut made from close up stop the traffic?** Cut's width follows the zoom. At 1400 by 860, after two clicks of Zoom in, a stroke across the whole axon leaves a plain gap of 0.7 µm, and nothing piles up. Cell 2's second minute had 156 passes out and 153 home, against 163 and 156. That keeps the rule about reach, but a student who zooms in to see the fibers may conclude that cutting them does nothing. In five cells, 0.86 µm about halved the passes out, and 1 µm stopped them.
2. **Is "few get through either way" true enough of Make dynein slip?** The caption's test takes few to be under 25 in the second minute, and README.md says that a rare cell may fall a little short. But as Results counts them, 36 of cells 7 to 56 had 25 or more passes out. The median was 21% of the control's, and the most was 34%. Cell 7 shows 49 against 173. The test counts differently, and leaves out parcels that are in the dashed box as the minute begins.
3. **Should two fingers pan if the first has a head start?** With Cut on a touch screen, a first finger that slid 10 pixels before the second landed did no harm. One that slid 12 cut the axon, and passes out in the next 10 seconds were 2 against 22. README.md says that two fingers pan with any tool.
4. **Should the page work in a high-contrast theme?** With forced colors on a light ground, the control's line and its key are white on white, and the census's bars and the scale bar's line can't be seen. The figures can all be read.

### What was tried
- **The built page, in Chromium with a software GPU and a stepped clock.** Fourteen short windows, touches that are cancelled, a tap with two fingers, and shutting a menu by a tap with Cut. The keys with Caps Lock, Ctrl, the number pad, an open guide and a zoom button that had reached its limit. Closing and reopening Results on an earlier cell, and a stroke of Cut back and forth over the whole slide. Forty experiments in a row left the GPU's memory level.
- **All five experiments in cells 7 to 56,** through a native caller that gives the ticket's figures for cell 2. No parcel passed a severed axon in the second minute. In 3 healthy cells of the 50, the tip at (170, 10) had no load in that minute.
- **Odd fibers,** for nine minutes in each of three cells: a branch, a nub, a loop, a hairpin, a dead end with no tip, and a bypass in each direction. None jammed the cell.
- **Staying inside.** Through 30 random strokes and cuts in each of 20 running cells, no parcel was found over the membrane or the nucleus.
- **Stranded parcels.** In 12 healthy cells, over ten minutes, no parcel stayed within 3 µm of one place for more than 159 seconds.

Not tried: a real GPU, a real phone, or any other browser.
