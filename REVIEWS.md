# Reviews

## 2027-01-08, at a0b40ff
One small bug, in the pointer's handling. None was found in the rules, the drug or the figures. Places are in µm.

### Bug: the right button can cut and paint
- **Input.** In Chromium at 1400 by 860, pause, choose "A fresh, healthy cell" (cell 2), and choose Cut. Press the left button at (98, 45), which is above the dashed box and outside the cell. Press the right button too, and let go of the left. With only the right held, drag to (98, 72), let go, and play for 60 seconds.
- **Right answer.** Nothing is cut on the way. README.md says that the right button pans with any tool, and "never lays, cuts, paints or washes". It also says that a drag keeps its tool, but here the left button was let go before the pointer moved.
- **What it did.** The picture didn't pan, and the axon was severed, which can't be undone. Passes out and home were 0 and 0, against the control's 146 and 213. With Loosen kinesin, the same buttons painted a stripe.

### For the owner to decide
1. **Should a tip move to a fiber that no parcel can reach?** In cell 2, lay from the middle of the axon tip at (188, 18) to (196, 9). The tip moves, but the new fiber begins out of reach of the old ones, so the tip had no load in five minutes. Nothing says why. With all six axon tips drawn out from their middles in cell 1, two stayed dark, and the axon had 28 loads in the second and third minutes, against 220. The case that README.md names, a tip grown beyond another, also stayed dark for five minutes.
2. **Should the slide's edge be shown?** At 1400 by 860, about 120 pixels on each side of the picture are off the slide, and look like the rest. A fiber that's dragged from (120, 58) to (215, 54) ends 18 µm short of the pointer, though README.md says that its plus end is where you stop. A drag of 20 µm to the left from the tip at (5, 45) grows no branch, and paint leaves no mark out there. Neither README.md nor the page mentions an edge.
3. **Should a dose that falls short say so?** This is README.md's open question. Four doses of kinesin on a paused cell 2 drug 100, 200, 247 and 247. Only the census shows that. Readings note "Drug kinesin" for any number of doses, so the file can't tell 100 drugged from 247.
4. **Should a caption outlast the drug?** README.md says that it does. After 30 doses of kinesin, five seconds apart, 12 of cell 2's 14 tips had no load in a minute. The healthy cell's caption says that "cargo still reaches every tip".
5. **Is "a fifth either way can be chance" wide enough?** Students may read it as a limit. In 24 cells, one dose was cleared after a second. Of their 240 figures for the second and third minutes, 12 were more than a fifth from the control's, and they ranged from 77% to 129%.

### What was tried
- **The built page, in Chromium with a software GPU.** The ticket's cases 3 and 4 gave its figures, with the GPU lost partway. Also tried: experiments twice in a row, going back to an earlier cell, saving the file, the keys after using other controls, shutting a menu by clicking the picture with Cut, letting go outside the picture, the middle button, pinching, both ends of the zoom, using up the tubulin, and cutting every parcel adrift.
- **Touch screens** from 320 to 1024 pixels wide, with all eight rows of marks. Nothing overlapped, though at 320 the toolbar takes five rows.
- **The proved rules,** checked afresh through 40 seconds of random tools and doses in each of eight cells: totals, reach, the direction of steps, spacing, and the control. All held.
- **Long runs,** through a native caller. Eight healthy cells hadn't jammed after 30 minutes. Two cells recovered by the second minute from about 1,200 drugged of either team or both, from paint over the whole cell, from 16 minutes of either patch, and from 11 minutes severed.
- **Narrow cuts,** which README.md says a caught parcel may cross. Twelve cuts of 1.2 to 1.9 µm caught 39 parcels, and no parcel crossed in three minutes.
- **What README.md calls proved.** In a scratch copy, three slips left every claim proved: keeping the control's figures as the cell's, giving passes home as passes out, and making many tips in one stroke. README.md now lists those jobs as only tested.

Not tried: a real GPU, or any other browser.
