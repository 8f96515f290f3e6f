# Notes

## Open questions
- **Does a program give `&Lathe::step` to `auto` or `std::bind`?** The wrapper has a `step` for each type of chisel, so that needs a cast or a lambda. The alternative, one `step` that takes a `lathe_Chisel`, would break the demo's chisels in braces under `-Wextra -Werror`.
- **Is the old program built with `-Wextra -Werror`?** Then gcc refuses its `lathe_Chisel` that names no tool, and README.md says what to add. The wrapper could turn that warning off, but only for the caller's whole file.

## Rules that must always hold
These hold at any wear.

1. Wood is cut only while it turns toward the tool, which it does only as the pedal goes down.
2. No radius ever grows, on the lathe or in the drying preview.
3. The cells removed match the reported shavings exactly.
4. A leg snaps exactly when a ring, or the joint between two, is cut below its breaking thickness.
5. A snapped leg can't be turned further.
6. The chisel takes only wood that's under it, and never goes deeper than I hold it unless I'm told that it gouged or the leg snapped.
7. A cut that's too deep stalls the lathe, or gouges the leg as its sector passes the tool. It never comes off as an ordinary shaving. No lighter cut gouges, and a gouge goes at most 2 mm deeper.
8. A step that reports `clear`, `rubbing` or `stalled` takes no wood.
9. If the chisel holds the wood still against the foot or the pole, the step reports `stalled`.
10. Whenever I'm told `gouging`, that step's shavings show the scar.
11. Whenever a step scars the leg, I'm told `gouging` or `snapped`.
12. No call whose numbers are in range panics.
13. A tool's wear rises by exactly what its steps report, and falls only when I hone it.
14. Held the same way, a duller edge never has a deeper bite.
15. The finish changes only where a shaving is reported.
16. With readings of 30 and 10, the preview is exactly the one with no readings, which uses the shrinkages as given.
17. With all else the same, a lower *later* reading never shows the leg thicker anywhere.
18. Two equal readings show the leg exactly as it is on the lathe.
19. Against a return, the chisel drags at the highest wood that it touches.
20. With my foot off the pedal, no cut adds to the lathe's energy.

## Other rules
- A cell is the smallest piece of the grid: 1 mm along the leg, 5° around it and 1 µm deep. So a radius is a count of cells.
- The chisel's pressure and angle decide how much comes off in one pass, and its position is where the cutting stops.
- The tool's angle is how far the bevel is lifted off the wood. The chisel can't be skewed.
- The caller sets the breaking thickness, with the blank. It doesn't depend on the load.
- A caller of lathe.h checks the controls with `check_controls` before a step, as the wrapper does. Otherwise bad controls abort the process or lose the lathe. Any call that's refused on the lathe's own heap loses the lathe.
- The figures for bite, gouging, friction, ash, the lathe and a stall (1 mm a second and 0.1%) are accepted as they are, though they weren't measured.
- The cord never slips or stretches. It winds at the mean radius of its ring, so thinner wood there gives more turns and less torque. The chisel can cut under it.
- Shavings take their own energy with them. If they come from under the cord, the cord slows so that the pedal, the pole and the wood that's left keep the energy that they had.
- A step uses the pole's pull from its start. So on a rig with next to no damping, the energy wobbles slightly as the pole swings, with or without a chisel.
- The pedal stops dead at each end of its travel, and so does the wood. That isn't a stall, and the resistance there is 0.
- A sector is cut all at once, as its far side passes the tool, and at most once in a step. So a step can report `cutting` and have no shavings yet, even in a cut that's too deep. The sector comes off whole, however late the jab began.
- A blade rides on the wood that its edge meets first, so corners come off first. For a flat blade that's the highest wood under it, and for a curved one it needn't be.
- It rides there all the way round, even in a stroke that's too short to bring that wood to the tool. That wood drags on it all the way round too, so it can stall the lathe or wear the tool before it arrives.
- A blade is measured only at the middle of each ring. So a narrow, pointed one that's between two rings can be in the wood and report `clear`.
- The edge sinks for its next pass only between steps, so very fast wood loses a little less than a bite a turn.
- The bite grows with pressure, is greatest at 45°, and is less in hard wood or with a wide blade. At 0° or less the bevel only rubs.
- The pressure is spread over the blade's whole width, even if only one corner touches.
- A cut gouges if it's deeper than the bevel supports: 1.5 mm near 0°, 0.75 mm at 20° and 0.46 mm at 45°. The edge then goes 2 mm deeper.
- A gouge goes across the whole blade, but only in the sectors where the cut is too deep.
- A step takes its drag from all the wood that would meet the tool if the chisel didn't slow it. So `cutting` can be reported up to one step's turn early.
- Wood that creeps by less than half a millionth of a degree in a step hasn't turned. Unless that's a stall, the chisel on it is `rubbing`.
- The lathe stalls when the cord is slower than 1 mm a second, and its pull doesn't beat the chisel's drag by over 0.1%. So a deep cut from rest or into slow wood may stall without a mark, where the same cut into fast wood leaves a scar. The pull fades as the pole bends, so a cut can stall partway down.
- Against a forward turn, the drag acts at the mean radius of the wood that's being cut, or with no cut, at the highest wood that the blade touches. Wood that's turning back, or held from doing so, has no cut at any angle.
- A chisel that's left on the wood slows the return, and can stall it.
- The joint between two neighboring rings has the lesser of their radii in each sector. The thickness of a ring or a joint is the least sum of two opposite radii. At exactly the breaking thickness it holds.
- A cut ends with the shaving that snaps the leg, and that shaving is reported. The leg snaps at that shaving's ring, and the pedal stays where it was.
- A blank that's too thin is refused, naming the first ring that's too thin, or whose joint with the ring before it is.
- Drying keeps the leg's length, leaves each mark in its sector, and works on a snapped leg too.
- A preview may be given two moisture readings: *turned*, on the lathe, and *later*, at the time to be shown. With none, they're 30 and 10. They belong to that one preview, and don't affect how the wood cuts or weighs.
- A reading is a percentage from 0 to 200, and may have a fraction. Any other is refused as a preview's other bad numbers are. One above 30 counts as 30.
- The shrinkages, from 0 to 0.5, are those from 30% to 10%. The oval is made from each of them times (turned − later) ÷ 20, which may come to 0.75. A preview never shows swelling: a higher *later* reading is accepted, and shows the leg as it is on the lathe.
- Tools 1 to 8 each have a wear, from 0 (keen) to 1,000,000,000 (blunt). They start keen unless their wear is given with the blank. Tool 0 never wears, and is the tool of a chisel that names none.
- Only the tool in hand wears. It gains a point for each cell in a step's shavings, or 100 if the step reports `gouging`. So a gouge that snaps the leg costs one point a cell.
- Wood that turns back costs 500 points for each degree and each newton of reported resistance, to the nearest point in each step. That's free at an angle of 0° or less, and nothing else costs anything.
- Wear stops at blunt, and a step reports only what it really added.
- A step uses the wear that it began with. Its share of blunt is the dullness.
- The bite is a keen edge's, in whole micrometers, times (1 − ¾ × dullness), to the nearest micrometer with halves up. The depth that the bevel supports, and a gouge's 2 mm, are the same at any wear.
- The drag of cutting a shaving is a keen edge's times (1 + dullness). The bevel's friction has no such factor.
- If the edge is held short of its bite, the bevel bears only that share of the pressure. A dull edge's bite is less, so held at the same depth it rubs harder, up to the whole pressure.
- A spot is one sector of one ring. It's `uncut` until a shaving comes off it, and then the latest one decides. That leaves it `torn` if the dullness was a half or more, or the step reported `gouging` or `snapped`, and otherwise `clean`.
- Honing is 0 to 100 passes of the stone, and each takes off 50,000,000 points, stopping at 0. It takes no time, changes nothing else, and works while the wood spins or after the leg has snapped.
