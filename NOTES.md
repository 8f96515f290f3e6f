# Notes

## Rules that must always hold
These hold at any wear.

1. Wood is cut only while it turns toward the tool, which it does only as the pedal goes down.
2. No radius ever grows, on the lathe or in the drying preview.
3. The cells removed match the reported shavings exactly. A step that reports `clear`, `rubbing` or `stalled` takes no wood.
4. A leg snaps exactly when a ring, or the joint between two, is cut below its breaking thickness. It can't then be turned further.
5. The chisel takes only wood that's under it, and never goes deeper than I hold it unless I'm told that it gouged or the leg snapped.
6. A cut that's too deep stalls the lathe, or gouges the leg by at most 2 mm more as its sector passes the tool. It never comes off as an ordinary shaving, and no lighter cut gouges. Unless the leg snaps, I'm told `gouging` exactly when the step's shavings show such a scar.
7. If the chisel holds the wood still against the foot or the pole, the step reports `stalled`.
8. Against a return, the chisel drags at the highest wood that it touches.
9. With my foot off the pedal, no cut adds to the lathe's energy.
10. A tool's wear rises by exactly what its steps report, and falls only when I hone it.
11. Held the same way, a duller edge never has a deeper bite.
12. The finish changes only where a shaving is reported.
13. With all else the same, a lower *later* reading never shows the leg thicker anywhere. Two equal readings show it exactly as it is on the lathe, and 30 and 10 give exactly the preview with no readings, which uses the shrinkages as given.
14. No call whose numbers are in range panics.

## Other rules

### The pedal and the cord
- The cord never slips or stretches. It winds at the mean radius of its ring, so thinner wood there gives more turns and less torque. The chisel can cut under it.
- Shavings take their own energy with them. If they come from under the cord, the cord slows so that the pedal, the pole and the wood that's left keep the energy that they had.
- A step uses the pole's pull from its start. So on a rig with next to no damping, the energy wobbles slightly as the pole swings, with or without a chisel.
- The pedal stops dead at each end of its travel, and so does the wood. That isn't a stall, and the resistance there is 0.

### The cut
- The bite grows with pressure, is greatest at 45°, and is less in hard wood or with a wide blade. At 0° or less the bevel only rubs. The chisel can't be skewed.
- The pressure is spread over the blade's whole width, even if only one corner touches.
- A sector is cut at most once in a step, and the edge sinks for its next pass only between steps. So very fast wood loses a little less than a bite a turn.
- The bevel supports a cut of 1.5 mm near 0°, 0.75 mm at 20° and 0.46 mm at 45°, at any wear.
- A gouge goes across the whole blade, but only in the sectors where the cut is too deep.

### Drag and stalls
- Against a forward turn, the drag acts at the mean radius of the wood that's being cut, or with no cut, at the highest wood that the blade touches.
- Wood that's turning back, or held from doing so, has no cut at any angle. The bevel's friction still slows it, and can stall it.
- If the edge is held short of its bite, the bevel bears only that share of the pressure. A dull edge's bite is less, so held at the same depth it rubs harder, up to the whole pressure.
- A step takes its drag from all the wood that would meet the tool if the chisel didn't slow it. So `cutting` can be reported up to one step's turn early.
- The lathe stalls when the cord is slower than 1 mm a second, and its pull doesn't beat the chisel's drag by over 0.1%. So a deep cut from rest or into slow wood may stall without a mark, where the same cut into fast wood leaves a scar. The pull fades as the pole bends, so a cut can stall partway down.
- Wood that creeps by less than half a millionth of a degree in a step hasn't turned. Unless that's a stall, the chisel on it is `rubbing`.

### Snapping
- The joint between two neighboring rings has the lesser of their radii in each sector. The thickness of a ring or a joint is the least sum of two opposite radii. At exactly the breaking thickness it holds, whatever the load.
- A cut ends with the shaving that snaps the leg, and that shaving is reported. The leg snaps at that shaving's ring, and the pedal stays where it was.
- A blank is refused first for being empty, then for being too thin, and then for its cord. A refusal as too thin names the first ring that is, or whose joint with the ring before it is.

### Wear
- A tool gains a point for each cell in a step's shavings, or 100 if the step reports `gouging`. So a gouge that snaps the leg costs one point a cell.
- Wood that turns back costs 500 points for each degree and each newton of reported resistance, to the nearest point in each step. That's free at an angle of 0° or less, and nothing else costs anything.
- Wear stops at blunt, and a step reports only what it really added.
- A step uses the wear that it began with, whose share of blunt is the dullness. The bite is a keen edge's, in whole micrometers, times (1 − ¾ × dullness), to the nearest micrometer with halves up.
- The drag of cutting a shaving is a keen edge's times (1 + dullness). The bevel's friction has no such factor.
- Honing is 0 to 100 passes of the stone, and each takes off 50,000,000 points, stopping at 0. It takes no time, and works while the wood spins or after the leg has snapped.

### Drying
- Drying keeps the leg's length, leaves each mark in its sector, and works on a snapped leg too.
- Readings belong to one preview, and don't affect how the wood cuts or weighs.
- The shrinkages, from 0 to 0.5, are those from 30% to 10%. The oval is made from each of them times (turned − later) ÷ 20, which may come to 0.75.
