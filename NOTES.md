# Notes

## Open questions
- **What is a cell?** Taken to be the smallest piece of the grid: 1 mm along the leg, 5° around it and 1 µm deep. So a radius is a count of cells.
- **The spec gives the chisel both a position and a pressure. Which sets the depth?** Both. Pressure and angle decide how much comes off in one pass, and the position is where the cutting stops.
- **Which angle is the tool angle?** Taken to be how far the bevel is lifted off the wood. The chisel can't be skewed.
- **Who sets the breaking thickness?** The caller, with the blank. It doesn't depend on the load.
- **The spec has no figures.** Those for bite, gouging, friction, ash and the lathe are plausible, and not measured. A turner should try them.

## Rules that must always hold
1. Wood is cut only while it turns toward the tool.
2. No radius ever grows, on the lathe or in the drying preview.
3. The cells removed match the reported shavings exactly.
4. A leg snaps when it's cut below its breaking thickness, and at no other time.
5. A snapped leg can't be turned further.
6. The chisel takes only wood that's under it, and never goes deeper than I hold it unless I'm told that it gouged or the leg snapped.
7. A cut that's too deep stalls the lathe or gouges the leg.
