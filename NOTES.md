# Notes

## Open questions about the spec
- **Which "newer named-field records"?** Taken to be the CCSDS Orbit Mean-Elements Message (OMM).
- **Are `MEAN_MOTION_DOT` and `MEAN_MOTION_DDOT` already divided by 2 and 6?** Taken as yes, as the public catalogs
  write them, so they go into the line unscaled. A supplier who sends the true derivatives has to be scaled first.
- **May either drag term be blank?** Taken as yes, as in old bulletins. So a collapsed line that has just one of the two
  is refused as ambiguous unless it's zero.

## Rules that must always hold
1. **No digit is ever changed.** A restored line differs from the one that arrived only in its spacing.
2. **Spacing is never guessed.** A line is repaired only when exactly one set of field values fits it.
3. **An orbit is never made of two satellites' lines,** or of lines that could as well belong to another record.
4. **No element line vanishes.** Each is either in one record or refused with a reason.
5. **Rounding carries.** A written value is the nearest that the layout holds: 359.99996° is 0°, and the last instant of
   a year is day 1 of the next. What can't be held is refused.
6. **Every rounded field is reported,** and no field that was written exactly is.
7. **Written lines are valid,** and read back as the values that the writer said it wrote.
