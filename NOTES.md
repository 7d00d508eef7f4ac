# Notes

## Open questions about the spec
None.

## Rules that must always hold
When unwrapping, a piece takes the place of a line of the message in these rules. README.md's limits give the damage that the
reader can't see.

1. **No digit is ever changed.** Each line of a record is consecutive words of the message, from its first digit up to any
   remark, with only spacing and quote marks changed. No word is used twice.
2. **Spacing is never guessed.** A line is repaired only when exactly one set of field values fits it.
3. **An orbit is never made of two satellites' lines,** or of lines that could as well belong to another record. So no record is
   made across refused lines that could hide a line 2 and a line 1. That includes lines whose gaps are gone or are `&nbsp;`, even
   if they share a line with another satellite's, or with the record's own.
4. **No element line vanishes.** Each is in exactly one record or one refusal, and a refusal has a reason. Outside a remark, that
   goes for a line that's whole but for commas in place of its points. When unwrapping, it goes for every long decimal.
5. **Strays never affect a line 1 that has its line 2 on the next line.**
6. **What follows a line doesn't change its values.** A line that's in a record has the values that it would have without its
   remark. One that arrives sound in its 69 columns never comes back with other values, whatever follows it.
7. **Rounding carries.** A written value is the nearest that the layout holds: 359.99996° is 0°, and the last instant of
   a year is day 1 of the next. What can't be held is refused.
8. **Every rounded field is reported,** and no field that was written exactly is.
9. **Written lines are valid,** and read back as the values that the writer said it wrote. When unwrapping, pairs that are sent in
   order do so whichever of their gaps become line breaks, and whichever line breaks become gaps.

## Other rules
A line of an email or of KVN text ends with LF, CR LF or a lone CR. A byte order mark isn't part of the first line.

Finding element lines
- Tabs and no-break spaces count as spaces.
- A *long decimal* is a point with at least eight digits straight after it. Line 1 has two, and line 2 has one.
- A line is an element line if it has a line's long decimals anywhere in it. It's one too if it begins with 1 or 2, or has
  a line's first words further in, and has far more digits than a sentence. So is one that has a line's words up to its
  first decimal, as the first half of a wrapped line does. Other lines are passed over, and so are satellites' names.
- A line that's whole but for commas in place of some or all of its points is refused, and names its satellite, whatever is
  around it. In a remark, commas never count as points.
- No digit is dropped but a remark's, so a line that comes after other digits is refused, as with `WV-3: ` or two lines joined,
  unless unwrapping makes it a piece. One line of the message, or one piece, gets one refusal, however many element lines it holds.

Restoring a line
- A gap may have had any width, so a line may be repaired although it wasn't collapsed. Words are never split or joined, so a
  line that lost or gained a gap, or is wrapped and isn't unwrapped, is refused unless the words that it now has pass as a line.
- A line whose 69 columns are intact is taken as it stands, even if it would be ambiguous once collapsed.
- A line whose first 69 columns are a sound line is refused if anything but blanks or a remark follows them, even if it might
  only have had its last gap widened. If respacing fails anyway, that's the reason that's given.
- A line that has two spaces in a row and is in its columns, but stops short, is refused, even if widening its last gap
  would make it pass.
- The designator, the drag terms and the ephemeris type may be blank. The last three then read as zero.
- Whole numbers may be padded with spaces or zeros, and an exponent's sign may be a space. Every decimal place has to be
  there, including the eccentricity's leading zeros.
- The classification is U, C or S. Satellite numbers go up to 339,999, in Alpha-5. Years are 1957 to 2056.
- The epoch's day has to exist in its year. An angle may be 360.0000, and a mean motion can't be zero.

Remarks
- The *marks* are `` " ' ` , ; * | < ( # ``. The first one after a line's first digit begins a *remark* if some spacing fits the
  text from that digit up to it to an element line's columns, whatever its checksum and ranges. No later mark is tried, and a
  line that has no remark is judged whole.
- A remark runs to the end of the line. It's ignored, digits and all, and so are the blanks before it. The line is repaired,
  checked and paired as if it ended there, and losing a remark isn't respacing.
- There's no remark if it would hold an element line. It does if it has a line's long decimals, or if it has a line's first words
  and would be an element line by itself. A date and a time, a row of figures or a mention of `1 25544U` isn't one.
- A piece's remark is found in the same way, once the pieces are cut, but it can't have a long decimal. What follows a run is
  another piece, and not the run's remark.

Unwrapping
- Words are separated by spaces, tabs, no-break spaces and line breaks. Any `>` marks and blanks that begin a message line are
  dropped, and no other quote mark is.
- A *run* is a series of consecutive words, the first being `1` or `2`, that some spacing fits to an element line's
  columns, whatever its checksum and ranges. It may cross line breaks, but never a line with no words.
- Each run is a piece, unless it shares a word with another run, even one that begins at the same word. Then neither is.
  Nor is a run that shares a word with a line that's whole but for commas, or a run over several lines whose first line has a
  sound line in its columns and then more.
- On each message line, each unbroken stretch of the remaining words is a piece too, called a *leftover*.
- A piece on one message line keeps its gaps. A run over several is read as if each gap were one space, and counts as
  respaced.
- A leftover that has a long decimal, and would otherwise be passed over, is refused because no spacing fits.
- A respaced piece that would be sound is refused if the next piece is a single word of nothing but digits, which would still fit
  the columns when joined to its last word. That's so even if lines with no words come between them, but not if it has a remark.
- A refused partner is named by the line where its piece starts.

Pairing
- A satellite's only line 1 and only line 2 are paired at any distance, and in either order.
- If it has more lines, a line 1 is paired with its next line only if that's a line 2, with no line 1 just before them
  and no line 2 just after. Lines that go 2 1 2 1 are refused, since their records may be backward.
- No supplier sends several records with line 2 first. So 2 1 2 is a record that lost its line 1, and then a whole one.
- A pair is refused if its satellite has extra lines of one kind before it and extra lines of the other kind after it, as
  in 1 1 2 1 2 1 2 2. One kind may be lagging. That's so even if the real cause is two lost lines.
- A refused line keeps its place in that order if its satellite can be told, and so does each line that's joined to it.
- A *row* has a date or a time among its first four words, counting from its first digit. That's a word that begins as
  `2027-01-09`, `1/9/27`, `10:32`, `09.01.2027` or `20270109` does. A row may be refused or passed over, and names no satellite.
- A text isn't a row if it begins as `1 40115` or `2 40115` does. An element line further in still keeps its place if the text
  has a line's long decimals. So it does if no digit is straight before it and it begins as `1 40115U` or `2 40115 97.8571` does,
  or ends in that angle.
- A record that's there twice is returned twice.

Pairs in doubt
- A *stray* is a refused line that names no satellite with a sound line in the message. A line that's accepted in itself is
  sound, partner or not. A line that only seems to name such a satellite, as `140115U 14048A ...` does 14048, isn't a stray.
- All of a stray's long decimals may be those of *hidden* lines, even a row's, apart from any in its remark.
- So may the *spare* long decimals of any other refused line. It has none if it names one element line and has just that line's
  points, unless it has more digits than that line can hold, and a word with over half that many. Otherwise each line 1 that it
  names owns two, and each line 2 one, but never one with more than five bytes of its word before the point. The rest are spare.
- A pair is *in doubt* if there are three or more such decimals between its lines. If its line 2 comes first, those of the whole
  message count. Both lines are then refused as having an unclear partner, and neither is paired with another.
- That only applies to two lines that would be a record. A line whose partner was refused keeps that reason.

Writing
- A tie rounds away from zero, and a time's tie rounds to the later epoch.
- The three angles other than inclination may be from -360 to 360, and are written from 0 to 359.9999. The revolution
  count rolls over at 100,000. Both are reported as wrapped.
- A value that rounds out of its range, such as an eccentricity of 0.99999996, is refused and not clamped. So is a leap
  second. A drag term that's too small to hold rounds to zero.
- `OBJECT_ID` may be absent or `UNKNOWN`. `CLASSIFICATION_TYPE` defaults to U and `EPHEMERIS_TYPE` to 0, as in the
  standard. The lines' other fields are required. A blank value is an absent one.
- Names match in any case and with blanks around them, and unknown ones are ignored.
- A field that's there twice has to have the same text.
- A record is refused if it names a center, frame, time system or theory other than Earth, TEME, UTC and SGP4 or SGP, or
  a unit other than the standard's.
- `EPOCH` is a calendar or day-of-year date with a time to the second or finer, and may end in `Z` or `+00:00`.
- Each `CCSDS_OMM_VERS` begins a record, and a text that has none is one record. `split_kvn` refuses the whole text if a line
  isn't a field, a comment or blank, or if a field comes before the first `CCSDS_OMM_VERS`. It then gives that line, or the first
  field's.
