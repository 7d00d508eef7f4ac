# Reviews

## 2027-01-09, after the ticket on remarks
Two bugs, and six gaps for the owner to decide on. All were seen through the C++ caller, built by `stet release`.

I tried 60,000 messages built from known records, in both modes, with remarks, joined lines, reflowing, breaks at any byte and
stray marks. Only a last count ever came back wrong (gap 1). I also tried ordinary text that resembles element lines, the
writer's edges (years, ties, huge exponents and malformed values), and 20,000 records through `named_fields`, `write` and back,
on four threads with sanitizers. Seventeen costly texts of 8 MB each took under 5 s, and no more memory than README.md says.
Nothing panicked.

Below, these names stand for these lines. B is a later record of A's satellite.

    A1  1 40115U 14048A   27007.18833796  .00001204  00000-0  15213-3 0  9991
    A2  2 40115  97.8571  84.2210 0001712 101.3342 258.8061 14.85712345672108
    B1  1 40115U 14048A   27008.18833796  .00001204  00000-0  15213-3 0  9992
    B2  2 40115  97.8571  85.2210 0001712 101.3342 258.8061 14.85712345672109

### Bug 1: a row with a date and a satellite's number costs that satellite's intact record
Input, to `orbit read` with or without `--unwrap`:

    A1
    A2

    Passes:
    2027-01-09 40115 10:32:11 10:41:05 67.3

**The right answer** is one record, A1 and A2, even if the row is refused. They're intact and next to each other, and they're
their satellite's only line 1 and line 2, which NOTES.md says are paired. The row is no line 2, whole or damaged.

**The program** returns no record. It refuses lines 1 and 2 with "it isn't clear which of its satellite's lines it goes with",
and line 5 because no spacing fits. With a row for each of two satellites, both records are lost. With `67` for `67.3`, or the
satellite in a later column, the record is returned. These cost it too:
- `2027-01-09T10:32:11.000Z 40115 collect over Denver`, or `Generated 2027-01-09T09:30:00.123Z 40115 ok 1 record`, after it.
- `10:32:11 40115 2027-01-09 67.3 deg` before it.
- When unwrapping, the remark in `A1 # 2027-01-08T09:30:00.123Z 40115 pass 12 of 20`.

The row can also undo a refusal, and give a false orbit. The four lines A2, A1, B2, B1 have to be refused, as a run that goes
2 1 2 1. With the row after them, A1 and B2 are returned as a record.

### Bug 2: unwrapping loses a line 1 that has both a remark and a space for an exponent's sign
Input, to `orbit read --unwrap`:

    1 40115U 14048A   27007.18833796  .00001204  00000 0  15213-3 0  9990<br>
    A2<br>

**The right answer** is one record, which is what comes back without `--unwrap`, or without the first `<br>`. README.md says of
such a line 1 that "it's read as it would be without the option", and the ticket says that a piece may have a remark as a line
may. The ticket also says that the pieces stay the same, so the owner may prefer to make this a stated limit.

**The program** returns no record. It says of line 1 that "the checksum is wrong", though it's right, and refuses line 2 with it.

### Gaps for the owner to decide on
Each follows from a limit or a rule in README.md or NOTES.md. The first four return wrong values.

1. **A cut in the last count gives a wrong count, one time in ten.** After its line 1,
   `2 25544 51.6416 247.4627 0006703 130.5360 325.0288 15.72125391 1501<wbr>2` is read as 150 revolutions, not 1501, with exit
   code 0. Also, unwrapping catches a line break in place of that `<wbr>` if the next line is `2`, but not if it's `2<br>`.
   README.md's "caught if the rest of it is a piece by itself" suggests that it would.
2. **A damaged line in a remark can vanish, and two records are then spliced with no report.** Take `A1<br>A2<br>B1`, with commas
   for the points of A2 and B1, and then B2. Both modes return A1 and B2 as a record, report nothing and exit with 0. Without
   unwrapping I saw the same for `A1<br>2 40115  97.85` and then B2. On a line of its own, the damaged A2 stops that pair.
3. **Hidden lines splice two records if one shares its line with another satellite's.** Take A1, then A2 with no spaces, then B1
   with no spaces followed by `<br>` and another satellite's line 1, then B2, then that satellite's line 2. A1 and B2 are returned
   as a record. The other three lines are refused.
4. **A lost zero changes an angle.** A line in its columns whose `207.4627` has become `27.4627` is read 180° off, with exit code 0.
   The only report is "spacing restored".
5. **Remarks that the ticket says to ignore still cost records** (the two open questions in NOTES.md). That happens to
   `A1<br>A2<br>`, to a table row such as `| A1 | 27007.18833796 | 0.00001204 |`, and to
   `A1 (1 3U cubesat, updated 2027-01-08 09:30:00.123456)`. When unwrapping, it happens to `A2; was 14.85712345`.
6. **Unwrapping doesn't take a label off a line that has a mark stuck to it.** `Line 1: A1,` and `Line 2: A2` give no record.
   README.md gives this limit only for wrapped lines.

## 2027-01-09, a second look at the same code
Three more bugs, and four more gaps, numbered on from those above, which are still open. All were seen through the C++ caller,
built by `stet release`. A1, A2, B1 and B2 are as above, and C1 and C2 are the ticket's.

I tried what the first review didn't:
- 40,000 messages of known records, in both modes, with lines run together and 25 kinds of damage under 8 kinds of label or markup.
- Every lost gap, and an added space or line break at every byte, in 400 records, some with blank fields or other ephemeris types.
- KVN text that's repeated, run together, reordered, cut short or 8 MB long, and 29 odd epochs.
- The C++ side: 400,000 rounds of calls and 200,000 stopped calls for leaks, short-lived threads, results freed on another thread
  or outliving their input, 32 KB stacks, `fork`, running out of memory, invalid structs and README.md's sample. It all held.

### Bug 3: unwrapping takes the next line's first digit as a checksum, and returns a wrong count
Input, to `orbit read --unwrap`. It's what `cat` makes of two files with name lines, if the first has no final line break. The
line 2 was sent ending in `14.85712345  6705`, which is 670 revolutions and the checksum 5.

    0 WORLDVIEW-3
    A1
    2 40115  97.8571  84.2210 0001712 101.3342 258.8061 14.85712345  67050 WORLDVIEW-2
    C1
    C2

**The right answer** is to refuse that line, as happens without `--unwrap`, or to read 670. NOTES.md says that a line that lost a
gap is refused. README.md's limits cover lost words, lines cut short and a zero added in a count, but not a digit after the checksum.

**The program** returns 6,705 revolutions and exits with 0. Its only report is "spacing restored". That happened to 199 of 1,000
records with counts under 1,000. It happens to line 1 too:
- Take C1, then A1 and C2 with nothing between them, then A2. A is returned with the element set number 9991, not 999.
- Take A1 with a `2` straight after it, and then A2. Both modes return 9991 and exit with 0, though the 69 columns are intact.

### Bug 4: a gap that's lost or added beside the ephemeris type changes two values, and the checksum can't notice
Input, to `orbit read` with or without `--unwrap`. The line 1 was sent ending in `15213-3 4  9995`, and has lost its last gap.

    1 40115U 14048A   27007.18833796  .00001204  00000-0  15213-3 49995
    A2

**The right answer** is a refusal. NOTES.md says that "a line that lost a gap is refused", apart from lines that are cut short.

**The program** returns the record with a blank ephemeris type, which reads as 0, and the element set number 4999. They were
4 and 999. It exits with 0, and only reports "spacing restored". The reverse happens to a line whose type is blank, when unwrapping:

    1 40115U 14048A   27007.18833796  .00001204  00000-0  15213-3    9
    991
    A2

README.md says that a line that's broken inside a word is refused. This one comes back with the type 9 and the number 99, not
0 and 999, and exit code 0. A space in place of that break does the same in both modes. Neither case depends on a lucky checksum.
I saw neither change a value when the type was written as 0. The damaged text also fits as a collapsed line, so the owner may
prefer a stated limit.

### Bug 5: a line with decimal commas vanishes if it has a label or markup, and two records are then spliced
Input, to `orbit read` with or without `--unwrap`:

    TLE: A1
    TLE: 2 40115  97,8571  84,2210 0001712 101,3342 258,8061 14,85712345672108
    TLE: 1 40115U 14048A   27008,18833796  ,00001204  00000-0  15213-3 0  9992
    TLE: B2

**The right answer** is no record and four refusals, which is what comes back with `> ` in place of `TLE: `. NOTES.md drops both
alike, and says that a line which begins with 1 or 2 and has far more digits than a sentence is an element line. So by rules
3 and 4, the middle two can't vanish. Unlike those in gap 2, they have lines of their own, and they name their satellite.

**The program** returns A1 and B2 as a record, reports nothing and exits with 0. A message of just the middle two lines also gets no
report, and exit code 0. It's the same for lines in `*…*`, `"…",`, `| … |` or `<div>…</div>`.

### More gaps for the owner to decide on
The first two write wrong values. README.md mentions neither.

7. **A KVN file that's cut inside its last value is written with exit code 0.** If examples/record.kvn ends in
   `MEAN_MOTION_DDOT = 0.12345E-11` and loses its last digit and line break, the line has `12345-1`, which is 10^10 times too
   large. The missing line break is the only sign.
8. **KVN records are spliced if a field comes before `CCSDS_OMM_VERS`.** Take two records that each have `NORAD_CAT_ID` first. One
   pair is written, with the second satellite's number on the first one's orbit. If each record's lines are sorted by name, the
   first satellite gets the second's `BSTAR` and `ARG_OF_PERICENTER`. The standard rules out both orders, and the exit code is 1,
   but the refusals are only of the fields left over at either end.
9. **Unwrapping loses a good record that plain reading returns.** Take A1 and A2 with nothing between them, then B1, then B2.
   Without the option B is returned. With it, B1 and B2 are refused as having unclear partners.
10. **A numbered list of satellites costs a record,** much as bug 1's row does. The lines `1 40115` and `2 35946`, before A1, A2,
    C1 and C2, cost A's record in both modes.
