# Reviews

## 2027-01-09, after the ticket on remarks
Two bugs, and six gaps for the owner to decide on. All were seen through the C++ caller, built by `stet release`.

I tried 60,000 messages built from known records, in both modes, with remarks, joined lines, reflowing, breaks at any byte and
stray marks. Only a last count ever came back wrong (gap 1). I also tried ordinary text that resembles element lines, the
writer's edges (years, ties, huge exponents and malformed values), and 20,000 records through `named_fields`, `write` and back,
on four threads with sanitizers. Seventeen costly texts of 8 MB each took under 5 s, and no more memory than README.md says.
Nothing panicked.

Below, these names stand for these lines. B is a later record of A's satellite.

    A1  1 40115U 14048A   27007.18833796  .00001204  00000-0  15213-3 0  9991
    A2  2 40115  97.8571  84.2210 0001712 101.3342 258.8061 14.85712345672108
    B1  1 40115U 14048A   27008.18833796  .00001204  00000-0  15213-3 0  9992
    B2  2 40115  97.8571  85.2210 0001712 101.3342 258.8061 14.85712345672109

### Bug 1: a row with a date and a satellite's number costs that satellite's intact record
Input, to `orbit read` with or without `--unwrap`:

    A1
    A2

    Passes:
    2027-01-09 40115 10:32:11 10:41:05 67.3

**The right answer** is one record, A1 and A2, even if the row is refused. They're intact and next to each other, and they're
their satellite's only line 1 and line 2, which NOTES.md says are paired. The row is no line 2, whole or damaged.

**The program** returns no record. It refuses lines 1 and 2 with "it isn't clear which of its satellite's lines it goes with",
and line 5 because no spacing fits. With a row for each of two satellites, both records are lost. With `67` for `67.3`, or the
satellite in a later column, the record is returned. These cost it too:
- `2027-01-09T10:32:11.000Z 40115 collect over Denver`, or `Generated 2027-01-09T09:30:00.123Z 40115 ok 1 record`, after it.
- `10:32:11 40115 2027-01-09 67.3 deg` before it.
- When unwrapping, the remark in `A1 # 2027-01-08T09:30:00.123Z 40115 pass 12 of 20`.

The row can also undo a refusal, and give a false orbit. The four lines A2, A1, B2, B1 have to be refused, as a run that goes
2 1 2 1. With the row after them, A1 and B2 are returned as a record.

### Bug 2: unwrapping loses a line 1 that has both a remark and a space for an exponent's sign
Input, to `orbit read --unwrap`:

    1 40115U 14048A   27007.18833796  .00001204  00000 0  15213-3 0  9990<br>
    A2<br>

**The right answer** is one record, which is what comes back without `--unwrap`, or without the first `<br>`. README.md says of
such a line 1 that "it's read as it would be without the option", and the ticket says that a piece may have a remark as a line
may. The ticket also says that the pieces stay the same, so the owner may prefer to make this a stated limit.

**The program** returns no record. It says of line 1 that "the checksum is wrong", though it's right, and refuses line 2 with it.

### Gaps for the owner to decide on
Each follows from a limit or a rule in README.md or NOTES.md. The first four return wrong values.

1. **A cut in the last count gives a wrong count, one time in ten.** After its line 1,
   `2 25544 51.6416 247.4627 0006703 130.5360 325.0288 15.72125391 1501<wbr>2` is read as 150 revolutions, not 1501, with exit
   code 0. Also, unwrapping catches a line break in place of that `<wbr>` if the next line is `2`, but not if it's `2<br>`.
   README.md's "caught if the rest of it is a piece by itself" suggests that it would.
2. **A damaged line in a remark can vanish, and two records are then spliced with no report.** Take `A1<br>A2<br>B1`, with commas
   for the points of A2 and B1, and then B2. Both modes return A1 and B2 as a record, report nothing and exit with 0. Without
   unwrapping I saw the same for `A1<br>2 40115  97.85` and then B2. On a line of its own, the damaged A2 stops that pair.
3. **Hidden lines splice two records if one shares its line with another satellite's.** Take A1, then A2 with no spaces, then B1
   with no spaces followed by `<br>` and another satellite's line 1, then B2, then that satellite's line 2. A1 and B2 are returned
   as a record. The other three lines are refused.
4. **A lost zero changes an angle.** A line in its columns whose `207.4627` has become `27.4627` is read 180° off, with exit code 0.
   The only report is "spacing restored".
5. **Remarks that the ticket says to ignore still cost records** (the two open questions in NOTES.md). That happens to
   `A1<br>A2<br>`, to a table row such as `| A1 | 27007.18833796 | 0.00001204 |`, and to
   `A1 (1 3U cubesat, updated 2027-01-08 09:30:00.123456)`. When unwrapping, it happens to `A2; was 14.85712345`.
6. **Unwrapping doesn't take a label off a line that has a mark stuck to it.** `Line 1: A1,` and `Line 2: A2` give no record.
   README.md gives this limit only for wrapped lines.
