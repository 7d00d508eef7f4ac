# Orbit Element Lines
This is a library for C++ that reads and writes two-line satellite orbit records (TLEs). Email often collapses the spaces in
such lines, or separates the two. The library finds the lines in a message, restores their columns, checks them, pairs them and
returns exact decimal fields. It refuses a line that it can't be sure of, and says why. It also writes two lines from a
named-field record (a CCSDS OMM), and reports each value that it had to round.

It touches no files and keeps no state, so storage and orbit prediction stay with the caller. Read [the limits](#limits) before
you rely on it. NOTES.md has the fine rules.

## Build it
You need Stet, make and a C++17 compiler.

    stet release orbitlines.stet --lib c -o dist/c
    make

That builds the library and `dist/orbit`, a small caller. It prints lines on standard output and reports on standard error. It
exits with 1 if it refused a line or a record, and with 2 if it couldn't do its job.

## Read an email
```console
$ cat examples/email.txt
Here are the orbits that you asked for.

> 1 25544U 98067A 08264.51782528 -.00002182 00000-0 -11606-4 0 2927
> 1 11416U 86 50.28438588 0.00000140 67960-4 0 5293

Sorry, the second lines fell off:

2 11416 98.5105 69.3305 0012788 63.2828 296.9658 14.24899292346978
2 25544 51.6416 247.4627 0006703 130.5360 325.0288 15.72125391563537
$ dist/orbit read < examples/email.txt
1 25544U 98067A   08264.51782528 -.00002182  00000-0 -11606-4 0  2927
2 25544  51.6416 247.4627 0006703 130.5360 325.0288 15.72125391563537
line 3: spacing restored
line 9: spacing restored
line 4: refused: 2 different sets of values fit
  1 11416U          86 50.28438588 0.00000140  67960-4          0  5293
  1 11416U          86 50.28438588 0.00000140           67960-4 0  5293
line 8: refused: its partner on line 4 was refused
```

The first satellite's record is restored. The other's is refused, since nothing shows which of two fields held `67960-4`.

What comes before a line's first digit is dropped. So is a *remark* after the line, which begins with a *mark* such as `<`, `(`
or a comma. Lines may therefore be quoted, in bold or in a table, or end in `<br>` or `(updated 09:30)`.

If the line breaks may have moved, or the lines have labels such as `Line 1:`, ask for *unwrapping*. It cuts the message's words
into *pieces*, and reads those in place of lines. Leave it off if each element line has a line of its own.

```console
$ cat examples/wrapped.txt
> Line 1: 1 25544U 98067A 08264.51782528 -.00002182 00000-0
> -11606-4 0 2927 Line 2: 2 25544 51.6416 247.4627 0006703
> 130.5360 325.0288 15.72125391563537
$ dist/orbit read --unwrap < examples/wrapped.txt
1 25544U 98067A   08264.51782528 -.00002182  00000-0 -11606-4 0  2927
2 25544  51.6416 247.4627 0006703 130.5360 325.0288 15.72125391563537
lines 1-2: spacing restored
lines 2-3: spacing restored
```

## Write a record
examples/record.kvn is a record in KVN text, with lines such as `INCLINATION = 97.4012 [deg]`.

```console
$ dist/orbit write < examples/record.kvn
1 A0417U 26214C   27001.00000000  .00004521  00000-0  10000-2 0  9992
2 A0417  97.4012   0.0000 0012346  88.1000 272.1625 15.19234567 15329
line 1: EPOCH was rounded from 2026-12-31T23:59:59.999800 to 2027-01-01T00:00:00.000Z
line 1: BSTAR was rounded from 0.000999996 to 0.10000e-2
line 1: RA_OF_ASC_NODE was rounded and wrapped from 359.99997 to 0.0000
line 1: ECCENTRICITY was rounded from 0.00123456 to 0.0012346
```

`MEAN_MOTION_DOT` and `MEAN_MOTION_DDOT` are written unscaled, so divide true derivatives by 2 and 6 first.

## Call it from C++
Include hosts/cpp/orbitlines.hpp, and link as the Makefile does. dist/c/orbitlines.h describes every struct.

```cpp
#include <iostream>
#include "orbitlines.hpp"

int main() {
  // A result owns its memory, so keep it in a variable while you use its parts.
  auto reading = orbitlines::read(
      "> 1 25544U 98067A 08264.51782528 -.00002182 00000-0 -11606-4 0 2927\n"
      "> 2 25544 51.6416 247.4627 0006703 130.5360 325.0288 15.72125391563537\n");
  for (const auto &refusal : orbitlines::items(reading->refusals))
    std::cout << "line " << refusal.line_number << ": " << orbitlines::describe(refusal.problem) << '\n';
  for (const auto &record : orbitlines::items(reading->records))
    std::cout << "The inclination is " << record.elements.second.inclination << '\n';

  // This throws orbitlines::Refused if the record can't be written.
  auto written = orbitlines::write({
      {"NORAD_CAT_ID", "25544"}, {"EPOCH", "2027-01-08T12:00:00"}, {"MEAN_MOTION", "15.5"},
      {"ECCENTRICITY", "0.0006703"}, {"INCLINATION", "51.64165"}, {"RA_OF_ASC_NODE", "247.4627"},
      {"ARG_OF_PERICENTER", "130.536"}, {"MEAN_ANOMALY", "325.0288"}, {"BSTAR", "1.2e-4"},
      {"MEAN_MOTION_DOT", "0"}, {"MEAN_MOTION_DDOT", "0"}, {"ELEMENT_SET_NO", "999"}, {"REV_AT_EPOCH", "1"}});
  std::cout << orbitlines::view(written->first) << '\n' << orbitlines::view(written->second) << '\n';
  for (const auto &change : orbitlines::items(written->changes)) std::cout << orbitlines::describe(change) << '\n';
}
```

It prints this:

```text
The inclination is 516416
1 25544U          27008.50000000  .00000000  00000-0  12000-3 0  9998
2 25544  51.6417 247.4627 0006703 130.5360 325.0288 15.50000000    12
INCLINATION was rounded from 51.64165 to 51.6417
```

No field is a float. An angle is in ten-thousandths of a degree, and the eccentricity is the value × 10^7. The mean motion, its
first derivative and the epoch's day are the value × 10^8. B* and the second derivative are `mantissa` × 10^`exponent`.
`named_fields` gives them all as exact text, and `epoch_time` gives microseconds since 1970.

`read_unwrapped` reads with unwrapping. Each refusal, and each line of a record, has the `line_number`, `first_byte` and
`last_line_number` of its piece, or else of its whole line. All three count from 1.

`split_kvn` splits KVN text into records for `write`. From JSON, XML or CSV, pass each number's own text, since a double has been
rounded already. Every name and value has to be UTF-8, even one that isn't used, or `write` throws `orbitlines::Stopped`.

## What's proved
A line is *sound* if its characters are in columns that can hold them, its checksum matches and its values are in range. It's
*whole* if all its words are on one line of the message, with any number of spaces between them. A *long decimal* is a point
with at least eight digits after it. A pair is *in doubt* if refused lines have enough of those to be hiding its real partners.

These are proved of reading:
- A whole line never vanishes, whatever is around it, and no part of it is taken for a remark. Each line that's found is in exactly
  one record or one refusal.
- Each line of a record is the message's own line, from its first digit up to any remark, with nothing changed but blanks. It's
  sound, and the record has its values. A remark only begins at the first mark after that digit, and only if some spacing fits
  the text between them.
- A line is repaired only if no other spacing of its words gives different values that are in range. A line whose first 69 columns
  are sound is never in a record with other values.
- A sound line in its columns is accepted. So is one whose gaps changed, if just one set of values fits. That leaves out a text
  that's still 69 characters long, begins with a sound line, looks cut short in its columns, or lacks both a drag term and
  the ephemeris type.
- A record is a line 1 and a line 2 of one satellite that aren't in doubt, and no line between them names that satellite.
- A pair is in doubt if two refused lines between its own have a whole line 1 and a whole line 2 in them, and name no satellite that
  has an accepted line. A line 1 with its line 2 on the next line never is.
- If more than two lines name a satellite, the step that chooses partners only pairs a line 1 with a later line 2, with no line 1
  just before them and no line 2 just after. If there are as many of each, the nth line 1 is only paired with the nth line 2.
- Accepted lines that aren't in doubt are returned as records if they're their satellite's only line 1 and line 2, or if all its
  lines are accepted and go 1 2 1 2.

These are proved of unwrapping:
- Each of the message's words is in exactly one piece, and a piece is consecutive words.
- Each line of a record is one piece, from its first digit up to any remark, with nothing changed but blanks. It's sound, its
  spacing wasn't guessed, and no piece is used twice.
- No record is in doubt, or reaches across a piece that names its satellite. Accepted pieces make records in the same cases as lines.
- Every long decimal is in exactly one piece, outside its remark, and that piece is in exactly one record or one refusal.

These are proved of writing, starting from the values that were read from the named fields:
- Both lines are sound, and `read` returns them as one record with the values that the writer reported.
- Each value is the nearest that its columns hold, across 360°, the end of a year or a power of ten. The revolution count is kept
  modulo 100,000.
- A field is reported exactly when its value isn't the one that was given.
- A record whose fields could be read is refused only if a value, or what it rounds to, is outside its field's range.

It's also proved that each of several records in KVN text begins with its only `CCSDS_OMM_VERS`, and that no index, sum or range
can fail. Seven internal assumptions are checked at run time instead. If one failed, or memory ran out, the call would throw
`orbitlines::Stopped`. The proofs are about the calls that return.

## What's only tested
- The proofs take the format as given: its columns, their meanings, their ranges and the checksum's formula. Those are tested on
  published lines.
- They also take as given the guess at which other text is a damaged element line, which satellites it names, and which of its long
  decimals could be a hidden line's. So it's only tested that wrapped or mangled lines, or those with decimal commas, are found and
  splice no records, that sentences are passed over, and that a row which begins with a date or a time changes no other answer.
  The limits give the exceptions.
- It's only tested that a remark is ignored, that tabs and no-break spaces become gaps, that a written line is read back once it's
  collapsed, and that cutting a line short changes no value but its last count.
- Where unwrapping cuts its pieces is checked against a slow model. Which ones it refuses, and that it gives good records back, is
  only tested.
- So is refusing a satellite's lines that go 2 1 2 1 or lag, when it has more of one kind than of the other. So are the reason for
  each refusal, and the order of the records and refusals.
- Splitting KVN text, finding each field and reading its number or time, `named_fields` and the details of each change are only
  tested. The built caller is compared with an exact reference on 30,000 records.
- Tests also run the C++ header, the caller and this page's examples, and read 300,000 records within a time limit.

## Limits
### These can give a wrong orbit or value
- **Lines that are lost or passed over can splice two records.** If neither a record's line 2 nor its satellite's next line 1 still
  names the satellite, and a long decimal of theirs is gone, the two lines that remain may be paired. The same can happen if a
  damaged line seems to name another satellite in the message, as `140115U 14048A` names 14048. A damaged line can also pass for
  part of another satellite's line beside it, if that one has lost its own decimals.
- **Several records of one satellite are taken to have line 1 first.** If they're backward or lag, and a line is lost as well,
  lines of different records may be paired.
- **A list or a table can be taken for damaged lines,** which can change the pairs or cost a record. A list item such as `1 40115`
  counts as that satellite's line, and so may a row that begins with another number or has words such as `2 40115 97.8571`. A row's
  long decimals can put a pair in doubt. In turn, a badly damaged line behind a date or a time may pass for a row, and lose its place.
- **When unwrapping, the words on either side of lost ones may pass as a line,** even if they're of different lines. Only the
  ranges and the checksum stand in the way, and a checksum matches one time in ten.
- **The checksum misses some damage:** two swapped digits, a changed letter, or a zero that's lost or added in a count or before a
  point. A line that loses the zero of 207.4627 is respaced, and reads as 27.4627.
- **A gap that's lost or added beside the ephemeris type can change it and the element set number.** A line 1 that was sent ending
  in `4  9995` and arrives as `49995` is read as 0 and 4999, not 4 and 999. A blank type and 999 can likewise become 9 and 99.
- **A line that's cut, broken or marked inside its last count can pass as whole,** one time in ten, so that 6,727 revolutions are
  read as 672. It counts as respaced. Unwrapping only catches a break if the rest is a piece of nothing but digits, and `4<br>` isn't.
- **A digit after the checksum can pass for the checksum** once the line has lost its columns. That happens up to one time in
  five if the last count has room, so that 670 revolutions are read as 6,705. The line counts as respaced.
- **KVN text that's cut inside its last value is written as it stands.** `0.12345E-11` without its last digit is 10^10 times too
  large, and nothing is reported.
- **KVN records can be mixed if a later one has fields before its `CCSDS_OMM_VERS`,** as when a sorted file is appended to a good
  one. Those fields go to the record before, which is only refused if it has other values for them.

### These can pass over a line with no report
- The reader takes plain text, and `&nbsp;` or `=20` is part of a word. Decode base64, quoted-printable, HTML or UTF-16 first.
- Without unwrapping, a line that's wrapped more than once may be missed.
- A line with decimal commas is only sure to be found if it's otherwise whole, and isn't in a remark.
- Part of a line in a remark is ignored with it, unless it has a line's long decimals, or its words up to its first decimal.

### These refuse good records
- A collapsed line 1 with just one drag term is ambiguous, unless that's zero. A respaced one that lacks both a drag term and the
  ephemeris type is refused too, since it may have been cut short.
- Good pairs can be in doubt. One unreadable record between a block of line 1s and a block of line 2s costs every pair in them.
- A line is refused if its remark looks like another element line, as in `LINE1<br>LINE2`, or has two long decimals. When
  unwrapping, one can be enough, and any sentence that has a long decimal is refused too.
- Unwrapping doesn't rejoin a broken word, or cross a line with no words or a quote mark other than `>`. It refuses a respaced line
  with no remark if a lone number follows that would fit its last count.
- Unwrapping can't put a line together, or take its label off, if a mark is stuck to its last word. So the lines `Line 1: LINE1,`
  and `Line 2: LINE2` give no record. The same can happen to a line 1 with a space for an exponent's sign, as in `00000 0`.
- Unwrapping can lose a record that plain reading returns. It may refuse a line 1 for its checksum if the line has both that space
  and a remark. A record whose two lines have nothing between them can also cost its satellite's next record.

### Time and memory
A million collapsed records took about 4 seconds and 1.3 GB to read in one call, and 300,000 took 3 seconds to write. Unwrapping
usually takes two or three times as long as plain reading. Text that's made to be costly takes about 100 times its size in memory,
or 120 if it's unwrapped, so limit the size of mail from strangers.
