# Orbit Element Lines
A library for C++ that reads and writes two-line satellite orbit records (TLEs).
- **Reading** finds the lines in an email, restores collapsed spacing, checks ranges and checksums, pairs the lines and
  returns exact decimal fields. It ignores a remark after a line. A line that it can't be sure of is refused, with a reason.
  As an option, it unwraps mail whose line breaks have moved.
- **Writing** turns a named-field record (a CCSDS OMM) into two lines, and reports each value that had to be rounded.

It touches no files and keeps no state. Storage and orbit prediction stay with the caller.

## Try it
You need Stet, make and a C++17 compiler.

    stet release orbitlines.stet --lib c -o dist/c
    make
    dist/orbit read < examples/email.txt
    dist/orbit read --unwrap < examples/email.txt
    dist/orbit write < examples/record.kvn

The last command prints the lines, and reports on standard error:

    1 A0417U 26214C   27001.00000000  .00004521  00000-0  10000-2 0  9992
    2 A0417  97.4012   0.0000 0012346  88.1000 272.1625 15.19234567 15329
    line 1: EPOCH was rounded from 2026-12-31T23:59:59.999800 to 2027-01-01T00:00:00.000Z
    line 1: BSTAR was rounded from 0.000999996 to 0.10000e-2
    line 1: RA_OF_ASC_NODE was rounded and wrapped from 359.99997 to 0.0000
    line 1: ECCENTRICITY was rounded from 0.00123456 to 0.0012346

`orbit` exits with 1 if it refused a line or a record, as it does for the example email, and with 2 if it couldn't do
its job.

## Calling it
Include hosts/cpp/orbitlines.hpp, and link as the Makefile does. hosts/cpp/orbit.cpp is a whole caller, and
dist/c/orbitlines.h describes every struct.

```cpp
#include <iostream>
#include "orbitlines.hpp"

int main() {
  auto reading = orbitlines::read(
      "> 1 25544U 98067A 08264.51782528 -.00002182 00000-0 -11606-4 0 2927\n"
      "> 2 25544 51.6416 247.4627 0006703 130.5360 325.0288 15.72125391563537\n");
  for (const auto &refusal : orbitlines::items(reading->refusals))
    std::cerr << "line " << refusal.line_number << ": " << orbitlines::describe(refusal.problem) << '\n';
  for (const auto &record : orbitlines::items(reading->records))
    std::cout << record.elements.second.inclination << '\n';  // 516416, which is 51.6416°

  // This throws orbitlines::Refused if the record can't be written.
  auto written = orbitlines::write({
      {"NORAD_CAT_ID", "25544"}, {"EPOCH", "2027-01-08T12:00:00"}, {"MEAN_MOTION", "15.5"},
      {"ECCENTRICITY", "0.0006703"}, {"INCLINATION", "51.64165"}, {"RA_OF_ASC_NODE", "247.4627"},
      {"ARG_OF_PERICENTER", "130.536"}, {"MEAN_ANOMALY", "325.0288"}, {"BSTAR", "1.2e-4"},
      {"MEAN_MOTION_DOT", "0"}, {"MEAN_MOTION_DDOT", "0"}, {"ELEMENT_SET_NO", "999"}, {"REV_AT_EPOCH", "1"}});
  std::cout << orbitlines::view(written->first) << '\n' << orbitlines::view(written->second) << '\n';
  for (const auto &change : orbitlines::items(written->changes))
    std::cerr << orbitlines::describe(change) << '\n';  // INCLINATION was rounded from 51.64165 to 51.6417
}
```

A result owns its memory, so keep it in a variable while you use its parts. `split_kvn` splits `NAME = value` text into
records for `write`. From JSON, XML or CSV, pass each number's own text, since a double has been rounded already.
Every name and value has to be UTF-8, even in a field that isn't used, or `write` throws `orbitlines::Stopped`.
`MEAN_MOTION_DOT` and `MEAN_MOTION_DDOT` are written unscaled, so divide true derivatives by 2 and 6 first.

Each `CCSDS_OMM_VERS` begins a record, and a text that has none is one record. `split_kvn` refuses the whole text if a field
comes before the first one, or a line isn't a field. It can't see that a *later* record has fields before its own, as when a
sorted file is appended to a good one. Those go to the record before, which is only refused if it has other values for them,
so a wrong orbit can still be written.

No field is a float. `named_fields` gives them all as exact text, and `epoch_time` gives microseconds since 1970.

| Field | In C++ |
|-|-|
| Inclination and the other angles | ten-thousandths of a degree |
| Eccentricity | the value × 10^7 |
| Mean motion, its first derivative, the epoch's day | the value × 10^8 |
| B*, the second derivative | `mantissa` × 10^`exponent` |

A million collapsed records took about 4 seconds and 1.3 GB to read in one call, and 300,000 took 3 seconds to write.
Unwrapping 300,000 records took about a second and 0.5 GB, whether they were on one line or had one word to a line. Text
that's made to be costly takes about 100 times its size in memory, or 120 if it's unwrapped, so limit the size of mail
from strangers.

## Remarks
What comes before a line's first digit is dropped, and so is a *remark* after the line. That needs no option. These ten
characters are *marks*:

    " ' ` , ; * | < ( #

The first mark after a line's first digit begins a remark, if some spacing fits the text between them to an element line's
columns. The line is then repaired, checked and paired as if it ended there, and that doesn't count as respacing. So lines may
be in bold, in quotes or in a table, or end in `<br>` or `(updated 09:30)`. If the text doesn't fit, the whole line is judged.

The limits:
- **A remark can't hold another element line,** which would be lost. `LINE1<br>LINE2` is refused whole. So is a line whose
  remark looks like one, as it does if it has two numbers with eight places, or words such as `2 25544 51.6416`.
- **A wrapped line isn't put together if a mark is stuck to its last word,** as in `9991<br>`, even with unwrapping.
- When unwrapping, a piece's remark can't have a number with eight places, and the piece is refused if it does. If a blank
  comes before the mark, the remark is usually a piece by itself, and then only that is refused.
- A mark inside a line's last count cuts the line short (see "What the reader can't see").

## Unwrapping
Unwrap mail whose line breaks may have moved: it was quoted and wrapped, reflowed as a paragraph or joined on one line, or
its lines have labels such as `Line 1:`. Call `orbitlines::read_unwrapped` in place of `read`, or run `orbit read --unwrap`.
Leave it off if each element line has a line of its own. It usually takes two or three times as long, refuses any
sentence that has a long decimal, and can't know that the words it puts together were sent together.

It cuts the message into *pieces*, and reads those in place of lines. A piece is either a *run* of words that fits an element
line's columns, across line breaks and `>` marks, or a stretch of the words that are left over on one line. NOTES.md has the
rules. Each refusal, and each line of a record, says where its piece was, by `line_number`, `first_byte` and
`last_line_number`. All three count from 1, and a byte order mark isn't counted. Without the option they give the whole line.
The caller reports a piece over several lines as `lines 3-4:`.

Its limits:
- **Broken words aren't rejoined.** A line that's broken inside a word is refused, apart from the limit below on lines that
  are cut short. A break in the last count is caught if the rest of it is a piece by itself, but not if other leftover
  words follow on its line. The cost is that a good respaced line is refused if a lone number that would fit comes next,
  unless it has a remark.
- **Encodings aren't decoded.** `&nbsp;`, `=20` and `<br>` are parts of words, though `<br>` may begin a piece's remark.
- **If words are lost, the ones on either side may pass as a line,** even if they're of different lines. Only the checksum
  and the ranges then stand in the way, and a checksum matches one time in ten.
- No run crosses a line with no words, or a quote mark that isn't a `>` at the start of a line.
- Runs that share a word aren't used. So a line 1 that has a space for a drag term's exponent sign isn't unwrapped, since its
  first words fit the columns too. It's read as it would be without the option.

## Lines that hide their satellite
A *stray* is a refused line that names no satellite with an accepted line in the message, as when its gaps are gone or are
`&nbsp;`. A *long decimal* is a point with at least eight digits straight after it. Line 1 has two and line 2 has one, so
strays that hold three could be hiding one of each. A pair is *in doubt* if the strays between its lines hold three or
more. If its line 2 comes first, the whole message's strays count. Both lines are then refused, as having an unclear partner.
What's in a stray's remark doesn't count.

A refused line that isn't a stray can hide lines too, as when another satellite's line is followed by `<br>` and a mangled one.
Its *spare* long decimals, which aren't those of the lines that it names, count as a stray's do. NOTES.md says how they're told.
They may only be figures that stand beside the line, or come of a point that was added to it.

The cost is that good pairs that reach across such strays are refused too. One unreadable record between a block of line 1s
and a block of line 2s costs every pair in them. A line 1 with its line 2 on the next line is never in doubt, though
when unwrapping that means the next piece. The rule's limits are under "What the reader can't see".

## What's proved
A line is *sound* if its characters are in columns that can hold them, its checksum matches and its values are in range.
It's *whole* if it has all its words, on one line of the message, with spaces between them, however many. Lines with decimal
commas are under "What's only tested".

Two jobs that these rules rest on are only tested:
- **Knowing the format:** its columns, what they mean, their ranges and the checksum's formula. The search for layouts is
  proved against the columns in src/format.stet.
- **Telling which other text is a damaged element line, and which satellites it names.** The rules on pairs take that as
  given, along with which of its long decimals are spare. So if a row of a table is mistaken for a satellite's line, it can cost a
  good record or change which lines are paired.

Reading without the option
- A whole element line never vanishes, whatever is before or after it on its line. Each line that's found is in exactly one
  record or one refusal.
- Each line of a record is the message's own line, from its first digit up to any remark, with nothing changed but blanks.
  It's sound, and the record's values are the ones read from it.
- The search finds every layout that has a line's words, and no other. So a line is repaired only if no other spacing
  gives different values that are in range, and no word is split or joined.
- A message's line is accepted if, from its first digit up to any remark, it's a sound line in its columns.
- It's also accepted if only that line's gaps changed and just one set of values fits. This leaves out a text that's still
  69 characters long, one that has two spaces in a row and could be a line in its columns that was cut short, one whose
  first 69 columns are a sound line, and a line 1 that lacks both a drag term and the ephemeris type.
- A line whose first 69 columns are a sound line is never in a record with other values, whatever follows them.
- A record's lines are a line 1 and a line 2 of one satellite, and no line between them names that satellite.
- If more than two lines name a satellite, the step that chooses partners only pairs a line 1 with a line 2 that follows it.
  The satellite's line before the two isn't a line 1, and its line after them isn't a line 2. If it has as many of each,
  its nth line 1 is only paired with its nth line 2.
- No record is a pair that's in doubt. So none reaches across a stray that has a whole line 1 in it and another that has a
  whole line 2. A line 1 with its line 2 on the next line is never in doubt.
- Unless they're in doubt, an accepted line 1 and line 2 are returned as a record if no other line names their satellite, not
  even a refused one. So are a satellite's pairs, if all the lines that name it are accepted and go 1 2 1 2.

Unwrapping
- The words are just the message's, in order, without the quote marks that begin its lines. Each is in exactly one piece.
  A piece is consecutive words, with their own gaps or single spaces, and has their place.
- Each line of a record is one piece, from its first digit up to any remark, with nothing changed but blanks, and has that
  piece's place. No piece is used twice, so no word is.
- Every long decimal is in exactly one piece, outside its remark, and that piece is in exactly one record or one refusal.
- As without the option, a record's lines are sound and their spacing wasn't guessed. No record is a pair that's in doubt, or
  reaches across a piece that names its satellite. Accepted pieces are returned as a record in the same cases as lines.
- It isn't proved that a good line is accepted. Where the pieces are cut, and which ones unwrapping refuses, is only tested.

Remarks
- A remark only begins at the first mark after a line's first digit, and only if some spacing fits the text between them. So a
  line or a piece with no marks has none.
- No part of a whole element line is ever in a remark. Part of a damaged or wrapped one can be.
- A line or a piece that's in a record has the values that are read from its text without its remark.
- It isn't proved that any remark is ignored. That depends on telling it from a damaged element line, which is only tested.

Writing
- These rules start from the values that were read from the named fields. Finding each field, and reading its number or
  time, is only tested.
- If a text is split into several records, each begins with its only `CCSDS_OMM_VERS`. That a good text is split, and that
  each field is in its record, is only tested.
- Both written lines are sound, and hold exactly the values in `elements`. Given the two, `read` returns one record with
  those values, and refuses nothing.
- Each written value is the nearest that its columns hold, across 360°, the end of a year or a power of ten. The
  revolution count is kept modulo 100,000.
- A record whose fields could be read is refused only if a value, or what it rounds to, is outside its field's range.
- A field is in the list of changes exactly when its value isn't the one that was given.

No index, sum or range can fail. Seven internal assumptions, such as that the table's shapes add up to 69 columns, are
checked at run time instead. If one failed, or memory ran out, the call would throw `orbitlines::Stopped`. The proofs are
about the calls that return.

## What's only tested
- Finding a damaged line, such as one that's wrapped once at any byte, and passing over ordinary text. That tabs and
  no-break spaces become gaps.
- That a row which begins with a date or a time changes no other line's answer, apart from the limits below.
- That a line which is whole but for decimal commas is refused and keeps its place, whatever is around it.
- Telling which satellites a refused line names, so that it keeps its place. Refusing a run that goes 2 1 2 1, or whose
  lines lag, when the satellite has more of one line than of the other.
- That lines whose gaps are gone or are `&nbsp;` never splice a satellite's records, even beside another satellite's line, and
  which long decimals are spare. That strays change no record or refusal but those of the pairs in doubt. That 300,000
  separated records are read among strays within a time limit.
- That cutting a line short changes none of its values but the last count, and when it's refused (see below).
- That the pieces are the runs and leftovers of the rules, which is checked against a slow model. That a piece is refused
  when its last count may go on, and the reason that's given for a leftover's long decimal. That no run goes on from a line that's
  sound in its columns.
- That unwrapping gives written pairs back, whichever gaps and line breaks change places, and that it splices no records.
  That 300,000 records are unwrapped within a time limit, on one line or with one word to a line.
- That a remark with words, dates or figures is ignored, and changes no record or refusal. That a piece's remark is ignored, and
  closes its count. That a line which begins in a remark and is wrapped once doesn't vanish. That 300,000 records with remarks
  are read within a time limit.
- The reason for each refusal, and the order of the records and refusals.
- That the columns' meanings and the checksum's formula are the format's. Reading and writing are proved to agree with
  each other, and are tested on published lines.
- That a written line is still read back once it's collapsed.
- Splitting KVN text, reading numbers and times from named fields, `named_fields`, and the details of each change. The built
  caller is compared with an exact reference on 30,000 records, which are then collapsed, separated and read back.
- The C++ header and caller.

## What the reader can't see
- It takes plain text. Decode a message first if it's in base64, quoted-printable, HTML or UTF-16, or its lines may be
  refused or passed over.
- Without unwrapping, a line that's wrapped more than once, as in a paragraph under 40 columns wide, may be passed over.
- Part of a line in a remark is ignored with it, unless it has a line's long decimals, or its words up to its first decimal.
- A line with decimal commas is only sure to be found if it's otherwise whole, and isn't in a remark. One that's wrapped, or
  whose gaps are gone or are `&nbsp;`, may be passed over, and its commas make no long decimals.
- Lines that are lost outright or passed over can't be counted as strays, and nor can decimals that were cut off or
  broken. So if that happens to one record's line 2 or the same satellite's next line 1, and neither names it, the two
  lines that are left may be paired. The same goes for a damaged line that seems to name another satellite with an accepted
  line, as `140115U 14048A ...` names 14048.
- Telling a row of a table from a damaged line is a guess. A row that begins with a date or a time in figures names no
  satellite, but one that begins `1 40115` or `2 40115` does, and so may one that begins with some other number, or has
  words such as `2 40115 97.8571`. It can then cost a record, or change which lines are paired. A row's long decimals count as
  any stray's do. A line behind a date or a time is taken for a row if it lacks a line's long decimals, and is also stuck to the
  time's last digit or damaged in its first angle.
- A hidden line that shares a line with another satellite's only counts by its spare long decimals. If that other line has lost
  its own, it may be credited with those of a hidden line that kept most of its gaps. If it's little more than its first two words,
  and the two have no more digits than one line, they pass as one.
- Several records of one satellite are taken to have line 1 first. If they're backward or lag, and a line is lost as well,
  two lines of different records may be paired.
- Either drag term may be blank, so a collapsed line that has just one is refused as ambiguous, unless it's zero. A respaced
  line that lacks both a drag term and the ephemeris type is refused too, since it may have been cut short.
- The format's checksum doesn't notice two swapped digits, a changed letter, or a zero that's lost or added in a count or
  before a point. A gap may have had any width, so even a line in its columns that loses the zero of 207.4627 is respaced,
  and reads as 27.4627.
- **A digit after the checksum can't be told from a line's own once the line has lost its columns,** as when it's collapsed or
  wrapped. If the last count has room, that digit passes for the checksum up to one time in five, and 670 revolutions are read as
  6,705. The line has `was_respaced` set. One that has kept its columns is refused, even if its last gap was only widened.
- **A line that's cut short can pass as a whole one,** if it ends inside its last count or has a mark there. Its last digit is
  then taken for the checksum, which matches one time in ten.
  `2 25544 51.6416 247.4627 0006703 130.5360 325.0288 15.72125391 1501` was
  sent with 1501 revolutions and the checksum 2, and is read as 150. The same goes for line 1's element set number. No other
  value is affected, and the line has `was_respaced` set. A line that has kept its columns, and has two spaces in a row to
  show it, is refused wherever it's cut.
