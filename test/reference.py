"""Compares the built caller with a plain writer that uses exact fractions, on a catalog's worth of
records. Then mangles the lines as email would, and expects them all back. test/hosts.sh runs it.
"""
import datetime
import math
import random
import re
import subprocess
import sys
import textwrap
from fractions import Fraction

PROGRAM, COUNT = sys.argv[1], int(sys.argv[2])
rng = random.Random(1)


def digits(count):
    """Leans toward the runs of 9s and 0s that make carries."""
    alphabet = rng.choice(["0123456789", "0123456789", "9", "0", "09"])
    return "".join(rng.choices(alphabet, k=count))


def tail():
    return rng.choice(["", "", "000", "5", "49999999999999999999", "50000000000000000001", digits(6)])


def decimal(wholes, places):
    return f"{rng.choice(wholes)}.{digits(places)}{tail()}"


def make_record(satellite):
    year = rng.choices([rng.randint(1957, 2056), 1956, 2056], [18, 1, 1])[0]
    day = rng.choice(["12-31", "02-28", f"{rng.randint(1, 12):02}-{rng.randint(1, 28):02}"])
    clock = rng.choice(["23:59:59.999" + digits(3), f"{rng.randint(0, 23):02}:17:45.{digits(6)}", "00:00:00.000"])
    angle = lambda: decimal([359, "-0", 9, rng.randint(-359, 359)], 4)
    drag = lambda: decimal(["0", "-0"], 5) + f"e{rng.randint(-16, 9)}"
    return {
        "NORAD_CAT_ID": str(satellite),
        "OBJECT_ID": f"{rng.randint(1957, 2056)}-{rng.randint(1, 999):03}{rng.choice(['A', 'BC', 'XYZ'])}",
        "EPOCH": f"{year}-{day}T{clock}{tail()}",
        "MEAN_MOTION_DOT": decimal(["0", "-0"], 8),
        "MEAN_MOTION_DDOT": drag(),
        "BSTAR": drag(),
        "ELEMENT_SET_NO": digits(rng.randint(1, 4)),
        "INCLINATION": decimal([179, rng.randint(0, 180)], 4),
        "RA_OF_ASC_NODE": angle(),
        "ECCENTRICITY": decimal([0], 7),
        "ARG_OF_PERICENTER": angle(),
        "MEAN_ANOMALY": angle(),
        "MEAN_MOTION": decimal([9, rng.randint(0, 99)], 8),
        "REV_AT_EPOCH": digits(rng.randint(1, 6)),
    }


class Refused(Exception):
    pass


def nearest(value):
    return math.floor(abs(value) + Fraction(1, 2)) * (-1 if value < 0 else 1)


def write(record):
    """Returns the two lines, and a (name, how) for each change."""
    changes = []

    def note(name, is_held, is_rounded, is_wrapped=False):
        if not is_held:
            raise Refused(name)
        if is_rounded or is_wrapped:
            changes.append((name, " and ".join(["rounded"] * is_rounded + ["wrapped"] * is_wrapped)))

    def fixed(name, places, holds, cycle=None):
        exact = Fraction(record[name]) * 10**places
        units = nearest(exact)
        kept = units % cycle if cycle else units
        note(name, holds(exact, units), units != exact, kept != units)
        return f"{'-' * (kept < 0)}{abs(kept) // 10**places}.{abs(kept) % 10**places:0{places}}"

    def angle(name):
        return fixed(name, 4, lambda exact, _: abs(exact) <= 3600000, 3600000).rjust(8)

    def drag(name):
        exact = Fraction(record[name])
        for power in range(-9, 11):
            step = Fraction(10) ** (power - 5)
            mantissa = nearest(exact / step)
            if abs(mantissa) < 100000:
                break
        note(name, power <= 9, mantissa * step != exact)
        return f"{'-' if mantissa < 0 else ' '}{abs(mantissa):05}{power:+}" if mantissa else " 00000-0"

    def epoch():
        date, clock = record["EPOCH"].split("T")
        hours, minutes, seconds = map(Fraction, clock.split(":"))
        exact = (hours * 3600 + minutes * 60 + seconds) / 86400 * 10**8
        carry, ticks = divmod(nearest(exact), 10**8)
        day = datetime.date.fromisoformat(date) + datetime.timedelta(carry)
        note("EPOCH", 1957 <= day.year <= 2056, exact.denominator != 1)
        return f"{day:%y%j}.{ticks:08}"

    def revolutions():
        count = int(record["REV_AT_EPOCH"])
        note("REV_AT_EPOCH", True, False, count > 99999)
        return count % 100000

    high, low = divmod(int(record["NORAD_CAT_ID"]), 10000)
    satellite = f"{'0123456789ABCDEFGHJKLMNPQRSTUVWXYZ'[high]}{low:04}"
    first = [
        f"1 {satellite}U",
        record["OBJECT_ID"][2:].replace("-", "").ljust(8),
        epoch(),
        fixed("MEAN_MOTION_DOT", 8, lambda _, units: abs(units) < 10**8).replace("0.", ".").rjust(10),
        drag("MEAN_MOTION_DDOT"),
        drag("BSTAR"),
        f"0 {int(record['ELEMENT_SET_NO']):4}",
    ]
    second = [
        f"2 {satellite}",
        fixed("INCLINATION", 4, lambda exact, _: 0 <= exact <= 1800000).rjust(8),
        angle("RA_OF_ASC_NODE"),
        fixed("ECCENTRICITY", 7, lambda _, units: units < 10**7)[2:],
        angle("ARG_OF_PERICENTER"),
        angle("MEAN_ANOMALY"),
        fixed("MEAN_MOTION", 8, lambda _, units: 0 < units < 10**10).rjust(11) + f"{revolutions():5}",
    ]
    lines = [" ".join(first), " ".join(second)]
    return [line + str((sum(map(int, re.findall(r"\d", line))) + line.count("-")) % 10) for line in lines], changes


def run(command, lines, status):
    done = subprocess.run([PROGRAM, *command.split()], input="\n".join(lines), capture_output=True, text=True)
    assert done.returncode == status, done.stderr[-500:]
    return done.stdout.splitlines(), done.stderr.splitlines()


def expect_same(found, expected):
    for one, other in zip(found, expected):
        assert one == other, f"\n   found {one}\nexpected {other}"
    assert len(found) == len(expected)


text, lines, reports = [], [], []
for satellite in rng.sample(range(340000), COUNT):
    record = make_record(satellite)
    start = f"line {len(text) + 1}:"
    text += ["CCSDS_OMM_VERS = 2.0"] + [f"{name} = {value}" for name, value in record.items()]
    try:
        pair, changes = write(record)
        lines += pair
        reports += [f"{start} {name} was {how} from {record[name]}" for name, how in changes]
    except Refused as name:
        reports.append(f"{start} refused: {name} is outside what two lines can hold")
assert COUNT < len(lines) < 2 * COUNT, "most records should be written, and some refused"

output, log = run("write", text, 1)
expect_same(output, lines)
expect_same([report.split(" to ")[0] for report in log], reports)

seconds = rng.sample(lines[1::2], len(lines) // 2)
email = [rng.choice(["", "> ", "Next:\r\n"]) + " ".join(line.split()) for line in lines[::2] + seconds]
expect_same(run("read", email, 0)[0], lines)

# The whole catalog on one line, or behind labels, is refused and not passed over.
refusal = "refused: an element line comes after other digits, and needs a line of its own"
assert run("read", ["LANDSAT 8 " + " ".join(lines)], 1) == ([], [f"line 1: {refusal}"])
output, log = run("read", ["WV-3: " + line for line in lines], 1)
expect_same(output + log, [f"line {number + 1}: {refusal}" for number in range(len(lines))])

# With the option it all comes back, as it does once it's quoted and wrapped, or reflowed.
for email in (
    ["LANDSAT 8 " + " ".join(lines)],
    [f"Line {line[0]}: {line}" for line in lines],
    [part for line in lines for part in textwrap.wrap("> > " + line, 72, break_on_hyphens=False)],
    textwrap.wrap(" ".join(lines), 50, initial_indent="> ", subsequent_indent="> ", break_on_hyphens=False),
):
    expect_same(run("read --unwrap", email, 0)[0], lines)
print(f"{len(lines) // 2} of {COUNT} records were written and restored as expected.")
