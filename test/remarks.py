"""Has the built caller read small messages with remarks, and then a whole catalog, with unwrapping
and without it. test/hosts.sh runs it.
"""
import subprocess
import sys

PROGRAM, COUNT = sys.argv[1], int(sys.argv[2])
FIRST = "1 40115U 14048A   27007.18833796  .00001204  00000-0  15213-3 0  9991"
SECOND = "2 40115  97.8571  84.2210 0001712 101.3342 258.8061 14.85712345672108"
FORMS = ["*{}*", "`{}`", '"{}",', "'{}'", "{}<br>", "| {} | new |", "{}; sent 09:30", "{} (pass 12)", "{} # checked"]

# Each message takes a few seconds. Trying each of a line's marks would take hours.
SECONDS = 40


def expect(message, status, output, log):
    for arguments in (["read"], ["read", "--unwrap"]):
        done = subprocess.run([PROGRAM, *arguments], input=message, capture_output=True, text=True, timeout=SECONDS)
        assert (done.returncode, done.stdout.splitlines(), done.stderr.splitlines()) == (status, output, log), arguments


expect(f'"{FIRST}",\n"{SECOND}"', 0, [FIRST, SECOND], [])
expect(f"| {FIRST} | new |\n| {SECOND} | new |", 0, [FIRST, SECOND], [])
expect(f"{FIRST}<br>{SECOND}", 1, [], [
    "line 1: refused: an element line comes after other digits, and needs a line of its own",
])


def renumbered(line, satellite):
    high, low = divmod(satellite, 10000)
    line = f"{line[:2]}{'0123456789ABCDEFGHJKLMNPQRSTUVWXYZ'[high]}{low:04}{line[7:68]}"
    return line + str((sum(int(c) for c in line if c.isdigit()) + line.count("-")) % 10)


lines = [renumbered(line, satellite) for satellite in range(COUNT) for line in (FIRST, SECOND)]
expect("\n".join(FORMS[at % len(FORMS)].format(line) for at, line in enumerate(lines)), 0, lines, [])
expect(f"{FIRST}{',1 2 3.4' * (10 * COUNT)}\n{SECOND}{'*' * (100 * COUNT)}", 0, [FIRST, SECOND], [])
print(f"{COUNT} records with remarks were read as expected.")
