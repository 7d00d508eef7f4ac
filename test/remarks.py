"""Has the built caller read small messages with remarks, and then a whole catalog, with unwrapping
and without it. test/hosts.sh runs it.
"""
import subprocess
import sys

from samples import FIRST, SECOND, catalog

PROGRAM, COUNT = sys.argv[1], int(sys.argv[2])
FORMS = ["*{}*", "`{}`", '"{}",', "'{}'", "{}<br>", "| {} | new |", "{}; sent 09:30", "{} (pass 12)", "{} # checked"]

# Each message takes a few seconds. Trying each of a line's marks would take hours.
SECONDS = 40


def expect(message, status, output, log):
    for arguments in (["read"], ["read", "--unwrap"]):
        done = subprocess.run([PROGRAM, *arguments], input=message, capture_output=True, text=True, timeout=SECONDS)
        assert (done.returncode, done.stdout.splitlines(), done.stderr.splitlines()) == (status, output, log), arguments


expect(f'"{FIRST}",\n"{SECOND}"', 0, [FIRST, SECOND], [])
expect(f"| {FIRST} | new |\n| {SECOND} | new |", 0, [FIRST, SECOND], [])
expect(f"{FIRST}<br>{SECOND}", 1, [], [
    "line 1: refused: an element line comes after other digits, and needs a line of its own",
])

lines = catalog(COUNT)
expect("\n".join(FORMS[at % len(FORMS)].format(line) for at, line in enumerate(lines)), 0, lines, [])
expect(f"{FIRST}{',1 2 3.4' * (10 * COUNT)}\n{SECOND}{'*' * (100 * COUNT)}", 0, [FIRST, SECOND], [])
print(f"{COUNT} records with remarks were read as expected.")
