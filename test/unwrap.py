"""Has the built caller unwrap small messages, and then a whole catalog in each way that mail moves
line breaks. test/hosts.sh runs it.
"""
import subprocess
import sys

from samples import FIRST, SECOND, catalog

PROGRAM, COUNT = sys.argv[1], int(sys.argv[2])

# Each message takes a few seconds. Going back over a line for each of its pieces would take minutes.
SECONDS = 40


def run(message, arguments=("read", "--unwrap")):
    done = subprocess.run([PROGRAM, *arguments], input=message, capture_output=True, text=True, timeout=SECONDS)
    return done.returncode, done.stdout.splitlines(), done.stderr.splitlines()


wrapped = f"> > {FIRST[:63]}\n> > 9991\n> > {SECOND[:51]}\n{SECOND[52:]}\n"
assert run(wrapped) == (0, [FIRST, SECOND], ["lines 1-2: spacing restored", "lines 3-4: spacing restored"])
assert run(wrapped, ["read"])[:2] == (1, [])

assert run(f"{FIRST[:54]}\n{FIRST[54:68]}0\n{SECOND}\nIts mean motion was 14.85712345 before.") == (1, [], [
    "lines 1-2: refused: the checksum is wrong",
    "line 3: refused: its partner on line 1 was refused",
    "line 4: refused: no spacing fits, because of the text at NORAD_CAT_ID",
])

assert run(f"{FIRST}\n2 40115 97.8571 84.2210 0001712 101.3342 258.8061 14.85712345 6727\n4") == (1, [], [
    "line 1: refused: its partner on line 2 was refused",
    "line 2: refused: the line may have been cut short in its last count",
])

for arguments in (["write", "--unwrap"], ["read", "--wrap"], ["--unwrap"], ["read", "--unwrap", "--unwrap"]):
    assert run("", arguments) == (2, [], ["usage: orbit read [--unwrap] < EMAIL, or orbit write < KVN"])

lines = catalog(COUNT)
assert run(" ".join(lines)) == (0, lines, [])

# A record has 17 words.
spans = [(17 * at + start, 17 * at + end) for at in range(COUNT) for start, end in [(1, 9), (10, 17)]]
reports = [f"lines {start}-{end}: spacing restored" for start, end in spans]
assert run("\n".join(" ".join(lines).split())) == (0, lines, reports)

# Every word here could begin a run, or go on from the line before, or has to be refused.
assert run("1\n2\n" * (5 * COUNT)) == (0, [], [])
status, output, log = run(" ".join(f"{line} .12345678" for line in lines))
assert (status, output, len(log)) == (1, lines, len(lines))
print(f"{COUNT} records were unwrapped as expected.")
