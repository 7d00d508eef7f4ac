"""Has the built caller read a catalog whose line 1s all come before its line 2s, with strays among
them. test/hosts.sh runs it.
"""
import subprocess
import sys

from samples import FIRST, SECOND, renumbered

PROGRAM, COUNT = sys.argv[1], int(sys.argv[2])
UNCLEAR = "refused: it isn't clear which of its satellite's lines it goes with"

# Each message takes about a second. Going through every pair's lines or strays would take minutes.
SECONDS = 20


def expect(message, paired, in_doubt):
    """Every line that's not in a pair is refused, and just those in doubt have that reason."""
    done = subprocess.run([PROGRAM, "read"], input="\n".join(message), capture_output=True, text=True, timeout=SECONDS)
    assert done.returncode == 1, done.stderr[-500:]
    assert done.stdout.splitlines() == [line for at in paired for line in (firsts[at], seconds[at])]

    refusals = done.stderr.splitlines()
    assert len(refusals) == len(message) - 2 * len(paired)
    doubted = {line for at in in_doubt for line in (firsts[at], seconds[at])}
    expected = [f"line {at + 1}: {UNCLEAR}" for at, line in enumerate(message) if line in doubted]
    assert [refusal for refusal in refusals if refusal.endswith(UNCLEAR)] == expected


firsts = [renumbered(FIRST, satellite) for satellite in range(COUNT)]
seconds = [renumbered(SECOND, satellite) for satellite in range(COUNT)]
hidden = SECOND.replace(" ", "&nbsp;")

# Strays with no long decimal cost no pair, however many there are.
expect([line for first in firsts for line in (first, "2 14:00 15:30")] + seconds, range(COUNT), [])

# With a long decimal after each line 1, only the last two pairs reach across fewer than three.
message = [line for first in firsts for line in (first, hidden)] + seconds
expect(message, range(COUNT - 2, COUNT), range(COUNT - 2))

# Pairs that are written backward count the strays that aren't between their lines too.
expect(seconds + firsts + [hidden] * 2, range(COUNT), [])
expect(seconds + firsts + [hidden] * COUNT, [], range(COUNT))

# Lines with decimal commas are all refused, and rows that give a satellite's number cost no pair.
expect(firsts + [f"TLE: {second.replace('.', ',')}" for second in seconds], [], [])
expect(firsts + [f"2027-01-09 {second[2:7]} 10:32:11 10:41:05 67.3" for second in seconds] + seconds, range(COUNT), [])
print(f"{COUNT} separated records were read among strays as expected.")
