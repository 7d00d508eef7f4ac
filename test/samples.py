"""The sample record that the scripts on reading share. reference.py checks the writer, and so stays apart."""

FIRST = "1 40115U 14048A   27007.18833796  .00001204  00000-0  15213-3 0  9991"
SECOND = "2 40115  97.8571  84.2210 0001712 101.3342 258.8061 14.85712345672108"


def renumbered(line, satellite):
    """Returns the line with another satellite's number, and its checksum mended."""
    high, low = divmod(satellite, 10000)
    line = f"{line[:2]}{'0123456789ABCDEFGHJKLMNPQRSTUVWXYZ'[high]}{low:04}{line[7:68]}"
    return line + str((sum(int(c) for c in line if c.isdigit()) + line.count("-")) % 10)


def catalog(count):
    """Returns the lines of that many satellites' records, in order."""
    return [renumbered(line, satellite) for satellite in range(count) for line in (FIRST, SECOND)]
