#!/bin/sh
# Builds the library and its C++ caller, and tests them. It runs in the package's folder.
set -e

stet build --lib c orbitlines.stet -o dist/c
make -s -B dist/orbit dist/tests
dist/tests
python3 test/readme.py

# One of the example's lines is ambiguous, so the caller exits with 1.
status=0
dist/orbit read < examples/email.txt > dist/read.out 2> dist/read.err || status=$?
test "$status" = 1
cat dist/read.out dist/read.err | diff test/expected/read.txt -

dist/orbit write < examples/record.kvn > dist/write.out 2> dist/write.err
cat dist/write.out dist/write.err | diff test/expected/write.txt -

# A text that's cut inside its last value can't be told from a whole one, so this exits with 0.
{ sed '$d' examples/record.kvn; printf 'MEAN_MOTION_DDOT = 0.12345E-1'; } > dist/cut.kvn
dist/orbit write < dist/cut.kvn > dist/write.out 2> dist/write.err
grep -q ' 12345-1 ' dist/write.out

# If the lines or the reports can't be written, the caller hasn't done its job.
gives_up() {
  status=0
  dist/orbit "$1" < "$2" || status=$?
  test "$status" = 2
}

gives_up read examples/email.txt >&- 2> /dev/null
gives_up read examples/email.txt > /dev/null 2>&-
gives_up write examples/record.kvn >&- 2> /dev/null
gives_up write examples/record.kvn > /dev/null 2>&-

# Nor has it if the text can't be split into records, and then it writes none.
cat examples/record.kvn examples/record.kvn | tail -n +2 > dist/headless.kvn
gives_up write dist/headless.kvn > dist/write.out 2> dist/write.err
test ! -s dist/write.out
grep -q 'has a field before the first CCSDS_OMM_VERS' dist/write.err

# These two run beside the others, to keep the script under a minute.
python3 test/remarks.py dist/orbit 300000 &
remarks=$!
python3 test/strays.py dist/orbit 300000 &
strays=$!
python3 test/reference.py dist/orbit 30000
python3 test/unwrap.py dist/orbit 300000
wait "$remarks"
wait "$strays"
