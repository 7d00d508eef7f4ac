// Reads and writes two-line satellite orbit records. These are the functions that C++ calls.

import ./src/problem { Problem }
import ./src/reader { Reading }

// Finds the records in an email's body or a file, restoring spacing that was lost. The bytes
// needn't be UTF-8. Lines that don't look like element lines are passed over.
export fn read(message: [u8]) -> Reading { reader.read(message) }

// Says in English why a line was refused.
export fn describe_problem(reason: Problem) -> Text { "{reason}" }
