// Reads and writes two-line satellite orbit records. These are the functions that C++ calls.

// Input comes from email, so every index, sum and range has to be proved.
must only panic explicitly

import ./src/elements { Elements, Epoch }
import ./src/epochs
import ./src/kvn { NamedRecord, SplitError }
import ./src/omm { NamedField, WriteError }
import ./src/problem { Problem }
import ./src/reader
import ./src/reading { Reading }
import ./src/writer { Change, Written }

// Finds the records in an email's body or a file, restoring spacing that was lost. The bytes
// needn't be UTF-8. Lines that don't look like element lines are passed over.
export fn read(message: [u8]) -> Reading { reader.read(message) }

// Reads as `read` does, but first finds the element lines among the message's words, so that they
// may have been wrapped, reflowed, joined or labeled.
export fn read_unwrapped(message: [u8]) -> Reading { reader.read_unwrapped(message) }

// Writes the fields of a CCSDS OMM record as two lines, and lists each value that had to change.
export fn write(fields: [NamedField]) -> Written fails WriteError { writer.write(fields) }

// Splits OMM text with lines such as "INCLINATION = 51.6416 [deg]" into records for `write`.
export fn split_kvn(text: [u8]) -> List<NamedRecord> fails SplitError { kvn.records(text) }

// Returns an orbit's values as exact text, under their OMM names.
export fn named_fields(orbit: Elements) -> List<NamedField> { writer.named_fields(orbit) }

// Returns an epoch's exact time, in microseconds since 1970 without leap seconds.
export fn epoch_time(epoch: Epoch) -> Moment { epochs.moment_of(epoch) }

// Says in English why a line was refused.
export fn describe_problem(reason: Problem) -> Text { "{reason}" }

// Says in English why a record can't be written.
export fn describe_write_error(reason: WriteError) -> Text { "{reason}" }

// Says in English why a text can't be split into records.
export fn describe_split_error(reason: SplitError) -> Text { "{reason}" }

// Says in English how a value was changed.
export fn describe_change(change: Change) -> Text { "{change}" }
