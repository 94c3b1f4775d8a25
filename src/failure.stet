// The ways that a run can fail. Each one holds the message for the user, unless that's been
// printed.
pub type Failure = refused(Text) | cannot_start(Text) | write_failed(Text) | wrong_checksum
