// What the ledger and the bank have in common: when they save a snapshot, and how storage fails.

pub const events_per_snapshot = 100

pub type StorageError =
  // Nothing was written.
  | unreadable
  // The events may have been written. Sending the request again with the same version is safe.
  // If that's stale, this write may be why, so sending it at a later version could repeat it.
  | unconfirmed
