# Notes

## Open questions about the spec
- **What is a record, and when is it accepted?** Taken to be a line, accepted once it's written to the spool. A pipe has no way to acknowledge, so the service can't be told.
- **Whose clock hour?** Taken to be UTC's. That differs from the local hour only in zones such as India's.
- **Is "unwritten" enough?** A small parcel fits in the pipe, so it can be written to a child that never reads it. Bytes that are left unread count as unwritten here.
- **Is a parcel ever given up?** The spec doesn't say so, so it never is. One that always fails, or whose file is lost, holds the manifest's "complete through" mark back until someone mends the cause.

## Rules that must always hold
1. Every accepted record is in exactly one parcel. Parcels are numbered 1, 2, 3 and so on, and each one's range starts right after the last one's, even across a restart.
2. A retried parcel has the same number and the same bytes as before.
3. A parcel counts as delivered only if its child got every byte and exited successfully.
4. A parcel stays on disk until its delivery has been recorded.
5. The manifest never says that delivery is complete past a record that hasn't been delivered.
6. A failing parcel holds up neither the input nor later parcels, and its pauses never shrink during a run.
7. A parcel closes when it reaches the size, the age or the end of the hour, and never in the middle of a record.
