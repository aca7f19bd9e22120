# Notes

README.md explains the words that are used here. No question about the spec is open.

## Rules that must always hold
1. Every accepted record is in exactly one parcel. Parcels are numbered 1, 2, 3 and so on, and each one's range starts right after the last one's, even across a restart.
2. A closed parcel keeps its number and its bytes, header included, whichever run tries it and however often. It never has two tries at once.
3. A parcel counts as delivered only if its command read every byte and exited with 0, whatever the options. Bytes that it leaves unread count as unwritten, even if they fit in the pipe.
4. A parcel stays on disk until its delivery or the operator's write-off has been recorded. A run never writes one off by itself.
5. The manifest never says that delivery is complete past a record that hasn't been delivered, even if it's set aside or written off.
6. A failing parcel holds up neither the input nor later parcels, and its pauses never shrink during a run, except by `retry`. The one limit is that a try keeps its job until it ends or times out. That can delay a later parcel's first try only if it's a first try in this run too, or the run has a single job. A retry may wait for other retries, even while a job is idle because it's kept for first tries.
7. A parcel closes when it reaches the size, the age or the end of the hour, and never in the middle of a record. A record ends before its newline only if its input has ended, or if a stop has kept it and the next run reads another input. But if a kill loses the start of a line, the rest arrives as a record.
8. Runs that are stopped in turn on one pipe deliver exactly the records that one run would.
9. A part of a line that a stop has kept is never lost or delivered in two parcels, whatever stop or crash follows.
10. The run's own messages hold up neither the input nor deliveries.
11. Once `write-off` has exited with 0, no command has that parcel or ever gets it, whatever stop, crash or simultaneous `retry` occurs. No parcel is both delivered and written off.
12. No run tries a parcel that's set aside until `retry` puts it back, whatever that run's options.
13. `show`, `retry` and `write-off` hold up neither a run's input nor other parcels, even if they're suspended, and never make a starting run refuse the spool.
14. A header is never counted as a record, and no record is lost to one. No parcel is empty, or only a header.
15. The size and checksum that the command and the manifest are told are those of the bytes that the command gets, header included.
16. A run changes no spool but its own, which is the folder that SPOOL named when it began. Nor does any other command.
17. The manifest never hides a waiting parcel that's on disk.
18. A stop loses no refusal, and a try that it cuts short never counts.

## Other rules that a user would notice

### Records and parcels
- Bytes pass through unchanged. A last line with no newline is a record, and none is added to it.
- A record that's larger than `--size` gets a parcel of its own. A record is held in memory until its newline arrives.
- Setting the clock to another hour, earlier or later, ends the hour. It doesn't affect ages or pauses.
- A header needn't be UTF-8, and may begin with a dash. It's stored in a file beside each waiting parcel's records, and takes room on the disk.

### Tries
- Parcels start in the order in which they fell due, apart from the job that's kept for first tries. Retries can take that one too once the input has ended and every parcel has been tried. A parcel that `retry` puts back during a run counts as a retry.
- A new run at once tries every waiting parcel that isn't set aside, within `--jobs`, and pauses start again from `--pause`.
- A command that goes missing after the run has started fails its try.
- A command that has to be stopped gets SIGTERM, and SIGKILL 2 s later. If its parcel isn't all written yet, it gets SIGKILL at once. One that has timed out hasn't exited by itself, whatever its code.
- A try lasts until its command and all that it started are gone, even if the run has been killed. Until then the parcel gets no other try, and can't be written off. But a process that has closed descriptor 10 isn't seen, which matters only if it can't be killed, or if the run's helper process was killed first.
- A parcel whose records or header are missing or changed isn't sent. It fails each try until they're restored or it's written off. If the records change during a try, the command may get some changed bytes, but is killed before it gets the last piece or the end of its input.
- A job takes about ten open files. If the limit leaves too few for `--jobs`, a run says so and uses fewer jobs. With too few for one, it takes no input. They're counted at the start, so a run still exits with 1 if the whole machine runs out of open files later.
- While standard error is full, or has no reader, the run holds back one message and counts the rest. At its end it waits up to a second for room, and then exits without them.

### Stops
- After a signal, a run reads on for a second, and for up to another to finish a line. That second is enough for some hundreds of KB. The run then closes the open parcel, as `stop`, and leaves it for the next run.
- Running commands get 5 s to finish, no new one starts, and the run ends by that signal, even if it has to report that its disk or its input failed. A further SIGINT ends it at once, like a kill.
- A stop has cut a try short if the run interrupted it, or if its command died of SIGTERM, SIGINT or SIGHUP and the run had been sent its signal by the time that it saw that. A command that exits with 143 has exited by itself, and `KillMode=mixed` keeps systemd from causing that.
- A kept part of a line is no record, so the manifest doesn't count it. If the same pipe has ended, the part is its last record. On another input, its parcel is closed as `recovery`, before any new input.
- A named pipe that has been made again is another pipe, and so is any pipe after a reboot. A file or a terminal never counts as the same input, nor does anything where /proc is hidden.
- A kept part stays on disk until the parcel that it begins is closed, so for that time the disk needs room for it twice. After a kill, it's joined to whatever the same pipe gives next. A run refuses a spool whose kept part has been changed.

### Crashes and damage
- Recovery keeps the open parcel up to the first write that it can't verify, and a write holds the lines of one read. The bytes that it reports as dropped are those that were in the file after that, so any that a power cut or someone else has cut off aren't counted.
- Recovery saves a new copy of that parcel, in case a sync had failed, or does without one if there's no room.
- A run refuses a spool whose journal doesn't know of a parcel that's written off, or is garbled anywhere but at its end. There it cuts off no more than a crash could have torn: one entry's length, for the open parcel or a waiting one.
- If the journal loses whole lines at its end, and their parcels have been delivered, that goes unnoticed, and those numbers are used again.
- The manifest syncs the journal before it shows the last parcel as waiting, and goes on if the disk refuses. `show` doesn't sync it. So then a power cut can still reopen a parcel that was being closed, and the next run closes it afresh.

### `show`, `retry` and `write-off`
- `show` takes a file with extra bytes at its end as changed, though a try sends the parcel without them.
- If a parcel of over 64 MB is changed while it's being printed, `show` exits with 1 before the last piece, but has printed the others.
- `retry` exits with 0 for a parcel whose try is running, though it does nothing to it.
- A reason is kept and printed byte for byte, and needn't be UTF-8. The control characters are U+0000 to U+001F and U+007F to U+009F.
- A parcel that's written off can't be written off again. If a `write-off` is cut short after its record was saved, it stands, and the next run removes the files.

### The spool and its disk
- SPOOL may be a link, but no link inside the spool is followed.
- A run looks whether its spool has been moved before each try, and twice a second. A move that's undone between two looks goes unnoticed. The other commands don't report a move.
- The journal keeps about 200 bytes for every parcel, for ever. Delivered parcels' files are removed. Each write-off keeps one small file, for ever.
- While the disk is full, no more input is read, so the service's writes block. Deliveries go on, and make room.
- The spool keeps 64 KB in reserve for recording deliveries, write-offs, retries, parcels that are set aside and the header of one that a crash left open. Once that's been given up, another program can take it. Once half of it has gone, a parcel is set aside without its cause.
- A stop on a full disk waits for room for what it has read. It starts no deliveries that would make any, so it waits until someone else does. So does a run whose spool has been moved.
- After a crash on a full disk, a run whose header is longer than the last one's by about 64 KB or more can't close the open parcel until there's room. It may use up the reserve, and then deliveries wait too.
- A waiting parcel takes two files, or three with a header, and the open one takes one more. One of those is a spare, which is renamed if no new file fits. So a disk that's out of inodes holds back the input, but parcels are still delivered, set aside, put back and written off. A failed try's time and cause may then be missing from the manifest.

### Earlier versions
- A waiting parcel that an earlier version closed may have no spare file. A run gives it one before it takes any input, as soon as there's room. Until then, on a disk that's out of inodes, its refusal keeps a job, and `retry` and `write-off` may wait for room, unless it's set aside already.
- A run of a version that has no `write-off` doesn't know of `retry` or `write-off`, so restart it before you use them.
- A version that has no spare files leaves delivered parcels' `.spare` files behind, until this one runs again. If a parcel that was set aside was written off with no inodes free, it shows the cause before the reason.
- A version that has no `--header` takes a parcel that has one as changed, so deliver those before you go back to it.
