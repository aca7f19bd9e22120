# Notes

## Rules that must always hold
1. Every accepted record is in exactly one parcel. Parcels are numbered 1, 2, 3 and so on, and each one's range starts right after the last one's, even across a restart.
2. A parcel that's retried or put back has the same number and the same bytes as before, header included, whatever that run's `--header`. It never has two tries at once.
3. A parcel counts as delivered only if its child read every byte and exited with 0, whatever the options.
4. A parcel stays on disk until its delivery or the operator's write-off has been recorded. A run never writes one off by itself.
5. The manifest never says that delivery is complete past a record that hasn't been delivered, even if it's set aside or written off.
6. A failing parcel holds up neither the input nor later parcels, and its pauses never shrink during a run, except by `retry`. The one limit is that a try keeps its job until it ends or times out. That can delay a later parcel's first try only if it's a first try in this run too, or the run has a single job. A retry may wait for other retries, even while a job is idle because it's kept for first tries.
7. A parcel closes when it reaches the size, the age or the end of the hour, and never in the middle of a record. A record ends before its newline only if its input has ended, or if a stop has kept it and the next run reads another input. But a kill loses the start of a half-read line, so the rest arrives as a record.
8. Runs that are stopped in turn on one pipe deliver exactly the records that one run would.
9. A part of a line that a stop has kept is never lost or delivered in two parcels, whatever stop or crash follows.
10. The run's own messages hold up neither the input nor deliveries.
11. Once `write-off` has exited with 0, no command has that parcel or ever gets it, whatever stop, crash or simultaneous `retry` occurs. No parcel is both delivered and written off.
12. No run tries a parcel that's set aside until `retry` puts it back, whatever that run's options.
13. `show`, `retry` and `write-off` hold up neither a run's input nor other parcels, even if they're suspended, and never make a starting run refuse the spool.
14. A header is never counted as a record, and no record is lost to one. No parcel is only a header.
15. The size and checksum that the command and the manifest are told are those of the bytes that the command gets, header included.
16. A run changes no spool but its own, which is the folder that SPOOL named when it began. Nor does any other command.
17. The manifest never hides a waiting parcel that's on disk.
18. A stop loses no refusal, and a try that it cuts short never counts.

## Other rules that a user would notice
- An option that's given twice takes its last value, `--set-aside-on` too.
- A record is a line, and is accepted once it's written to the spool. A pipe has no way to acknowledge, so the service isn't told.
- Bytes pass through unchanged. A last line with no newline is a record, and none is added to it.
- A record that's larger than `--size` gets a parcel of its own. A record is held in memory until its newline arrives. No parcel is empty.
- An accepted record survives a kill. A power cut can take back about the last second of the open parcel, but nothing from a closed one. A kill loses what had been read and not yet accepted, such as an unfinished line. An input that fails loses its unfinished line too, and that isn't reported.
- The next run closes a parcel that a crash left open, as `recovery`. It saves a new copy, in case a sync had failed, or does without one if there's no room. It tries at once every waiting parcel that isn't set aside, within `--jobs`, and pauses start again from `--pause`.
- Recovery keeps the open parcel up to the first write that it can't verify, and a write holds the lines of one read. The bytes that it reports as dropped are those that were in the file after that, so any that a power cut or someone else has cut off aren't counted.
- Hours are UTC's. Setting the clock to another hour, earlier or later, ends the hour. It doesn't affect ages or pauses.
- Parcels start in the order in which they fell due, except that retries leave one job for first tries. They can take that one too if it's the only job, or once the input has ended and every parcel has been tried.
- After a signal, a run reads on for a second, and for up to another to finish a line. That second is enough for some hundreds of KB. The run then closes the open parcel, as `stop`, leaves it for the next run, and keeps any line that's still unfinished. Running commands get 5 s to finish, no new one starts, and the run ends by that signal, even if it has to report that its disk or its input failed. A further SIGINT ends it at once, like a kill.
- After a stop has kept part of a line, a run with `< /dev/null` splits that line into two records.
- A kept part is no record, so the manifest doesn't count it. A named pipe that has been made again is another pipe, and so is any pipe after a reboot. A file or a terminal never counts as the same input, nor does anything where /proc is hidden. If the same pipe has ended, the part is its last record.
- A kept part stays on disk until the parcel that it begins is closed, so for that time the disk needs room for it twice. After a kill, it's joined to whatever the same pipe gives next. A run refuses a spool whose kept part has been changed.
- A parcel keeps the header that it was closed with, or its lack of one, even if it has never been tried. One that a crash left open, or a kept part, gets the header of the run that closes it, or none if that run has none.
- A header needn't be UTF-8, and may begin with a dash. Until a parcel is delivered or written off, its header is in a file beside its records, and takes room on the disk. If that file is missing or changed, so is the parcel.
- Bytes that a command leaves unread count as unwritten, even if they fit in the pipe.
- For `--max-tries`, a stop has cut a try short if the run interrupted it, or if its command died of SIGTERM, SIGINT or SIGHUP and the run had been sent its signal by the time that it saw that. A command that exits by itself during a stop counts as usual, even with 143, so it can set a healthy parcel aside. With systemd, `KillMode=mixed` avoids that, by signalling only the run. One that has timed out hasn't exited by itself, whatever its code.
- `retry` does nothing to a parcel whose try is running, though it exits with 0. If that try fails, the parcel pauses or is set aside just as it would have been.
- A parcel that `retry` puts back during a run is a retry, so it leaves the job that's kept for first tries.
- `show` takes a file with extra bytes at its end as changed, though a try sends the parcel without them.
- A reason is kept and printed byte for byte, and needn't be UTF-8. The control characters are U+0000 to U+001F and U+007F to U+009F.
- A parcel that's written off can't be written off again. If a `write-off` is cut short after its record was saved, it stands, and the next run removes the files.
- A try lasts until its command and all that it started are gone, even if the run has been killed. Until then the parcel gets no other try, and can't be written off.
- A command that has to be stopped gets SIGTERM, and SIGKILL 2 s later. If its parcel isn't all written yet, it gets SIGKILL at once.
- A command shares the run's standard output and error. A command that can't be found is refused at the start. If it goes missing later, that's a failed try.
- While standard error is full, or has no reader, the run holds back one message and counts the rest. At its end it waits up to a second for room, and then exits without them.
- While the disk is full, no more input is read, so the service's writes block. Deliveries go on, and make room. The spool keeps 64 KB in reserve for recording them, write-offs, retries, parcels that are set aside and the header of one that a crash left open, but once that's been given up, another program can take it. Once half of it has gone, a parcel is set aside without its cause.
- A waiting parcel takes two files, or three with a header, and the open one takes one more. So a disk that's out of inodes holds back the input, but parcels are still delivered, set aside, put back and written off. A failed try's time and cause may then be missing from the manifest.
- A job takes about ten open files. If the limit leaves too few for `--jobs`, a run says so and uses fewer jobs. With too few for one, it takes no input. They're counted at the start, so a run still exits with 1 if the whole machine runs out of open files later.
- A parcel whose file is missing or changed isn't sent. It fails each try until the file is restored or it's written off. If the file changes during a try, the command may get some changed bytes, but is killed before it gets the last piece or the end of its input.
- A run refuses a spool whose journal doesn't know of a parcel that's on disk or written off, or is garbled anywhere but at its end. There it cuts off no more than a crash could have torn: one entry's length, for the open parcel or a waiting one.
- Until a parcel is closed it isn't waiting, so the manifest doesn't show it, even after a crash.
- SPOOL may be a link, but no link inside the spool is followed.
- `manifest`, `show`, `retry` and `write-off` act on the folder that SPOOL named when they began, and don't report it if that's moved meanwhile.
- The journal keeps about 200 bytes for every parcel, for ever. Delivered parcels' files are removed. Each write-off keeps one small file, for ever.

## Limits
- A command can't ask at the terminal, as for a password. It hangs until `--timeout`.
- A run doesn't notice that its journal has been rotated, and the spool is damaged from then on.
- A command shares the run's standard error. While that's full, one that writes there waits until there's room or it times out.
- A try that hangs keeps its job until `--timeout`, since it can't be told from a slow one. So later parcels wait while first tries hang in every job, or while any try hangs in a run with one job.
- If `parcels` is killed partway through a parcel, a command that's waiting to read is likely to see a false end of its input before it's killed too. A pipe can't signal an error, so commands have to check `PARCEL_BYTES`.
- A stop on a full disk waits for room for what it has read. It starts no deliveries that would make any, so it waits until someone else does. So does a run whose spool has been moved.
- A parcel that an earlier version closed may have no spare file. A run gives it one before it takes any input, as soon as there's room. Until then, on a disk that's out of inodes, its refusal keeps a job, and `retry` and `write-off` may wait for room. One that's already set aside is fine.
- After a crash on a full disk, a run whose header is longer than the last one's by about 64 KB or more can't close the open parcel until there's room. It may use up the reserve, and then deliveries wait too.
- The manifest syncs the journal before it shows the last parcel as waiting, and goes on if the disk refuses. `show` doesn't sync it. So then a power cut can still reopen a parcel that was being closed, and the next run gives it its own header.
- If the journal loses whole lines at its end, and their parcels have been delivered, that goes unnoticed, and those numbers are used again.
- A change to a waiting parcel that keeps its CRC-32 goes unnoticed, and is delivered.
- `show` checks a parcel before it prints any. If one of over 64 MB is changed while it's being printed, `show` exits with 1 before the last piece, but has printed the others.
- A process that outlives its try, and has closed descriptor 10, is no longer seen to have its parcel. That can happen only if it can't be killed, or if the run's helper process was killed first.
- A run of a version that has no `write-off` doesn't know of these commands, so restart it before you use them.
- An earlier version leaves delivered parcels' `.spare` files behind, until this one runs again. If a parcel that was set aside was written off with no inodes free, it shows the cause before the reason.
- A version that has no `--header` takes a parcel that has one as changed, so deliver those before you go back to it.
