# parcels

Divides a never-ending stream of lines into numbered parcels, and pipes each one to a new run of a delivery command. A parcel that fails waits on disk and is retried with growing pauses, while later ones go ahead. For Linux.

    stet build    # writes tmp/main; `stet release -o out/parcels` builds one to ship

    mkdir -p tmp/sent
    seq 1000 | tmp/main run tmp/spool --size 2K -- sh -c 'gzip > "tmp/sent/$PARCEL_NUMBER.gz"'
    tmp/main manifest tmp/spool

The manifest's columns are separated by tabs. With `--waiting`, it leaves out parcels that are delivered or written off. It can be printed during a run.

    parcel  first  last  bytes  crc32     closed_at                 closed_by     state
    1       1      539   2048   47fb333c  2027-01-06T06:40:00.102Z  size          delivered
    2       540    1000  1845   0600ee6a  2027-01-06T06:40:00.105Z  end_of_input  delivered
    complete through record 1000 of 1000, with 0 parcels waiting

| Option of `run` | Default | Meaning |
|-|-|-|
| `--size` | 8M | A parcel closes at this size, or when the next line wouldn't fit |
| `--age` | 1m | It also closes this long after its first line, and at the end of each UTC hour |
| `--jobs` | 4 | How many parcels are delivered at once, up to 256. If it's more than 1, retries leave one job for fresh parcels |
| `--timeout` | 10m | A command that runs for longer is stopped, and has failed. Until then it keeps its job, so later parcels wait if every job hangs |
| `--pause`, `--max-pause` | 1s, 5m | The pause after a failure starts at the first, and doubles up to the second |
| `--allow-leftovers` | off | Processes that a command leaves running are still killed, but don't fail its try |
| `--set-aside-on` | off | A parcel is set aside if its command exits by itself with one of these codes, such as `65,66`, whether or not it read the parcel |
| `--max-tries` | off | A parcel is set aside once this many of its tries have failed in this run, for any cause. One that a stop cuts short doesn't count |
| `--header` | off | Each parcel that the run closes begins with this text, byte for byte, and a newline. It can't be empty or have a newline |

When its input ends, a run goes on until no parcel is left to try. It exits with 3 if any is set aside, even from an earlier run, and otherwise with 0. SIGTERM, SIGINT or SIGHUP stops it sooner. The next run on that spool picks up what's left, so `< /dev/null` only delivers the backlog. It exits with 1 if the disk or the input fails, the spool is damaged or in use, or the limit on open files leaves no room for a job, and with 2 for a wrong command line.

A header, as in `--header id,name`, is no record, and doesn't count toward `--size`. It does count in `PARCEL_BYTES`, `PARCEL_CRC32` and the manifest's `bytes` and `crc32`, and `show` prints it. **A parcel that an earlier run closed keeps the header that it had, or has none,** since a retried parcel has the same bytes. One that a crash left open gets this run's, so pass the option even to a run that only delivers the backlog.

A line that a stop leaves unfinished is kept in the spool, and is no record yet. If the next run reads the same pipe or socket, named or not, that part begins its input. Otherwise, as with `< /dev/null`, the part is a record in a parcel of its own, which is closed as `recovery` before any new input. **A service that restarts on the same pipe has its first line joined to the part.**

After a crash, the next run closes the open parcel as `recovery`. If its file is torn or damaged, the run keeps what comes before that, prints `parcels: dropped N bytes of parcel P that couldn't be verified`, and carries on.

If nobody reads standard error and it fills, the run goes on, and drops its messages. When there's room again, one line says how many. A command that writes there still waits for room.

Give the spool a folder of its own, and leave its files alone. In particular, don't rotate `journal` or remove `lock`, `turns` or a `written_off` file.

## Dealing with a refused parcel
A parcel that's set aside stays on disk, and no run tries it until you ask. These commands take a parcel that's waiting or set aside. They work with or without a run, and don't hold one up.

| Command | What it does |
|-|-|
| `show SPOOL N` | Prints the parcel's exact bytes, or none if its file is lost or changed |
| `retry SPOOL N`, `retry SPOOL --all` | Makes it due now, and starts its pauses and its count of tries afresh. A run starts it within 2 s, as its jobs allow. A try that's already running is left alone, and its outcome stands |
| `write-off SPOOL N --reason TEXT` | Gives it up for good, and removes its files, even on a full disk. It's refused while a try is running. The reason is 1 to 200 bytes, with no control characters |

They exit with 1 if they can't do that, and with 2 for a wrong command line. `retry` and `write-off` exit with 0 only once their effect would survive a power cut.

The manifest shows such a parcel as `set aside: CAUSE`, which still counts as waiting, or as `written off: REASON`. "Complete through" never passes either. If there are any, a line before the last says how far every record is delivered or written off:

    settled through record 1040, with 1 set aside and 2 written off

## Writing a delivery command
The command gets the parcel on its standard input, and the variables `PARCEL_NUMBER`, `PARCEL_FIRST_RECORD`, `PARCEL_LAST_RECORD`, `PARCEL_BYTES` and `PARCEL_CRC32`. It has delivered the parcel if it reads all of it, header included, exits with 0 and leaves no process running.

- **It may get a parcel again,** even after it succeeded, if there's a crash before that's recorded. Use the number to tell a repeat.
- **If it starts a helper,** as `gpg` starts an agent, it fails every try unless you pass `--allow-leftovers`. A helper can't be told from a worker, and both are killed when the command exits. So with that option, **their unfinished work is lost,** though the parcel counts as delivered.
- **Parcels may arrive out of order,** even with `--jobs 1`, since a failed one is overtaken.
- **If `parcels` itself is killed,** the command is killed too, but is likely to see its input end just before. Check `PARCEL_BYTES` if part of a parcel would do harm.
- **It has descriptor 10 open,** and needn't do anything with it. That's the lock that shows that its try is still running.

## What's proved
The rules are numbered as in NOTES.md, and those that are missing here are only tested. The proofs are about the calls that the program makes. They don't cover what the disk, the system or the command then does, or a crash between two calls. That each rule is given the right options and the true time is only tested.

1. **Ranges.** Each parcel gets the next number, and a range that starts right after the last one's, and a run carries on from what it read in the journal. A journal entry that would break this is refused, and no entry that was read is cut off. Telling a torn end of the journal from a damaged one is only tested. Unless the run fails, every byte that it reads goes into exactly one closed parcel, in order, or into the part of a line that it keeps. The range, size and checksum that are journaled are those of the bytes that were written to the parcel's file, except that the size and checksum count any header too. For a parcel that a crash left open, those bytes are the file's first ones. How many of those to keep, saving them again, and reporting the rest are only tested.
2. **Retries.** A parcel is journaled before it's scheduled, each that the journal has waiting is scheduled at the start of a run, and one that fails is set aside or scheduled again. Then, or when it's put back, it has the same number, range and checksum. That it never has two tries at once rests on locks, which are only tested. The intake never opens or salvages a closed parcel's file, nor replaces or removes its header. Since something else could change it, that a try has the same bytes is checked at run time, by their size and CRC-32. What's proved is that the check can't be skipped: a child is started only after it has passed, and is sent its last byte only if all that it's sent passes too. A change that keeps the CRC-32 wouldn't be noticed.
3. **Delivery.** Whatever the options, a try succeeds only if the whole parcel was written to the pipe, the pipe was then found empty, and the child exited with 0. Only then is the delivery journaled. The look into the pipe, and noticing leftover processes, are only tested.
4. **Removal.** A courier removes only its own parcel's files, and its records and header only after journaling its delivery. `write-off` removes only that parcel's files, after saving the write-off durably, and a run never saves one. Recovery removes a closed parcel's records or header only if the journal doesn't have it waiting, or it's listed as written off. It removes the open parcel only if one of its two files is missing, or it found no records there to keep. Nothing else removes a parcel's records, except that clearing away unfinished saves is left to the standard library. That each parcel's files have names of their own is only tested.
5. **The mark.** "Complete through" is the record just before the first parcel that's waiting, set aside or written off, or the last record if there's none. "Settled through" is the same, but passes those that are written off. Reading the journal, listing the write-offs and printing the manifest are only tested.
6. **The schedule.** Each parcel that's added to it stays queued, in progress or set aside, exactly once, until its delivery is journaled or it's found written off. It says that the work is done only when none is queued or in progress. It never hands out a parcel early. It hands one out whenever one is due, unless that's a retry that would take the job kept for first tries. While a first try may need that job, retries never have it, given that no more tries run than there are jobs, which is checked at run time. Each pause is longer than the one before, up to the longest, until the parcel is put back. That the input goes on meanwhile is only tested.
7. **Closing.** A parcel that's filled in this run closes once its records reach the size, goes over it only as a single record, and ends with a newline unless the input has ended or it's a kept part from another input. The rule for time says to close a parcel exactly when it has reached its age or its hour has ended. Asking that rule on time, and not closing a parcel too soon, are only tested.
8. **Stops.** A stop saves just the bytes that it read and didn't put in a parcel, for the next parcel. Before it reads, the next run takes up the part that it finds for that parcel: as the start of its input, or else as a parcel by itself. Telling whether it reads the same pipe, and the format of the part's file, are only tested.
9. **Kept parts.** While a run takes input, it removes a kept part only after journaling the parcel that it was kept for. Recovery removes only those of closed parcels. That a part comes through a crash in exactly one parcel is only tested.

Four more have later numbers:

11. **Write-offs.** A courier starts a try only after it has taken the parcel's lock and then found no write-off. `write-off` records one only after it has taken that lock, and found no try running and the parcel still waiting. That the lock is kept for long enough, and keeps other processes out, is only tested.
12. **Setting aside.** A try starts only for a parcel that wasn't found set aside. A failed try sets its parcel aside, durably, exactly when its exit code is listed or it's the Nth failure and wasn't cut short. Telling how a try ended, and that `retry` reaches a run in time, are only tested.
14. **Headers.** A parcel's range counts only its records, and none is only a header. The proof of rule 1, that no byte of the input is lost, holds whatever the header. That the header is the option's text and a newline is only tested.
15. **Size and checksum.** Those that are journaled are of the run's header followed by the parcel's records. That header is saved durably before the parcel gets its first record, or before it's journaled if a crash left it open. What a command is sent is checked against them on every try, as in rule 2. Reading the header back, and putting the size and checksum in the variables and the manifest, are only tested.

## What's only tested
Besides what's named above: the journal's format, recovery after a crash as a whole, the exit code, signals, stopping a child before it sees its input end, a full disk, a full standard error, commands that hang, the limit on open files, and what `show` prints.

src/main.tests compares the whole program with a simple model, and tries kills, power cuts and disk faults at each step. It also checks the manifest against the receiver and the disk, through generated refusals, hangs and restarts that change the header, and tries garbled journals, small disks and stops partway through lines. It compares `show`, `retry`, `write-off` and the manifest with a second model, suspends each command at each of its steps while a run starts, and races them with a run under faults. The scripts in test/ use real pipes, processes, signals and limits.
