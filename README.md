# parcels

Divides a never-ending stream of lines into numbered parcels, and pipes each one to a new run of a delivery command. A parcel that fails waits on disk and is retried with growing pauses, while later ones go ahead. For Linux.

    stet build    # writes tmp/main; `stet release -o out/parcels` builds one to ship

    mkdir -p tmp/sent
    seq 1000 | tmp/main run tmp/spool --size 2K -- sh -c 'gzip > "tmp/sent/$PARCEL_NUMBER.gz"'
    tmp/main manifest tmp/spool

The manifest's columns are separated by tabs. With `--waiting`, it leaves out parcels that are delivered or written off. It can be printed during a run.

    parcel  first  last  bytes  crc32     closed_at                 closed_by     state
    1       1      539   2048   47fb333c  2027-01-06T06:40:00.102Z  size          delivered
    2       540    1000  1845   0600ee6a  2027-01-06T06:40:00.105Z  end_of_input  delivered
    complete through record 1000 of 1000, with 0 parcels waiting

| Option of `run` | Default | Meaning |
|-|-|-|
| `--size` | 8M | A parcel closes at this size, or when the next line wouldn't fit |
| `--age` | 1m | It also closes this long after its first line, and at the end of each UTC hour |
| `--jobs` | 4 | How many parcels are delivered at once, up to 256. If it's more than 1, retries leave one job for fresh parcels |
| `--timeout` | 10m | A command that runs for longer is stopped, and has failed. Until then it keeps its job, so later parcels wait if every job hangs |
| `--pause`, `--max-pause` | 1s, 5m | The pause after a failure starts at the first, and doubles up to the second |
| `--allow-leftovers` | off | Processes that a command leaves running are still killed, but don't fail its try |
| `--set-aside-on` | off | A parcel is set aside if its command exits by itself with one of these codes, such as `65,66`, whether or not it read the parcel |
| `--max-tries` | off | A parcel is set aside once this many of its tries have failed in this run, for any cause. One that a stop cuts short doesn't count |
| `--header` | off | Each parcel that the run closes begins with this text, byte for byte, and a newline. It can't be empty or have a newline |

When its input ends, a run goes on until no parcel is left to try. It exits with 3 if any is set aside, even from an earlier run, and otherwise with 0. SIGTERM, SIGINT or SIGHUP stops it sooner. The next run on that spool picks up what's left, so `< /dev/null` only delivers the backlog. It exits with 1 if the disk or the input fails, the spool is damaged, in use or moved, or the limit on open files leaves no room for a job, and with 2 for a wrong command line.

A header, as in `--header id,name`, is no record, and doesn't count toward `--size`. It does count in `PARCEL_BYTES`, `PARCEL_CRC32` and the manifest's `bytes` and `crc32`, and `show` prints it. **A parcel that an earlier run closed keeps the header that it had, or has none,** since a retried parcel has the same bytes. One that a crash left open gets this run's, so pass the option even to a run that only delivers the backlog.

A line that a stop leaves unfinished is kept in the spool, and is no record yet. If the next run reads the same pipe or socket, named or not, that part begins its input. Otherwise, as with `< /dev/null`, the part is a record in a parcel of its own, which is closed as `recovery` before any new input. **A service that restarts on the same pipe has its first line joined to the part.**

A kill loses the start of a half-read line, so **the next run on that pipe takes the rest of it as a record.** An input that fails, as when a connection is reset, loses its unfinished line.

After a crash, the next run closes the open parcel as `recovery`. If its file is torn or damaged, the run keeps what comes before that, prints `parcels: dropped N bytes of parcel P that couldn't be verified`, and carries on.

If nobody reads standard error and it fills, the run goes on, and drops its messages. When there's room again, one line says how many. A command that writes there still waits for room.

Give the spool a folder of its own, and leave its files alone. In particular, don't rotate `journal` or remove `lock`, `turns` or a `written_off` file. If the journal has lost a parcel that's on disk, every command says `parcel N is missing from the journal`, and exits with 1.

A run keeps to the folder that it began with, so there's no instant in which it can change another. Before each try, and twice a second, it looks whether SPOOL still names that folder. If not, it winds down as for a stop, says `the spool has been moved or replaced`, and exits with 1. So the input of those last seconds is in the folder that was moved, where a run can deliver it. A move that's undone between two looks goes unnoticed.

## Dealing with a refused parcel
A parcel that's set aside stays on disk, and no run tries it until you ask. These commands take a parcel that's waiting or set aside. They work with or without a run, and don't hold one up.

| Command | What it does |
|-|-|
| `show SPOOL N` | Prints the parcel's exact bytes, or none if its file is lost or changed |
| `retry SPOOL N`, `retry SPOOL --all` | Makes it due now, and starts its pauses and its count of tries afresh. A run starts it within 2 s, as its jobs allow. A try that's already running is left alone, and its outcome stands |
| `write-off SPOOL N --reason TEXT` | Gives it up for good, and removes its files, even on a disk that's out of bytes or inodes. It's refused while a try is running. The reason is 1 to 200 bytes, with no control characters |

They exit with 1 if they can't do that, and with 2 for a wrong command line. `retry` and `write-off` exit with 0 only once their effect would survive a power cut.

The manifest shows such a parcel as `set aside: CAUSE`, which still counts as waiting, or as `written off: REASON`. "Complete through" never passes either. If there are any, a line before the last says how far every record is delivered or written off:

    settled through record 1040, with 1 set aside and 2 written off

## Writing a delivery command
The command gets the parcel on its standard input, and the variables `PARCEL_NUMBER`, `PARCEL_FIRST_RECORD`, `PARCEL_LAST_RECORD`, `PARCEL_BYTES` and `PARCEL_CRC32`. It has delivered the parcel if it reads all of it, header included, exits with 0 and leaves no process running.

- **It may get a parcel again,** even after it succeeded, if there's a crash before that's recorded. Use the number to tell a repeat.
- **If it starts a helper,** as `gpg` starts an agent, it fails every try unless you pass `--allow-leftovers`. A helper can't be told from a worker, and both are killed when the command exits. So with that option, **their unfinished work is lost,** though the parcel counts as delivered.
- **Parcels may arrive out of order,** even with `--jobs 1`, since a failed one is overtaken.
- **If `parcels` itself is killed,** the command is killed too, but is likely to see its input end just before. Check `PARCEL_BYTES` if part of a parcel would do harm.
- **It has descriptor 10 open,** and needn't do anything with it. That's the lock that shows that its try is still running.

## What's proved
The proofs are about the calls that the program makes. They don't cover what the disk, the system or the command then does, or a crash between two calls. These gaps are common to all the rules:

- **Where a rule says that something gets done, that's proved only if no step on the way fails.** If one does, the run may end with input unsaved, or with a try's outcome unrecorded, so that the next run sends that parcel again.
- **Reading the spool back is only tested.** That covers the journal, headers, kept parts and the list of write-offs. The proofs take what was read as true, so they don't show that a restart or the manifest sees every parcel, or notices damage.
- That each rule is given the right options and the true time is only tested.

The numbers are those of the rules in NOTES.md. Rules 10, 13, 16 and 18 are only tested.

- **Ranges (1).** Each parcel gets the next number, and a range that starts right after the last one's. A run carries on from what it read in the journal. Every byte that it takes from its input goes, in order, into exactly one closed parcel, or is kept as part of a line. A parcel's range counts the records that were written to its file. How much to keep of a parcel that a crash left open, saving that and reporting the rest are only tested.
- **Retries (2).** A parcel is journaled before it's tried, and a run starts by scheduling each one that's waiting. One that fails is set aside or scheduled again, with the same number, range and checksum. Taking input never changes a closed parcel's records or header. Something else might, so every try checks their size and CRC-32, and that check can't be skipped: it has to pass before the command starts, and again before the command gets the last byte. A change that keeps the CRC-32 isn't noticed. That a parcel never has two tries at once is only tested.
- **Delivery (3).** Whatever the options, a delivery is journaled only if the whole parcel was written to the pipe, the command exited with 0, and a look into the pipe found it empty. That this look comes last, and so shows that the command read everything, is only tested. So is noticing leftover processes.
- **Removal (4).** A closed parcel's records and header are removed only after its delivery or its write-off is recorded, and a run never writes one off. A parcel that a crash left open is removed only if one of its files is missing, or no record in it could be verified. A file that's reused for want of inodes is never a parcel's records or header. That each parcel's files have names of their own is only tested, and so is clearing away unfinished saves.
- **How far delivery is complete (5).** "Complete through" is the record just before the first parcel that's waiting, set aside or written off, or the last record if there's none. "Settled through" is the same, but passes those that are written off. Printing the manifest is only tested.
- **The schedule (6).** A run forgets no parcel until it's delivered or written off, and never takes its work for done while one is left to try. No parcel is tried early. A free job gets a parcel whenever one is due, except that retries leave the last of several jobs for first tries, while there may be any. So a retry may wait for other retries. That no more tries run than there are jobs is checked at run time. Each pause is longer than the one before, up to `--max-pause`, until `retry` or a new run starts them afresh. That the input goes on meanwhile is only tested.
- **Closing (7).** A parcel that's filled in this run closes once its records reach `--size`, and goes over that only as a single record. It ends with a newline, unless the input has ended or it's a kept part from another input. It's found due to close exactly when it has reached its age or its hour has ended. Looking at the clock on time, and not closing a parcel too soon, are only tested.
- **Stops (8).** A stop keeps just the bytes that it read and didn't put in a parcel. Before the next run reads anything, it takes that part as the start of its input, or else as a parcel by itself. Telling whether it reads the same pipe is only tested.
- **Kept parts (9).** A kept part is removed only after the parcel that it was kept for is journaled. That it comes through a crash in exactly one parcel is only tested.
- **Write-offs (11).** A try starts only after the run has locked the parcel and then found no write-off. `write-off` records one only after it has taken that lock, and found no try running and the parcel still waiting. That the lock is kept for long enough, and keeps other processes out, is only tested.
- **Setting aside (12).** A try starts only for a parcel that wasn't found set aside. After a failed try, a parcel is set aside only if the exit code is listed, or it has reached `--max-tries` and a stop didn't cut the try short. In those cases the run saves that durably, and doesn't schedule another try. Telling how a try ended, and all that `retry` does to reach a run or to leave a running try alone, are only tested.
- **Headers (14).** A header is never counted as a record, no byte of the input is lost to one, and no parcel is only a header. That the header is the option's text and a newline is only tested.
- **Size and checksum (15).** Those that are journaled are of the header of the run that closed the parcel, followed by the records that were written to its file. That header is saved durably first. Every try is checked against them, as under Retries. Putting them in the variables and the manifest is only tested.
- **Hidden parcels (17).** `manifest`, `show`, `retry` and `write-off` use the journal only if it has every parcel whose records were found on disk, apart from one that was taken to be still open. Finding the files, telling which parcel is open and printing the rows are only tested.

## What's only tested
Besides what's named above: the journal's format, recovery after a crash as a whole, the exit code, signals, stopping a child before it sees its input end, a disk that's out of bytes or inodes, a full standard error, commands that hang, the limit on open files, and what `show` prints.

src/main.tests compares the whole program with a simple model, and tries kills, power cuts and disk faults at each step. It also checks the manifest against the receiver and the disk, through generated refusals, hangs and restarts that change the header, and tries garbled journals, small disks and stops partway through lines. It compares `show`, `retry`, `write-off` and the manifest with a second model, suspends each command at each of its steps while a run starts, and races them with a run under faults. It swaps the spool, or stops the run, at each file operation, compares every command with a run on damaged journals, and draws runs and commands on disks that hold only a few files. The scripts in test/ use real pipes, processes, signals and limits, stop runs as a service manager does, and emulate a disk with 40 inodes.
