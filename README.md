# parcels

`parcels` hands a service's endless output to a command that expects one finite batch, such as an upload. It reads lines from its standard input, gathers them into numbered parcels, and pipes each parcel to a new run of your command. If the command fails, that parcel waits on disk and is tried again after growing pauses, while later parcels go ahead. It runs on Linux.

These words are used throughout:

- A **record** is one line of the input. Records are numbered from 1.
- A **parcel** is a batch of consecutive records. It's *open* while it's being filled, and *closes* when it reaches a size, an age or the end of an hour. From then on its number and its bytes never change, and it's *waiting* until it has been delivered.
- The **spool** is the folder in which parcels wait. Its **journal** is a file that lists each parcel that was closed, and each that was delivered.
- A **run** is one `parcels run`, which usually lasts as long as the service. A **try** is one start of your command for one parcel.
- The **manifest** is a report of each parcel's records and state, and of how far delivery is complete without gaps.

## Try it
From the top of this project, these lines build the program as `tmp/main`, divide 1,000 lines into parcels of 2 KB, and deliver each by compressing it into a file:

    stet build
    mkdir -p tmp/sent
    seq 1000 | tmp/main run tmp/spool --size 2K -- sh -c 'gzip > "tmp/sent/$PARCEL_NUMBER.gz"'
    tmp/main manifest tmp/spool

The last line prints the manifest, with your own times, and with tabs between the columns:

    parcel  first  last  bytes  crc32     closed_at                 closed_by     state
    1       1      539   2048   47fb333c  2027-01-06T06:40:00.102Z  size          delivered
    2       540    1000  1845   0600ee6a  2027-01-06T06:40:00.105Z  end_of_input  delivered
    complete through record 1000 of 1000, with 0 parcels waiting

You can print the manifest during a run. With `--waiting`, it lists only the parcels that are still to be delivered. To build the program for shipping, run `stet release -o out/parcels`.

## Running it

    SERVICE | parcels run SPOOL [OPTIONS] -- COMMAND [ARGUMENTS]

| Option | Default | Meaning |
|-|-|-|
| `--size` | 8M | A parcel closes at this size, or when the next line wouldn't fit. |
| `--age` | 1m | A parcel closes this long after its first line. It also closes at the end of each UTC hour. |
| `--jobs` | 4 | This many tries can run at once, up to 256. If it's more than 1, retries leave one job for fresh parcels. |
| `--timeout` | 10m | A command that runs for longer is stopped, and has failed. Until then it keeps its job, so later parcels wait if every job hangs. |
| `--pause`, `--max-pause` | 1s, 5m | The pause after a failure starts at the first, and doubles up to the second. |
| `--header` | off | Each parcel begins with this text, byte for byte, and a newline. The text can't be empty or have a newline. |
| `--set-aside-on` | off | The run stops trying a parcel if its command exits by itself with one of these codes, such as `65,66`, whether or not it read the parcel. |
| `--max-tries` | off | The run stops trying a parcel once this many of its tries have failed in this run, for any cause. |
| `--allow-leftovers` | off | Processes that a command leaves running are still killed, but don't fail its try. |

An option that's given twice takes its last value. That goes for `--set-aside-on` too, so put all of its codes in one list.

A header, as in `--header id,name`, is no record, and doesn't count toward `--size`. It does count in the size and the checksum that the command and the manifest are told. **A parcel has the header of the run that closed it, or none if that run had none,** whichever run delivers it. A run may close a parcel that the last one left, so pass the option to every run.

When its input ends, a run goes on until no parcel is left to try. SIGTERM, SIGINT or SIGHUP *stops* it sooner, and the next run on that spool picks up what's left. So a run with `< /dev/null` just delivers the backlog.

| Exit code | Meaning |
|-|-|
| 0 | No parcel is left to deliver. |
| 1 | The disk or the input failed, the spool is damaged, in use or moved, or the limit on open files leaves no room for a job. |
| 2 | The command line is wrong, or the command can't be found. |
| 3 | A parcel is set aside, perhaps from an earlier run. |

## Writing a delivery command
The command gets the parcel on its standard input, and the variables `PARCEL_NUMBER`, `PARCEL_FIRST_RECORD`, `PARCEL_LAST_RECORD`, `PARCEL_BYTES` and `PARCEL_CRC32`. It shares the run's standard output and error. It has delivered the parcel if it reads all of it, header included, exits with 0 and leaves no process running.

- **It may get a parcel again,** even after it succeeded, if there's a crash before that's recorded. Use the number to tell a repeat.
- **Parcels may arrive out of order,** even with `--jobs 1`, since a failed one is overtaken.
- **If `parcels` itself is killed,** the command is killed too, but is likely to see its input end just before. Check `PARCEL_BYTES` if part of a parcel would do harm.
- **If it starts a helper,** as `gpg` starts an agent, it fails every try unless you pass `--allow-leftovers`. A helper can't be told from a worker, and both are killed when the command exits. So with that option, **their unfinished work is lost,** though the parcel counts as delivered.
- **It can't ask at the terminal,** as for a password. It would hang until `--timeout`.
- **It has descriptor 10 open,** and needn't do anything with it. That's the lock that shows that its try is still running.

## Dealing with a refused parcel
By default, a parcel is retried for ever. One that `--set-aside-on` or `--max-tries` has given up on is *set aside*: it stays on disk, and no run tries it until you ask. These commands take a parcel that's waiting or set aside, and work with or without a run.

| Command | What it does |
|-|-|
| `show SPOOL N` | It prints the parcel's exact bytes, header included, or nothing if they're lost or changed. |
| `retry SPOOL N`, `retry SPOOL --all` | It makes the parcel due now, and starts its pauses and its count of tries afresh. A run starts it within 2 s, as its jobs allow. A try that's already running is left alone, and its outcome stands. |
| `write-off SPOOL N --reason TEXT` | It **gives the parcel up for good, and removes its files,** even on a disk that's out of bytes or inodes. It's refused while a try is running. The reason is 1 to 200 bytes, with no control characters. |

They exit with 1 if they can't do that, and with 2 for a wrong command line. `retry` and `write-off` exit with 0 only once their effect would survive a power cut.

The manifest shows such a parcel as `set aside: CAUSE`, which still counts as waiting, or as `written off: REASON`. "Complete through" never passes either. If there are any, a line before the last says how far every record is delivered or written off:

    settled through record 1040, with 1 set aside and 2 written off

A try that a stop cuts short doesn't count toward `--max-tries`. But a command that answers the stop's signal by exiting, even with 143, has exited by itself, so **a stop can set a healthy parcel aside.** With systemd, use `KillMode=mixed`, which signals only the run.

## How data can be lost
A record is *accepted* once it has been written to the spool. A pipe has no way to acknowledge that, so the service isn't told.

**A stop loses nothing that the run has read,** unless the disk or the input fails meanwhile. If it leaves a line unfinished, it keeps that part in the spool. When the next run reads the same pipe or socket, named or not, the part begins its input. On any other input, the part becomes a record in a parcel of its own. That has two pitfalls:

- **A run with `< /dev/null` splits that line into two records,** since the rest comes with the next run on the pipe.
- **A service that restarts on the same pipe has its first line joined to the part.**

**A kill loses what has been read and not yet accepted,** such as the start of a half-read line. The next run on that pipe takes the rest of that line as a record. An input that fails, as when a connection is reset, loses its unfinished line too, and that isn't reported.

**A power cut can lose about the last second of the open parcel,** but nothing of a closed one. After a kill or a power cut, the next run closes the open parcel as `recovery`. If its file is torn or damaged, the run keeps what comes before that, prints `parcels: dropped N bytes of parcel P that couldn't be verified`, and carries on.

**The manifest says nothing of the open parcel,** even after a crash. So `0 parcels waiting` doesn't mean that the spool can be removed.

**Give the spool a folder of its own, and leave its files alone.** In particular, don't rotate `journal` or remove `lock`, `turns` or a `written_off` file. A run doesn't notice that its journal has been rotated, and the spool is damaged from then on. If the journal has lost a parcel that's on disk, every command says `parcel N is missing from the journal`, and exits with 1.

**Don't move the spool during a run.** The run notices within about half a second, winds down as for a stop, says `the spool has been moved or replaced`, and exits with 1. The input of those last seconds is in the folder that was moved, where another run can deliver it.

**Messages can be lost too.** If nobody reads standard error and it fills, the run goes on, and drops its messages. When there's room again, one line says how many. A command that writes there waits for room, or until it times out.

## What's proved and what's tested
`stet prove` proves the statements below for every input. The proofs are about the calls that the program makes. They don't cover what the disk, the system or your command then does, or a crash between two calls. They also have these gaps in common:

- Where a statement says that something gets done, that's proved only if no step on the way fails. If one does, the run may end with input unsaved, or with a try's outcome unrecorded, so that the next run sends that parcel again.
- Reading the spool back is only tested. That covers the journal, headers, kept parts of lines and the list of write-offs. The proofs take what was read as true, so they don't show that a restart or the manifest sees every parcel, or notices damage.
- It's only tested that each part of the program is given the right options and the true time.

### Proved
- **The parcels have no gap and no overlap.** Each gets the next number, and a range of records that starts right after the last one's, and a run carries on from what it read in the journal. Every byte that it takes from its input goes, in order, into exactly one closed parcel, or is kept as part of a line. A parcel's range counts the records that were written to its file. Deciding how much to keep of a parcel that a crash left open, saving that and reporting the rest are only tested.
- **A parcel closes at its size, and at the end of a line.** One that's filled in this run closes once its records reach `--size`, and goes over that only as a single record. It ends with a newline, unless the input has ended or it's a part of a line that was kept from another input. It's found due to close exactly when it has reached its age or its hour has ended. Looking at the clock on time, and not closing a parcel too soon, are only tested.
- **A header is never counted as a record.** No byte of the input is lost to one, and no parcel is only a header. It's only tested that the header is the option's text and a newline.
- **The journal has each parcel's true size and checksum.** They're those of the header of the run that closed it, followed by the records that were written to its file, and that header is saved durably first. Putting them in the command's variables and in the manifest is only tested.
- **A retried parcel has the same number, range and checksum.** A parcel is journaled before it's tried, a run starts by scheduling each one that's waiting, and one that fails is set aside or scheduled again. Taking input never changes a closed parcel's records or header. Something else might, so every try checks their size and CRC-32. That check has to pass before the command starts, and again before the command gets the last byte. A change that keeps the CRC-32 isn't noticed. It's only tested that a parcel never has two tries at once.
- **A parcel counts as delivered only if the command took all of it.** Whatever the options, a delivery is journaled only if the whole parcel was written to the pipe, the command exited with 0, and a look into the pipe found it empty. It's only tested that this look comes last, and so shows that the command read everything. Noticing leftover processes is only tested too.
- **A closed parcel stays on disk until its delivery or its write-off is recorded,** and a run never writes one off. A parcel that a crash left open is removed only if one of its files is missing, or no record in it could be verified. When the disk is out of inodes the program reuses a file, but never a parcel's records or header. It's only tested that each parcel's files have names of their own, and that clearing away unfinished saves does no harm.
- **A run forgets no parcel, and tries none early.** It keeps each one until it's delivered or written off, and never takes its work for done while one is left to try. A free job gets a parcel whenever one is due, except that retries leave the last of several jobs for first tries, while there may be any. Each pause is longer than the one before, up to `--max-pause`, until `retry` or a new run starts them afresh. That no more tries run than there are jobs is checked at run time. It's only tested that the input goes on meanwhile.
- **A parcel is set aside only as the options say.** That happens only if the exit code is listed, or if it has reached `--max-tries` and a stop didn't cut the try short. In those cases the run saves that durably, and doesn't schedule another try. A try starts only for a parcel that wasn't found set aside. Telling how a try ended is only tested, and so is all that `retry` does to reach a run or to leave a running try alone.
- **A try and a write-off each check for the other.** A try starts only after the run has locked the parcel and then found no write-off. `write-off` records one only after it has taken that lock, and found no try running and the parcel still waiting. It's only tested that the lock is kept for long enough, and keeps other processes out.
- **A stop keeps just the bytes that it read and didn't put in a parcel.** Before the next run reads anything, it takes that part as the start of its input, or else as a parcel by itself. The part is removed only after its parcel is journaled. It's only tested that a run can tell whether it reads the same pipe, and that the part comes through a crash in exactly one parcel.
- **"Complete through" stops at the first gap.** It's the record just before the first parcel that's waiting, set aside or written off, or the last record if there's none. "Settled through" is the same, but passes those that are written off. Printing the manifest is only tested.
- **The other commands refuse a journal that has lost a parcel.** `manifest`, `show`, `retry` and `write-off` use it only if it has every parcel whose records were found on disk, apart from one that was taken to be still open. Finding the files, and telling which parcel is open, are only tested.

### Only tested
These promises are tested, and not proved:

- A run's own messages hold up neither its input nor its deliveries.
- `show`, `retry` and `write-off` hold up neither a run nor other parcels, even if they're suspended.
- No command changes any spool but the one that it began with.
- A stop doesn't lose a command's refusal, and a try that it cuts short doesn't count.

The journal's format, recovery after a crash as a whole, exit codes, signals and what `show` prints are only tested too. So are stopping a command before it sees its input end, commands that hang, a disk that's out of bytes or inodes, and the limit on open files.

`stet test` runs the tests in src/scenes/, which has a file for each subject. They run the whole program on a simulated machine, compare it with simple models on generated input, and try kills, power cuts, disk faults, stops and a swapped spool at each step. `stet test --scripts` also runs the scripts in test/, which use real pipes, processes, signals and limits, and emulate a disk with 40 inodes.

NOTES.md has the rules that a change to the program must keep, and the finer points of its behavior.
