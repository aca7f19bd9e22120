# parcels

Divides a never-ending stream of lines into numbered parcels, and pipes each one to a new run of a delivery command. A parcel that fails waits on disk and is retried with growing pauses, while later ones go ahead. For Linux.

    stet build    # writes tmp/main; `stet release -o out/parcels` builds one to ship

    mkdir -p tmp/sent
    seq 1000 | tmp/main run tmp/spool --size 2K -- sh -c 'gzip > "tmp/sent/$PARCEL_NUMBER.gz"'
    tmp/main manifest tmp/spool

The manifest's columns are separated by tabs. With `--waiting`, it leaves out delivered parcels. It can be printed during a run.

    parcel  first  last  bytes  crc32     closed_at                 closed_by     state
    1       1      539   2048   47fb333c  2027-01-06T06:40:00.102Z  size          delivered
    2       540    1000  1845   0600ee6a  2027-01-06T06:40:00.105Z  end_of_input  delivered
    complete through record 1000 of 1000, with 0 parcels waiting

| Option of `run` | Default | Meaning |
|-|-|-|
| `--size` | 8M | A parcel closes at this size, or when the next line wouldn't fit |
| `--age` | 1m | It also closes this long after its first line, and at the end of each UTC hour |
| `--jobs` | 4 | How many parcels are delivered at once, up to 256. If it's more than 1, retries leave one job for fresh parcels |
| `--timeout` | 10m | A command that runs for longer is stopped, and has failed. Until then it keeps its job, so later parcels wait if every job hangs |
| `--pause`, `--max-pause` | 1s, 5m | The pause after a failure starts at the first, and doubles up to the second |

When its input ends, a run goes on until everything is delivered, and exits with 0. SIGTERM, SIGINT or SIGHUP stops it sooner. The next run on that spool picks up what's left, so `< /dev/null` only delivers the backlog. It exits with 1 if the disk or the input fails, or the spool is damaged or in use, and with 2 for a wrong command line.

## Writing a delivery command
The command gets the parcel on its standard input, and the variables `PARCEL_NUMBER`, `PARCEL_FIRST_RECORD`, `PARCEL_LAST_RECORD`, `PARCEL_BYTES` and `PARCEL_CRC32`. It has delivered the parcel if it reads all of it, exits with 0 and leaves no process running.

- **It may get a parcel again,** even after it succeeded, if there's a crash before that's recorded. Use the number to tell a repeat.
- **Parcels may arrive out of order,** even with `--jobs 1`, since a failed one is overtaken.
- **If `parcels` itself is killed,** the command is killed too, but may see its input end just before. Check `PARCEL_BYTES` if part of a parcel would do harm.

## What's proved
- Each parcel gets the next number, and a range that starts right after the last one's, so ranges have no gap or overlap. A journal entry that would break this is refused.
- Splitting the input into records loses, adds and reorders no byte. The rule for what fits in a parcel never cuts a record, and goes over the size only for a single record. The rule for time closes a parcel exactly when it has reached its age or its hour has ended.
- A try succeeds only if as many bytes as the parcel has were written to the pipe, and the child exited with 0. Only then is the delivery journaled, and only after that does the courier remove the parcel's file.
- A parcel is journaled before it's scheduled, and one that fails is scheduled again with the same number, range and checksum.
- The "complete through" mark is the record just before the first waiting parcel, or the last record if none is waiting.
- Each pause is longer than the one before, up to the longest. The schedule hands out a parcel whenever one is due, and never early.

That a retry has the same bytes is checked on every try, by their CRC-32.

## What's only tested
Counting a parcel's records, the loop that applies the closing rules, the journal's format, the printed manifest, recovery after a crash, signals, a full disk, and noticing unread bytes or leftover processes. src/main.tests compares the whole program with a simple model, and tries kills, power cuts and disk faults at each step. The scripts in test/ use real pipes, processes and signals.
