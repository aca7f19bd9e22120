# Reviews

## 2027-01-07, of 43e14dd
I ran the built program with headers of every character and of raw bytes, a 1 GB line, a million parcels and a backlog of 100,000. I tried stops on pipes, sockets and a terminal, closed streams, links, damaged spools, and `parcels` as its own command. I also checked 5,000 parcels against their input through 290 stops and kills, with changing headers and two operators at once. I didn't try a power cut or the end of an hour, and a full disk only by an injected error.

### Bugs, worst first
**1. After a `retry` during a try, a stop loses that try's failure, and a refused parcel is sent again.**

    echo a | parcels run s --set-aside-on 65 -- sh -c 'cat; sleep 2; exit 65' &
    sleep 0.5; parcels retry s 1; sleep 0.5; kill $!; wait
    parcels manifest s
    parcels run s --set-aside-on 65 -- cat < /dev/null

- Right: parcel 1 is set aside, and the second run sends nothing and exits with 3, as happens without the `retry`. NOTES.md says that `retry` does nothing to a parcel whose try is running, and that a command that exits by itself during a stop counts as usual.
- Seen: the first run prints only `parcels: "s/retry.1": it was stopped`, and the manifest says `waiting`, with no failure. The second run sends the parcel again, and exits with 0. The failure is lost with `retry --all` and `--max-tries 1` too, and if the stop interrupts the try.

**2. If the journal's end is damaged, the manifest hides an undelivered parcel, with no warning.**

    echo a | parcels run s -- cat
    echo b | parcels run s --max-tries 1 -- false
    truncate -s -10 s/journal
    parcels manifest s

- Right: it says that the spool is damaged, as `run` does (`parcel 2 is missing from the journal`), or still shows a parcel waiting. Parcel 2 is on disk, closed and set aside, so this is no crash's torn entry. An operator could take the answer as leave to remove the spool.
- Seen: `complete through record 1 of 1, with 0 parcels waiting`, and exit 0. It's the same if the last line is removed, or one byte of it is changed. `show s 2` says `there's no parcel 2`, and `retry s --all` exits with 0.

**3. A retry that hangs holds up a later parcel that has failed once, while a job is idle.**

    (echo a; sleep 1; echo b; sleep 9) | parcels run s --size 1 --jobs 2 --pause 100ms --timeout 8s -- ./send

Here `send` fails each parcel's first try, hangs on parcel 1's second, and otherwise succeeds.

- Right: by rule 6 of NOTES.md, a try can delay later parcels only if it's a first try or the run has one job. So parcel 2 is retried after 100 ms, as the run says it will be.
- Seen: it was retried after 7.1 s, when parcel 1 timed out. With the default four jobs, three hanging retries do the same, and the default timeout is 10 minutes. NOTES.md also says that retries leave one job for first tries, so the owner may prefer to change rule 6.

### For the owner to decide
I saw each of these, and each could hurt a user.
- **A parcel can go without its header,** so a loader would take its first record for the column names. Stop a run that has no `--header`, and start one that has: the parcel that the stop closed is sent bare, though it has never been tried. Or kill a run that has one, and drain the spool without the option. Both are open questions in NOTES.md.
- **A kill makes a false record.** Write `12`, kill the run, and write `34,b\n` for the next run on that pipe: it delivers `34,b`, and says nothing. NOTES.md tells of the lost start, but not that the rest is sent. It happened at about half of my kills, with a service that writes each line in two pieces.
- **Draining the backlog splits a line.** After a stop has kept `12`, a run with `< /dev/null` sends it as a record, and the next run on the pipe sends `34,b`. README.md advises such runs.
- **The manifest says nothing of the open parcel.** After a kill with two records accepted, it says `complete through record 0 of 0, with 0 parcels waiting`.
- **An open parcel that's cut short after a crash loses records silently.** I cut five to two, and the next run sent two and exited with 0. If its marks are emptied instead, all five are reported as dropped and deleted, though they're intact.
- **A process can still send a parcel that's written off,** if it has closed descriptor 10, as Python's `subprocess` does, and both the run and its helper get SIGKILL.
- **Rotating the journal during a run goes unnoticed.** The run exits with 0, and the spool is damaged from then on.

These behave as the owner has already settled: a false end of input at a kill, a restarted service's line joined to a kept part, work lost with `--allow-leftovers`, first tries that hang, a stop that waits on a full disk, numbers reused after lost journal lines, and a change that keeps the CRC-32.

## 2027-01-07, of d822ac2
The code is the same as above, so I looked elsewhere. I ran the built program across a real end of the hour, and on small disks that run out of blocks or of inodes. I stopped it as a service manager does, by signalling every process. I also tried extreme options, odd arguments and spool names, ignored signals, commands that read just `PARCEL_BYTES` or leave zombies, 46,000 failed tries in one run, 100,000 write-offs, a suspended run, and replacing the program or the spool during a run.

The small disks were emulated: a seccomp filter counted the spool's files and blocks, and returned ENOSPC at the limit. For a power cut I only read the order of syncs in a trace, and saw nothing wrong. I didn't try commands from a second user, as with `sudo`.

### Bugs, worst first
**1. On a disk that's out of inodes, refused parcels stop all delivery, and `write-off` hangs.** A backlog of small parcels fills a disk in this way, since each takes up to three files, and ext4 has one inode for every 16 KB by default. With room for 40 files:

    seq 60 | parcels run s --size 1 --set-aside-on 65 -- \
      sh -c 'cat; sleep 1; [ $PARCEL_NUMBER -gt 5 ] || exit 65' &
    sleep 25; parcels write-off s 1 --reason x

- Right: parcels 1 to 5 are set aside, the other 55 are delivered, and the write-off works, as all happens on a disk that's out of blocks. NOTES.md says that on a full disk "deliveries go on, and make room", and that a failing parcel doesn't hold up later ones (rule 6). README.md says that `write-off` works "even on a full disk".
- Seen: parcel 1 was set aside. Then all four jobs printed a line like `waiting for room on the disk: "s/parcels/0000000002.aside"`, and nothing was delivered, though 30 good parcels were waiting. The input was blocked. `write-off` of parcels 1, 2 and 20, and `retry s 20`, each hung until I ended it after 4 s. No other program was using the disk. Killing the run and starting another got it going.
- `write-off` also hung once set-aside parcels had filled a disk of 60 files, which is just when an operator needs it.

**2. A stop that also signals the commands can set healthy parcels aside.** That's how systemd stops a service by default: first the run, and then the rest.

    seq 16 | parcels run s --size 1 --jobs 16 --max-tries 1 -- sh -c 'echo $$ >> pids; exec sleep 9' &
    sleep 0.3; kill $! $(cat pids); wait
    parcels manifest s

- Right: all 16 are waiting, and the next run delivers them. README.md says that a try that a stop cuts short doesn't count toward `--max-tries`, and NOTES.md includes a command that dies of SIGTERM while the run is stopping. The run got its signal first.
- Seen: in 24 of 40 runs, from 1 to 16 parcels were `set aside: the command was killed by signal 15`. No later run sends them until someone uses `retry`. With the default four jobs it's rare: 3 of about 300 stops.
- It happened in 40 of 40 runs with four jobs if the run was held up just then: `kill -STOP $!; kill $! $(cat pids); sleep 0.1; kill -CONT $!`.

### For the owner to decide
I saw each of these, and each could hurt a user.
- **Moving the spool during a run can destroy another run's parcel.** Run `mv s s.old`, and start a new run on `s` within half a second. The old run carries on in the new spool without its lock. It overwrote a set-aside parcel with its own record, left the journal damaged, and printed nothing. It also follows a link to the spool that's pointed elsewhere.
- **A second `--set-aside-on` silently replaces the first.** With `--set-aside-on 65 --set-aside-on 66`, a parcel that's refused with 65 is retried without end.
- **A command that answers a stop's SIGTERM by exiting with 143 has failed,** so `--max-tries` can set a healthy parcel aside at a restart. NOTES.md says that it counts, but programs that catch SIGTERM often exit in that way.
- **If the input fails, its unfinished line is lost, unreported.** Send `a\nb` over TCP and reset the connection. The run exits with 1, and the next delivers only `a`. An end of input or a stop would have saved `b`. A terminal that hangs up does the same.
- **A command that asks at the terminal, as for a password, never gets the answer.** It hangs until `--timeout`, and is reported only as having taken too long.
