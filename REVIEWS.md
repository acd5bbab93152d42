# Reviews

## 2027-01-09, at cb14549
Three bugs were found. In the commands below, `L` is example/ledger.layouts, and `ledger` is from `python3 example/make_ledger.py 100000`.

### Bugs, worst first
**1. Without `--report`, the report can be written into the archive. The run exits with 0, and the archive is refused later.**

    overlaid compress L ledger > a 2>&1     # or, at a terminal: nohup overlaid compress L ledger > a
    overlaid compress L ledger > b 2> b

- Right: exit 2 before writing, or else a sound archive. README.md says that a run "exits with 2 if the report would go where the archive does", and that's what happens if `--report /dev/stderr` is added to the first command. `nohup` joins the two streams by itself, so an unattended job can meet this without asking for it.
- Seen: both exit with 0. `a` is 484,166 bytes, which is the 481,542 of the archive and then the report. `expand a -o back` exits with 1, "there's more data after the end of the archive", and makes no file, though `expand a` still prints the records before it fails. `2>&1 | cat > a` and `-o /dev/stdout &> a` add the report in the same way. In `b` the report overwrites the archive's start, so `expand b` says "this isn't an archive" and gives no records at all. With `-q` the archive is sound.

**2. When layouts come in runs, a field that never changes is taken as the clue to the layout.**

    printf 'record 6 ascii\nbank text 2\nlayout pay\namount zoned 4\nlayout note\nwords text 3\nflag packed 1\n' > l
    python3 -c "print(('XX0012'*100 + 'XXABC\x1c'*100) * 500, end='')" | overlaid compress l -o a

- Right: "No field was a clearly better clue to a record's layout than the layout before it." SPEC.md asks for the field that gives the layout away, and `bank` is `XX` in every record. The same records without `bank` get that line, spend 9,078 bits on the choice of layout, and take 1,328 bytes.
- Seen: "The best clue to a record's layout is its field bank." The choice of layout takes 96,542 bits, and the archive 12,312 bytes, nine times as many. Runs of 3 and of 10 name `bank` too.
- It can also beat a real type code. With `record 8 ascii`, `type text 2` after `bank`, and the input `''.join(('XX%02d' % c + ('0012' if c % 2 else 'ABC\x1c')) * 1000 for c in range(10))`, which is sorted by type, the report names `bank`.
- On the ledger, with each 1,000 records sorted by record-type and that field then blanked, the report names the blank field. There it costs at most 1.5% of the archive.

**3. A link to /dev/null can't be the report or the output** (minor).

    ln -s /dev/null night.txt; overlaid compress L ledger -o a --report night.txt

- Right: exit 0 and an archive, as with `--report /dev/null`. NOTES.md says that FILE may name a device, and links to a file, a pipe and /dev/stdout all work.
- Seen: exit 3, with `"/dev/null (it's a pipe or a device)": the path or the operation is invalid`. `-o night.txt` fails in the same way.

### Known gaps that could hurt, for the owner to decide
README.md or NOTES.md admits each of these. All were tried.
- **A pipe whose writer dies looks finished.** `false | overlaid compress -q L -o a` exits with 0, and replaces a good archive with an empty one. Should an empty input be allowed to do that?
- **A change that keeps the size and the time is missed.** A program that already had the records mapped into memory changed a byte near each end during a run. The run exited with 0, and the archive had the old first byte and the new second one, so it matched neither version.
- **`--report` can wipe the job's log.** `--report log 2>> log` exits with 0, and the log's earlier lines are gone. So does `-o a --report log >> log`, which the notes don't mention, and what the job prints afterward is lost too. Should these be refused?
- **A stale field is hidden if its records fit another layout.** With `UNKNOWN ` in every customer's `born`, and `--flaws 1`, all the customers are counted as memos and no line names `born`. The only sign is the counts in the table.
- **A failure between the two renames** (the open question in NOTES.md). If a folder takes the report's name during the run, the run fails but the old archive has been replaced.

### Also seen, and not counted as bugs
- A run that's stopped by a signal leaves hidden `.NAME.….saving~` files, until a later run saves to the same name. The old files stay whole.
- A layouts file with a Latin-1 byte in a comment exits with 3, not 2.
- A mistyped option's message is added to an input if standard error goes there.
- 2 MB of records that each fit all of 200 layouts took 18 s. README.md warns of that.

### What else was tried, and held
- 3,000 drawn sets of layouts and records, in both charsets, with every kind and date format, long numbers, blanks, rubbish, short last records and several `--flaws`. All came back exactly, and the `Plain` lines and the counts of flaws agreed with a separate model of README.md's table.
- 24,000 flipped, cut or overwritten archives, and 4,000 forged ones of all four versions. None crashed or gave wrong records.
- Records of 1 and of 32,760 bytes, 32,760 fields, `--flaws 32760`, and layouts with CR LF and a byte-order mark.
- Pipes, partly read and closed streams, files in /proc, links, long and non-UTF-8 names, a report on another disk, full outputs, six runs to the same files at once, records that grow or shrink during a run, and the program piped into itself.

Not tried: a disk that ignores modes or case, a report that's mounted by itself, and running as anyone but root.

## 2027-01-09, a second review, at f16f122
This one looked where the first didn't, and the code hasn't changed since. It found four small bugs, none of which loses data. The first two gaps below matter more than they do, since each gives a misleading report with no warning.

`L` and `ledger` are as above. `weak` is `setpriv --bounding-set=-dac_override,-dac_read_search,-chown,-fowner,-fsetid overlaid`. That's still root, but file modes bind it as they do anyone else.

### Bugs, worst first
**1. A folder that can be written but not listed, such as a drop box, can't take a new archive or any report.**

    mkdir -m 300 drop
    weak compress L ledger -o drop/a
    weak compress L ledger -o a --report drop/r

- Right: exit 0, and the files. Exit 3 is for a file that can't be written, and these can be: `cp ledger drop/c` works with the same rights, and so does `-o drop/a` once that file exists.
- Seen: both exit with 3, "access is denied", and make no archive. `--report` fails there even if its file exists.

**2. A report can't be added to a log that's open on a descriptor above 2.**

    echo started > log; overlaid compress L ledger -o a --report /dev/fd/3 3>> log

- Right: exit 0, an archive, and the report after `started`. NOTES.md says that FILE may name a stream, and that the report is "added to whatever that has already had". `--report /dev/stderr 2>> log` does that.
- Seen: exit 3, `"/dev/fd/3": access is denied`, and no archive. It works while the log is empty, so such a job passes its first night and fails on the rest.

**3. An archive is written to a terminal if `-o` names it** (minor).

    overlaid compress -q L ledger -o /dev/stdout     # at a terminal, or with -o /dev/tty

- Right: exit 2, as without `-o`. NOTES.md says that `compress` "won't write an archive to a terminal".
- Seen: exit 0, and the whole archive goes to the terminal.

**4. A report and an archive that both go to /dev/null are refused, unless the report is named just that** (minor).

    overlaid compress L ledger --report /dev/stderr > /dev/null 2>&1

- Right: exit 0, as with `--report /dev/null`. README.md and rule 13 both say "unless that's /dev/null".
- Seen: exit 2.

### Known gaps that could hurt, for the owner to decide
README.md or NOTES.md admits or implies each of these. In the first two, the records still come back exactly.
- **The report can blame the wrong field of the wrong layout.** Set byte 90 of every customer, the first of `born`, to 0x05, and follow "To find a stale field". It suggests `--flaws 2`, which prints "Flawed field words of layout memo (bytes 26-100): 9,977 records". No memo is flawed, and no line names `born`. The archive is 643,526 bytes, where the same damage in `street` is named rightly and takes 486,318. Damage to `name` or `city` is blamed on `words` too, and damage to `words` on `name`. The ticket says that these lines are what the report is read for. Should a line say when another layout would have explained the flaw?
- **On a sound file, one layout can take all of another's records.** `tail -c +1000001 ledger | overlaid compress L -o a` reports no customers and 13,467 memos, though there are 9,002 and 4,465, and `record-type` tells them apart. With `+200001` it reports no memos. Of 100 starting points in the ledger, 13 lost a layout. In the whole ledger, `UNKNOWN ` in just the first customer's `born` turns all 9,966 into memos, and the archive grows by 8%. So the counts that README.md says to look at for a stale field can mislead as well. Should a layout be able to name its type codes?
- **Read-only records stop the nightly job on its second night.** After `chmod 444 ledger`, `weak compress L ledger -o mon --report night.txt` makes both files 0444, as README.md says it will. The next run, with `-o tue`, exits with 3, `"night.txt": access is denied`, and makes no archive. Running again to the same `-o`, as the recipe for a stale field does, fails too. Root doesn't meet this. Should the owner of a new report always be able to write it?
- **The failure between the two renames needs no race or mount.** Let the report be someone else's file, with mode 0666, in a sticky folder of theirs (mode 1777). `weak compress L ledger -o a --report d/r` exits with 3 after it has replaced `a`, and would every night. This bears on the open question in NOTES.md.

### What else was tried, and held
- 300 drawn files of 30,000 or 60,000 records, with 2 to 300 layouts, up to 20,000 type codes, a type code that moves between two fields, and `--flaws` 0, 1 and 3. All came back exactly.
- The clue was found among 100 to 4,000 codes, with rare layouts, and with a code that's wrong a fifth of the time. None was named among up to 30 random fields.
- Each text and decimal field of the ledger's layouts, damaged in five ways. All came back exactly, and payments' and balances' flaws were always named rightly.
- Memory once records have filled nearly 10,000 wide fields: `expand` took 1,023 MB at most, which is NOTES.md's "near 1 GB".
- With `weak`: others' files and groups, unreadable redirected input, read-only and setgid folders, and a working folder that can't be reached. No new file was more open than its input.
- Sockets, non-blocking pipes fed 7 bytes at a time, named pipes with a late writer, times from 1901 to 2440, names of 252 bytes, paths with `..` or a last `/`, and odd spellings of the options.

Not tried: a disk that ignores modes or case, a mounted report, a block device or a tape, and a user who really isn't root.
