# overlaid
This command compresses files of fixed-length mainframe records, in which the same bytes may be text in one record and packed decimal in the next. You describe the possible layouts. It gives each record the cheapest one that fits, learns which earlier field gives that away, and codes digits as numbers. Any file comes back byte for byte, and a report says how many bits each field took.

## Try it
These commands build the program, make up a ledger of 100,000 records, compress it and check that it comes back. Run them in this folder.

    stet build -o overlaid
    python3 example/make_ledger.py 100000 > ledger
    ./overlaid compress example/ledger.layouts ledger -o ledger.ovld
    ./overlaid expand ledger.ovld | cmp - ledger

## Describe your records
To compress a file of your own, first write its layouts in a text file such as this one. example/ledger.layouts is a longer one.

    record 20 ebcdic              # the size in bytes, and ebcdic (the default) or ascii
    type      text    1           # the fields above the first layout are shared by all records
    posted    packed  5  YYYYMMDD

    layout payment                # each layout overlays the rest of the record
      amount  packed  6           # the 8 bytes left over are filler

    layout note
      words   text    14

Each field has a name, a kind and a size **in bytes**. A record can have up to 32,760 bytes, as on z/OS.

| Kind | In COBOL | What it can hold |
|-|-|-|
| `text` | `PIC X` | Printable characters, padded on the right |
| `packed` | `COMP-3` | Two digits to a byte, and a sign from A to F |
| `zoned` | `PIC 9`, `PIC S9` | A digit to a byte. The last one's zone is the sign: A to F, or 3 or 7 in ASCII. In ASCII the last byte may also be `{` or `A` to `I` for +0 to +9, and `}` or `J` to `R` for −0 to −9 |
| `binary` | `COMP` | Anything, read as a signed big-endian number |
| `filler` | `FILLER` | Anything |

Padding is spaces, low values or high values, and any field may be all padding. A number can be marked as a date, with `YYYYMMDD`, `CYYMMDD`, `YYMMDD`, `YYYYDDD`, `CYYDDD`, `YYDDD`, `MMDDYYYY`, `MMDDYY`, `DDMMYYYY` or `DDMMYY`. It can still hold digits that aren't a date.

A field is *flawed* in a record if it holds what its kind doesn't allow, and a record *fits* a layout in which it has no flawed fields. One invalid digit is a flaw, and so is a leading space, so declare a number that's padded with spaces as `text`. A record that fits no layout is stored as plain bytes, and the run goes on.

## Compress and expand
The two commands are `overlaid compress LAYOUTS [RECORDS]` and `overlaid expand [ARCHIVE]`. Both read standard input if no file is named. The archive holds the layouts, so `expand` doesn't need them.

- `-o FILE` writes the archive or the records to that file, and not to standard output.
- `--report FILE` makes `compress` write its report to that file, and not to standard error. Error messages still go to standard error.
- `-q` stops `compress` from printing its report, though a `--report` file still gets it.
- `--flaws N`, for N from 0 to 32760, lets a record that fits no layout take the cheapest one in which it has at most N flawed fields, shared ones included. The default is 0.
- `--large-layouts` lets `expand` accept layouts of more than 10,000 lines, 1 MB of text or 4 MB of fields in all. It refuses those otherwise, since a small forged archive could ask for gigabytes of memory. `compress` takes layouts of any size, and its report says when you'll need this option.

The exit code is 1 for an archive that's refused, and 2 for a mistake in the command or the layouts. It's 3 if a file can't be read or written, if the layouts aren't UTF-8, or if the records change while they're being read. An earlier night's archive and report may still be there after a run fails, so check the exit code before you trust them.

## Read the report
Here is part of the ledger's report.

    field             bytes  records       bits    each  form  padding  sign   date  digits   text  rubbish
    shared                    99,899    507,676    5.08
      sequence            8               2,205    0.02  0.00     0.00  0.00           0.02
      branch              4               3,034    0.03  0.02     0.00  0.00           0.01
      account             6             261,829    2.62  0.90     0.00  0.06           1.67
      record-type         2             133,340    1.33  1.33     0.00                        0.00
      posted              5             107,268    1.07  1.07           0.00   0.00
    layout payment            69,888  1,996,211   28.56
      amount              6             867,576   12.41  0.20     1.29  0.53          10.40
      fee                 3              33,652    0.48  0.48     0.00  0.00           0.00
      currency            3              39,862    0.57  0.57     0.00                        0.00
      merchant           24             464,810    6.65  6.57     0.01                        0.07
      terminal            4             590,202    8.44  8.38     0.00  0.00           0.06
      (unused)           35                 110    0.00  0.00
    …
    choice of layout         100,000      1,809    0.02
    plain bytes                  101     80,800  800.00
    framing                              10,457
    total                    100,000  3,852,336   38.52

    10,000,000 bytes became 481,542 bytes.
    The best clue to a record's layout is its field record-type.
    Could be layout customer: 4,973 records, first in record 3.
    Could be layout memo: 9,966 records, first in record 1.
    Plain: 101 records, first in record 3,037. With --flaws 1 there would be none.

`each` is bits per record, and the columns after it split that by model. `form` says whether a value repeats an earlier one, and which. `padding` covers a number's leading zeros too. `framing` is the archive's copy of the layouts, its checksums and the ends of its blocks. With `--flaws`, a last column has the bits that give flawed values, and those that say whether a value is flawed are in `form`. Bytes and records are numbered from 1.

### Find a stale field
Say that a program has begun to write `N/A` in every payment's fee. These commands do that to the ledger, and compress the result.

    python3 example/damage_ledger.py fee < ledger > stale
    ./overlaid compress example/ledger.layouts stale -o stale.ovld

The archive grows to 7,201,722 bytes, and its report ends with this line.

    Plain: 69,989 records, first in record 2. With --flaws 2 there would be none.

Run it again with that number.

    ./overlaid compress --flaws 2 example/ledger.layouts stale -o stale.ovld

A flawed value that keeps recurring costs almost nothing, so the archive is now 468,238 bytes. The report lists each flawed field, the commonest first.

    Flawed field fee of layout payment (bytes 32-34): 69,960 records, first in record 2.
    Flawed shared field account (bytes 13-18): 101 records, first in record 3,037.

The table shows 69,960 payments, so the fee is flawed in all of them, and it's the layout that's out of date. The accounts are only stray damage. The report never shows what a field holds, but this command shows the fee of record 2.

    od -A n -t x1 -j $(( (2 - 1) * 100 + 32 - 1 )) -N 3 stale

### Records that could be another layout
The bytes can't always settle a record's layout, so the one that it took may not be the one that its author meant. A record *could be* each other layout in which it has no more flaws, and a plain record could be none. These commands damage the first byte of every customer's `born`.

    python3 example/damage_ledger.py born < ledger > unborn
    ./overlaid compress --flaws 2 example/ledger.layouts unborn -o unborn.ovld

The customers are all stored as flawed memos, and only the second of these lines points to the real damage. It ends with that layout's own fields that are flawed in any of those records.

    Flawed field words of layout memo (bytes 26-100): 9,977 records, first in record 1.
    Could be layout customer: 14,953 records, first in record 1, with flaws in born.

Such a line shows doubt, and doesn't settle it. The 14,953 include the real memos, and even the sound ledger has such lines. So where there's one, look at the records before you rely on the layouts' counts or the `Flawed` lines. These lines can also miss the layout that was meant, if a record has more flaws there than in the one that it took.

## Your files
- A run exits with 2 before it writes if its output or its report would go to a file that it reads.
- So does a `compress` whose report would go into its archive. That includes `> archive 2>&1`, which is what `nohup` makes of `> archive`. Use `-o`, `-q` or `--report` there.
- The `-o` and `--report` files are both written in full before either replaces an old one, so a full disk changes neither.
- A new `-o` or `--report` file takes its input's group and its read and write permissions, except that its owner may always read and write it. An existing one keeps its own.

NOTES.md has the fine points of these rules.

## Known limits
- A pipe whose writer dies looks finished, so `compress` makes a sound archive of whatever had arrived.
- `--report log` replaces the log, even if standard output or standard error is being appended to it.
- `--report /dev/fd/3 3>> log` exits with 3 once the log isn't empty. `--report /dev/stderr 2>> log` does add to it.
- A new `-o` file or any report in a folder that can't be listed exits with 3. So does either through a link to /dev/null, and so do layouts that aren't UTF-8.
- `-o /dev/stdout` and `-o /dev/tty` do write an archive to a terminal.
- With `-q` and no `--report`, nothing warns that `expand` will need `--large-layouts`.
- A run that's stopped by a signal leaves hidden `.saving~` files, until a later run saves to the same names.

## Size, speed and memory
These are for a million records of the example ledger, which is 100 MB, on one core of an AMD EPYC.

| | Size | Time to compress |
|-|-:|-:|
| overlaid | 4.7 MB | 1.1 s, and 0.7 s to expand |
| xz | 9.0 MB | 57 s |
| bzip2 | 11.3 MB | 4 s |
| gzip -9 | 15.9 MB | 13 s |

With `--flaws 1`, both commands take about a quarter longer, and with every fee stale, compressing took 2.4 s. A record that fits several layouts is priced in each, so many layouts that fit everything are slow.

The ledger took about 10 MB of memory, whether it was 500 KB or 5 GB long. Memory grows while each field collects its recent values, and stops at up to about 350 KB a field. `--flaws` adds up to about 90 KB to a field, though all fields share 8 MB for their recent flawed values.

## What's proved, and what's only tested
Each proof is about one step of the program. That the commands join those steps rightly, from your options and files to the output, is only tested.

**Getting the file back.** These steps are proved, but the whole round trip is only tested.
- In each layout, every byte of the record is in exactly one field. That those are the fields that you wrote is only tested.
- A valid packed, zoned or binary number comes back exactly from its value and sign. That covers a field's last 15 digits, or 6 binary bytes. Any before those are coded as bytes.
- A date that's stored as a day number comes back from it exactly.
- What's set aside as a field's padding is all of its padding, and nothing else.
- A search of a field's recent values never finds the wrong one.
- No value is ever too unusual to code, whatever has been learned: each possible half byte always keeps some odds.
- The range coder, which turns odds into the archive's bytes, reads back whatever it wrote.
- Each half byte or plain byte is read back as it was written, as long as `expand` picks the same odds for it that `compress` did. Both then learn the same from it. That they do pick the same odds, and that the pieces are put together rightly, is only tested.

**Choosing a layout.** These are proved. N is the limit that `--flaws` sets.
- A field fits exactly when the table of kinds above says so. src/kinds.stet states that table, and shares no code with the program's own check.
- A whole record is sent to be stored as plain bytes exactly when it has more than N flaws in every layout.
- No record takes a layout in which it has more than N flaws. If it has no flaws in some layout, it takes such a layout.
- Of the layouts that a record may take, it takes the one with the lowest price, and the likelier one in a tie. The price is for naming the layout and coding all of that layout's own fields, flawed or not. The proof assumes that pricing the record doesn't crash in any of those layouts.
- Pricing a layout writes nothing, and changes nothing that has been learned or counted for the report.

It's only tested that a price is the bits that writing really takes, and that the record is then stored as was chosen. Nothing is proved about finding the field that gives the layout away.

**The report.** Only these steps are proved. The bits, the record numbers, the fields that a `Could be` line names and the printed lines are only tested.
- A field's count of flaws goes up by one for each record that's written with a flaw there, and for no other. That holds for each field that's watched for flaws. It's only tested that `--flaws` watches every field that can have one.
- A layout's `Could be` count goes up by one for each record that takes another layout and has no more flaws in this one, and for no other record.
- For each plain record, the `--flaws` that the `Plain` line suggests is raised just as far as that record needs, and is never lowered.

**Damage and memory.** Only these steps are proved. That the commands as a whole don't crash, and that their memory has a limit, is only tested.
- No text crashes the parsing of layouts.
- No damage to an archive crashes the reading of one half byte or plain byte.
- A field's store of recent values never outgrows the size that it was given at the start.

**These are checked as the program runs.**
- `expand` compares a CRC-32 of everything so far before it writes each block. That finds accidents, but someone who can change the checksums too can make a sound archive of other records.
- `compress` stops if a block comes out longer than `expand` would accept.
- A new `-o` or `--report` file's mode is read back before it gets any bytes. The run stops if that lets others read or write more than the input's does.

**These are only tested,** on examples, generated layouts and records, and simulated disk failures.
- A whole file comes back byte for byte, with and without `--flaws`. Archives that each version of the format wrote still expand, and one is written again byte for byte.
- The ledger's archive has the size that's shown above. With `--flaws 1` it stays under 550,000 bytes with a bad digit in every twentieth record, and under 500,000 with every fee stale. ASCII numbers shrink alike, to within 2%, however their signs are written.
- The layout that's taken is the cheapest when the record is really written in each.
- The field that gives the layout away is found and learned, even among 200 codes or where layouts come in runs. A field that never changes is never the clue.
- A damaged, incomplete or hostile archive is refused without a crash. The largest layouts that `expand` accepts unasked take under 1 GB before any records are read.
- Once the recent values have filled their slots, a file ten times as long takes no more memory.
- The report's bits match the archive, and are charged to the right field and model. Its `Flawed`, `Could be` and `Plain` lines are right, and a `--report` file gets just what standard error would.
- No output or report goes to a file that the run reads, and no report goes into the archive, by any name, link or redirection.
- Records that change at any point of their reading are refused.
- A run that fails before the archive's rename leaves the `-o` and `--report` files as they were. After it, each is whole, and the report is only new if the archive is.
- Whatever the modes and owners of those files and their folder, a run changes both or neither. That's tried as root without its rights over files, and a mounted report is tried only on a simulated disk.
- A new file takes its input's permissions, group and access list, and is never more open to others while it's written.

## The code
Start at src/records.stet, which chooses a layout and codes a record. src/flaws.stet finds the layouts that a record may take, src/field_coder.stet and src/fields.stet code a field, and src/model.stet holds the odds. src/clues.stet learns what gives the layout away, and src/counts.stet counts records for src/report.stet. The archive's format is in src/archive.stet and src/versions.stet.

src/main.stet is the command, and its parts src/places.stet, src/inputs.stet and src/outputs.stet look after the user's files. The claims' terms are in src/kinds.stet, src/layout_rules.stet and src/proofs/, which also has the longer proofs. To check a change, run `stet prove --thorough` and then `stet test --thorough --scripts`.
