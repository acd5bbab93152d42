# overlaid
Compresses files of fixed-length mainframe records, in which the same bytes may be text in one record and packed decimal in the next. You give it the possible layouts. It gives each record the cheapest one that fits, learns which earlier field gives that away, and codes padding, signs, dates and digits with separate adaptive models. Any file comes back byte for byte.

## Try it
    stet build -o overlaid
    python3 example/make_ledger.py 100000 > ledger
    ./overlaid compress example/ledger.layouts ledger -o ledger.ovld
    ./overlaid expand ledger.ovld | cmp - ledger

Both commands read standard input if no file is named, and write to standard output without `-o`. The archive holds the layouts, so `expand` doesn't need them. The exit code is 1 for an archive that's refused, 2 for a mistake in the command or the layouts, and 3 if a file can't be read or written, the layouts aren't UTF-8, or the records change while being read.

`compress` prints a report to standard error, unless it's given `-q`. Here is part of it:

    field             bytes  records       bits    each  form  padding  sign   date  digits   text  rubbish
    shared                    99,899    507,676    5.08
      sequence            8               2,205    0.02  0.00     0.00  0.00           0.02
      branch              4               3,034    0.03  0.02     0.00  0.00           0.01
      account             6             261,829    2.62  0.90     0.00  0.06           1.67
      record-type         2             133,340    1.33  1.33     0.00                        0.00
      posted              5             107,268    1.07  1.07           0.00   0.00
    layout payment            69,888  1,996,211   28.56
      amount              6             867,576   12.41  0.20     1.29  0.53          10.40
      fee                 3              33,652    0.48  0.48     0.00  0.00           0.00
      currency            3              39,862    0.57  0.57     0.00                        0.00
      merchant           24             464,810    6.65  6.57     0.01                        0.07
      terminal            4             590,202    8.44  8.38     0.00  0.00           0.06
      (unused)           35                 110    0.00  0.00
    …
    choice of layout         100,000      1,809    0.02
    plain bytes                  101     80,800  800.00
    framing                              10,457
    total                    100,000  3,852,336   38.52

    10,000,000 bytes became 481,542 bytes.
    The best clue to a record's layout is its field record-type.
    Could be layout customer: 4,973 records, first in record 3.
    Could be layout memo: 9,966 records, first in record 1.
    Plain: 101 records, first in record 3,037. With --flaws 1 there would be none.

`each` is bits per record, and the columns after it split that by model. `form` says whether a value repeats an earlier one, and which. `padding` covers a number's leading zeros too. `framing` is what's left of the archive: its copy of the layouts, its checksums and the ends of its blocks.

To keep the report apart from a job's log, name a file for it:

    ./overlaid compress --flaws 1 --report night.txt example/ledger.layouts ledger -o ledger.ovld

The file gets exactly the text that standard error would, even with `-q`, and error messages still go to standard error. If the file can't be written, the exit code is 3. A run that fails leaves the last report in place, so check the exit code before you trust it.

## Flawed fields
A field is *flawed* in a record if it holds what its kind doesn't allow, such as an invalid digit. By default that rules the layout out, and a record with a flaw in every layout is stored as plain bytes. `compress --flaws N`, for N from 0 to 32760, lets it take the cheapest layout in which it has at most N flawed fields, shared ones included. Its other fields are coded as usual, and a flawed value that keeps recurring costs almost nothing. A record that has no flaws in some layout always takes such a layout. `expand` needs no option, but builds from before `--flaws` refuse an archive that was made with N above 0.

**To find a stale field,** start from the report's last line. Say that a program has begun to write `N/A` in every payment's fee. The ledger's archive grows to 7,201,722 bytes, and its report ends:

    Plain: 69,989 records, first in record 2. With --flaws 2 there would be none.

Run it again with that number:

    ./overlaid compress --flaws 2 example/ledger.layouts ledger -o ledger.ovld

The archive is now 468,238 bytes, and the report lists each flawed field, the commonest first:

    Flawed field fee of layout payment (bytes 32-34): 69,960 records, first in record 2.
    Flawed shared field account (bytes 13-18): 101 records, first in record 3,037.

The table shows 69,960 payments, so the fee is flawed in all of them, and it's the layout that's out of date. The accounts are only stray damage. Bytes and records are numbered from 1. The report never shows what a field holds, but this does:

    od -A n -t x1 -j $(( (2 - 1) * 100 + 32 - 1 )) -N 3 ledger

A flaw is reported in the layout that the record took, which may not be the one that its author meant. A record that fits some other layout has no flaws at all, so read the `Could be` lines too.

With N above 0 the table has a last column, `flawed`, for the bits that spell a flawed value or refer to an earlier one. Those that say whether a value is flawed are in `form`.

## Records that could be another layout
The bytes can't always settle a record's layout. A record that took one *could be* each other layout in which it has no more flaws, and a plain record could be none. With any `--flaws`, the report has a line for each layout that some record could be. Say that the first byte of every customer's `born` is damaged. With `--flaws 2` they're all stored as flawed memos, and the report has these lines among others:

    Flawed field words of layout memo (bytes 26-100): 9,977 records, first in record 1.
    Could be layout customer: 14,953 records, first in record 1, with flaws in born.

The ending names that layout's own fields, not shared ones, that are flawed in any of those records. It's left out if there are none.

These lines show doubt, and don't settle it. The 14,953 include all the real memos, which fit the customer's layout too, and even the sound ledger has such lines, though each record there took the right layout. So where there's one, don't rely on the layouts' counts or the `Flawed` lines until you've looked at the records. They can also miss the layout that a record's author meant, if the record has more flaws there than in the one that it took.

## Your files
If the records come from a regular file, named or redirected, and its size or modification time changes while `compress` reads it, the run exits with 3. The `-o` file stays as it was, and `expand` refuses an archive that went to standard output. A change that keeps both the size and the time is missed, and a pipe isn't checked.

If the output or the report is the same regular file as an input, however either is named or redirected, the run exits with 2 before it writes. That includes `f > f`, though the shell has already emptied f. If standard error goes to an input, it exits with 2 and prints nothing.

`compress` also exits with 2, before it writes any of the archive, if the report would go into it, unless both go to /dev/null. That includes a report on standard error, as with `> archive 2>&1`, which is what `nohup` makes of `> archive`. The message is then in that file. Use `-o`, `-q` or `--report`. It can't see two pipes that other programs join later.

An `-o` archive and a `--report` file are both written in full before either replaces an old one, so a full disk changes neither. If the report could be written but couldn't take its name, the run exits with 3 at the start. On Linux that's found for someone else's file in a sticky folder, a file that's mounted by itself, and a file or a folder that's append-only. The archive takes its name first, so a kill or an unforeseen failure between the two renames leaves the new archive beside the old report.

A new `-o` or `--report` file takes the read and write permissions and the group of the records or archive being read, whatever the umask, except that its owner may always read and write it. It gets 0600 if it can't take that group, or if the input isn't a regular file. An existing one keeps its own permissions, so only root can replace one that's read-only. A file that the shell makes for `>` gets the shell's.

Redirected files are found through /dev/stdin, /dev/stdout and /dev/stderr, so on Linux these guards need /proc.

## Layouts
    record 20 ebcdic              # the size in bytes, and ebcdic (the default) or ascii
    type      text    1           # every record starts with the fields above the first layout
    posted    packed  5  YYYYMMDD

    layout payment                # each layout overlays the rest of the record
      amount  packed  6           # the 8 bytes left over are filler

    layout note
      words   text    14

A field is a name, a kind and a size **in bytes**. A record can have up to 32,760 bytes, as on z/OS.

| Kind | In COBOL | What it can hold |
|-|-|-|
| `text` | `PIC X` | Printable characters, padded on the right |
| `packed` | `COMP-3` | Two digits to a byte, and a sign from A to F |
| `zoned` | `PIC 9`, `PIC S9` | A digit to a byte. The last one's zone is the sign: A to F, or 3 or 7 in ASCII. In ASCII the last byte may also be `{` or `A` to `I` for +0 to +9, and `}` or `J` to `R` for −0 to −9 |
| `binary` | `COMP` | Anything, read as a signed big-endian number |
| `filler` | `FILLER` | Anything |

Padding is spaces, low values or high values, and any field may be all padding. A number can be marked as a date, with `YYYYMMDD`, `CYYMMDD`, `YYMMDD`, `YYYYDDD`, `CYYDDD`, `YYDDD`, `MMDDYYYY`, `MMDDYY`, `DDMMYYYY` or `DDMMYY`. It can still hold digits that aren't a date. One invalid digit makes a field flawed, and a leading space is one, so declare a number that's padded with spaces as `text`.

A few KB of layouts can ask for gigabytes of memory, so `expand` refuses an archive whose layouts have more than 10,000 lines, 1 MB of text or 4 MB of fields in all, unless it's given `--large-layouts`. `compress` takes layouts of any size, and its report says when that option will be needed.

## Known limits
- A pipe whose writer dies looks finished, so `compress` makes a sound archive of whatever had arrived.
- `--report log` replaces the log, even if standard output or standard error is being appended to it.
- `--report /dev/fd/3 3>> log` exits with 3 once the log isn't empty. `--report /dev/stderr 2>> log` does add to it.
- A new `-o` file or any report in a folder that can't be listed exits with 3. So does either through a link to /dev/null, and so do layouts that aren't UTF-8.
- `-o /dev/stdout` and `-o /dev/tty` do write an archive to a terminal.
- With `-q` and no `--report`, nothing warns that `expand` will need `--large-layouts`.
- A run that's stopped by a signal leaves hidden `.saving~` files, until a later run saves to the same names.

## Size, speed and memory
These are for a million records of the example ledger, which is 100 MB, on one core of an AMD EPYC.

| | Size | Time to compress |
|-|-:|-:|
| overlaid | 4.7 MB | 1.1 s, and 0.7 s to expand |
| xz | 9.0 MB | 57 s |
| bzip2 | 11.3 MB | 4 s |
| gzip -9 | 15.9 MB | 13 s |

With `--flaws 1`, both commands take about a quarter longer. A flawed record may be priced in more layouts, so with every fee stale, compressing took 2.4 s.

Memory grows while each field collects its recent values, and stops at a limit that the layouts set, of up to about 350 KB a field. `--flaws` adds about 8 KB to a field, and room for its recent flawed values, which takes up to about 80 KB more. All fields share 8 MB for those values, though each keeps at least one. The ledger took about 10 MB, whether it was 500 KB or 5 GB long. A record that fits several layouts is priced in each, so many layouts that fit everything are slow.

## What's proved, and what isn't
Each proof is about one step of the program. That the commands join those steps rightly, from your options and files to the output, is only tested.

**Getting the file back.** These steps are proved, but the whole round trip is only tested.
- In each layout, every byte of the record is in exactly one field. That those are the fields that you wrote is only tested.
- A valid packed, zoned or binary number comes back exactly from its value and sign. That covers a field's last 15 digits, or 6 binary bytes. Any before those are coded as bytes.
- A date that's stored as a day number comes back from it exactly.
- What's set aside as a field's padding is all of its padding, and nothing else.
- A search of a field's recent values never finds the wrong one.
- No value is ever too unusual to code, whatever has been learned: each possible half byte always keeps some odds.
- The range coder, which turns odds into the archive's bytes, reads back whatever it wrote.
- Each half byte or plain byte is read back as it was written, as long as `expand` picks the same odds for it that `compress` did. Both then learn the same from it. That they do pick the same odds, and that the pieces are put together rightly, is only tested.

**Choosing a layout.** These are proved. N is the limit that `--flaws` sets.
- A field fits exactly when the table of kinds above says so. src/kinds.stet states that table, and shares no code with the program's own check.
- A whole record is sent to be stored as plain bytes exactly when it has more than N flaws in every layout.
- No record takes a layout in which it has more than N flaws. If it has no flaws in some layout, it takes such a layout.
- Of the layouts that a record may take, it takes the one with the lowest price, and the likelier one in a tie. The price is for naming the layout and coding all of that layout's own fields, flawed or not. The proof assumes that pricing the record doesn't crash in any of those layouts.
- Pricing a layout writes nothing, and changes nothing that has been learned or counted for the report.

It's only tested that a price is the bits that writing really takes, and that the record is then stored as was chosen. Nothing is proved about finding the field that gives the layout away.

**The report.** Only these steps are proved. The bits, the record numbers, the fields that a `Could be` line names and the printed lines are only tested.
- A field's count of flaws goes up by one for each record that's written with a flaw there, and for no other. That holds for each field that's watched for flaws. It's only tested that `--flaws` watches every field that can have one.
- A layout's `Could be` count goes up by one for each record that takes another layout and has no more flaws in this one, and for no other record.
- For each plain record, the `--flaws` that the `Plain` line suggests is raised just as far as that record needs, and is never lowered.

**Damage and memory.** Only these steps are proved. That the commands as a whole don't crash, and that their memory has a limit, is only tested.
- No text crashes the parsing of layouts.
- No damage to an archive crashes the reading of one half byte or plain byte.
- A field's store of recent values never outgrows the size that it was given at the start.

Checked at run time:
- `expand` compares a CRC-32 of everything so far before it writes each block. That finds accidents. Someone who can change the checksums too can make a sound archive of other records.
- `compress` stops if a block comes out longer than `expand` would accept.
- Before a new `-o` or `--report` file gets any bytes, its mode is read back. The run stops if that lets others read or write more than the input's does.

Only tested, on examples, generated layouts and records, and simulated disk failures:
- A whole file comes back byte for byte, with and without `--flaws`. The files are long enough to fill and replace a field's recent values, flawed ones too, and have all ten date formats. Archives that each version of the format wrote still expand.
- Without `--flaws`, one kept archive is written again byte for byte, and the example ledger's is the size that it was.
- With `--flaws 1`, the ledger's archive stays under 550,000 bytes with a bad digit in every twentieth record, and under 500,000 with every fee stale.
- A long file of ASCII numbers that end in a letter or a brace comes within 2% of its size with zones 3 and 7.
- The layout that's taken is the cheapest when the record is really written in each.
- The field that gives the layout away is found, and its codes are learned, on generated sets of 200 codes. It's found where layouts come in runs too. A field that never changes is never the clue, and has no say in which is.
- A damaged or incomplete archive is refused without a crash. So is one with right checksums and hostile sizes, layouts or coded bytes. The largest layouts that `expand` accepts unasked take under 1 GB before any records are read.
- Once the recent values have filled their slots, a file ten times as long takes no more memory, in whole runs of both commands, on files and on pipes.
- The report's bits match the archive, and are charged to the right field and model.
- The report names each flaw that was stored, with its count and its first record, and the lowest `--flaws` that leaves no whole record plain.
- It has a `Could be` line for just the layouts that some record could be, with the right count, first record and fields.
- A run that fails leaves the files named by `-o` and `--report` as they were, unless it fails after the archive's rename. Even then each is whole, and the report is only new if the archive is.
- Whatever the modes and owners of those files and their folder, a run changes both or neither. That's tried as root without its rights over files, and a mounted report only on a simulated disk.
- After a run that exits with 0, the `--report` file holds just what standard error would have had, whatever characters the layouts' names have, and the archive is the same as without it.
- Records that change at any point of their reading are refused.
- No output or report goes to a file that the run reads, nor a `--report` file to the archive, by any name, link or redirection.
- After a `compress` that exits with 0, the file, pipe, socket or terminal that got the archive has got nothing else, wherever standard error went.
- A new `-o` or `--report` file takes its input's permissions, group and access list, and is never more open to others while it's written. Its owner can read it, and save to it again.

## The code
Start at src/records.stet, which chooses a layout and codes a record. src/flaws.stet finds the layouts that a record may take, src/field_coder.stet keeps a field's flawed values apart from its sound ones, src/fields.stet codes either, src/clues.stet learns what gives the layout away, src/counts.stet counts records for the report, and src/model.stet holds the odds and prices trials. The archive's format is at the top of src/archive.stet. src/main.stet and src/outputs.stet guard the user's files. src/proofs/ has the longer proofs, and the terms that the claims use.
