// Reads a command's input, watches it for changes, and hands its permissions on to new files.
part of main

const read_and_write = 0o666

type RecordsChanged {}

// The output is on a disk that ignores modes, as FAT does.
type OutputTooOpen { name: Text = "the output" }

// The records or the archive that a command reads.
type Input {
  is_named: Bool,
  // Standard input has none if it's a stream, is partly read or is open for writing too.
  file: io.File?,
  // What it was like when it was opened, if it's a regular file.
  at_opening: Metadata?,
}

fn Input.open(place: Place) -> Input {
  file: io.File? = if place is :named(path) { io.open(path) } else { io.open_stdin() }
  Input { is_named: place is :named(_), at_opening: regular_metadata(file), file }
}

fn Input.reader(self) -> io.Reader { @file?.reader() else io.stdin() }

// Describes the file, or else standard input. Returns none unless that's a regular file.
fn regular_metadata(file: io.File?) -> Metadata? {
  metadata = if file is some(opened) {
    file_details.metadata_of(opened)
  } else {
    try file_details.metadata("/dev/stdin", follow: true)
  }

  if metadata.kind is :file { metadata } else { none }
}

// Returns fewer than `count` bytes only at the end of the input.
fn next_bytes(edit reader: io.Reader, count: Size) -> List<u8> {
  _ = reader.fill(count)
  bytes = copy reader.buffered().first_items(count)
  reader.skip(bytes.size)
  bytes
}

// Like `next_bytes`, but fails if the file has changed. The last read is checked too, so an archive
// of such a file never gets the frame that ends it.
fn Input.next_records(self, edit reader: io.Reader, count: Size) -> List<u8> {
  bytes = next_bytes(edit reader, count) catch error {
    @refuse_change()  // A read fails if the file has shrunk.
    fail error
  }

  @refuse_change()
  bytes
}

fn Input.refuse_change(self) {
  before = @at_opening else return
  now = regular_metadata(@file)
  if now?.size != before.size or now?.modified != before.modified { fail RecordsChanged {} }
}

// The draft is private at first, and stays so unless it can take a regular input's group.
fn Input.give_permissions(self, draft: OpenFile) {
  owner = file_details.metadata_of(draft).user
  is_copied = @copy_permissions(draft) catch error {
    if error.reason is not :denied | :invalid | :unsupported { fail error }
    false
  }

  // Its owner may always read and write it, whatever the input's mode or the umask. A copy by root
  // has changed that owner.
  copied_mode = if is_copied { file_details.metadata_of(draft).mode } else { 0 }
  file_details.set_metadata(draft, mode: copied_mode | private_mode, user: owner)

  made = file_details.metadata_of(draft)
  if made.mode & 0o066 & ~@widest_mode_for(made.group) != 0 { fail OutputTooOpen {} }
}

// This copies any access list too, without which the same mode could let in other people.
fn Input.copy_permissions(self, draft: OpenFile) -> Bool {
  metadata = @at_opening else return false
  file_details.set_metadata(draft, group: metadata.group)
  if @is_named and @file is some(file) {
    return file_details.copy_permissions(file, draft, read_and_write)
  }

  // The limits only let an access list be read from a file that was opened by a name.
  file_details.copy_permissions(io.open("/dev/stdin"), draft, read_and_write)
}

// Returns the most that a file of this group can allow others, and still no more than the input.
fn Input.widest_mode_for(self, group: Int) -> Int {
  metadata = @at_opening else return 0
  if group == metadata.group { return metadata.mode }
  everyone = metadata.mode & (metadata.mode >> 3) & 0o7
  (everyone << 3) | everyone
}
