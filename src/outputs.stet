// Writes a command's output and its report.
part of main

const private_mode = 0o600

// Like `io.save_or_print`, but a new file takes the input's permissions before it gets any bytes.
fn write_output<E>(
  output: Place,
  input: Input,
  fill: fn(fn([u8]) fails io.Error) fails E | io.Error,
) {
  // This covers an existing output that's removed just before its save.
  system.private_file_modes()
  if output is :named(path) and io.stat(path) is none {
    with_draft(path, (edit draft) => {
      draft.take_permissions_if_new(input)
      fill(bytes => draft.add(bytes))
    })
  } else {
    io.save_or_print(output.named_path(), fill)
  }
}

// Gives `work` a function to call once, with the whole report. When that call returns, the report
// is on the disk, but it only takes the name `path` if the rest of `work` succeeds too.
fn with_report_file<E>(
  path: Path,
  input: Input,
  work: fn(fn([u8]) fails io.Error) fails E | io.Error,
) {
  system.private_file_modes()
  if is_stream(path) {
    work(report => io.save_or_print(path, write => write(report)))
    return
  }

  with_draft(path, (edit draft) => {
    draft.check_can_commit()
    draft.take_permissions_if_new(input) catch failure {
      match failure {
        OutputTooOpen(_) => fail OutputTooOpen { name: path.display() }
        io.Error(error) => fail io.error(path, error.reason)
      }
    }

    work(report => {
      draft.add(report)
      draft.sync()
    })
  })
}

// A hidden file that will take the name `path`. `is_new` says that no file has that name yet.
type Draft { path: Path, file: FileId, is_new: Bool, size: Int = 0 }

// The draft replaces `path` if `fill` succeeds. It starts with the old file's permissions, or is
// private if there's none.
fn with_draft<E>(path: Path, fill: fn(edit Draft) fails E | io.Error) {
  check_can_save(path)
  options = SaveOptions { mode: private_mode }
  file_details.with_parent(file_details.resolve_link(path), (folder, name) => {
    file_changes.with_uncommitted_file_in(folder, name, options, pending => {
      var draft = Draft { path, file: pending.file, is_new: pending.replaces is none }
      fill(edit draft)
      pending.commit()
    })
  })
}

type OnlyChecking {}

// Fails where a plain save would, as for a mistyped name in /dev.
fn check_can_save(path: Path) {
  io.save_with(path, _ => fail OnlyChecking {}) catch OnlyChecking(_) {}
}

fn Draft.take_permissions_if_new(self, input: Input) {
  if @is_new { input.give_permissions(@file) }
}

fn Draft.add(edit self, bytes: [u8]) {
  if Disk.write_at(@file, @size, bytes) is :failed(reason) { fail io.error(@path, reason) }
  @size += bytes.size
}

fn Draft.sync(self) {
  if Disk.sync(@file, true) is :failed(reason) { fail io.error(@path, reason) }
}

// A file that may be written can't always be renamed over, and a save only learns that at its end.
// For the report that's too late, since the archive has been replaced by then.
fn Draft.check_can_commit(self) {
  file_details.with_parent(file_details.resolve_link(@path), (folder, name) => {
    if not @is_new {
      if is_pinned(folder, name) { fail io.error(@path, :denied) }
      if is_mounted(folder, name) { fail io.error(@path, :busy) }
    }

    :ok(draft_path) = FileInfo.real_path_of(@file) else return
    if draft_path.cut_last('/').1 is some(draft_name) and is_pinned(folder, draft_name) {
      fail io.error(@path, :denied)
    }
  })
}

// Whether the file can't lose its name, as when it's someone else's in a sticky folder, or it or
// its folder is append-only.
fn is_pinned(folder: io.Folder, name: Str) -> Bool {
  // This can't remove a file, as that isn't a folder. But Linux first makes a rename's checks.
  FileControl.remove_folder_in(folder.handle, system.raw_name_bytes(name)) is :failed(:denied)
}

// Whether the file is known to be mounted by itself, as by `docker run -v FILE`.
fn is_mounted(folder: io.Folder, name: Str) -> Bool {
  file = folder.open(name) catch io.Error { reason: :denied, .. } { return false }
  FileInfo.id_of(file.handle) is :ok(own)
    and FileInfo.id_of(folder.handle) is :ok(outer)
    and own.mount != outer.mount
}
