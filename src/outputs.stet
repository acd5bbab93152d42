// Writes a command's output and its report.
part of main

const private_mode = 0o600

// Like `io.save_or_print`, but a new file takes the input's permissions before it gets any bytes.
fn write_output<E>(
  output: Place,
  input: Input,
  fill: fn(fn([u8]) fails io.Error) fails E | io.Error,
) {
  // This covers an existing output that's removed just before its save.
  system.private_file_modes()
  if output is :named(path) and io.stat(path) is none {
    check_can_save(path)
    save_new_like(path, input, fill)
  } else {
    io.save_or_print(output.named_path(), fill)
  }
}

type OnlyChecking {}

// Fails where a plain save would, as for a mistyped name in /dev.
fn check_can_save(path: Path) {
  io.save_with(path, _ => fail OnlyChecking {}) catch OnlyChecking(_) {}
}

fn save_new_like<E>(
  path: Path,
  input: Input,
  fill: fn(fn([u8]) fails io.Error) fails E | io.Error,
) {
  with_draft(path, draft => {
    if draft.replaces is none { input.give_permissions(draft.file) }
    var size = 0
    fill(bytes => {
      if Disk.write_at(draft.file, size, bytes) is :failed(reason) { fail io.error(path, reason) }
      size += bytes.size
    })
  })
}

// Gives `work` a function to call once, with the whole report. When that call returns, the report
// is on the disk, but it only takes the name `path` if the rest of `work` succeeds too.
fn with_report_file<E>(
  path: Path,
  input: Input,
  work: fn(fn([u8]) fails io.Error) fails E | io.Error,
) {
  system.private_file_modes()
  if is_stream(path) {
    work(report => io.save_or_print(path, write => write(report)))
    return
  }

  check_can_save(path)
  with_draft(path, draft => {
    check_can_commit(path, draft)
    if draft.replaces is none {
      input.give_permissions(draft.file) catch failure {
        match failure {
          OutputTooOpen(_) => fail OutputTooOpen { name: path.display() }
          io.Error(error) => fail io.error(path, error.reason)
        }
      }
    }

    work(report => {
      if Disk.write_at(draft.file, 0, report) is :failed(reason) { fail io.error(path, reason) }
      if Disk.sync(draft.file, true) is :failed(reason) { fail io.error(path, reason) }
    })
  })
}

// A file that may be written can't always be renamed over, and a save only learns that at its end.
// For the report that's too late, since the archive has been replaced by then.
fn check_can_commit(path: Path, draft: PendingFile) {
  file_details.with_parent(file_details.resolve_link(path), (folder, name) => {
    if draft.replaces is not none {
      if is_pinned(folder, name) { fail io.error(path, :denied) }
      if is_mounted(folder, name) { fail io.error(path, :busy) }
    }

    :ok(draft_path) = FileInfo.real_path_of(draft.file) else return
    if draft_path.cut_last('/').1 is some(draft_name) and is_pinned(folder, draft_name) {
      fail io.error(path, :denied)
    }
  })
}

// Whether the file can't lose its name, as when it's someone else's in a sticky folder, or it or
// its folder is append-only.
fn is_pinned(folder: io.Folder, name: Str) -> Bool {
  // This can't remove a file, as that isn't a folder. But Linux first makes a rename's checks.
  FileControl.remove_folder_in(folder.handle, system.raw_name_bytes(name)) is :failed(:denied)
}

// Whether the file is known to be mounted by itself, as by `docker run -v FILE`.
fn is_mounted(folder: io.Folder, name: Str) -> Bool {
  file = folder.open(name) catch io.Error { reason: :denied, .. } { return false }
  FileInfo.id_of(file.handle) is :ok(own)
    and FileInfo.id_of(folder.handle) is :ok(outer)
    and own.mount != outer.mount
}

// The draft replaces `path` if `fill` succeeds. It has the old file's permissions, if there is one.
fn with_draft<E>(path: Path, fill: fn(PendingFile) fails E | io.Error) {
  options = SaveOptions { mode: private_mode }
  file_details.with_parent(file_details.resolve_link(path), (folder, name) => {
    file_changes.with_uncommitted_file_in(folder, name, options, draft => {
      fill(draft)
      draft.commit()
    })
  })
}
