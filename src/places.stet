// Says where a run reads and writes, and refuses one whose places would get in each other's way.
part of main

// A file that the command line names, or the standard stream that stands in for one.
type Place = named(Path) | stdin | stdout | stderr

fn Place.of(file: cli.File?, otherwise: Place) -> Place {
  if file is some(named) { :named(named.path()) } else { otherwise }
}

// A stream's path leads to whatever it was redirected to.
fn Place.path(self) -> Path {
  match self {
    :named(path) => path
    :stdin => "/dev/stdin"
    :stdout => "/dev/stdout"
    :stderr => "/dev/stderr"
  }
}

fn Place.named_path(self) -> Path? {
  if self is :named(path) { path } else { none }
}

table Refusal      | message: Str {
  output_is_input  | "the output would replace a file that's being read"
  report_is_output | "the report and the archive can't go to the same file"
  stderr_is_output | "the report would spoil the archive, as standard error goes there too. Use -o, -q or --report"
  terminal         | "an archive can't be shown on a terminal, so name a file with -o"
}

// This is refused in silence, since a message would be added to that file.
type StderrIsInput {}

fn refuse_to_write_on(inputs: [Place], output: Place) {
  if inputs.any(input => would_spoil(input, :stderr)) { fail StderrIsInput {} }
  if inputs.any(input => would_spoil(input, output)) { fail Refusal.output_is_input }
}

// Standard streams often share a terminal or a socket, so only a regular file counts for them.
fn would_spoil(input: Place, output: Place) -> Bool {
  are_both_named = input is :named(_) and output is :named(_)
  io.is_same_file(input.path(), output.path())
    and (are_both_named or io.stat(input.path())?.kind == :file)
}

// Even a pipe or a device can't take both the report and the archive, unless it drops them.
fn refuse_to_share(report: Path, output: Place) {
  is_clash = if output is :named(path) and io.stat(path) is none and io.stat(report) is none {
    is_same_new_name(report, path)
  } else {
    io.is_same_file(report, output.path())
  }

  if is_clash and not keeps_nothing(report) { fail Refusal.report_is_output }
}

// The same goes for a report on standard error.
fn refuse_to_print_on(output: Place) {
  stderr = Place.stderr.path()
  is_clash = io.is_same_file(output.path(), stderr)
    or (output.is_own_terminal() and Terminal.is_terminal(:error))

  if not is_clash or keeps_nothing(stderr) { return }

  // A file that `-o` names is replaced, so the report would only be added to the old one.
  if output is :named(path) and not is_stream(path) { return }
  fail Refusal.stderr_is_output
}

// /dev/tty stands for the run's terminal, but it's a device of its own and not a link to that one.
// So `io.is_same_file` never matches the two, and this goes by the name instead.
fn Place.is_own_terminal(self) -> Bool { self is :named(path) and path.display() == "/dev/tty" }

// Whether `path` leads to /dev/null or another of its driver's devices, such as /dev/zero. A tape
// or a terminal is a device too, but isn't one of those.
fn keeps_nothing(path: Path) -> Bool {
  found = file_details.metadata(path, follow: true) else return false
  found.kind is :char_device
    and found.major == file_details.metadata("/dev/null", follow: true)?.major
}

fn is_same_new_name(first: Path, second: Path) -> Bool {
  one = file_details.resolve_link(first)
  other = file_details.resolve_link(second)
  io.is_within(one, other) and io.is_within(other, one)
}

// Whether `path` is a pipe, a device or an open descriptor such as /dev/stdout, which may lead to a
// regular file. A save never follows the link to one of those.
fn is_stream(path: Path) -> Bool {
  stat = io.stat(path) else return false
  if stat.kind is not :file { return stat.kind is not :folder }
  target = file_details.resolve_link(path) catch io.Error { reason: :denied, .. } { return true }
  file_details.metadata(target, follow: false)?.kind == :link
}
