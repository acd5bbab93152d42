// The command. This is the only module that touches files.
part inputs, outputs

import cli
import file_changes { PendingFile, SaveOptions }
import file_details
import io
import system { OpenFile }
import unix { Metadata }
import ./archive { Damage }
import ./flaws { MaxFlaws }
import ./layouts { Mistake }
import ./printing { as_printed }

// Compresses files of fixed-length records that have several overlapping layouts.
data Options { command: Command }

type Command =
  | compress(Compress)  // make an archive of a file of records
  | expand(Expand)      // get the records back from an archive

data Compress {
  layouts: cli.File,    // the file that describes the possible layouts
  input: cli.File?,     // the records, or else standard input
  output: cli.File?,    // write the archive here, and not to standard output
  report: cli.File?,    // write the report here, and not to standard error
  flaws: MaxFlaws = 0,  // let a record take a layout in which up to N of its fields are flawed
  quiet: Bool,          // don't print the report of bits spent
}

data Expand {
  input: cli.File?,     // the archive, or else standard input
  output: cli.File?,    // write the records here, and not to standard output
  large_layouts: Bool,  // accept layouts that may take gigabytes of memory
}

Options is cli.Cli { command as "COMMAND" }

Compress is cli.Cli {
  layouts as "LAYOUTS",
  input as "RECORDS",
  output as "-o --output FILE",
  report as "--report FILE",
  flaws as "--flaws N",
  quiet as "-q --quiet"
}

Expand is cli.Cli { input as "ARCHIVE", output as "-o --output FILE" }

table Refusal      | message: Str {
  output_is_input  | "the output would replace a file that's being read"
  report_is_output | "the report and the archive can't go to the same file"
  stderr_is_output | "the report would spoil the archive, as standard error goes there too. Use -o, -q or --report"
  terminal         | "an archive can't be shown on a terminal, so name a file with -o"
}

// This is refused in silence, since a message would be added to that file.
type StderrIsInput {}

fn compress(options: Compress) {
  refuse_to_write_on([options.layouts, options.input], options.output)
  if options.report?.path() is some(path) {
    refuse_to_write_on([options.layouts, options.input], options.report)
    refuse_to_share(path, options.output?.path())
  }

  if options.output is none and Terminal.is_terminal(:output) { fail Refusal.terminal }
  layouts_text = io.read_text(options.layouts.path())
  input = Input.open(options.input?.path())
  if options.report?.path() is some(path) {
    with_report_file(path, input, keep => {
      _ = write_archive(options, layouts_text, input, text => keep(as_printed(text)))

      // On a disk that ignores case, two new names may only now turn out to be one.
      refuse_to_share(path, options.output?.path())
    })
  } else {
    if not options.quiet { refuse_to_print_on(options.output?.path()) }
    text = write_archive(options, layouts_text, input, _ => {})
    if not options.quiet { io.print_error(text) }
  }
}

// Returns the report. `keep` gets it first, so if that fails, the `-o` file stays as it was.
fn write_archive(
  options: Compress,
  layouts_text: Str,
  input: Input,
  keep: fn(Str) fails io.Error,
) -> Text {
  var reader = input.reader()
  var report = ""
  write_output(options.output?.path(), input, write => {
    report = archive
      .compress(layouts_text, count => input.next_records(edit reader, count), write, options.flaws)
      .text()

    keep(report)
  })

  report
}

fn expand(options: Expand) {
  refuse_to_write_on([options.input], options.output)
  input = Input.open(options.input?.path())
  var reader = input.reader()
  write_output(options.output?.path(), input, write => {
    archive.expand(count => next_bytes(edit reader, count), write, options.large_layouts)
  })
}

// A file that isn't named is standard input or output.
fn refuse_to_write_on(inputs: [cli.File?], output: cli.File?) {
  for input in inputs {
    if is_same_regular_file(input?.path() else "/dev/stdin", "/dev/stderr") {
      fail StderrIsInput {}
    }
  }

  for input in inputs {
    (read, written) = (input?.path() else "/dev/stdin", output?.path() else "/dev/stdout")
    is_clash = if input is none or output is none {
      is_same_regular_file(read, written)
    } else {
      io.is_same_file(read, written)
    }

    if is_clash { fail Refusal.output_is_input }
  }
}

// Even a pipe or a device can't take both the report and the archive, unless it drops them.
fn refuse_to_share(report: Path, output: Path?) {
  is_clash = if output is some(named) and io.stat(named) is none and io.stat(report) is none {
    is_same_new_name(report, named)
  } else {
    io.is_same_file(report, output else "/dev/stdout")
  }

  if is_clash and not keeps_nothing(report) { fail Refusal.report_is_output }
}

// The same goes for a report on standard error.
fn refuse_to_print_on(output: Path?) {
  is_clash = io.is_same_file(output else "/dev/stdout", "/dev/stderr")
    or (output?.display() == "/dev/tty" and Terminal.is_terminal(:error))

  if not is_clash or keeps_nothing("/dev/stderr") { return }

  // A file that `-o` names is replaced, so the report would only be added to the old one.
  if output is some(named) and not is_stream(named) { return }
  fail Refusal.stderr_is_output
}

// Whether `path` leads to /dev/null or another of its driver's devices, such as /dev/zero. A tape
// or a terminal is a device too, but isn't one of those.
fn keeps_nothing(path: Path) -> Bool {
  found = file_details.metadata(path, follow: true) else return false
  found.kind is :char_device
    and found.major == file_details.metadata("/dev/null", follow: true)?.major
}

fn is_same_new_name(first: Path, second: Path) -> Bool {
  one = file_details.resolve_link(first)
  other = file_details.resolve_link(second)
  io.is_within(one, other) and io.is_within(other, one)
}

fn is_same_regular_file(first: Path, second: Path) -> Bool {
  io.is_same_file(first, second) and io.stat(first)?.kind == :file
}

fn report_error(exit_code: u8, message: Str) -> u8 {
  io.report(exit_code, "overlaid: {system.unquoted_line(message)}")
}

fn main() -> u8 {
  options = cli.read<Options>("overlaid") catch e { return cli.report(e) }
  match options.command {
    :compress(chosen) => compress(chosen)
    :expand(chosen) => expand(chosen)
  } catch failure {
    return match failure {
      Damage(damage) => report_error(1, damage.message)
      Mistake(mistake) => report_error(2, "in the layouts, {mistake}")
      Refusal(refusal) => report_error(2, refusal.message)
      StderrIsInput(_) => 2
      RecordsChanged(_) => report_error(3, "the file of records changed while being read")
      OutputTooOpen(file) =>
        report_error(3, "this disk can't keep {file.name} as private as the input")
      io.Error(error) => report_error(3, "{error}")
    }
  }

  0
}
