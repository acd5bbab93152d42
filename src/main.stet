// The command. With its parts, this is the only module that touches files.
part places, inputs, outputs

import cli
import file_changes { SaveOptions }
import file_details
import io
import system { FileId, OpenFile }
import unix { Metadata }
import ./archive { Damage }
import ./flaws { MaxFlaws }
import ./layouts { Mistake }
import ./printing { as_printed }

// Compresses files of fixed-length records that have several overlapping layouts.
data Options { command: Command }

type Command =
  | compress(Compress)  // make an archive of a file of records
  | expand(Expand)      // get the records back from an archive

data Compress {
  layouts: cli.File,    // the file that describes the possible layouts
  input: cli.File?,     // the records, or else standard input
  output: cli.File?,    // write the archive here, and not to standard output
  report: cli.File?,    // write the report here, and not to standard error
  flaws: MaxFlaws = 0,  // let a record take a layout in which up to N of its fields are flawed
  quiet: Bool,          // don't print the report of bits spent
}

data Expand {
  input: cli.File?,     // the archive, or else standard input
  output: cli.File?,    // write the records here, and not to standard output
  large_layouts: Bool,  // accept layouts that may take gigabytes of memory
}

Options is cli.Cli { command as "COMMAND" }

Compress is cli.Cli {
  layouts as "LAYOUTS",
  input as "RECORDS",
  output as "-o --output FILE",
  report as "--report FILE",
  flaws as "--flaws N",
  quiet as "-q --quiet"
}

Expand is cli.Cli { input as "ARCHIVE", output as "-o --output FILE" }

fn compress(options: Compress) {
  (records, output) = (Place.of(options.input, :stdin), Place.of(options.output, :stdout))
  inputs = [Place.named(options.layouts.path()), records]
  refuse_to_write_on(inputs, output)
  if options.report?.path() is some(path) {
    refuse_to_write_on(inputs, :named(path))
    refuse_to_share(path, output)
  }

  if output is :stdout and Terminal.is_terminal(:output) { fail Refusal.terminal }
  layouts_text = io.read_text(options.layouts.path())
  input = Input.open(records)
  if options.report?.path() is some(path) {
    with_report_file(path, input, keep => {
      write_archive(layouts_text, options.flaws, input, output, text => keep(as_printed(text)))

      // On a disk that ignores case, two new names may only now turn out to be one.
      refuse_to_share(path, output)
    })
  } else if options.quiet {
    write_archive(layouts_text, options.flaws, input, output, _ => {})
  } else {
    refuse_to_print_on(output)

    // What's printed can't be taken back, so it waits until the archive has been saved.
    var report = ""
    write_archive(layouts_text, options.flaws, input, output, text => report.add(text))
    io.print_error(report)
  }
}

// `keep` gets the report before an `-o` file is replaced, so if it fails, that stays as it was.
fn write_archive(
  layouts_text: Str,
  max_flaws: MaxFlaws,
  input: Input,
  output: Place,
  keep: fn(Str) fails io.Error,
) {
  var reader = input.reader()
  write_output(output, input, write => {
    report = archive.compress(
      layouts_text,
      count => input.next_records(edit reader, count),
      write,
      max_flaws,
    )
    keep(report.text())
  })
}

fn expand(options: Expand) {
  (source, output) = (Place.of(options.input, :stdin), Place.of(options.output, :stdout))
  refuse_to_write_on([source], output)
  input = Input.open(source)
  var reader = input.reader()
  write_output(output, input, write => {
    archive.expand(count => next_bytes(edit reader, count), write, options.large_layouts)
  })
}

fn report_error(exit_code: u8, message: Str) -> u8 {
  io.report(exit_code, "overlaid: {system.unquoted_line(message)}")
}

fn main() -> u8 {
  options = cli.read<Options>("overlaid") catch e { return cli.report(e) }
  match options.command {
    :compress(chosen) => compress(chosen)
    :expand(chosen) => expand(chosen)
  } catch failure {
    return match failure {
      Damage(damage) => report_error(1, damage.message)
      Mistake(mistake) => report_error(2, "in the layouts, {mistake}")
      Refusal(refusal) => report_error(2, refusal.message)
      StderrIsInput(_) => 2
      RecordsChanged(_) => report_error(3, "the file of records changed while being read")
      OutputTooOpen(file) =>
        report_error(3, "this disk can't keep {file.name} as private as the input")
      io.Error(error) => report_error(3, "{error}")
    }
  }

  0
}
