// The command. This is the only module that touches files.
import cli
import io
import system
import ./archive { Damage }
import ./layouts { Mistake }

// Compresses files of fixed-length records that have several overlapping layouts.
data Options { command: Command }

type Command =
  | compress(Compress)  // make an archive of a file of records
  | expand(Expand)      // get the records back from an archive

data Compress {
  layouts: cli.File,  // the file that describes the possible layouts
  input: cli.File?,   // the records, or else standard input
  output: cli.File?,  // write the archive here, and not to standard output
  quiet: Bool,        // don't print the report of bits spent
}

data Expand {
  input: cli.File?,     // the archive, or else standard input
  output: cli.File?,    // write the records here, and not to standard output
  large_layouts: Bool,  // accept layouts that may take gigabytes of memory
}

Options is cli.Cli { command as "COMMAND" }

Compress is cli.Cli {
  layouts as "LAYOUTS", input as "RECORDS", output as "-o --output FILE", quiet as "-q --quiet"
}

Expand is cli.Cli { input as "ARCHIVE", output as "-o --output FILE" }

table Refusal     | message: Str {
  output_is_input | "the output would replace a file that's being read"
  terminal        | "an archive can't be shown on a terminal, so name a file with -o"
}

fn compress(options: Compress) {
  if options.output is none and Terminal.is_terminal(:output) { fail Refusal.terminal }
  refuse_to_replace(options.layouts, options.output)
  refuse_to_replace(options.input, options.output)
  layouts_text = io.read_text(options.layouts.path())
  var input = io.reader_or_stdin(options.input?.path())
  var report = ""
  io.save_or_print(options.output?.path(), write => {
    report = archive.compress(layouts_text, count => next_bytes(edit input, count), write).text()
  })

  if not options.quiet { io.print_error(report) }
}

fn expand(options: Expand) {
  refuse_to_replace(options.input, options.output)
  var input = io.reader_or_stdin(options.input?.path())
  io.save_or_print(options.output?.path(), write => {
    archive.expand(count => next_bytes(edit input, count), write, options.large_layouts)
  })
}

fn refuse_to_replace(input: cli.File?, output: cli.File?) {
  if input is some(read)
      and output is some(written)
      and io.is_same_file(read.path(), written.path()) {
    fail Refusal.output_is_input
  }
}

// Returns fewer than `count` bytes only at the end of the input.
fn next_bytes(edit input: io.Reader, count: Size) -> List<u8> {
  _ = input.fill(count)
  bytes = copy input.buffered().first_items(count)
  input.skip(bytes.size)
  bytes
}

fn report_error(exit_code: u8, message: Str) -> u8 {
  io.report(exit_code, "overlaid: {system.unquoted_line(message)}")
}

fn main() -> u8 {
  options = cli.read<Options>("overlaid") catch e { return cli.report(e) }
  match options.command {
    :compress(chosen) => compress(chosen)
    :expand(chosen) => expand(chosen)
  } catch failure {
    return match failure {
      Damage(damage) => report_error(1, damage.message)
      Mistake(mistake) => report_error(2, "in the layouts, {mistake}")
      Refusal(refusal) => report_error(2, refusal.message)
      io.Error(error) => report_error(3, "{error}")
    }
  }

  0
}
