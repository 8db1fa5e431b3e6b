// The command line and the files. Nothing else in the program uses a port.
import cli
import error
import io
import ./articles { Format }
import ./field_names { NameList }
import ./report { Report }

// Repairs prose that has been mangled by repeated escaping and mistaken decoding, and explains each
// change on standard error. Exits with 1 if a stretch is flagged, and with 2 on an error.
data Options {
  input: cli.File?,
  out: cli.File?,        // write the repaired article or folder here
  report: cli.File?,     // also write the explanations here, as JSON
  format: Format?,       // read each article as this, whatever its name
  fields: Bool,          // also repair titles, descriptions and alt text
  also: List<NameList>,  // more fields' names, separated by commas; turns on --fields
  quiet: Bool,           // print the summary without the explanations
}

Options is cli.Cli {
  input as "ARTICLE_OR_FOLDER",
  out as "-o --out",
  report as "-r --report",
  format as "-f --format",
  fields as "--fields",
  also as "--also NAMES",
  quiet as "-q --quiet"
}

const exit_flagged: u8 = 1
const exit_error: u8 = 2

// Nothing is written until the outputs have been found to be apart from the input, and nothing is
// ever removed or renamed.
claim before io.save { refuse_overlaps returned _ }
claim before io.save_or_print { refuse_overlaps returned _ }
claim before io.make_folders { refuse_overlaps returned _ }
claim never uses files except [files.read, io.save, io.save_or_print, io.make_folders]

fn main() -> u8 {
  options = cli.read<Options>("unmangle") catch e { return cli.report(e) }
  run(options) catch e { io.report(exit_error, "unmangle: {e}") }
}

fn run(options: Options) -> u8 {
  refuse_overlaps(options)

  var done = Report { articles: [] }
  if options.input is some(input) and io.stat(input.path())?.kind == :folder {
    out = options.out else fail error.other("a folder of articles needs --out")
    done = repair_folder(options, input.path(), out.path())
  } else {
    done.articles.push(repair_one(options))
  }

  if options.report is some(file) { io.save_or_print(file.path(), add => add(done.to_json())) }
  io.print_error(done.summary())
  if not done.failed.is_empty() { return exit_error }
  if done.flagged_count() > 0 { exit_flagged } else { 0 }
}

fn refuse_overlaps(options: Options) {
  refuse_overlap(options.out?.path(), options.input?.path(), "--out has to be apart from the input")
  refuse_overlap(
    options.report?.path(),
    options.input?.path(),
    "--report has to be apart from the input",
  )
  refuse_overlap(options.report?.path(), options.out?.path(), "--report has to be apart from --out")
}

fn refuse_overlap(first: Path?, second: Path?, message: LogLine) {
  a = first else return
  b = second else return
  if io.is_same_file(a, b) or io.is_within(a, b) or io.is_within(b, a) { fail error.other(message) }
}

// What can't be read or written is reported, and doesn't stop the others.
fn repair_folder(options: Options, folder: Path, out: Path) -> Report {
  var done = Report { articles: [] }
  entries = io.walk(
    folder,
    enter: below => not below.starts_with(".") and not below.contains("/."),
    on_failure: (below, e) => {
      _ = io.report(exit_error, "unmangle: {e}")
      done.failed.push(below)
    },
  )

  io.make_folders(out)
  for entry in entries {
    if entry.stat.kind != :file or articles.format_of_name(entry.name) is none { continue }
    article = repair(options, entry.name, io.read_text(entry.path), text => {
      save_inside(out, entry.name, text)
    }) catch e {
      _ = io.report(exit_error, "unmangle: {e}")
      done.failed.push(entry.name)
      continue
    }

    done.articles.push(article)
  }

  done
}

fn save_inside(folder: Path, name: Str, text: Str) {
  if name.cut_last('/') is (parent, some(_)) {
    io.make_folders(folder.inside(parent) else panic("a listed folder has an invalid name"))
  }

  io.save(folder.inside(name) else panic("a listed file has an invalid name"), text)
}

fn repair_one(options: Options) -> report.Article {
  name = options.input?.text() else "stdin"
  original = if options.input is some(file) {
    io.read_text(file.path())
  } else {
    read_stdin(options).into_text() else fail error.other("standard input isn't UTF-8")
  }

  out = options.out?.path()
  repair(options, name, original, text => io.save_or_print(out, add => add(text)))
}

// After `< article`, the original is a file too, and is protected like one that's named.
fn read_stdin(options: Options) -> List<u8> {
  input = io.open_stdin() else return io.read_stdin()
  if is_same_file(input, options.out?.path()) or is_same_file(input, options.report?.path()) {
    fail error.other("the output would overwrite standard input")
  }

  input.read_all()
}

fn is_same_file(file: io.File, other: Path?) -> Bool {
  other is some(path) and io.stat(path) is some(stat) and stat.is_same_file(file.stat())
}

// The changes are explained only once they've been written.
fn repair(
  options: Options,
  name: Str,
  original: Str,
  write: fn(Str) fails io.Error,
) -> report.Article {
  format = options.format else articles.guess_format(name, original)
  also = field_names.names_in(options.also)
  repaired = articles.repair(format, original, options.fields or not also.is_empty(), also, name)
  write(repaired.text)
  article = report.describe(name, format, original, repaired.findings)
  if not options.quiet {
    for stretch in article.stretches { io.print_error(stretch.explanation(name)) }
  }

  article
}
