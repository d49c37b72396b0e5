// The command line, and the only code that reads the data folder.
import cli
import error
import io
import printf
import ./folding { Threshold }
import ./loading { Invalid }
import ./publish { Changed, Locked, Occupied }
import ./region { Region }
import ./reports
import ./sheet { Sheet }
import ./site

// Nothing is written until the figures have been loaded, and then only by replacing the site.
claim before publish.replace_site(_, _, _) { loading.load returned _ }
claim never uses files except [files.read, publish.replace_site]

// Builds static pages that show where a household's local taxes end up.
data Options { command: Command }

type Command =
  | check(data: cli.File)                         // check the figures, and print each sample bill
  | costs(data: cli.File)                         // print what's tied, and where each tax goes
  | build(data: cli.File, site: cli.File, Build)  // write the site, in place of the last one

data Build {
  title: Title = "Local Tax Receipts",  // the name at the top of each page
  fold_below: Threshold = 1,            // fold items under this share of a bill into groups
}

type Title = Text where not it.is_blank(), "can't be blank"

Options is cli.Cli { command as "COMMAND" }
Build is cli.Cli { fold_below as "--fold-below PERCENT" }

data NotSaved { reason: Text }

// There's no revenues.csv to read, but these names look as if they were meant for it.
data UnreadRevenues { names: List<Text> }

fn read_sheet(folder: Path, file: Sheet) -> List<u8> { io.read("{folder}/{file.file()}") }

// Revenues may be left out, so a slip in the file's name would otherwise change every receipt with
// no message. If there's no data folder at all, reading the other files says so.
fn read_revenues(folder: Path) -> List<u8> {
  read_sheet(folder, :revenues) catch e {
    if e.reason is not :missing | :not_folder { fail e }
    all = io.list_names(folder) catch io.Error { reason: :missing | :not_folder, .. } { [] }
    names = all.filter(name => name.bytes.starts_with_no_case_ascii("revenue"))
    if not names.is_empty() { fail UnreadRevenues { names } }
    Sheet.revenues.header().into_bytes()
  }
}

fn read_region(folder: Path) -> Region {
  // This comes first, so that a mistake in another file doesn't hide unread revenues.
  revenues = read_revenues(folder)
  loading.load(file => {
    contents = if file is :revenues { revenues } else { read_sheet(folder, file) }
    contents.into_text()
      else fail Invalid { problems: [file.problem("it isn't UTF-8. Save it as \"CSV UTF-8\"")] }
  })
}

fn print_line(text: Str) { Console.print(printf.replace_control_chars(text)) }

fn build(region: Region, folder: Path, options: Build) {
  generator = site.Generator.new(region, options.title, options.fold_below)
  file_count = publish.replace_site(
    folder,
    site.parts_of(region),
    (part, add) => generator.generate(part, add),
  ) catch failure {
    fail NotSaved {
      reason: match failure {
        Occupied(occupied) => "its folder has \"{occupied.file}\", which this program didn't write"
        Changed(changed) => "\"{changed.file}\" changed while it was being copied. Build again"
        Locked(locked) =>
          "the folder \"{locked.folder}\" is read-only or closed. Unlock it, or move it"
        io.Error(e) => e.unquoted()
        error.Error(e) => e.operator_message()
      },
    }
  }

  receipt_count = region.areas.size * region.homes.size
  Console.print("Wrote {receipt_count.with_noun("receipt", "receipts")}, in {file_count} files.")
}

fn run(command: Command) {
  claim if command is :check(_) | :costs(_) { publish.replace_site never called }

  match command {
    :check(data) => reports.bills(read_region(data.path()), print_line)
    :costs(data) => reports.costs(read_region(data.path()), print_line)
    :build(data, folder, options) => build(read_region(data.path()), folder.path(), options)
  }
}

fn report(exit_code: u8, messages: [Text]) -> u8 {
  for message in messages { io.print_error(printf.replace_control_chars(message)) }
  exit_code
}

fn main() -> u8 {
  options = cli.read<Options>("tax-receipts") catch e { return cli.report(e) }
  run(options.command) catch failure {
    return match failure {
      Invalid(invalid) => report(1, invalid.problems.map(problem => problem.describe()))
      io.Error(e) => report(2, ["tax-receipts: {e.unquoted()}"])
      UnreadRevenues(unread) => report(2, unread.names.map(name => {
        "tax-receipts: the data has \"{name}\", but no revenues.csv that can be read. "
          + "Save the revenues as revenues.csv, or move this out of the folder"
      }))
      NotSaved(e) => report(3, ["tax-receipts: can't save the site: {e.reason}"])
    }
  }

  0
}
