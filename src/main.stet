// The command line, and the only code that reads the data folder.
import cli
import io
import printf
import ./bill
import ./loading { Invalid }
import ./money { dollars }
import ./region { AreaId, Region }
import ./sheet { Sheet }

// Builds static pages that show where a household's local taxes end up.
data Options { command: Command }

type Command =
  | check(data: cli.File)  // check the figures, and print each sample bill

Options is cli.Cli { command as "COMMAND" }

fn read_sheet(folder: Path, file: Sheet) -> Text {
  io.read_text("{folder}/{file.file()}") catch io.Error { reason: :not_utf8, .. } {
    fail Invalid { problems: [file.problem("it isn't UTF-8. Save it as \"CSV UTF-8\"")] }
  }
}

fn read_region(folder: Path) -> Region { loading.load(file => read_sheet(folder, file)) }

// Volunteers can compare these with real bills before they publish.
fn print_bills(region: Region) {
  for id: AreaId, area in region.areas {
    for home in region.homes {
      total = bill.bill_for(region, id, home.value).total()
      Console.print(printf.replace_control_chars("{area.name}, {home.name}: {dollars(total)}"))
    }
  }
}

fn run(command: Command) {
  match command {
    :check(data) => print_bills(read_region(data.path()))
  }
}

fn report(exit_code: u8, messages: [Text]) -> u8 {
  for message in messages { io.print_error(printf.replace_control_chars(message)) }
  exit_code
}

fn main() -> u8 {
  options = cli.read<Options>("tax-receipts") catch e { return cli.report(e) }
  run(options.command) catch failure {
    return match failure {
      Invalid(invalid) => report(1, invalid.problems.map(problem => problem.describe()))
      io.Error(e) => report(2, ["tax-receipts: {e.unquoted()}"])
    }
  }

  0
}
