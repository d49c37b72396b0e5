// Reads the CSV files that volunteers fill in, and says where they've gone wrong.
import csv
import unicode
import ./money { Amount, Mills }

// Each file of the data folder, with the columns that it must have and those that it may have. A
// file only refers to names from those above it.
pub table Sheet | required: Str                     | optional: Str {
  services      | "service group"                   | "about"
  funds         | "fund"                            | "about"
  spending      | "fund service amount"             | ""
  transfers     | "from to amount"                  | ""
  revenues      | "source fund amount earmark"      | "about"
  areas         | "area"                            | "about"
  districts     | "district covers"                 | "about"
  taxes         | "district tax mills fund earmark" | "exemption flat raises about"
  homes         | "home value"                      | ""
}

pub fn Sheet.file(self) -> Text { "{@name}.csv" }

// Returns the text of a file with no rows.
pub fn Sheet.header(self) -> Text { @required.replace(" ", ",") }

// Every file may have a column of notes, which are for the volunteers and aren't published.
fn Sheet.columns(self) -> List<Text> {
  "{@required} {@optional} notes".words().map(word => Text(word))
}

// A mistake in the data. Its line is none if it's about a whole file.
pub data Problem { sheet: Sheet, line: Int?, message: Text }

pub fn Sheet.problem(self, message: Str) -> Problem { Problem { sheet: self, line: none, message } }

pub fn Problem.describe(self) -> Text {
  place = if @line is some(line) { "{@sheet.file()}:{line}" } else { @sheet.file() }
  "{place}: {@message}"
}

pub type Row { sheet: Sheet, line: Int, cells: Map<Text, Text> }

// Returns the rows under the header, without the blank ones.
pub fn rows_of(sheet: Sheet, text: Str) -> List<Row> {
  {
    var reader = csv.named_reader(text, ','), rows = List<Row>()
    reader.rename_columns(name => unicode.trim(name).lower_ascii())
    check_columns(sheet, reader.names)
    while reader.next() {
      var row = Row { sheet, line: reader.line, cells: Map() }
      for at, cell in reader.row {
        if looks_blank(cell) { continue }
        if reader.names[at].is_empty() { fail row.problem("\"{cell}\" is under no heading") }
        row.cells[reader.names[at]] = unicode.trim(cell)
      }

      if not row.cells.is_empty() { rows.push(row) }
    }

    rows
  } catch csv.ParseError(e) {
    fail Problem { sheet, line: e.line, message: "{e.kind.message()}" }
  }
}

fn looks_blank(cell: Str) -> Bool { key_of(cell).is_empty() }

// An unknown column is refused, since a misspelled "exemption" would otherwise change every bill.
fn check_columns(sheet: Sheet, names: [Text]) {
  known = sheet.columns()
  if names.first_where(name => not name.is_empty() and not known.has(name)) is some(name) {
    fail sheet.problem("there's an unknown column \"{name}\". The columns are {known.join(", ")}")
  }

  for column in sheet.required.words() {
    if not names.has(column) { fail sheet.problem("the column \"{column}\" is missing") }
  }
}

pub fn Row.problem(self, message: Str) -> Problem {
  Problem { sheet: @sheet, line: @line, message }
}

pub fn Row.has(self, column: Str) -> Bool { @cells.has(column) }

pub fn Row.text_or_blank(self, column: Str) -> Text { @cells.get(column) else "" }

pub fn Row.required(self, column: Str) -> Text {
  @cells.get(column) else fail @problem("\"{column}\" is blank")
}

// Returns none if a cell is blank, and otherwise what `read_cell` makes of it.
pub fn Row.optional<T>(self, column: Str, read_cell: fn(Row, Str) -> T fails Problem) -> T? {
  if @has(column) { read_cell(self, column) } else { none }
}

// Reads a cell of names with semicolons between them.
pub fn Row.names(self, column: Str) -> List<Text> {
  claim if succeeds {
    parts = @text_or_blank(column).parts(';')
    result.size == parts.size and every at, part in parts { result[at] == unicode.trim(part) }
  }

  names = @required(column).split(';').map(name => Text(unicode.trim(name)))
  if names.has("") {
    fail @problem("\"{column}\" has a semicolon with no name beside it")
  }

  names
}

pub fn Row.amount(self, column: Str) -> Amount {
  text = @required(column)
  money.parse_amount(text)
    else fail @problem("{column} \"{text}\" isn't dollars and cents from 0 to a trillion")
}

pub fn Row.mills(self, column: Str) -> Mills {
  text = @required(column)
  money.parse_mills(text)
    else fail @problem("{column} \"{text}\" isn't a number from 0 to 1000, with up to 6 decimals")
}

// The names that one file defines, which others refer to. Capitals and spacing don't matter.
pub type Names { sheet: Sheet, positions: Map<Text, Int> }
  claim every at, entry in @positions.entry_list() { entry.value == at }

// Text that's pasted from a PDF or a web page may have no-break spaces, and marks that can't be
// seen.
pub fn key_of(name: Str) -> Text {
  var visible = ""
  for char in name.chars {
    if not unicode.is_default_ignorable(char) { visible.push_char(char) }
  }

  unicode.name_key(unicode.words(visible).join(" "))
}

pub spec fn Names.keys(self) -> [Text] { @positions.entry_list().map(entry => entry.key) }

pub fn Names.new(sheet: Sheet) -> Names { Names { sheet, positions: Map() } }

// Gives the name in a row's column the next position, and returns that name.
pub fn Names.define(edit self, row: Row, column: Str) -> Text {
  claim if succeeds {
    result == row.text_or_blank(column) and @keys() == (old self).keys() + [key_of(result)]
  }

  claim if fails { @keys() == (old self).keys() }

  name = row.required(column)
  if @find(name) is not none { fail row.problem("\"{name}\" is listed twice") }
  next = @positions.size
  @positions[key_of(name)] = next
  name
}

pub fn Names.find(self, name: Str) -> Int? {
  claim if result is some(at) { 0 <= at < @keys().size }
  claim every at, key in @keys() { (result == at) == (key == key_of(name)) }

  @positions.get(key_of(name))
}

// Returns the position of a name that a row refers to.
pub fn Names.look_up(self, row: Row, name: Str) -> Int {
  @find(name) else fail row.problem("\"{name}\" isn't in {@sheet.file()}")
}
