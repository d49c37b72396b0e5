// The files that volunteers would write. A test starts from `small_county()`, `town()` or a
// generated county's files, changes what it's about, and then loads them.
import ./loading
import ./region { Region }
import ./sheet { Sheet }

pub type DataFiles { texts: List<Text> }

pub fn DataFiles.new(text_of: fn(Sheet) -> Text) -> DataFiles {
  DataFiles { texts: Sheet.all.map(file => text_of(file)) }
}

// A county that's valid as it is. Its Town pays the city as well as the county.
pub fn small_county() -> DataFiles {
  DataFiles(file => match file {
    :services => "service,group\nPolice,Safety\nFire,Safety\nBooks,Culture\n"
    :funds => "fund\nGeneral\nLibrary\n"
    :spending => "fund,service,amount\nGeneral,Police,60\nGeneral,Fire,20\nLibrary,Books,50\n"
    :transfers => "from,to,amount\nGeneral,Library,20\n"
    :revenues => "source,fund,amount,earmark\n"
    :areas => "area\nTown\nFarms\n"
    :districts => "district,covers\nCounty,*\nCity,Town\n"
    :taxes =>
      "district,tax,mills,fund,earmark\nCounty,Levy,5,General,\nCity,Guard,2,General,Safety\n"
    :homes => "home,value\nHouse,200000\n"
  })
}

// The small county, with a grant and a levy that are tied, and a rent and a levy that aren't.
pub fn tied_county() -> DataFiles {
  small_county()
    .with_text(:revenues, """
      source,fund,amount,earmark,about
      Rents,General,3,,
      State <grant>,General,15,Books,For new <books>.
      Fines,Library,5,Culture,
      """)
    .plus_column(:taxes, "raises", ["30", "40.02"])
}

// A town with one fund, area, district and home. It needs services, spending and taxes.
pub fn town() -> DataFiles {
  DataFiles(file => match file {
    :services | :spending | :transfers | :revenues => "{file.header()}\n"
    :funds => "fund\nGeneral\n"
    :areas => "area\nCenter\n"
    :districts => "district,covers\nTown,*\n"
    :taxes => "district,tax,mills,fund,earmark,raises\n"
    :homes => "home,value\nHouse,100000\n"
  })
}

pub fn DataFiles.text_of(self, file: Sheet) -> Text { @texts[Int(file)] }

// Replaces a whole file, with its headings.
pub fn DataFiles.with_text(take self, file: Sheet, text: Str) -> DataFiles {
  @texts[Int(file)] = text
  self
}

// Replaces the rows under a file's headings.
pub fn DataFiles.with_rows(self, file: Sheet, rows: Str) -> DataFiles {
  @with_text(file, "{@text_of(file).lines()[0]}\n{rows}")
}

// Adds rows at the end of a file.
pub fn DataFiles.plus_rows(self, file: Sheet, rows: Str) -> DataFiles {
  @with_text(file, "{@text_of(file).trim_suffix("\n")}\n{rows}")
}

// Adds a column to a file. It takes a cell for each row.
pub fn DataFiles.plus_column(self, file: Sheet, heading: Str, cells: [Text]) -> DataFiles {
  lines = @text_of(file).lines()
  expect lines.size == 1 + cells.size
  rows = List.filled_by(cells.size, at => "{lines[at + 1]},{cells[at]}\n")
  @with_text(file, "{lines[0]},{heading}\n{rows.join("")}")
}

pub fn DataFiles.load(self) -> Region { loading.load(file => @text_of(file)) }

// Returns the mistakes as the program reports them, one to a line.
pub fn DataFiles.problems(self) -> Text {
  _ = @load() catch e {
    return e.problems.map(problem => problem.describe()).join("\n")
  }

  "no problem"
}
