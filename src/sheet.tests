fn problem_in_homes(text: Str) -> Text {
  {
    var names = Names.new(:homes)
    for row in rows_of(:homes, text) {
      _ = names.define(row, "home")
      _ = row.amount("value")
    }
  } catch problem {
    return problem.describe()
  }

  "no problem"
}

test "a file is read as a spreadsheet saves it" {
  rows = rows_of(:homes, "\u{feff} Value ,Home,Notes,\r\n,,,\r\n\"$1,500\", Café ,from Jo,\r\n")
  expect rows.size == 1 and rows[0].line == 3
  expect rows[0].required("home") == "Café" and rows[0].amount("value") == 1500
}

test "a file is read to its end, past blank rows, with or without a last line break" {
  (gap, ending) = (each("\n", "\n\n", "\r\n , \r\n"), each("", "\n"))
  names = List.filled_by(3000, n => "H{n}")
  text = "home,value\n{names.map(name => "{name},1").join(gap)}{ending}"
  expect rows_of(:homes, text).map(row => row.text_or_blank("home")) == names
}

test "the columns have to be the right ones" {
  expect problem_in_homes("") == `homes.csv: the column "home" is missing`
  expect problem_in_homes("home\n") == `homes.csv: the column "value" is missing`
  expect problem_in_homes("home,valeu\n")
    == `homes.csv: there's an unknown column "valeu". The columns are home, value, notes`
}

test "a column that's there twice, or a row that's short of cells, is refused" {
  expect problem_in_homes("home,value,Value\nFlat,1,2\n").starts_with("homes.csv:1: ")
  expect problem_in_homes("home,value,notes\nFlat,1\n").starts_with("homes.csv:2: ")
}

test "an amount that was split at its comma is refused" {
  expect problem_in_homes("home,value\nFlat,90,000\n").starts_with("homes.csv:2: ")
  expect problem_in_homes("home,value,\nFlat,90,000\n") == `homes.csv:2: "000" is under no heading`
}

test "a bad cell is reported with its line" {
  expect problem_in_homes("home,value\n\nFlat,\n") == `homes.csv:3: "value" is blank`
  expect problem_in_homes("home,value\nFlat,-4\n")
    == `homes.csv:2: value "-4" isn't dollars and cents from 0 to a trillion`
}

test "names that differ only in capitals or spacing are the same" {
  expect problem_in_homes("home,value\nBig flat,1\nBIG  Flat,2\n")
    == `homes.csv:3: "BIG  Flat" is listed twice`
}

test "accented capitals don't matter either, but accents do, and so does all of a long name" {
  expect key_of("ÉCOLE") == key_of("école") and key_of("e\u{301}cole") == key_of("école")
  expect key_of("école") != key_of("ecole")
  expect key_of("Ward 1 1") != key_of("Ward 11")

  long = "Consolidated ".repeat(40)
  expect key_of("{long}East") != key_of("{long}West")
}

test "a list of names has no blank ones" {
  rows = rows_of(:districts, "district,covers\nCity,North ; South\nPort,;\n")
  expect rows[0].names("covers") == ["North", "South"]
  expect rows[1].names("covers") fails Problem { line: 3, .. }
}
