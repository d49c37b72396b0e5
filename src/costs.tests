import ./data_files { DataFiles, small_county }

// The small county, whose General fund also spends these amounts on A, B, C and so on, and has
// these revenues, each given as "amount,earmark". It has room for them all.
fn lettered_county(spending: [Usd], revenues: [Text]) -> DataFiles {
  var files = small_county()
  for n, amount in spending {
    name = Char(u8('A' + n))
    files = files.plus_rows(:services, "{name},All").plus_rows(:spending, "General,{name},{amount}")
  }

  for n, revenue in revenues { files = files.plus_rows(:revenues, "R{n},General,{revenue}") }
  files
}

// Returns what's tied of A, B, C and so on.
fn tied_column(spending: [Usd], revenues: [Text]) -> Text {
  lettered_county(spending, revenues).load().costs[3..].map(cost => "{cost.tied}").join(" ")
}

test "a cent that's left over goes to the largest remainder, or else to the earlier service" {
  expect tied_column([1, 2], ["1,All"]) == "0.33 0.67"
  expect tied_column([50, 50, 50], ["100,C; B; A"]) == "33.34 33.33 33.33"
  expect tied_column([100_000_000_000, 700_000_000_000, 100_000_000_000], ["600000000000,All"])
    == "66666666666.67 466666666666.67 66666666666.66"
}

test "the column is rounded once, and not for each source" {
  expect tied_column([1, 1, 1], ["0.01,All", "0.01,All", "0.01,All"]) == "0.01 0.01 0.01"
}

test "a service that's used up shows nothing left" {
  expect tied_column([100, 100, 100, 0, 0], ["200,A; B; C", "33.33,C; D; E"])
    == "66.67 66.66 100.00 0.00 0.00"
}

test "using services up doesn't add to what was entered, or take a cent from another source" {
  expect tied_column([1, 1, 1, 5], ["2.99,A; B; C", "2,D"]) == "1.00 1.00 0.99 2.00"
}

test "overdrafts of under half a cent are let pass if the column can still add up" {
  expect tied_column([100, 100, 100, 0], ["100,A; B; C", "133.34,A; B; D"])
    == "100.00 100.00 33.34 0.00"
}

test "overdrafts that make a whole cent aren't paid for twice, dropped, or put on another service" {
  expect lettered_county([1, 1, 1, 5], ["2,D", "3.01,A; B; C", "1,D"]).problems()
    == "revenues.csv:3: this would overdraw its purposes, by fractions of a cent that add up"
}
