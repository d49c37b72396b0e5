import ./data_files { DataFiles, small_county }

// The small county, whose General fund spends $60 on Police and $20 on Fire, and passes $20 to
// Library, which spends $50 on Books. It has these revenues, two general taxes, and then these
// others, each given as "fund,earmark,raises".
fn with_income(revenues: Str = "", taxes: [Text] = []) -> DataFiles {
  small_county()
    .with_rows(:taxes, "County,Levy,5,General,\nCity,Own,1,General,")
    .plus_column(:taxes, "raises", ["", ""])
    .plus_rows(:taxes, List.filled_by(taxes.size, n => "City,Tax {n},1,{taxes[n]}\n").join(""))
    .plus_rows(:revenues, revenues)
}

// Returns what's left of Police, Fire, the transfer and Books, and then of anything that was added.
fn left_in(files: DataFiles) -> List<Text> {
  files.load().budget.funds
    .flat_map(
      fund => fund.spending.map(item => item.left()) + fund.transfers.map(item => item.left())
    )
    .map(left => fine.float_dollars(left).to_fixed(4).without_trailing_zeros())
}

// Returns where each $100 of each tax goes. The first two are general taxes.
fn shares_in(files: DataFiles) -> List<Text> {
  region = files.load()
  region.taxes.map(traced => {
    traced.divide(100)
      .map(part => "{region.budget.services[part.service].name} {part.amount}")
      .join(", ")
  })
}

test "a general tax pays nothing toward what's wholly covered" {
  shares = shares_in(with_income(taxes: ["General,Fire,20"]))
  expect shares[0] == "Police 75.00, Books 25.00" and shares[2] == "Fire 100.00"
}

test "income with no earmark, or of nothing, changes no share" {
  files = with_income(revenues: "Rents,General,30,\nGift,Library,0,Fire\n", taxes: [
    "General,,40", "General,Safety,0",
  ])
  expect shares_in(files) == shares_in(with_income(taxes: ["General,,", "General,Safety,"]))
}

test "tied money comes off the transfers that it crosses, and no others" {
  expect left_in(with_income(revenues: "Gift,General,15,Books\n")) == ["60", "20", "5", "35"]
  expect left_in(with_income(revenues: "Gift,Library,15,Books\n")) == ["60", "20", "20", "35"]
}

test "the narrowest earmark goes first, and a service that's named twice counts once" {
  files =
    with_income(revenues: "Grant,General,20,Safety\n", taxes: ["General,Police; police; POLICE,40"])
  expect left_in(files) == ["10", "10", "20", "50"]
}

test "a service that nothing is spent on still makes an earmark wider" {
  expect left_in(
    with_income(revenues: "Grant,General,20,Police; Idle; Unused\nGift,General,40,Safety\n")
      .plus_rows(:services, "Idle,Other\nUnused,Other\n")
  ) == ["10", "10", "20", "50"]
}

test "among equals, revenues go before taxes, each in file order" {
  (safety, leisure) = ("Safety", "Fire; Books")
  safety_first: List<Text> = ["30", "5", "10", "40"]
  expect left_in(with_income(revenues: "A,General,40,{safety}\nB,General,15,{leisure}\n"))
    == safety_first
  expect left_in(with_income(revenues: "Z,General,40,{safety}\n", taxes: ["General,{leisure},15"]))
    == safety_first

  expect left_in(with_income(taxes: ["General,{safety},40", "General,{leisure},15"]))
    == safety_first
  expect left_in(with_income(revenues: "B,General,15,{leisure}\n", taxes: ["General,{safety},40"]))
    == ["26.8966", "5.6034", "12.5", "42.5"]
}

test "a tied tax is divided at its turn, and any other earmarked tax at the end" {
  files = with_income(
    revenues: "Fines,General,40,Police\nGift,General,10,Fire; Books; Idle\n",
    taxes: ["General,Safety,20", "General,Safety,"],
  )
  shares = shares_in(files.plus_rows(:services, "Idle,Other\n"))
  expect shares[2] == "Police 50.00, Fire 50.00" and shares[3] == "Police 60.00, Fire 40.00"
}

test "a source that would overdraw a spending or a transfer is refused at its line" {
  expect with_income(revenues: "Rents,General,1,\nFees,General,20.01,Fire\n").problems()
    == `revenues.csv:3: this would overdraw what "General" spends on "Fire", which has $20.00 left at its turn`
  expect with_income(revenues: "Gift,General,5,Books\n", taxes: ["General,Books,15.01"]).problems()
    == `taxes.csv:4: this would overdraw the transfer from "General" to "Library", which has $15.00 left at its turn`
}

test "a source that reaches none of its purposes is refused at its line" {
  expect with_income(revenues: "Fees,Library,1,Fire\n").problems()
    == `revenues.csv:2: at its turn, "Library" has nothing left to pay for that this is earmarked for`
  expect with_income(revenues: "Fees,General,20,Fire\n", taxes: ["General,Fire,1"])
    .problems()
    .starts_with("taxes.csv:4: at its turn")
}

test "each tax that's left nothing to pay for is refused at its line" {
  reason = "tied money already pays for everything that this tax may pay for"
  expect with_income(
    revenues: "Fees,General,20,Fire\nGift,General,20,Books\nFines,Library,30,Books\n",
    taxes: ["General,Fire,", "General,Safety,", "Library,,0"],
  ).problems() == "taxes.csv:4: {reason}\ntaxes.csv:6: {reason}"
}

test "what's left or overdrawn by under half a cent is used up" {
  // The first source leaves $19.9975 of Fire, or $19.9925 if it's 3 cents.
  (first, second) = each(("0.01", "20"), ("0.03", "19.99"))
  files = with_income(revenues: "A,General,{first},Safety\nB,General,{second},Fire; Idle\n")
    .plus_rows(:services, "Idle,Other\n")

  expect left_in(files)[1] == "0" and not shares_in(files)[0].contains("Fire")
}

test "half a cent is neither used up nor forgiven" {
  first = with_income(revenues: "A,General,0.02,Safety\n").plus_rows(:services, "Idle,Other\n")
  expect left_in(first.plus_rows(:revenues, "B,General,19.99,Fire; Idle\n"))[1] == "0.005"
  expect first.plus_rows(:revenues, "B,General,20,Fire; Idle\n")
    .problems()
    .starts_with("revenues.csv:3: this would overdraw")
}

test "many small sources use up a huge spending exactly" {
  fees = List.filled_by(1000, n => "Fee {n},Library,0.01,Fire\n").join("")
  expect left_in(
    with_income(revenues: "{fees}Grant,Library,999999999990,Fire\n")
      .plus_rows(:spending, "Library,Fire,1000000000000\n")
  ) == ["60", "20", "20", "50", "0"]
}

test "a tax isn't lost down a transfer to a fund whose last crumbs were used up" {
  // The gift leaves a cent of the transfer, and a third of a cent of each thing that it leads to.
  expect shares_in(
    with_income(revenues: "Gift,General,2.99,Arts\n")
      .plus_rows(:services, "Dance,Arts\nMusic,Arts\nMurals,Arts\n")
      .plus_rows(:funds, "Trust\n")
      .plus_rows(:spending, "Trust,Dance,1\nTrust,Music,1\nTrust,Murals,1\n")
      .plus_rows(:transfers, "General,Trust,3\n")
  )[0] == "Police 60.00, Fire 20.00, Books 20.00"
}

test "tied money far down a chain of funds is taken off or refused, however small its share" {
  far = each(95..120)
  chain = List.filled_by(120, n => n)
  problems = with_income(revenues: "Gift,F0,0.01,S{far}\n")
    .plus_rows(:services, chain.map(n => "S{n},Far\n").join(""))
    .plus_rows(:funds, chain.map(n => "F{n}\n").join(""))
    .plus_rows(:spending, chain.map(n => "F{n},S{n},999000\n").join(""))
    .plus_rows(:transfers, chain[1..].map(n => "F{n - 1},F{n},1000\n").join(""))
    .problems()

  expect problems == "no problem" or (far > 100 and problems.contains("nothing left to pay for"))
}
