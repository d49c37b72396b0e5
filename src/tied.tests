import ./fixtures { small_county }
import ./loading
import ./sheet { Sheet }

// The small county's General fund spends $60 on Police and $20 on Fire, and passes $20 to Library,
// which spends $50 on Books. These are added to its files. A tax is given as "fund,earmark,raises".
data Additions { revenues: Text = "", taxes: List<Text> = [], other: List<(Sheet, Text)> = [] }

fn region_with(added: Additions) -> Region {
  loading.load(file => match file {
    :revenues => small_county(file) + added.revenues
    :taxes =>
      "district,tax,mills,fund,earmark,raises\nCounty,Levy,5,General,,\nCity,Own,1,General,,\n"
        + List.filled_by(added.taxes.size, n => "City,Tax {n},1,{added.taxes[n]}\n").join("")
    else =>
      small_county(file) + added.other.filter(rows => rows.0 == file).map(rows => rows.1).join("")
  })
}

fn problems_with(added: Additions) -> Text {
  _ = region_with(added) catch e { return e.problems.map(p => p.describe()).join("\n") }
  "no problem"
}

// Returns what's left of Police, Fire, the transfer and Books, and then of anything that was added.
fn left_with(added: Additions) -> List<Text> {
  region_with(added).budget.funds
    .flat_map(
      fund => fund.spending.map(item => item.left()) + fund.transfers.map(item => item.left())
    )
    .map(left => fine.float_dollars(left).to_fixed(4).without_trailing_zeros())
}

// Returns where each $100 of each tax goes. The first two are general taxes.
fn shares_with(added: Additions) -> List<Text> {
  region = region_with(added)
  region.taxes.map(traced => {
    parts = traced.divide(100)
    List
      .filled_by(
        parts.size,
        at => "{region.budget.services[traced.shares[at].service].name} {parts[at]}",
      )
      .join(", ")
  })
}

test "a general tax pays nothing toward what's wholly covered" {
  shares = shares_with(Additions { taxes: ["General,Fire,20"] })
  expect shares[0] == "Police 75.00, Books 25.00" and shares[2] == "Fire 100.00"
}

test "income with no earmark, or of nothing, changes no share" {
  expect shares_with(Additions {
    revenues: "Rents,General,30,\nGift,Library,0,Fire\n",
    taxes: ["General,,40", "General,Safety,0"],
  }) == shares_with(Additions { taxes: ["General,,", "General,Safety,"] })
}

test "tied money comes off the transfers that it crosses, and no others" {
  expect left_with(Additions { revenues: "Gift,General,15,Books\n" }) == ["60", "20", "5", "35"]
  expect left_with(Additions { revenues: "Gift,Library,15,Books\n" }) == ["60", "20", "20", "35"]
}

test "the narrowest earmark goes first, and a service that's named twice counts once" {
  expect left_with(Additions {
    revenues: "Grant,General,20,Safety\n",
    taxes: ["General,Police; police; POLICE,40"],
  }) == ["10", "10", "20", "50"]
}

test "a service that nothing is spent on still makes an earmark wider" {
  expect left_with(Additions {
    revenues: "Grant,General,20,Police; Idle; Unused\nGift,General,40,Safety\n",
    other: [(:services, "Idle,Other\nUnused,Other\n")],
  }) == ["10", "10", "20", "50"]
}

test "among equals, revenues go before taxes, each in file order" {
  (safety, leisure) = ("Safety", "Fire; Books")
  safety_first: List<Text> = ["30", "5", "10", "40"]
  expect left_with(Additions { revenues: "A,General,40,{safety}\nB,General,15,{leisure}\n" })
    == safety_first
  expect left_with(Additions {
    revenues: "Z,General,40,{safety}\n",
    taxes: ["General,{leisure},15"],
  }) == safety_first

  expect left_with(Additions { taxes: ["General,{safety},40", "General,{leisure},15"] })
    == safety_first
  expect left_with(Additions {
    revenues: "B,General,15,{leisure}\n",
    taxes: ["General,{safety},40"],
  }) == ["26.8966", "5.6034", "12.5", "42.5"]
}

test "a tied tax is divided at its turn, and any other earmarked tax at the end" {
  shares = shares_with(Additions {
    revenues: "Fines,General,40,Police\nGift,General,10,Fire; Books; Idle\n",
    taxes: ["General,Safety,20", "General,Safety,"],
    other: [(:services, "Idle,Other\n")],
  })

  expect shares[2] == "Police 50.00, Fire 50.00" and shares[3] == "Police 60.00, Fire 40.00"
}

test "a source that would overdraw a spending or a transfer is refused at its line" {
  expect problems_with(Additions { revenues: "Rents,General,1,\nFees,General,20.01,Fire\n" })
    == `revenues.csv:3: this would overdraw what "General" spends on "Fire", which has $20.00 left at its turn`
  expect problems_with(Additions {
    revenues: "Gift,General,5,Books\n",
    taxes: ["General,Books,15.01"],
  })
    == `taxes.csv:4: this would overdraw the transfer from "General" to "Library", which has $15.00 left at its turn`
}

test "a source that reaches none of its purposes is refused at its line" {
  expect problems_with(Additions { revenues: "Fees,Library,1,Fire\n" })
    == `revenues.csv:2: at its turn, "Library" has nothing left to pay for that this is earmarked for`
  expect problems_with(Additions { revenues: "Fees,General,20,Fire\n", taxes: ["General,Fire,1"] })
    .starts_with("taxes.csv:4: at its turn")
}

test "each tax that's left nothing to pay for is refused at its line" {
  reason = "tied money already pays for everything that this tax may pay for"
  expect problems_with(Additions {
    revenues: "Fees,General,20,Fire\nGift,General,20,Books\nFines,Library,30,Books\n",
    taxes: ["General,Fire,", "General,Safety,", "Library,,0"],
  }) == "taxes.csv:4: {reason}\ntaxes.csv:6: {reason}"
}

test "what's left or overdrawn by under half a cent is used up" {
  // The first source leaves $19.9975 of Fire, or $19.9925 if it's 3 cents.
  (first, second) = each(("0.01", "20"), ("0.03", "19.99"))
  added = Additions {
    revenues: "A,General,{first},Safety\nB,General,{second},Fire; Idle\n",
    other: [(:services, "Idle,Other\n")],
  }

  expect left_with(added)[1] == "0" and not shares_with(added)[0].contains("Fire")
}

test "half a cent is neither used up nor forgiven" {
  other: List<(Sheet, Text)> = [(:services, "Idle,Other\n")]
  first = "A,General,0.02,Safety\n"
  expect left_with(Additions { revenues: "{first}B,General,19.99,Fire; Idle\n", other })[1]
    == "0.005"
  expect problems_with(Additions { revenues: "{first}B,General,20,Fire; Idle\n", other })
    .starts_with("revenues.csv:3: this would overdraw")
}

test "many small sources use up a huge spending exactly" {
  fees = List.filled_by(1000, n => "Fee {n},Library,0.01,Fire\n").join("")
  expect left_with(Additions {
    revenues: "{fees}Grant,Library,999999999990,Fire\n",
    other: [(:spending, "Library,Fire,1000000000000\n")],
  }) == ["60", "20", "20", "50", "0"]
}

test "a tax isn't lost down a transfer to a fund whose last crumbs were used up" {
  // The gift leaves a cent of the transfer, and a third of a cent of each thing that it leads to.
  expect shares_with(Additions {
    revenues: "Gift,General,2.99,Arts\n",
    other: [
      (:services, "Dance,Arts\nMusic,Arts\nMurals,Arts\n"),
      (:funds, "Trust\n"),
      (:spending, "Trust,Dance,1\nTrust,Music,1\nTrust,Murals,1\n"),
      (:transfers, "General,Trust,3\n"),
    ],
  })[0] == "Police 60.00, Fire 20.00, Books 20.00"
}

test "tied money far down a chain of funds is taken off or refused, however small its share" {
  far = each(95..120)
  chain = List.filled_by(120, n => n)
  problems = problems_with(Additions {
    revenues: "Gift,F0,0.01,S{far}\n",
    other: [
      (:services, chain.map(n => "S{n},Far\n").join("")),
      (:funds, chain.map(n => "F{n}\n").join("")),
      (:spending, chain.map(n => "F{n},S{n},999000\n").join("")),
      (:transfers, chain[1..].map(n => "F{n - 1},F{n},1000\n").join("")),
    ],
  })

  expect problems == "no problem" or (far > 100 and problems.contains("nothing left to pay for"))
}
