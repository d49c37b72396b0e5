// These tests run the real main on a simulated machine.
import file_details
import server/scenarios {
  CommandResult, check_all_or_nothing, check_concurrent, main_host, read_file, remove_file,
  run_command, write_file,
}
import system { FakeDisk }
import ./data_files { DataFiles, small_county, town }
import ./fixtures
import ./pages/reading { amounts_in, between }

// Runs a test's commands on a machine that has these files in the folder "data". It leaves out
// revenues.csv if that has no rows.
fn with_data(files: DataFiles, scene: fn()) {
  scenarios.run(main, autostart: false, () => {
    for file in Sheet.all {
      if file is :revenues and files.text_of(file).lines().size == 1 { continue }
      write_file("data/{file.file()}", files.text_of(file))
    }

    scene()
  })
}

// Here revenues.csv is there, with only its headings.
fn with_small_county(scene: fn()) {
  with_data(small_county(), () => {
    write_file("data/revenues.csv", small_county().text_of(:revenues))
    scene()
  })
}

fn small_town() -> DataFiles {
  town()
    .with_rows(:services, "Police,Safety\nLibraries,Culture")
    .with_rows(:spending, "General,Police,8000\nGeneral,Libraries,2000")
    .with_rows(:taxes, "Town,General levy,8,General,,")
}

fn with_small_town(scene: fn()) { with_data(small_town(), scene) }

// A town whose General fund passes $400 to a Leisure fund, which also has $200 of pool fees.
fn leisure_town() -> DataFiles {
  town()
    .with_rows(:services, "Police,Safety\nLibraries,Culture\nParks,Culture\nPool,Culture")
    .with_rows(:funds, "General\nLeisure")
    .with_rows(:spending, """
      General,Police,600
      Leisure,Libraries,500
      Leisure,Parks,300
      Leisure,Pool,200
      """)
    .with_rows(:transfers, "General,Leisure,400")
    .with_rows(:revenues, "Pool fees,Leisure,200,Pool")
    .with_rows(:taxes, "Town,General levy,5,General,,")
}

fn expect_costs(lines: Str) {
  expect run_command("costs data") == CommandResult { stdout: "{lines}\n" }
}

// Every command refuses the data in the same words, and prints nothing else.
fn expect_refusal(beginning: Str) {
  refusal = run_command("check data")
  expect refusal.exit_code == 1 and refusal.stdout == "" and refusal.stderr.starts_with(beginning)
  expect run_command("costs data") == refusal and run_command("build data site") == refusal
}

fn expect_built(counts: Str) {
  expect run_command("build data site") == CommandResult { stdout: "Wrote {counts}.\n" }
}

fn expect_stopped_by(file: Str, folder: Str = "site") {
  expect run_command("build data {folder}") == CommandResult {
    exit_code: 3,
    stderr: "tax-receipts: can't save the site: "
      + "its folder has \"{file}\", which this program didn't write\n",
  }
}

test "check prints each sample bill" with scenarios {
  with_small_county(() => {
    expect run_command("check data")
      == CommandResult { stdout: "Town, House: $1,400.00\nFarms, House: $1,000.00\n" }
  })
}

test "mistakes in the data exit with 1" with scenarios {
  with_small_county(() => {
    write_file("data/homes.csv", "home,value\nHut,\n,5\n")
    expect run_command("check data") == CommandResult {
      exit_code: 1,
      stderr: "homes.csv:2: \"value\" is blank\nhomes.csv:3: \"home\" is blank\n",
    }

    write_file("data/homes.csv", [0xe9])
    expect run_command("check data") == CommandResult {
      exit_code: 1,
      stderr: "homes.csv: it isn't UTF-8. Save it as \"CSV UTF-8\"\n",
    }
  })
}

test "check prints a bill for each home in each area" with scenarios {
  with_small_county(() => {
    write_file("data/homes.csv", "home,value\nHouse,200000\nHut,1000\n")
    expect run_command("check data").stdout.lines() == [
      "Town, House: $1,400.00",
      "Town, Hut: $7.00",
      "Farms, House: $1,000.00",
      "Farms, Hut: $5.00",
    ]
  })
}

test "check works out exemptions and flat amounts, however the names are spelled" with scenarios {
  files = small_town()
    .with_rows(:areas, "Center\nHills")
    .with_rows(:districts, "County,*\nCity,center\nFire District,HILLS")
    .with_text(:taxes, """
      district,tax,mills,fund,earmark,exemption,flat
      County,General levy,3.85,General,,25000,
      City,General levy,4.125,General,,,85
      fire  district,Parcel fee,,General,Safety,,120.50
      """)
    .with_rows(:homes, "House,\"$285,000\"\nShed,1000")
  with_data(files, () => {
    expect run_command("check data") == CommandResult {
      stdout: "Center, House: $2,261.63\nCenter, Shed: $89.13\n"
        + "Hills, House: $1,121.50\nHills, Shed: $120.50\n",
    }
  })
}

test "a missing file or a wrong command exits with 2" with scenarios {
  with_small_county(() => {
    remove_file("data/transfers.csv")
    expect run_command("check data") == CommandResult {
      exit_code: 2,
      stderr: "tax-receipts: data/transfers.csv: no such file or folder\n",
    }

    expect run_command("check nowhere").stderr
      == "tax-receipts: nowhere/services.csv: no such file or folder\n"
    expect run_command("check").exit_code == 2
    expect run_command("--help").stdout.contains("usage")
  })
}

test "revenues.csv may be left out, but one that can't be read isn't passed over" with scenarios {
  with_small_county(() => {
    bills = run_command("check data")
    remove_file("data/revenues.csv")
    expect run_command("check data") == bills

    write_file("data/revenues.csv/inside", "")
    expect run_command("check data").exit_code == 2
  })
}

fn town_receipt() -> Text { read_file("site/receipts/town/house/index.html") else "" }

test "build writes the site, with the title and the folding that are asked for" with scenarios {
  with_small_county(() => {
    expect run_command("build data site").stdout.starts_with("Wrote 2 receipts, in ")
    expect town_receipt().contains("Local Tax Receipts")
    expect not town_receipt().contains("Everything else")

    expect run_command("build data site --title Alder --fold-below 25").exit_code == 0
    expect town_receipt().contains("Alder") and town_receipt().contains("Everything else")
    expect run_command("build data site --fold-below 101").exit_code == 2
  })
}

fn line_titles(receipt: Str) -> List<Text> {
  between(receipt, "/line-", "</a>").map(link => Text(link.cut('>').1 else panic("{link}")))
}

test "build folds what's under 1% of a bill, and a build that folds nothing replaces those pages"
    with scenarios {
  files = town()
    .with_rows(:services, "Police,Safety\nFire,Safety\nAnimal control,Safety\nParks,Culture")
    .plus_rows(:services, "Murals,Culture\nSigns,Roads\nElections,Government")
    .with_rows(:spending, """
      General,Police,9000
      General,Fire,60
      General,Animal control,50
      General,Parks,720
      General,Murals,40
      General,Signs,100
      General,Elections,30
      """)
    .with_rows(:taxes, "Town,General levy,8,General,,")
  with_data(files, () => {
    expect_built("1 receipt, in 11 files")
    folded = read_file("site/receipts/center/house/index.html") else ""
    expect line_titles(folded)
      == ["Police", "Parks", "Safety: smaller items", "Signs", "Everything else"]
    expect amounts_in(folded, "What it buys") == [720, 57.60, 8.80, 8, 5.60, 800]
    expect read_file("site/receipts/center/house/line-everything-else.html") is not none

    expect run_command("build data site --fold-below 0")
      == CommandResult { stdout: "Wrote 1 receipt, in 13 files.\n" }
    expect line_titles(read_file("site/receipts/center/house/index.html") else "")
      == ["Police", "Parks", "Signs", "Fire", "Animal control", "Murals", "Elections"]
    expect read_file("site/receipts/center/house/line-everything-else.html") is none

    refusal = run_command("build data site --fold-below 100.01")
    expect refusal.exit_code == 2
      and refusal.stdout == ""
      and refusal.stderr.contains("--fold-below")
  })
}

test "build saves each page just as it was made, with or without hidden files" with scenarios {
  with_small_county(() => {
    if each(false, true) {
      for name in [".htaccess", "funds/.notes", "receipts/Thumbs.db"] {
        write_file("site/{name}", "x")
      }
    }

    expect run_command("build data site --title Alder --fold-below 25").exit_code == 0
    fixtures.generate(small_county().load(), "Alder", 25, (path, contents) => {
      expect read_file("site/{path}") == contents
    })
  })
}

test "a mistake in the data leaves the published site as it was" with scenarios {
  with_small_county(() => {
    expect run_command("build data site").exit_code == 0
    published = town_receipt()
    write_file("data/homes.csv", "home,value\nHouse,1\nHut,\n")
    expect run_command("build data site").exit_code == 1
    expect town_receipt() == published
  })
}

test "the data can't be overwritten by the site" with scenarios {
  with_small_county(() => {
    expect run_command("build data data") == CommandResult {
      exit_code: 3,
      stderr: "tax-receipts: can't save the site: "
        + "its folder has \"areas.csv\", which this program didn't write\n",
    }

    expect run_command("check data").exit_code == 0
  })
}

test "whatever fails, the site is the old one or the new one" with scenarios {
  set_time_limit(120s)
  with_small_county(() => {
    expect run_command("build data site --title Old").exit_code == 0
    write_file("site/.git/HEAD", "mine")
    check_all_or_nothing("build data site --title New")
  })
}

test "two builds at once don't mix their pages" with scenarios {
  with_small_county(() => {
    expect run_command("build data site --title Old").exit_code == 0
    write_file("site/.git/HEAD", "mine")
    check_concurrent("build data site --title One", "build data site --title Two", busy: ["busy"])
  })
}

test "a levy that covers a service leaves the general tax nothing to pay there" with scenarios {
  files = town()
    .with_rows(:services, "Police,Safety\nLibraries,Culture")
    .with_rows(:spending, "General,Police,8000000\nGeneral,Libraries,2000000")
    .with_rows(:taxes, """
      Town,General levy,8,General,,
      Town,Library levy,2,General,Libraries,2000000
      """)
  with_data(files, () => expect_costs("""
    Police: $8,000,000.00 spent, $0.00 tied, $8,000,000.00 left
    Libraries: $2,000,000.00 spent, $2,000,000.00 tied, $0.00 left
    Total: $10,000,000.00 spent, $2,000,000.00 tied, $8,000,000.00 left
    Town: General levy: Police $100.00
    Town: Library levy: Libraries $100.00
    """))
}

test "grants and fees come off the budget, and income with no earmark doesn't" with scenarios {
  files = town()
    .with_rows(:services, "Police,Safety\nClinics,Health\nPool,Culture")
    .with_rows(:spending, "General,Police,6000\nGeneral,Clinics,10000\nGeneral,Pool,2000")
    .with_rows(:revenues, """
      State health grant,General,"$9,000",Health
      Pool fees,General,1000,Pool
      Sales tax,General,3000,
      """)
    .with_rows(:taxes, """
      Town,General levy,5,General,,5000
      Town,Wellness levy,1,General,Clinics; Pool,
      """)
  with_data(files, () => expect_costs("""
    Police: $6,000.00 spent, $0.00 tied, $6,000.00 left
    Clinics: $10,000.00 spent, $9,000.00 tied, $1,000.00 left
    Pool: $2,000.00 spent, $1,000.00 tied, $1,000.00 left
    Total: $18,000.00 spent, $10,000.00 tied, $8,000.00 left
    Town: General levy: Police $75.00; Clinics $12.50; Pool $12.50
    Town: Wellness levy: Clinics $50.00; Pool $50.00
    """))
}

test "tied money comes off a transfer that it crosses" with scenarios {
  files = leisure_town().plus_rows(:taxes, "Town,Library levy,1,General,Libraries,250")
  with_data(files, () => expect_costs("""
    Police: $600.00 spent, $0.00 tied, $600.00 left
    Libraries: $500.00 spent, $250.00 tied, $250.00 left
    Parks: $300.00 spent, $0.00 tied, $300.00 left
    Pool: $200.00 spent, $200.00 tied, $0.00 left
    Total: $1,600.00 spent, $450.00 tied, $1,150.00 left
    Town: General levy: Police $80.00; Libraries $9.09; Parks $10.91
    Town: Library levy: Libraries $100.00
    """))
}

test "tied sources take turns, the narrowest first and then revenues before taxes" with scenarios {
  files = town()
    .with_rows(:services, "Police,Safety\nFire,Safety\nParks,Culture")
    .with_rows(:spending, "General,Police,80\nGeneral,Fire,20\nGeneral,Parks,100")
    .with_rows(:revenues, "Safety grant,General,25,Safety")
    .with_rows(:taxes, """
      Town,General levy,5,General,,
      Town,Fire and parks levy,1,General,Fire; Parks,55
      Town,Police levy,1,General,Police,50
      """)
  with_data(files, () => expect_costs("""
    Police: $80.00 spent, $65.00 tied, $15.00 left
    Fire: $20.00 spent, $15.00 tied, $5.00 left
    Parks: $100.00 spent, $50.00 tied, $50.00 left
    Total: $200.00 spent, $130.00 tied, $70.00 left
    Town: General levy: Police $21.43; Fire $7.14; Parks $71.43
    Town: Fire and parks levy: Fire $9.09; Parks $90.91
    Town: Police levy: Police $100.00
    """))
}

test "costs follows each tax round a circle of transfers" with scenarios {
  files = town()
    .with_rows(:services, "Police,Safety\nParks,Culture\nLibraries,Culture\nPool,Culture")
    .with_rows(:funds, "General\nLeisure")
    .with_rows(:spending, "General,Police,600\nGeneral,Parks,100")
    .plus_rows(:spending, "Leisure,Libraries,300\nLeisure,Pool,100")
    .with_rows(:transfers, "General,Leisure,300\nLeisure,General,200")
    .with_rows(:taxes, "Town,General levy,8,General,,\nTown,Culture levy,1,General,Culture,")
  with_data(files, () => expect_costs("""
    Police: $600.00 spent, $0.00 tied, $600.00 left
    Parks: $100.00 spent, $0.00 tied, $100.00 left
    Libraries: $300.00 spent, $0.00 tied, $300.00 left
    Pool: $100.00 spent, $0.00 tied, $100.00 left
    Total: $1,100.00 spent, $0.00 tied, $1,100.00 left
    Town: General levy: Police $66.67; Parks $11.11; Libraries $16.67; Pool $5.55
    Town: Culture levy: Parks $33.33; Libraries $50.00; Pool $16.67
    """))
}

test "tied money doesn't come off a circle back to its own fund" with scenarios {
  files = town()
    .with_rows(:services, "Courts,Safety\nPolice,Safety\nVehicle upkeep,Roads")
    .with_rows(:funds, "General\nGarage")
    .with_rows(:spending, "General,Courts,400\nGeneral,Police,400\nGarage,Vehicle upkeep,200")
    .with_rows(:transfers, "General,Garage,200\nGarage,General,200")
    .with_rows(:revenues, "Court fees,General,360,Courts")
    .with_rows(:taxes, "Town,General levy,5,General,,")
  with_data(files, () => expect_costs("""
    Courts: $400.00 spent, $360.00 tied, $40.00 left
    Police: $400.00 spent, $0.00 tied, $400.00 left
    Vehicle upkeep: $200.00 spent, $0.00 tied, $200.00 left
    Total: $1,000.00 spent, $360.00 tied, $640.00 left
    Town: General levy: Courts $7.41; Police $74.07; Vehicle upkeep $18.52
    """))
}

test "costs lists services in file order, and its tied column adds up" with scenarios {
  files = town()
    .with_rows(:services, "Parks,Culture\nMuseum,Culture\nPool,Culture\nLibraries,Culture")
    .with_rows(:spending, "General,Libraries,412020\nGeneral,Pool,343535\nGeneral,Parks,244445")
    .with_rows(:revenues, "Gift,General,100,Culture")
    .with_rows(:taxes, "Town,General levy,5,General,,")
  with_data(files, () => expect_costs("""
    Parks: $244,445.00 spent, $24.45 tied, $244,420.55 left
    Museum: $0.00 spent, $0.00 tied, $0.00 left
    Pool: $343,535.00 spent, $34.35 tied, $343,500.65 left
    Libraries: $412,020.00 spent, $41.20 tied, $411,978.80 left
    Total: $1,000,000.00 spent, $100.00 tied, $999,900.00 left
    Town: General levy: Parks $24.45; Pool $34.35; Libraries $41.20
    """))
}

test "a revenue that overdraws is refused with its file and line" with scenarios {
  files = leisure_town().plus_rows(:revenues, "Library grant,General,400.01,Libraries")
  with_data(files, () => expect_refusal("revenues.csv:3: this would overdraw"))
}

test "a fund that gets more than it pays out is refused by name" with scenarios {
  files = leisure_town()
    .plus_rows(:revenues, "Rents,Leisure,100.01,")
    .plus_rows(:taxes, "Town,Culture levy,1,Leisure,,300")
  with_data(files, () => expect_refusal(`taxes.csv: "Leisure" gets $0.01 more`))
}

test "a fund that's passed more than it pays out is refused by name" with scenarios {
  files = small_town()
    .plus_rows(:funds, "Library")
    .with_rows(:spending, "General,Police,8000\nLibrary,Libraries,2000")
    .with_rows(:transfers, "General,Library,2000.01")
  with_data(files, () => expect_refusal(`transfers.csv: "Library" is passed $0.01 more`))
}

test "a grant whose overdrafts make a whole cent is refused with its file and line" with scenarios {
  files = small_town()
    .with_rows(:services, "Police,Safety\nDance,Arts\nMusic,Arts\nMurals,Arts")
    .with_rows(:spending, "General,Police,8000\nGeneral,Dance,1\nGeneral,Music,1\nGeneral,Murals,1")
    .with_rows(:revenues, "Arts grant,General,3.01,Arts")
  with_data(files, () => expect_refusal("revenues.csv:2: this would overdraw its purposes"))
}

test "an area that a list would take for two others is refused" with scenarios {
  files = small_town().with_rows(:areas, "North\nSouth\nNorth; South")
  with_data(files, () => expect_refusal(`areas.csv: "North; South" would be taken for several`))
}

test "costs leaves out a service that gets no cent of a tax's $100" with scenarios {
  with_small_county(() => {
    write_file("data/revenues.csv", "source,fund,amount,earmark\nFees,General,19.99,Fire\n")
    spending = small_county().text_of(:spending).replace("Police,60", "Police,60000")
    write_file("data/spending.csv", spending)
    expect run_command("costs data").stdout.lines()[4..]
      == ["County: Levy: Police $99.97; Books $0.03", "City: Guard: Police $100.00"]
  })
}

test "looking at the site doesn't stop the next build, but saving a file there does"
    with scenarios {
  with_small_town(() => {
    expect_built("1 receipt, in 8 files")

    write_file("site/.DS_Store", "Bud1")
    write_file("site/receipts/center/house/.DS_Store", "Bud1")
    expect_built("1 receipt, in 8 files")

    write_file("site/funds/THUMBS.DB", "x")
    write_file("site/Desktop.ini", "[.ShellClassInfo]\n")
    write_file("data/homes.csv", "home,value\nCondo,80000\nFarm,300000\n")
    expect_built("2 receipts, in 11 files")
    expect read_file("site/receipts/center/house/index.html") is none

    write_file("site/.DS_Store", "Bud1")
    write_file("site/taxes/notes.txt", "Ask the assessor.\n")
    expect_stopped_by("taxes/notes.txt")
  })
}

test "litter doesn't stop a first build" with scenarios {
  with_small_town(() => {
    write_file("site/.DS_Store", "Bud1")
    write_file("site/Thumbs.db", "x")
    expect_built("1 receipt, in 8 files")
  })
}

test "a name that's only like litter stops the build" with scenarios {
  with_small_town(() => {
    write_file("site/old-Thumbs.db", "x")
    expect_stopped_by("old-Thumbs.db")
  })
}

test "the name of the site's own folder doesn't hide what's in it" with scenarios {
  with_small_town(() => {
    write_file(".preview/notes.txt", "Ask the assessor.\n")
    expect_stopped_by("notes.txt", ".preview")
  })
}

test "a mistake in the data is reported, and leaves even the litter" with scenarios {
  with_small_town(() => {
    write_file("data/homes.csv", "home,value\nHouse,lots\n")
    write_file("site/.DS_Store", "Bud1")
    expect_refusal("homes.csv:2")
    expect read_file("site/.DS_Store") == "Bud1"
  })
}

test "a removed home's pages go, though a hidden file beside them stays" with scenarios {
  with_small_town(() => {
    expect_built("1 receipt, in 8 files")
    write_file("site/receipts/center/house/.notes", "mine")
    write_file("data/homes.csv", "home,value\nCondo,80000\n")
    expect_built("1 receipt, in 8 files")
    expect read_file("site/receipts/center/house/.notes") == "mine"
    expect scenarios.count_files_containing("House") == 0
  })
}

const fines = "source,fund,amount,earmark\nFines,General,5,Police\n"
const police_grant = "source,fund,amount,earmark\nPolice grant,General,2000,Police\n"

// Every command exits with 2, names each of these, and writes nothing.
fn expect_unread(names: [Text]) {
  refusal = run_command("check data")
  expect refusal.exit_code == 2 and refusal.stdout == ""
  expect names.all(name => refusal.stderr.contains(name))
  expect run_command("costs data") == refusal and run_command("build data site") == refusal
  expect not main_host().edit_disk(disk => disk.is_folder("site"))
}

test "revenues that were saved under another name stop every command" with scenarios {
  with_small_town(() => {
    names: List<Text> = ["Revenues.csv", "revenues.csv.csv"]
    saved = each(names[..1], names[1..], names[..])
    for name in saved { write_file("data/{name}", police_grant) }
    expect_unread(saved)
  })
}

test "other names don't matter beside revenues.csv, or if they start another way" with scenarios {
  with_small_town(() => {
    if each(true, false) {
      write_file("data/revenues.csv", "source,fund,amount,earmark\n")
      write_file("data/REVENUE 2026.csv", police_grant)
    } else {
      write_file("data/old-revenues.csv", police_grant)
      write_file("data/notes.txt", "Ask the assessor.\n")
    }

    expect_costs("""
      Police: $8,000.00 spent, $0.00 tied, $8,000.00 left
      Libraries: $2,000.00 spent, $0.00 tied, $2,000.00 left
      Total: $10,000.00 spent, $0.00 tied, $10,000.00 left
      Town: General levy: Police $80.00; Libraries $20.00
      """)
  })
}

test "revenues.csv is used, whatever is beside it" with scenarios {
  with_small_town(() => {
    write_file("data/revenues.csv.csv", police_grant)
    write_file("data/revenues.csv", police_grant)
    expect_costs("""
      Police: $8,000.00 spent, $2,000.00 tied, $6,000.00 left
      Libraries: $2,000.00 spent, $0.00 tied, $2,000.00 left
      Total: $10,000.00 spent, $2,000.00 tied, $8,000.00 left
      Town: General levy: Police $75.00; Libraries $25.00
      """)
  })
}

test "misnamed revenues are what's reported, whatever else is wrong with the data" with scenarios {
  with_small_town(() => {
    write_file("data/Revenues.csv", police_grant)
    file = each(Sheet.all.filter(sheet => sheet is not :revenues)).file()
    if each(true, false) { remove_file("data/{file}") } else { write_file("data/{file}", "?") }
    expect_unread(["Revenues.csv"])
  })
}

type Ending = Text where it.size <= 40 and not it.has('/') and not it.has('\0')
type Holder = file | folder | link | broken_link | link_to_itself

// Something in the data folder whose name starts with "revenue". With no spelling, it's called
// revenues.csv.
data Saved { holder: Holder, spelling: ([Bool; 7], Ending)? }

fn Saved.name(self) -> Text {
  (capitals, ending) = @spelling else return "revenues.csv"
  var name = ""
  for at, letter in "revenue".bytes {
    name.push(if capitals[at] { letter.upper_ascii() } else { letter })
  }

  name + ending
}

fn Saved.make(self) {
  path: Path = "data/{@name()}"
  match @holder {
    :file => io.save(path, fines)
    :folder => io.make_folders(path)
    :link => file_details.make_symlink("grants.csv", path)
    :broken_link => file_details.make_symlink("gone.csv", path)
    :link_to_itself => file_details.make_symlink(system.any_path(@name()), path)
  }
}

test "whatever is saved under a name for revenues is used or refused" (things: List<Saved>)
    with Fs, Disk, FileInfo, FileControl = FakeDisk.new() {
  io.make_folders("data")
  for file in Sheet.all {
    if file is not :revenues { io.save("data/{file.file()}", small_county().text_of(file)) }
  }

  io.save("data/grants.csv", fines)
  saved = things.group_by(thing => thing.name()).map((_, namesakes) => namesakes[0])
  for thing in saved { thing.make() }

  if saved.any(thing => thing.name() == "revenues.csv" and thing.holder is :file | :link) {
    expect read_region("data").revenues.map(revenue => revenue.name) == ["Fines"]
  } else if saved.is_empty() {
    expect read_region("data").revenues.is_empty()
  } else {
    expect read_region("data") fails _
  }
}

test "areas with like names, or with no Latin letters, each get their own pages" with scenarios {
  with_small_town(() => {
    write_file("data/areas.csv", "area\n北区\n南区\nZone A+\nZone A-\nCenter\n")
    expect_built("5 receipts, in 20 files")
    expect read_file("site/receipts/center/house/index.html") is not none
  })
}
