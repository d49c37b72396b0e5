// These tests run the real main on a simulated machine.
import server/scenarios {
  CommandResult, check_all_or_nothing, check_concurrent, read_file, remove_file, run_command,
  write_file,
}
import ./fixtures { small_county }

// Runs a test's commands on a machine that has the small county in the folder "data".
fn with_tool(scene: fn()) {
  scenarios.run(main, autostart: false, () => {
    for file in Sheet.all { write_file("data/{file.file()}", small_county(file)) }
    scene()
  })
}

test "check prints each sample bill" with scenarios {
  with_tool(() => {
    expect run_command("check data")
      == CommandResult { stdout: "Town, House: $1,400.00\nFarms, House: $1,000.00\n" }
  })
}

test "mistakes in the data exit with 1" with scenarios {
  with_tool(() => {
    write_file("data/homes.csv", "home,value\nHut,\n,5\n")
    expect run_command("check data") == CommandResult {
      exit_code: 1,
      stderr: "homes.csv:2: \"value\" is blank\nhomes.csv:3: \"home\" is blank\n",
    }

    write_file("data/homes.csv", [0xe9])
    expect run_command("check data") == CommandResult {
      exit_code: 1,
      stderr: "homes.csv: it isn't UTF-8. Save it as \"CSV UTF-8\"\n",
    }
  })
}

test "check prints a bill for each home in each area" with scenarios {
  with_tool(() => {
    write_file("data/homes.csv", "home,value\nHouse,200000\nHut,1000\n")
    expect run_command("check data").stdout.lines() == [
      "Town, House: $1,400.00",
      "Town, Hut: $7.00",
      "Farms, House: $1,000.00",
      "Farms, Hut: $5.00",
    ]
  })
}

test "a missing file or a wrong command exits with 2" with scenarios {
  with_tool(() => {
    remove_file("data/transfers.csv")
    expect run_command("check data") == CommandResult {
      exit_code: 2,
      stderr: "tax-receipts: data/transfers.csv: no such file or folder\n",
    }

    expect run_command("check").exit_code == 2
    expect run_command("--help").stdout.contains("usage")
  })
}

test "revenues.csv may be left out, but one that can't be read isn't passed over" with scenarios {
  with_tool(() => {
    bills = run_command("check data")
    remove_file("data/revenues.csv")
    expect run_command("check data") == bills

    write_file("data/revenues.csv/inside", "")
    expect run_command("check data").exit_code == 2
  })
}

fn town_receipt() -> Text { read_file("site/receipts/town/house/index.html") else "" }

test "build writes the site, with the title and the folding that are asked for" with scenarios {
  with_tool(() => {
    expect run_command("build data site").stdout.starts_with("Wrote 2 receipts, in ")
    expect town_receipt().contains("Local Tax Receipts")
    expect not town_receipt().contains("Everything else")

    expect run_command("build data site --title Alder --fold-below 25").exit_code == 0
    expect town_receipt().contains("Alder") and town_receipt().contains("Everything else")
    expect run_command("build data site --fold-below 101").exit_code == 2
  })
}

test "build saves each page just as it was made" with scenarios {
  with_tool(() => {
    expect run_command("build data site --title Alder --fold-below 25").exit_code == 0
    site.generate(loading.load(file => small_county(file)), "Alder", 25, (path, contents) => {
      expect read_file("site/{path}") == contents
    })
  })
}

test "a mistake in the data leaves the published site as it was" with scenarios {
  with_tool(() => {
    expect run_command("build data site").exit_code == 0
    published = town_receipt()
    write_file("data/homes.csv", "home,value\nHouse,1\nHut,\n")
    expect run_command("build data site").exit_code == 1
    expect town_receipt() == published
  })
}

test "the data can't be overwritten by the site" with scenarios {
  with_tool(() => {
    expect run_command("build data data") == CommandResult {
      exit_code: 3,
      stderr: "tax-receipts: can't save the site: "
        + "its folder has \"areas.csv\", which this program didn't write\n",
    }

    expect run_command("check data").exit_code == 0
  })
}

test "whatever fails, the site is the old one or the new one" with scenarios {
  set_time_limit(120s)
  with_tool(() => {
    expect run_command("build data site --title Old").exit_code == 0
    check_all_or_nothing("build data site --title New")
  })
}

test "two builds at once don't mix their pages" with scenarios {
  with_tool(() => {
    expect run_command("build data site --title Old").exit_code == 0
    check_concurrent("build data site --title One", "build data site --title Two", busy: ["busy"])
  })
}
