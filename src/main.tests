// These tests run the real main on a simulated machine.
import server/scenarios { CommandResult, remove_file, run_command, write_file }
import ./fixtures { small_county }

// Runs a test's commands on a machine that has the small county in the folder "data".
fn with_tool(scene: fn()) {
  scenarios.run(main, autostart: false, () => {
    for file in Sheet.all { write_file("data/{file.file()}", small_county(file)) }
    scene()
  })
}

test "check prints each sample bill" with scenarios {
  with_tool(() => {
    expect run_command("check data")
      == CommandResult { stdout: "Town, House: $1,400.00\nFarms, House: $1,000.00\n" }
  })
}

test "mistakes in the data exit with 1" with scenarios {
  with_tool(() => {
    write_file("data/homes.csv", "home,value\nHut,\n,5\n")
    expect run_command("check data") == CommandResult {
      exit_code: 1,
      stderr: "homes.csv:2: \"value\" is blank\nhomes.csv:3: \"home\" is blank\n",
    }

    write_file("data/homes.csv", [0xe9])
    expect run_command("check data") == CommandResult {
      exit_code: 1,
      stderr: "homes.csv: it isn't UTF-8. Save it as \"CSV UTF-8\"\n",
    }
  })
}

test "a missing file or a wrong command exits with 2" with scenarios {
  with_tool(() => {
    remove_file("data/transfers.csv")
    expect run_command("check data") == CommandResult {
      exit_code: 2,
      stderr: "tax-receipts: data/transfers.csv: no such file or folder\n",
    }

    expect run_command("check").exit_code == 2
    expect run_command("--help").stdout.contains("usage")
  })
}
