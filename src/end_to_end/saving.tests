// What a run saves, and what's left if it fails, crashes or meets another run.
import tasks
import server/scenarios { CommandResult, Peers, read_file, write_file }
import ./equator { first_row, second_row }
import ./rig { run_with, saved_lines, saved_outlines, with_servers }

with scenarios, Peers = equator.servers()

test "it saves the joined outlines and the table" {
  with_servers(() => {
    expect run_with("")
      == CommandResult { stdout: "Parcels with a final area: 2 of 2\nWhole restrictions: 2 of 2\n" }
    expect saved_lines()[1..] == [first_row, second_row]
    expect saved_outlines("area_units") == ["400", "4000", "9000", "2200"]
  })
}

test "results that can't be saved aren't reported as a success" {
  with_servers(() => {
    write_file("plan", "This is in the folder's way.")
    run = run_with("")
    expect run.exit_code == 3 and run.stdout.is_empty() and run.stderr.contains("can't save")
  })
}

// Both files show whether the run that wrote them knew the edition.
fn expect_files_from_one_run() {
  table = read_file("plan/areas.csv") else return
  expect table.contains("2026") == (read_file("plan/outlines.geojson") else "").contains("2026")
}

test "after a crash or a disk failure, a table is never beside another run's outlines" {
  with_servers(() => {
    expect run_with("--edition-header other").exit_code == 0
    _ = simulate(() => run_with(""))
    expect_files_from_one_run()

    expect run_with("").exit_code == 0
    expect saved_lines()[1..] == [first_row, second_row]
  })
}

test "two runs into one folder leave one run's files" {
  with_servers(() => {
    options: List<Text> = ["", "--edition-header other"]
    runs = simulate(only: [], () => tasks.map(options, each => run_with(each)))
    expect runs.all(run => run.exit_code == 0) and saved_lines().size == 3
    expect_files_from_one_run()
  })
}
