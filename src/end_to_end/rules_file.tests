// Which files `--rules` takes, and how it refuses the others.
import server/scenarios { Peers, write_file }
import ./rig { Servers, nobody, run_rules, run_with, with_servers }

with scenarios, Peers = Servers {}

test "a rules file that's wrong or unreadable is refused before anything is fetched" {
  top = "name,layer,attribute,value,setback_m\n"
  (file, reported): (Text?, Text) = each(
    ("{top}pipe,pipelines,,,15\n\nwell,wells,,,500.01\n", "--rules line 4: the setback"),
    ("{top}open,parks,,,\n", "--rules line 2: the name"),
    ("{top}pipe,pipelines,,,15\nflood,flood,,AE,\n", "--rules line 3: a rule has both"),
    ("{top}Flood,flood,,,\n", "--rules line 2: a name is"),
    ("{top}pipe,pipelines,,,15\nwell,wells,,30\n", "--rules line 3: a rule has 5 cells"),
    ("{top},,,,\npipe,pipelines,,,15\nwell,,,,30\n", "--rules line 4: a rule needs a layer"),
    ("name,layer,setback_m\npipe,pipelines,15\n", "--rules line 1: the header"),
    (top, "--rules has no rule"),
    (none, `--rules "rules.csv": no such file`),
  )
  with_servers(() => {
    if file is some(text) { write_file("rules.csv", text) }
    run = run_with("--rules rules.csv")
    expect run.exit_code == 2 and run.stdout.is_empty() and run.stderr.contains(reported)
    expect Peers.calls.is_empty()
  })
}

test "--rules can't be used with --restriction-layer" {
  with_servers(() => {
    run = run_rules("pipe,pipelines,,,15", "--restriction-layer flood")
    expect run.exit_code == 2 and run.stdout.is_empty() and Peers.calls.is_empty()
    expect run.stderr.contains("--rules") and run.stderr.contains("--restriction-layer")
  })
}

test "a spreadsheet's file gets as far as the servers" {
  with_servers(() => {
    write_file(
      "rules.csv",
      "\u{feff}name,layer,attribute,value,setback_m\r\nflood,flood,FLD_ZONE,AE,\r\n"
        + "flood,flood,SUBTYPE,\"FLOODWAY, COASTAL\",0.25\r\n\r\nwell_2,wells,,,500\r\n",
    )
    run = run_with("--rules rules.csv --parcels {nobody}")
    expect run.exit_code == 3 and run.stdout.is_empty() and run.stderr.contains("refused")
  })
}
