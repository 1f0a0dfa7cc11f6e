// These tests run the real main on a simulated machine.
import server/scenarios { CommandResult, run_command, start_command, write_file }

const scheme_source: Str = embed "../../examples/scheme.json"
const seaview_source: Str = embed "../../examples/seaview.json"
const seaview_report: Str = embed "../../examples/seaview.txt"

fn with_tool(scene: fn()) {
  files = [("scheme", scheme_source), ("hotel", seaview_source)]
  scenarios.run(main, autostart: false, files: files.map(x => (x.0, x.1.bytes)), scene)
}

test "the example's report" with scenarios {
  with_tool(() => {
    expect run_command("scheme hotel --on 2027-01-07") == CommandResult { stdout: seaview_report }
  })
}

fn report_for(hotel: Str, options: Str = "") -> Text {
  write_file("changed", hotel)
  result = run_command("scheme changed --on 2027-01-07 {options}")
  expect result.exit_code == 0 and result.stderr == ""
  result.stdout
}

test "a plan that's over budget is shown, but not as a proposal" with scenarios {
  with_tool(() => {
    expect report_for(seaview_source, "--budget 14939.50") == seaview_report
    refusal =
      "No plan is affordable. The cheapest for 3 stars costs 14,939.50, which is 0.01 over budget"
    expect report_for(seaview_source, "--budget 14939.49")
      == seaview_report.replace("Plan for 3 stars, at 14,939.50", refusal)
  })
}

test "with no route, the report says what's missing and which estimates were no use"
    with scenarios {
  with_tool(() => {
    ending = """
      No plan reaches 3 stars. After all the estimated work, this would be missing
        lift  mandatory

      Estimates that can't be used
        verify elevator  the scheme doesn't know it

      """

    misnamed = seaview_source.replace(`"facility": "lift"`, `"facility": "elevator"`)
    expect report_for(misnamed).ends_with(ending)
  })
}

test "a hotel with the top band gets no plan" with scenarios {
  with_tool(() => {
    write_file(
      "scheme",
      `{"evidence_valid_days": 0, "facilities": {}, "bands": [{"stars": 1, "points": 0}]}`,
    )
    expect report_for(`{"name": "Hut", "room_types": [{"name": "Bunk", "rooms": 1}]}`)
      == "Hut: 1 star with 0 points on 2027-01-07\n\nThis is the top band.\n"
  })
}

test "--json prints the same review for programs to read" with scenarios {
  with_tool(() => {
    printed = json.parse(report_for(seaview_source, "--json --budget 100"))
    expect printed.at("assessment").at("stars").int() == 2
    expect printed.at("assessment").at("not_counted").item(0).at("flaws").json()
      == `["out_of_season"]`

    proposal = printed.at("proposal")
    expect proposal.at("outcome").text() == "over_budget"
    expect proposal.at("cost").json() == "14939.50"
    expect proposal.at("holds_until").text() == "2027-09-30"
    tvs = `{"work":"install","facility":"tv","cost":300.00,"per_room":260.00,"open":"jan-dec","evidence":"photo"}`
    expect proposal.at("steps").item(1).json()
      == `{"room_type":"Single","estimate":` + tvs + `,"new_rooms":11,"cost":3160.00}`
  })
}

test "without --on, the hotel is assessed today" with scenarios {
  with_tool(() => {
    expect run_command("scheme hotel") == run_command("scheme hotel --on {time.date(Clock.now())}")
  })
}

test "a mistake in a file exits with 1, and says where it is" with scenarios {
  with_tool(() => {
    write_file("bad", seaview_source.replace("jul-aug", "summer"))
    misfit = `must be months such as "jun-sep" or "dec-mar,jul"`
    expect run_command("scheme bad")
      == CommandResult { exit_code: 1, stderr: "stars: hotel: \"facilities[2].open\": {misfit}\n" }

    write_file("bad", seaview_source.replace(`"rooms": 8`, `"rooms": 31`))
    too_often = `stars: hotel: "safe" is listed in more rooms than "Double" has`
    expect run_command("scheme bad") == CommandResult { exit_code: 1, stderr: "{too_often}\n" }

    write_file("bad", scheme_source.replace(`"lift": `, `"elevator": `))
    unknown = `stars: scheme: "lift" isn't among the facilities`
    expect run_command("bad hotel") == CommandResult { exit_code: 1, stderr: "{unknown}\n" }
  })
}

test "a missing file or a wrong option exits with 2" with scenarios {
  with_tool(() => {
    expect run_command("scheme x")
      == CommandResult { exit_code: 2, stderr: "stars: \"x\": no such file or folder\n" }
    expect run_command("scheme").exit_code == 2
    expect run_command("scheme hotel --on 2027-02-30").exit_code == 2
    expect run_command("scheme hotel --budget {each("-1", "1.005", "lots")}").exit_code == 2
  })
}

test "a reader that goes away ends the tool with 141" with scenarios {
  with_tool(() => {
    process = start_command("scheme hotel")
    process.close_output()
    expect process.wait_for_exit(1m) == 141
  })
}
