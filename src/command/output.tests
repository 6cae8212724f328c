// Saving the chart with -o, and which files it may replace.
import file_details
import server/scenarios { CommandResult, check_all_or_nothing, read_file, run_command }
import /src/main { refused, with_files }
import /src/sample_files { bad, csv, hump, jagged, roof, small }

test "the chart is saved beside the report, or printed in its place" with scenarios {
  with_files([("hump.csv", hump)], () => {
    expect run_command("hump.csv --speeds 900 -o chart.svg") == run_command("hump.csv --speeds 900")
    printed = run_command("hump.csv --speeds 900 -o -").stdout
    expect printed.starts_with("<svg ") and printed.ends_with("</svg>\n")
    expect read_file("chart.svg") == printed
  })
}

test "a chart that can't be saved is an error" with scenarios {
  with_files([("hump.csv", hump)], () => {
    expect run_command("hump.csv --speeds 900 -o nowhere/chart.svg").exit_code == 3
  })
}

test "whatever fails, there's a whole chart or none" with scenarios {
  with_files([("hump.csv", hump)], () => check_all_or_nothing("hump.csv --speeds 900 -o chart.svg"))
}

test "a file is replaced only if it's empty or begins as a chart does" with scenarios {
  (start, is_replaced) = each(
    ("<svg", true),
    ("<?xml", true),
    ("<sv", false),
    ("<?xm", false),
    ("<SVG", false),
    (" <svg", false),
    ("\n", false),
    (hump, false),
  )
  rest = each(List<u8>(), concat([" <svg/>\n"]), List.filled(3, u8(255)))
  before = concat([start, rest])
  with_files([("hump.csv", hump)], () => {
    chart = run_command("hump.csv --speeds 900 -o -").stdout
    scenarios.write_file("old.svg", before)
    result = run_command("hump.csv --speeds 900 -o old.svg")
    if is_replaced {
      expect result.exit_code == 0 and read_file("old.svg") == chart
    } else {
      expect (result.exit_code, result.stdout) == (2, "") and result.stderr.contains("old.svg")
      expect scenarios.read_file_bytes("old.svg") == before
    }
  })
}

test "an old chart is replaced by the new one" with scenarios {
  old_chart = "<?xml version=\"1.0\"?>\n<svg/>\n"
  expected = """
    roof: 5 readings, fitted to within 0.0% in pressure and 0.0% in power.

      rpm  stable m³/h  best at m³/h   Pa    W  eff.
    1,000   0 to 3,600         2,160  283  506   34%

    """
  with_files([("roof.csv", roof()), ("old.svg", old_chart)], () => {
    expect run_command("roof.csv --speeds 1000 -o old.svg") == CommandResult { stdout: expected }
    expect read_file("old.svg") == run_command("roof.csv --speeds 1000 -o -").stdout
  })
}

test "a file that can't be read isn't replaced, since it may be readings" with scenarios {
  with_files([("hump.csv", hump), ("small.csv", small)], () => {
    scenarios.main_host().edit_disk(disk => {
      with Fs, Disk, FileInfo, FileControl = edit disk {
        file_details.chmod("small.csv", 0o200) catch e { panic("{e}") }
      }
    })

    result = run_command("hump.csv --speeds 900 -o small.csv")
    expect (result.exit_code, result.stdout) == (2, "")
    expect result.stderr.contains("can't read: small.csv")
  })
}

test "the chart is never saved over the readings" with scenarios {
  with_files([("hump.csv", hump), ("jagged.csv", jagged), ("small.csv", small)], () => {
    for fans in ["hump.csv", "small.csv --series hump.csv", "jagged.csv --parallel hump.csv"] {
      expect run_command("{fans} --speeds 900 -o ./hump.csv")
        == refused("--out would overwrite the readings in hump.csv")
    }

    expect read_file("hump.csv") == hump
  })
}

test "nor is it saved over the command's own readings if they begin as a chart does"
    with scenarios {
  text = hump.lines().map(line => "<svg,{line}\n").join("")
  with_files([("hump.csv", text)], () => {
    expect run_command("hump.csv --speeds 900 -o hump.csv")
      == refused("--out would overwrite the readings in hump.csv")
    expect read_file("hump.csv") == text
  })
}

test "forgetting the chart's name doesn't destroy another fan's readings" with scenarios {
  first = csv([
    "1000,0,300,370", "1000,900,367.5,460", "1000,1800,354,550", "1000,2700,259.5,640",
    "1000,3600,84,730",
  ])
  expected = """
    dome: 5 readings, fitted to within 0.0% in pressure and 0.0% in power.

      rpm     stable m³/h  best at m³/h   Pa    W  eff.
    1,000  1,200 to 3,600         2,160  326  586   33%

    """
  with_files([("fans/dome.csv", first), ("fans/roof.csv", roof())], () => {
    result = run_command("--speeds 1000 -o fans/dome.csv fans/roof.csv")
    expect (result.exit_code, result.stdout) == (2, "") and result.stderr.contains("dome.csv")
    expect run_command("fans/dome.csv --speeds 1000") == CommandResult { stdout: expected }
  })
}

test "no command line saves the chart over any fan's readings" with scenarios {
  files: List<(Str, Str)> = [
    ("hump.csv", hump),
    ("jagged.csv", jagged),
    ("small.csv", small),
    ("bad.csv", bad),
  ]
  with_files(files, () => {
    for (out, before) in files {
      for fans in ["hump.csv", "small.csv", "hump.csv --series hump.csv", "hump.csv --duct 9@900"] {
        expect run_command("{fans} --speeds 900 -o {out}").exit_code == 2
        expect read_file(out) == before
      }
    }
  })
}
