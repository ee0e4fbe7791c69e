// How the report shows cells, weak links and close calls.
import server/scenarios { run_command, write_file }
import ../helpers { header }
import ../main { births, printed, run_on, with_files, with_sample }

test "an empty register has an empty report" with scenarios {
  with_files([("empty.csv", header)], () => {
    expect run_command("empty.csv").stdout.lines().filter(line => line != "") == [
      "Entries: 0",
      "Contradicted evidence: 0 (0 in the old grouping)",
      "== Groups to review: 0 ==",
      "== Close calls: 0 ==",
      "== Settled groups: 0 ==",
      "== Old mergers: 0 ==",
      "== Entries in a group of their own: 0 ==",
    ]
  })
}

test "a cell of only spaces is shown as blank" with scenarios {
  expect run_on("B1, ,Berg,,,,,  ").stdout.ends_with("  B1  -  Berg  -  -  -  -  -\n")
}

test "a cell can't forge a line of the report, or command the terminal" with scenarios {
  with_sample(() => {
    write_file("forged.csv", "{births}\"B13\nGroup 9\",\x1b[2J,,,,,,\n")
    report = run_command("forged.csv").stdout
    expect report.contains("B13\u{fffd}Group 9  \u{fffd}[2J")
  })
}

test "an id can't forge a line in an old merger" with scenarios {
  with_sample(() => {
    twin = "Ana,Ortega,F,2022-01-30,Northam,Rosa Vidal,Hugo Ortega"
    write_file("forged.csv", "{births}\"B13\nKept: \x1b\",{twin}\n")
    id = "B13\u{fffd}Kept: \u{fffd}"
    expect run_command("forged.csv").stdout
      .contains("Split: [B12] [{id}]\n  B12  {id}  score 65  cut: not alike enough\n")
  })
}

test "an id can't forge a line in a settled group or a chain" with scenarios {
  with_sample(() => {
    id = "\"B13\n\x1b\""
    write_file("forged.csv", "{births}{id},,,,,,,\n")
    write_file("pair.csv", "first,second\nB12,{id}\n")
    expect run_command("forged.csv --same pair.csv").stdout
      .contains("  [B12, B13\u{fffd}\u{fffd}]\n")
    expect run_command("forged.csv --same pair.csv --different pair.csv").stderr
      .ends_with(`: B12 = B13\x0a\x1b` + "\n")
  })
}

test "a weak link inside a group that's kept is shown" with scenarios {
  rows = """
    A,Ana,Bergh,F,2019-03-04,Northam,Eva Lind,Olof Berg
    B,Anna,Berg,F,2019-03-04,Northam,Eva Lind,Olof Berg
    C,Anna,Berg,F,2019-03-04,Easton,Eva Lund,Olof Berg
    """
  expect run_on(rows).stdout
    .contains("Kept: [A, B, C]\n  A  C  score 84  weak, but other links hold the group together\n")
}

test "close calls are listed from 80 up, once for each two groups" with scenarios {
  rows = """
    B1,Ella,Moss,F,2019-01-24,Northam,Rosa Vidal,Anton Moss
    B2,Ella,Moss,F,2019-01-24,General Hospital,Rosa Moss,Anton Moss
    B3,Ivan,Petrov,M,2020-12-27,Westby,Ada Kral,Luis Petrov
    B4,,Petrov,M,2020-12-27,Westby,Ada Kral,Luis Petrov
    B5,Ivan,Petrov,M,2020-12-27,Westby,Ada Kral,Luis Petrov
    B6,Anna,Berg,F,2019-03-04,Northam,Eva Lind,Olof Berg
    B7,Clara,Berg,F,2019-03-04,Northam,Eva Lind,Olof Berg
    B8,Mei,Tanaka,F,2018-05-09,Southey,Yui Sato,Ken Tanaka
    B9,,Tanaka,F,2018-09-05,Southey,Yui Sato,
    """
  report = """
    Entries: 9
    Contradicted evidence: 0 (21 in the old grouping)

    == Groups to review: 1 ==

    Group 1
      B3  Ivan  Petrov  M  2020-12-27  Westby  Ada Kral  Luis Petrov
      B5  Ivan  Petrov  M  2020-12-27  Westby  Ada Kral  Luis Petrov

    == Close calls: 2 ==

    Close call 1: score 85
      B3  Ivan  Petrov  M  2020-12-27  Westby  Ada Kral  Luis Petrov
      B4  -     Petrov  M  2020-12-27  Westby  Ada Kral  Luis Petrov

    Close call 2: score 80
      B1  Ella  Moss  F  2019-01-24  Northam           Rosa Vidal  Anton Moss
      B2  Ella  Moss  F  2019-01-24  General Hospital  Rosa Moss   Anton Moss

    == Settled groups: 0 ==

    == Old mergers: 4 ==

    Split: [B1] [B2]
      B1  B2  score 80  cut: not alike enough

    Split: [B3, B5] [B4]
      B3  B4  score 85  cut: not alike enough
      B4  B5  score 85  cut: not alike enough

    Split: [B6] [B7]
      B6  B7  score 75  cut: not alike enough

    Split: [B8] [B9]
      B8  B9  score 79  cut: not alike enough

    == Entries in a group of their own: 7 ==

      B1  Ella   Moss    F  2019-01-24  Northam           Rosa Vidal  Anton Moss
      B2  Ella   Moss    F  2019-01-24  General Hospital  Rosa Moss   Anton Moss
      B4  -      Petrov  M  2020-12-27  Westby            Ada Kral    Luis Petrov
      B6  Anna   Berg    F  2019-03-04  Northam           Eva Lind    Olof Berg
      B7  Clara  Berg    F  2019-03-04  Northam           Eva Lind    Olof Berg
      B8  Mei    Tanaka  F  2018-05-09  Southey           Yui Sato    Ken Tanaka
      B9  -      Tanaka  F  2018-09-05  Southey           Yui Sato    -
    """
  expect run_on(rows) == printed(report)
}
