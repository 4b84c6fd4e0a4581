// Which 410 lines `export --forget-before` leaves out, and which it has to keep.
import server/scenarios { CommandResult, run_command }
import /src/helpers { dated, published }
import /src/main { expect_export, refusal, scattered, with_tool }
import /src/model { Seed, first_year, long_run, model_over_years }
import /src/model_export { expected_export, expected_forgetting }

const classics = """
  2010-09-01 publish /classics "Classics"
  2010-09-01 publish /classics/staff "Classics staff"
  2010-09-01 publish /classics/museum "Museum"
  2010-09-01 publish /classics/latin "Latin"
  2014-09-01 move /classics/museum /museum
  2014-09-01 move /classics/latin /latin
  2015-07-31 retire /classics
  2022-07-31 retire /museum

  """

test "export forgets a page retired before the date, but not one retired on it" with scenarios {
  input = """
    2010-09-01 publish /chess "Chess club"
    2010-09-01 publish /choir "Choir"
    2010-09-01 publish /rowing "Rowing"
    2010-09-01 publish /cs "Computer Science"
    2011-09-01 move /cs /inf
    2019-12-31 retire /chess
    2020-01-01 retire /choir
    2023-06-30 retire /rowing

    """
  expect_export("export --forget-before 2020-01-01 -", input, [
    `RedirectMatch 410 "^/choir/?$"`,
    `RedirectMatch 301 "^/cs/?$" "/inf"`,
    `RedirectMatch 410 "^/rowing/?$"`,
  ])
}

test "a retired folder is forgotten at every address that it has had" with scenarios {
  input = """
    2010-09-01 publish /classics "Classics"
    2010-09-01 publish /classics/staff "Classics staff"
    2012-09-01 move /classics /antiquity
    2015-07-31 retire /antiquity

    """
  expect_export("export --forget-before 2020-01-01 -", input, [])
}

test "one address that isn't forgotten keeps the folder line that answers it" with scenarios {
  expect_export("export --forget-before 2020-01-01 -", classics, [
    `RedirectMatch 301 "^/classics/latin/?$" "/latin"`,
    `RedirectMatch 410 "^/classics(/.*)?$"`,
    `RedirectMatch 410 "^/museum/?$"`,
  ])
}

test "forgetting combines with an exact, temporary export" with scenarios {
  expect_export("export --exact --temporary --forget-before 2020-01-01 -", classics, [
    `RedirectMatch 302 "^/classics/latin/?$" "/latin"`,
    `RedirectMatch 410 "^/classics/museum/?$"`,
    `RedirectMatch 410 "^/museum/?$"`,
  ])
}

test "a date after the history's end forgets every retired page" with scenarios {
  expect_export("export --forget-before 2099-01-01 -", classics, [
    `RedirectMatch 301 "^/classics/latin/?$" "/latin"`,
  ])
}

test "a date before the history's start forgets nothing" with scenarios {
  with_tool(() => {
    expect run_command("export --forget-before 1900-01-01 -", input: classics)
      == run_command("export -", input: classics)
  })
}

test "a merged page is forgotten with its survivor, and an address with its last page"
    with scenarios {
  input = """
    2010-09-01 publish /club "Chess club"
    2010-09-01 publish /botany "Botany"
    2010-09-01 publish /biology "Biology"
    2010-09-01 publish /fair "Fair"
    2011-09-01 retire /club
    2012-09-01 merge /botany /biology
    2013-09-01 move /fair /festival
    2014-09-01 publish /fair "Job fair" reuse
    2015-09-01 retire /fair
    2016-09-01 publish /club "Film club"
    2021-09-01 retire /club
    2022-09-01 retire /biology
    2023-09-01 retire /festival

    """
  expect_export("export --forget-before 2020-01-01 -", input, [
    `RedirectMatch 410 "^/biology/?$"`,
    `RedirectMatch 410 "^/botany/?$"`,
    `RedirectMatch 410 "^/club/?$"`,
    `RedirectMatch 410 "^/festival/?$"`,
  ])
}

test "a forgotten address isn't left to a folder line that leads to a namesake or to no page"
    with scenarios {
  operations = published("/cs /cs/staff /cs/news /cs/club") + ["move /cs /inf", "retire /inf/club"]
  namesake = published(each("", "/inf/club"))
  expect_export("export --forget-before 2099-01-01 -", dated(operations + namesake), [
    `RedirectMatch 410 "^/cs/club/?$"`,
    `RedirectMatch 301 "^/cs(/.*)?$" "/inf$1"`,
  ])
}

test "a forgotten page keeps its 410 only at the address that's below a redirecting folder"
    with scenarios {
  expect_export("export --forget-before 2030-01-01 -", scattered, [
    `RedirectMatch 410 "^/cs/club/?$"`,
    `RedirectMatch 301 "^/cs/lab/?$" "/lab"`,
    `RedirectMatch 301 "^/cs(/.*)?$" "/inf$1"`,
    `RedirectMatch 301 "^/inf/lab/?$" "/lab"`,
  ])
}

test "a bad date to forget before is refused by name" with scenarios {
  date = each("2021-02-29", "2020-1-1", "20200101", "2020-01-01T00:00:00Z", "yesterday")
  with_tool(() => {
    expect run_command("export --forget-before {date} history")
      == refusal("{date}: expected a date such as 2015-09-01")
  })
}

test "a bad date is refused after the history is read, and before it's replayed" with scenarios {
  command = "export --forget-before soon -"
  with_tool(() => {
    expect run_command(command, input: "") == refusal("the history has no operations")
    expect run_command(command, input: dated(["retire /missing"]))
      == refusal("soon: expected a date such as 2015-09-01")
  })
}

test "an unsafe address is refused even if it's forgotten" with scenarios {
  input = "2010-09-01 publish /a%2Fb \"A\"\n2011-09-01 retire /a%2Fb\n"
  with_tool(() => {
    expect run_command("export --forget-before 2020-01-01 -", input: input)
      == refusal("/a%2Fb can't be exported: it holds %2F")
  })
}

test "export forgets what the model does, in a history that spans years" (seed: Seed)
    with scenarios {
  model = model_over_years(long_run(seed), steps_per_year: 10)
  input = model.history()
  full = expected_export(model, exact_only: false)
  with_tool(() => {
    for year in first_year..=model.year + 1 {
      expect run_command("export --forget-before {year}-01-01 -", input: input)
        == CommandResult { stdout: expected_forgetting(full, model, model.forgotten_before(year)) }
    }
  })
}
