const sample = """
  # Plant sciences
  2009-09-01 publish /botany "The "Green" Department"

  2012-08-15   move /botany/ /plants
  2012-08-15 merge /plants /biology reuse
  2020-06-30 retire /biology/reuse

  """

test "each kind of operation is read" {
  entries = parse(sample)
  expect entries.map(entry => entry.operation) == [
    :publish("/botany", `The "Green" Department`),
    :move("/botany", "/plants"),
    :merge("/plants", "/biology"),
    :retire("/biology/reuse"),
  ]
  expect entries.map(entry => entry.line_number) == [2, 4, 5, 6]
  expect entries.map(entry => entry.may_reuse) == [false, false, true, false]
  expect "{entries[3].date}" == "2020-06-30"
}

test "a file saved on Windows reads the same" {
  expect parse("\u{feff}" + sample.replace("\n", "\r\n")) == parse(sample)
}

test "lines that end with CR alone don't pass as one long comment" {
  expect parse(sample.replace("\n", "\r") + "\n") fails InvalidLine {
    line_number: 1,
    problem: :bad_line_break,
  }
}

test "two files joined without a line break don't pass as one long title" {
  joined = `2020-01-01 publish /a "A"` + `2021-01-01 publish /b "B"`
  expect parse("{joined}\n") fails InvalidLine { line_number: 1, problem: :joined_title }
}

test "reuse counts after a title, and not inside one" {
  expect parse(`2020-01-01 publish /a "A" reuse` + "\n")[0].may_reuse
  expect not parse(`2020-01-01 publish /a "Waste and reuse"` + "\n")[0].may_reuse
}

test "a mistake is reported with its line" {
  (line, problem) = each(
    ("retire /a", Problem.bad_date),
    ("reuse", Problem.bad_date),
    ("2021-02-29 retire /a", Problem.bad_date),
    ("2019-12-31 retire /a", Problem.out_of_order),
    ("2020-01-01", Problem.bad_operation),
    ("2020-01-01 rename /a /b", Problem.bad_operation),
    ("2020-01-01 move /a", Problem.bad_operation),
    ("2020-01-01 publish /a", Problem.bad_operation),
    (`2020-01-01 publish /a "A`, Problem.bad_operation),
    (`2020-01-01 retire /a "A"`, Problem.bad_operation),
    ("2020-01-01 move /a b", Problem.bad_address),
  )
  expect parse("2020-01-01 retire /z\n{line}\n") fails InvalidLine { line_number: 2, problem }
}

test "a pasted space doesn't become part of an address" {
  ending = each("\u{a0}", "\u{a0}reuse", "\u{3000}", "\u{200b}", "\u{feff}")
  expect parse("2020-01-01 move /a /b{ending}\n") fails InvalidLine {
    line_number: 1,
    problem: :bad_address,
  }
}

test "bytes that aren't text are refused" {
  expect parse([0xff, '\n']) fails InvalidLine { line_number: 1, problem: :not_utf8 }
}

test "a history is refused wherever it's cut inside a line, even in a character or a CR LF" {
  lines = "\u{feff}{sample}  # Études\n".lines().map(line => "{line}\r\n")
  for at, line in lines {
    for size in 1..line.size {
      cut = concat([lines[..at].join(""), line.bytes[..size]])
      expect parse(cut) fails InvalidLine { line_number: at + 1, problem: :cut_short }
    }
  }
}

test "a damaged history is read or refused, and never panics" (position: u16, new_byte: u8?) {
  var damaged = copy sample.bytes
  index = Int(position) % damaged.size
  if new_byte is some(byte) { damaged[index] = byte } else { damaged.truncate(index) }
  damaged.extend(each("", "\n"))  // Only with a line break is a shortened line read at all.
  _ = parse(damaged) catch failure {
    match failure {
      InvalidLine(invalid) => expect 1 <= invalid.line_number <= 7
      NoOperations(_) => expect not damaged.contains("\n2")
    }

    return
  }
}

// What an editor, a paste or joining two files may leave between two lines.
table Break    | characters: Str {
  lf           | "\n"
  cr_lf        | "\r\n"
  cr           | "\r"
  vertical_tab | "\u{b}"
  form_feed    | "\u{c}"
  next_line    | "\u{85}"
  line         | "\u{2028}"
  paragraph    | "\u{2029}"
  space        | " "
  file_mark    | "\u{feff}"
  nothing      | ""
}

table Wording  | words: Str {
  plain_title  | `publish /a "A"`
  empty_title  | `publish /a ""`
  quoted_title | `publish /a "The "Green" Department"`
  dated_title  | `publish /a "The 2020-01-01 move to campus"`
  path_title   | `publish /a "How to publish /docs"`
  move         | "move /a /b"
  merge        | "merge /a /b"
  retire       | "retire /a"
  comment      | `# The "Green"`
}

data Line { wording: Wording, may_reuse: Bool, ending: Break }
type Lines = List<Line> where it.size <= 4

test "however its lines are broken, a history is read whole or is refused" (lines: Lines) {
  var text = "", dates = List<Text>()
  for at, line in lines {
    if line.wording != :comment {
      dates.push("{2020 + at}-01-01")
      text.add("{2020 + at}-01-01 ")
    }

    text.add(line.wording.words + if line.may_reuse { " reuse" } else { "" })

    // After a comment and a space, the next operation would look commented out on purpose.
    is_unseen = line.wording == :comment and line.ending == :space
    text.add(if is_unseen { "\n" } else { line.ending.characters })
  }

  entries = parse("{text}\n") catch failure {
    match failure {
      InvalidLine(_) => expect lines.any(line => line.ending is not :lf | :cr_lf)
      NoOperations(_) => expect dates.is_empty()
    }

    return
  }

  expect entries.map(entry => "{entry.date}") == dates
}

const operations: List<Text> = [`publish /a "A"`, "move\t/a  /b", "merge /a /b reuse", "retire /a"]

test "a comment that runs into an operation is refused, unless it ends with #, a space or a tab" {
  start = each("#", " \t# The end", "# 2019-01-01 retire /x")
  endings = List.filled_by(128, code => Char(u8(code))) + "é𝄞\u{a0}\u{3000}\u{feff}".char_list()
  for ending in endings.filter(char => char is not '\n'..='\r') {
    for operation in operations {
      text = "2020-01-01 retire /z\n{start}{ending}2021-01-01 {operation}\n"
      if ending is '#' | ' ' | '\t' {
        expect parse(text).size == 1
      } else {
        expect parse(text) fails InvalidLine { line_number: 2, problem: :joined_comment }
      }
    }
  }
}

test "a comment may hold what only resembles an operation" {
  rest = each("2021-02-30 move /a", "2021-01-01 moved /a", "2021-01-01 move to", "2021-01-01 move")
  expect parse("# See:{rest}\n2020-01-01 retire /z\n").size == 1
}
