// Reads a history: what the web office did to the site, with one operation on each line.
//
//   2009-09-01 publish /botany "Botany"
//   2012-08-15 move /botany /plants
//   2016-01-04 merge /plants /biology reuse
//   2020-06-30 retire /biology/herbarium
import time
import ./address { Address }

const date_size = "YYYY-MM-DD".size

pub type Operation =
  | publish(address: Address, title: Text)
  | move(from: Address, to: Address)
  | merge(from: Address, into: Address)
  | retire(Address)

pub data Entry {
  line_number: Int,
  date: time.Date,
  operation: Operation,
  may_reuse: Bool,  // Whether the operation is meant to take over other pages' old addresses.
}

pub data InvalidLine { line_number: Int, problem: Problem }
pub data NoOperations {}

pub table Problem | message: Str {
  cut_short       | "the history may be cut short, since a complete one ends with a line break (LF or CR LF)"
  not_utf8        | "the line isn't UTF-8"
  bad_line_break  | "expected lines that end with LF or CR LF"
  joined_title    | "the title holds another operation, which needs a line of its own"
  joined_comment  | "the comment runs into an operation, which needs a line of its own"
  bad_date        | "expected a date such as 2015-09-01"
  out_of_order    | "the date is earlier than the previous operation's"
  bad_operation   | `expected publish ADDRESS "TITLE", move FROM TO, merge FROM INTO or retire ADDRESS`
  bad_address     | "expected an address such as /science/physics"
}

pub fn parse(history: [u8]) -> List<Entry> {
  // No history passes if it's cut off inside a line, or before its first operation.
  claim if succeeds { history.last() == '\n' and not result.is_empty() }

  // This comes first, since what's left of the last line may seem to have some other fault.
  refuse_cut_short(history)
  entries = parse_lines(history)
  if entries.is_empty() { fail NoOperations {} }
  entries
}

fn refuse_cut_short(history: [u8]) {
  if not history.is_empty() and history.last() != '\n' {
    fail InvalidLine { line_number: history.split('\n').count(), problem: :cut_short }
  }
}

fn parse_lines(history: [u8]) -> List<Entry> {
  var entries = List<Entry>(), line_number = 0
  for bytes in history.split('\n') {
    line_number += 1
    parsed = parse_line(bytes, line_number) catch problem {
      fail InvalidLine { line_number, problem }
    }

    entry = take parsed else continue
    add_in_order(edit entries, entry)
  }

  entries
}

fn add_in_order(edit entries: List<Entry>, take entry: Entry) {
  if entries.last() is some(previous) and entry.date < previous.date {
    fail InvalidLine { line_number: entry.line_number, problem: :out_of_order }
  }

  entries.push(entry)
}

// Returns none for a blank line or a comment.
fn parse_line(bytes: [u8], line_number: Int) -> Entry? {
  line = decode_line(bytes)
  if line.is_empty() { return none }
  if not line.starts_with("#") { return parse_entry(line, line_number) }
  if runs_into_operation(line) { fail Problem.joined_comment }
  none
}

// Drops a byte-order mark, and the spaces at both ends.
fn decode_line(bytes: [u8]) -> Str {
  text = bytes.utf8() else fail Problem.not_utf8
  line = text.trim_prefix("\u{feff}").trim()
  if line.chars.any(is_line_break) { fail Problem.bad_line_break }
  line
}

// An editor may show a new line after any of these, where a comment or a title would swallow it.
fn is_line_break(char: Char) -> Bool {
  char is '\r' | '\u{b}' | '\u{c}' | '\u{85}' | '\u{2028}' | '\u{2029}'
}

fn parse_entry(line: Str, line_number: Int) -> Entry {
  may_reuse = line.words().last() == "reuse"
  (head, title) = split_title(if may_reuse { line.trim_suffix("reuse").trim() } else { line })
  words = head.words().list()
  date = time.Date.read(words.first() else "") else fail Problem.bad_date
  operation: Operation = match (words[1..], title) {
    (["publish", at], some(text)) => :publish(parse_address(at), text)
    (["move", from, to], none) => :move(parse_address(from), parse_address(to))
    (["merge", from, into], none) => :merge(parse_address(from), parse_address(into))
    (["retire", at], none) => :retire(parse_address(at))
    else => fail Problem.bad_operation
  }

  Entry { line_number, date, operation, may_reuse }
}

// A title runs from the first quote to the one that ends the line, so it may hold quotes itself.
fn split_title(line: Str) -> (Str, Str?) {
  (head, some(rest)) = line.cut('"') else return (line, none)
  title = rest.strip_suffix("\"") else fail Problem.bad_operation
  if holds_operation(title) { fail Problem.joined_title }
  (head, title)
}

// If the break after a publish is lost, as when files are joined, its title runs on into the next
// line.
fn holds_operation(title: Str) -> Bool {
  words = title.words().list()
  any at in 0..words.size { starts_operation(words[at..]) }
}

// An operation after `#`, a space or a tab is taken to be commented out on purpose.
fn runs_into_operation(comment: Str) -> Bool {
  words = comment.words().list()
  any at, word in words {
    before_date = word.get(word.size - date_size - 1)  // This is none after a space or a tab.
    before_date is not none | some('#') and starts_operation(words[at..])
  }
}

// The date may have other text stuck to its front, in the same word.
fn starts_operation(words: [Str]) -> Bool {
  [first, verb, address, ..] = words else return false
  time.Date.read(first.last_bytes(date_size)) is not none
    and verb is "publish" | "move" | "merge" | "retire"
    and address.starts_with("/")
}

fn parse_address(word: Str) -> Address { Address.read(word) else fail Problem.bad_address }

// Returns the operation as a history has it, but without a title.
pub fn Entry.summary(self) -> Text {
  operation = match @operation {
    :publish(address, _) => "publish {address}"
    :move(from, to) => "move {from} {to}"
    :merge(from, into) => "merge {from} {into}"
    :retire(address) => "retire {address}"
  }

  "{@date} {operation}{if @may_reuse { " reuse" } else { "" }}"
}
