// Reads a CSV file's cells by column name, with errors that say which line to mend.
import csv

pub data BadFile { file: Text, line: Size, reason: Text }

pub BadFile is Shown {
  fn text(self) -> Text { "{@file}, line {@line}: {@reason}" }
}

pub fn decode(file: Str, contents: [u8]) -> Text {
  if contents.find_invalid_utf8() is some(at) {
    line = 1 + contents[..at].count(byte => byte == '\n')
    fail BadFile { file, line, reason: "it isn't UTF-8 text (save the file as CSV UTF-8)" }
  }

  contents.utf8() else panic("no byte is invalid")
}

pub type Row { file: Text, line: Size, cells: Map<Text, Text> }

// Returns the rows below the header. It leaves out rows of empty cells, which spreadsheets add.
pub fn read_rows(file: Str, text: Str, columns: [Str]) -> List<Row> {
  lines = read_lines(file, text)
  header = lines.first() else fail BadFile { file, line: 1, reason: "there's no header" }
  for column in columns {
    if header.cells.count(name => name == column) != 1 {
      fail BadFile { file, line: header.number, reason: "it needs one column called {column}" }
    }
  }

  var times_named = Map<Text, Int>()
  for name in header.cells { times_named.increment(name) }

  var rows = List<Row>()
  for line in lines[1..] {
    if line.cells.size != header.cells.size {
      reason = "it has {line.cells.size.with_noun("cell", "cells")}, not {header.cells.size}"
      fail BadFile { file, line: line.number, reason }
    }

    var cells = Map<Text, Text>()
    for at, name in header.cells {
      if times_named[name] == 1 { cells[name] = line.cells[at] }
    }

    rows.push(Row { file, line: line.number, cells })
  }

  rows
}

type Line { number: Size, cells: List<Text> }

// CSV allows this, but two ditto marks look just the same, and would hide the lines between them.
const spans_lines = "a cell runs over several lines (look for a ditto mark or a line break)"

fn read_lines(file: Str, text: Str) -> List<Line> {
  var reader = csv.reader(text, ','), lines = List<Line>()
  while reader.next() catch e {
    last_line = if e.kind is :unclosed_quote { text.lines().size } else { e.line }
    if last_line > reader.line {
      fail BadFile { file, line: reader.line, reason: spans_lines }
    }

    fail BadFile { file, line: e.line, reason: "{e.kind.message()}" }
  } {
    if reader.row.any(cell => cell.has('\n') or cell.has('\r')) {
      fail BadFile { file, line: reader.line, reason: spans_lines }
    }

    cells = reader.row.map(cell => copy cell.trim())
    if cells.any(cell => not cell.is_empty()) { lines.push(Line { number: reader.line, cells }) }
  }

  lines
}

pub fn Row.error(self, reason: Str) -> BadFile { BadFile { file: @file, line: @line, reason } }

// Whether the file has just one column with this name.
pub fn Row.has(self, column: Str) -> Bool { @cells.has(column) }

pub fn Row.cell(self, column: Str) -> Str {
  @cells.get(column) else panic("read_rows or `has` was asked for this column")
}

// Parses a cell. `expected` finishes the sentence "This column must be …".
pub fn Row.parse<T: Owned>(self, column: Str, expected: Str, parser: fn(Str) -> T?) -> T {
  parser(@cell(column)) else fail @error("{column} must be {expected}, not \"{@cell(column)}\"")
}
