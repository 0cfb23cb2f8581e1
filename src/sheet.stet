// Reads the CSV sheets that the staff supply, and says where a mistake in one is.
import csv

pub data Mistake { file: Text, line: Int?, message: Text }

pub Mistake is Shown {
  fn text(self) -> Text {
    if @line is some(line) { "{@file}, line {line}: {@message}" } else { "{@file}: {@message}" }
  }
}

// The place that a row came from.
pub data Origin { file: Text, line: Int }

pub fn Origin.mistake(self, message: Str) -> Mistake {
  Mistake { file: @file, line: @line, message }
}

// Returns the rows below the header, apart from blank ones. Columns are found by name, and any
// others are ignored, so that the staff can keep their own notes in a sheet.
pub fn rows<T: csv.Csv + Owned>(file: Str, text: Str) -> List<(Origin, T)> fails Mistake {
  decode_rows<T>(file, text) catch e {
    fail match e {
      csv.ParseError(error) => Origin { file, line: error.line }.mistake("{error.kind.message()}")
      csv.RecordError(error) => {
        hint = if error.hint.is_empty() { "" } else { " ({error.hint})" }
        Origin { file, line: error.line }.mistake("{error.column}: {error.message}{hint}")
      }
    }
  }
}

fn decode_rows<T: csv.Csv + Owned>(file: Str, text: Str) -> List<(Origin, T)> {
  var reader = csv.named_reader(text, ','), found = List<(Origin, T)>()
  while reader.next() {
    if reader.row.all(cell => cell.is_blank()) { continue }
    record = reader.decode<T>(csv.RecordOptions { trim_cells: true, unescape_formulas: true })
    found.push((Origin { file, line: reader.line }, record))
  }

  found
}
