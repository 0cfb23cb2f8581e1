// What the scenarios expect a command to print, and how they read what it wrote.
import csv
import server/scenarios { CommandResult, read_file }

// What `write` prints. The counts that are text look like "7 of 8".
pub fn summary(
  announced: Str,
  dropped: Int = 0,
  unrecorded: Int = 0,
  warnings: Str? = none,
  melodies: Str? = none,
) -> Text {
  var text = "Departures announced: {announced}\nOptional sentences dropped for time: {dropped}\n"
  text.add("Phrases still to be recorded: {unrecorded}\n")
  if warnings is some(count) { text.add("Warnings given: {count}\n") }
  if melodies is some(count) { text.add("Melodies played: {count}\n") }
  text
}

pub fn refusal(message: Str) -> CommandResult {
  CommandResult { exit_code: 2, stderr: "announce: {message}\n" }
}

fn text_of(path: Str) -> Text { read_file(path) else panic("{path} wasn't written") }

// Returns a file's lines, with the header first.
pub fn rows_of(path: Str) -> List<Text> { text_of(path).lines().map(line => copy line) }

// Returns the cells of the rows below the header.
pub fn cells_of(path: Str) -> List<List<Text>> { copy csv.rows(text_of(path), ',')[1..] }
