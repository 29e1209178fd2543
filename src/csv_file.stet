// Writes either of a study's CSV files.
import csv
import server/http
import server/sheets

// This puts ' before any text that a spreadsheet might misread, as a formula or a number.
pub fn download<Line: csv.Csv>(name: Str, lines: [Line]) -> http.Response {
  var sheet = csv.Writer.for_people(',')
  sheet.write_header<Line>()
  for line in lines {
    sheet.write_record(line) catch _ { panic("each field of a Line fits in a cell") }
  }

  sheets.download(name, sheet)
}
