// The table of the files that a model gets wrong.
import csv
import ./judging { Units, units_in_one }
import ./report { Mistake }

// A mistake, with its file's name and label.
pub data Row { mistake: Mistake, name: Text, label: Text }

pub fn sheet(rows: [Row]) -> csv.Writer {
  var written = csv.Writer.for_people(',', [:words, :general, :words, :words, :words])
  written.write_row(["batch", "file", "name", "label", "chosen", "lead"])
  for row in rows {
    Mistake { place, chosen, lead } = row.mistake
    written.write_row([place.batch, "{place.file}", row.name, row.label, chosen, decimal(lead)])
  }

  written
}

// Writes a lead to 12 places, as a Logarithm would be.
fn decimal(lead: Units) -> Text {
  require lead >= 0

  "{lead / units_in_one}.{Int(lead % units_in_one).zero_pad(12)}"
}
