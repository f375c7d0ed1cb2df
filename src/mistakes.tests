import ./logarithm { Logarithm }
import ./report { Place }

test "a lead is written as a Logarithm is" (units: Size) {
  expect decimal(units) == "{Logarithm.units(units)}"
}

fn line_for(batch: Str, name: Str, label: Str, chosen: Str, lead: Units) -> Text {
  mistake = Mistake { place: Place { batch, file: 500 }, chosen, lead }
  var written = sheet([Row { mistake, name, label }])
  text = written.take_text()
  copy text.replace(`"`, "").lines()[1]
}

test "a spreadsheet won't run a cell, or turn it into a number" {
  expect line_for("=b", "@name", "+a", "-b", 0) == "'=b,500,'@name,'+a,'-b,0.000000000000"
  expect line_for("066e12", "007", "1E5", "08", 1) == "'066e12,500,'007,'1E5,'08,0.000000000001"
}

test "a lead that's too large for a Logarithm is written in full" {
  expect line_for("b", "n", "x", "y", 77_000_000_000_000_000_001)
    == "b,500,n,x,y,77000000.000000000001"
}
