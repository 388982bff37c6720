// Writes lengths, areas, volumes and lists of lines. A small amount gets a smaller unit, so that it
// isn't shown as nothing.

pub fn length_text(meters: F64) -> Text {
  if meters >= 1.0 { "{amount(meters)} m" } else { "{amount(meters * 1.0e3)} mm" }
}

pub fn area_text(square_meters: F64) -> Text {
  if square_meters >= 0.1 {
    "{amount(square_meters)} m²"
  } else {
    "{amount(square_meters * 1.0e4)} cm²"
  }
}

pub fn volume_text(cubic_meters: F64) -> Text {
  if cubic_meters >= 0.1 {
    "{amount(cubic_meters)} m³"
  } else {
    "{amount(cubic_meters * 1.0e6)} cm³"
  }
}

// Up to two decimal places, with commas between the thousands.
fn amount(value: F64) -> Text {
  if 0.0 < value < 0.005 { return "under 0.01" }
  if value >= 1.0e13 { return value.to_fixed(0) }
  hundredths = (value * 100.0).round().to_int_clamped()
  (whole, part) = ((hundredths / 100).with_commas(), hundredths % 100)
  if part == 0 {
    whole
  } else if part % 10 == 0 {
    "{whole}.{part / 10}"
  } else {
    "{whole}.{part.zero_pad(2)}"
  }
}

// Lines that follow one another.
pub data Run { key first: Int, last: Int }

pub fn Run.label(self) -> Text {
  if @first == @last { "{@first}" } else { "{@first}–{@last}" }
}

pub fn runs_of(lines: [Int]) -> List<Run> {
  var runs = List<Run>()
  for line in lines {
    if runs.last()?.last == line - 1 {
      runs[runs.size - 1].last = line
    } else {
      runs.push(Run { first: line, last: line })
    }
  }

  runs
}

expect [0.0, 1.0e-7, 0.0004, 0.25, 9.999, 1204.05].map(length_text)
  == ["0 mm", "under 0.01 mm", "0.4 mm", "250 mm", "10 m", "1,204.05 m"]

expect [0.0025, 46.861].map(area_text) == ["25 cm²", "46.86 m²"]
expect [0.001, 5320.0].map(volume_text) == ["1,000 cm³", "5,320 m³"]
expect runs_of([3, 4, 5, 9, 11, 12]).map(run => run.label()) == ["3–5", "9", "11–12"]
