import csv

test quoted {
  "Fes questions"   => "Fes questions"
  " فاس، 'x'; =1\t" => " فاس، 'x'; =1\t"
  "\u{feff}Fes"     => "\u{feff}Fes"
  "a,b"             => `"a,b"`
  `"a""`            => `"""a"""""`
  "a\rb"            => "\"a\rb\""
  "a\n"             => "\"a\n\""
}

test "a CSV reader gets back any names" (group: Text, speaker: Text) {
  row = Row {
    group,
    speaker,
    recording: 1,
    syllable: 2,
    shape: :fall_rise,
    kept: 5,
    set_aside: 3,
    outline: [-7; 10],
  }

  [names, cells] = csv.rows(of_rows([row]), ',') else panic("there's a header and a row")
  expect cells.size == names.size
  expect cells[..8] == [group, speaker, "1", "2", "fall_rise", "5", "3", "-7"]
}
