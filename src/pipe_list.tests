test "pipe is read in order, whatever else the file has" {
  expect parse("\u{feff}Grade, ID ,Length\r\nS135,BHA,212.4\r\n\r\nS135, 7 , 9.614\r\n")
    == [Pipe { id: "BHA", length: 212.4 }, Pipe { id: "7", length: 9.61 }]
}

fn problem_with(text: Str) -> Text {
  _ = parse(text) catch e { return "{e.line}: {e.problem}" }
  "none"
}

test "a mistake is reported with its line" {
  expect problem_with("") == "1: there's no column named id"
  expect problem_with("id,metres\na,9") == "1: there's no column named length"
  expect problem_with("id,length\n") == "1: no pipe is listed"
  expect problem_with("id,length\na,9\nb,9\na,9") == "4: a is listed twice"
  expect problem_with("id,length\n,9") == "2: id is missing"
  expect problem_with("id,length\na,") == "2: length is missing"
  expect problem_with("id,length\na,{each("0", "-9", "0.001")}") == "2: length must be more than 0"
  expect problem_with("id,length\na,{each("9 m", "inf", "1e999")}") == "2: length isn't a number"
  expect problem_with("id,length\na,1e9") == "2: length is beyond 100 km"
  expect problem_with("id,length\na,9,61").starts_with("2: ")
}
