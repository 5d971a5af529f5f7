test "a typed list is read whatever its case and separators" {
  expect parse_list(" 101,102  b-204,\n") == some(["101", "102", "B-204"])
  expect parse_list(each("101, 1/2", "1234567890123", "térreo")) is none
}

test "a block is numbered floor by floor" {
  expect of_block("", 2, 2) == ["101", "102", "201", "202"]
  expect of_block("torre1", 60, 20).last() == "TORRE1-6020"
}

test "the ninth floor comes before the tenth" {
  expect sort_key("901") < sort_key("1001")
  expect sort_key("A-1001") < sort_key("B-101")
}
