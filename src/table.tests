const indicators = """
  indicator capital 6
  indicator number 3456
  indicator letter 56
  indicator unknown 123456-123456

  """

fn with_rows(rows: Str) -> Table { parse(indicators + rows) }

expect parse_sign("1-12-8") == [0b1, 0b11, 0b1000_0000]
expect parse_sign("21") == [0b11]

test "dots that are blank, repeated or out of range are refused" {
  expect parse_sign(each("", "0", "9", "11", "1-", "-1", "1--2", "a", "⠁")) is none
}

test "the longest row that passes comes first, and then the earliest" {
  table = with_rows("# A comment\n\nanywhere t 2345\nword the 1\nanywhere the 2\nanywhere th 3")
  expect table.longest_row('t', _ => true)?.usage == :word
  expect table.longest_row('t', row => row.usage is :anywhere)?.sign == [0b10]
  expect table.longest_row('t', row => row.print.size < 3)?.sign == [0b100]
  expect table.longest_row('x', _ => true) is none
}

test "only a row for a whole word stands for one" {
  table = with_rows("word but 12\nanywhere a 1\nanywhere # 456-1456")
  expect table.reads_as_another_word([0b11], ['b'])
  expect not table.reads_as_another_word([0b11], ['b', 'u', 't'])
  expect not table.reads_as_another_word([0b1], ['b'])
}

expect with_rows("anywhere a") fails :at_line(5, :bad_row)
expect with_rows("sometimes a 1") fails :at_line(5, :bad_row)
expect with_rows("anywhere a 9") fails :at_line(5, :bad_dots)
expect with_rows("anywhere É 1") fails :at_line(5, :capital_in_print)
expect with_rows("indicator bold 45") fails :at_line(5, :unknown_indicator)
expect with_rows("indicator capital 46") fails :at_line(5, :repeated)
expect with_rows("end a 1\nend a 2") fails :at_line(6, :repeated)
expect parse("anywhere a 1") fails :missing_indicator("capital")

test "no row makes the parser panic" (kind: Usage, print: Text, dots: Text) {
  _ = with_rows("{kind.name} {print} {dots}") catch _ { return }
}
