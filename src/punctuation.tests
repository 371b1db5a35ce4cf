fn standardized(text: Str, separator: Separator, decimal: DecimalMark) -> Text {
  var bytes = copy text.bytes
  Punctuation { separator, decimal }.standardize(edit bytes)
  bytes.utf8_lossy()
}

test "separators become commas, and decimal marks become points" {
  expect standardized("1,5;\"a;b\";-2,0E-3\r\n", :semicolon, :comma) == "1.5,\"a,b\",-2.0E-3\r\n"
  expect standardized("\t1.5\t2\n", :tab, :point) == ",1.5,2\n"
  expect standardized("1.5,a;b\t\n", :comma, :point) == "1.5,a;b\t\n"
}

test "any other comma or point neither parts cells nor belongs in a number" {
  expect standardized("a, b\t4,000\t3,\n", :tab, :point) == "a; b,4;000,3;\n"
  expect standardized("4.000;3.\n", :semicolon, :comma) == "4;000,3;\n"
}
