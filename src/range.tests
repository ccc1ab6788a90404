expect "{Range(-3, 4)}" == "-3..4"
expect "{Range(7, 7)}" == "7"
expect Range.of(Integer.from_int(2), Integer.from_int(1)) is none
expect Range(0, 2).joined(Range(8, 9)) == Range(0, 9)
expect Range(0, 9).includes(Range(0, 9)) and not Range(0, 9).includes(Range(0, 10))
expect Range(0, 9).at_least(Integer.from_int(9)) == Range(9, 9)
expect Range(0, 9).at_most(Integer.from_int(-1)) is none

test "each type has the limits that Go gives it" {
  expect IntegerType.all.map(kind => "{kind.name} {kind.range()}") == [
    "bool 0..1",
    "int8 -128..127",
    "int16 -32768..32767",
    "int32 -2147483648..2147483647",
    "int64 -9223372036854775808..9223372036854775807",
    "uint8 0..255",
    "uint16 0..65535",
    "uint32 0..4294967295",
    "uint64 0..18446744073709551615",
  ]
}
