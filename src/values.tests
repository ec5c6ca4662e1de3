test "small numbers of either sign have small words" {
  expect [0, -1, 1, 127, -128, 128].map(n => encode(:int(n)).word) == [0, 1, 2, 254, 255, 256]
}

test "round floats have small words" {
  expect encode(:float(0.0)).word == 0
  expect encode(:float(0.5)).word == 0xe03f
  expect encode(:float(1000.0)).word == 0x408f40
}

test "the ends of the integers come back" {
  value = Value.int(each(Int.min_value(), Int.max_value()))
  expect decode(encode(value)) == value
}

test "odd floats come back bit for bit" {
  number = each(-0.0, 0.1, F64.from_bits(1), F64.max_value(), -F64.infinity(), 0.0 / 0.0)
  expect decode(encode(:float(number))) is :float(found) and found.bits() == number.bits()
}
