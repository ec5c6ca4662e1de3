import ./values { Value, encode }

fn size_for(first: Value, later: [Value] = []) -> Int {
  var representation = narrowest(encode(first))
  for value in later { representation = representation.widened(encode(value)) }
  representation.size()
}

test "an integer takes the bytes that it would in C" {
  expect [-128, 127].all(n => size_for(:int(n)) == 1)
  expect [-129, 128, -32_768, 32_767].all(n => size_for(:int(n)) == 2)
  expect [-32_769, 32_768, -(1 << 31), (1 << 31) - 1].all(n => size_for(:int(n)) == 4)
  expect [-(1 << 31) - 1, 1 << 31].all(n => size_for(:int(n)) == 8)
}

test "a float takes fewer bytes the rounder it is" {
  expect [0.0, 0.5, 1000.25, 0.1].map(x => size_for(:float(x))) == [1, 2, 4, 8]
}

test "a second kind costs one byte, and a third costs nothing" {
  expect size_for(:nil, [:int(5)]) == 2
  expect size_for(:nil, [:int(5), :bool(true)]) == 2
  expect size_for(:int(5), [:float(0.1)]) == 9
}

test "a field doesn't narrow again" { expect size_for(:int(1000), [:int(1)]) == 2 }

test "a mixed field's bytes, worked by hand" {
  var bytes = [u8(0xaa); 5]
  representation = Representation { kind: none, width: :two }
  store(edit bytes, 1, representation, encode(:int(0x181)))
  expect bytes == [0xaa, 2, 0x02, 0x03, 0xaa]
  expect load(bytes, 1, representation) == encode(:int(0x181))
}
