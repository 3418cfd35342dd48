test "reads gray and color, at both depths" {
  expect decode(concat(["P5 2 1 255\n", [7, 9]])) == Picture {
    layout: Layout { width: 2, height: 1, color: :gray, depth: :bits8 },
    bytes: [7, 9],
  }

  deep = decode(concat(["P6\n1 1\n65535\n", [1, 2, 3, 4, 5, 6]]))
  expect deep.layout == Layout { width: 1, height: 1, color: :rgb, depth: :bits16 }
  expect deep.bytes == [1, 2, 3, 4, 5, 6]
}

test "skips comments, but not samples that look like blanks or comments" {
  expect decode("P5\n# by hand\n3 # wide\r1\n255\n\n #".bytes).bytes == "\n #".bytes
}

test "says what's wrong with a bad file" {
  expect decode("P3 1 1 255\n1 2 3".bytes) fails :unknown_format
  expect decode("P5 0 1 255\n".bytes) fails :bad_header
  expect decode("P5 1 x 255\na".bytes) fails :bad_header
  expect decode("P5 1 1 255a".bytes) fails :bad_header
  expect decode("P5 1 1 1023\nab".bytes) fails :odd_maximum
  expect decode("P5 1 1 # no end".bytes) fails :truncated
  expect decode("P5 2 1 255\na".bytes) fails :truncated
  expect decode("P6 2147483647 2147483647 65535\na".bytes) fails :truncated
  expect decode("P5 1 1 255\nab".bytes) fails :extra_data
}
