import codec

test "an archive has the same bytes as one that Python's zipfile wrote" {
  expected: List<Text> = [
    "504b030414000000000000002100ac2a93d8020000000200000001000000616869504b030414000000000000",
    "0021003e8d040e02000000020000000100000062c3a9504b0102140014000000000000002100ac2a93d80200",
    "00000200000001000000000000000000000000000000000061504b01021400140000000000000021003e8d04",
    "0e020000000200000001000000000000000000000000002100000062504b050600000000020002005e000000",
    "420000000000",
  ]

  expect codec.hex(archive([("a", "hi"), ("b", "é")])) == expected.join("")
}
