fn logged(sent: Str) -> Logged? { Logged.of(json.decode<RawJson>(sent)) }

test "a number in quotes may be spelled in ways that JSON doesn't allow" {
  text = each("+0.5", ".5", "00.5", "5.e-1", "+5E-1", "5e-0001", `\u0030.5`)
  expect logged("\"{text}\"") == :number(0.5)
}

test "any other string is no height, even if it begins as a number" {
  text = each(
    "",
    ".",
    "-",
    "-+1",
    "1e",
    "e1",
    "1e1e1",
    "1e1E1",
    "1e1.0",
    "0e?",
    "1.2.3",
    "0,5",
    " 0.5",
    "0.5m",
    "0x1",
    `\ud800`,
  )
  expect logged("\"{text}\"") == :no_height
}

test "only a number, a string or null can be sent" {
  expect logged(each("true", "false", "[0.5]", `{}`)) is none
  expect logged(" null ") == :no_height
}

test "a number is read exactly, however many digits it has" {
  (zeros, nines) = ("0".repeat(5000), "9".repeat(5000))
  expect logged("0.{zeros}5e5000") == :number(0.5) and logged("5{zeros}e-5001") == :number(0.5)
  expect logged("100.{zeros}") == :number(100) and logged("100.{zeros}1") == :number(100.00001)
  expect logged("-0.0004{nines}") == :number(-0.00041)
  expect logged("-1e-{nines}") == :number(-0.00001) and logged("0e{nines}") == :number(0)
  expect logged("1e{nines}") == :no_height and logged(nines) == :no_height
}

test "every height is saved just as it's written" (height: Height) {
  expect logged(height.text())?.rounded_within(-100, 100) == height
}
