fn sixteenths(text: Str) -> Int? { Length.read(text)?.sixteenths }

test "feet, inches, eighths and marks add up" {
  expect sixteenths("0-0-0") == 0
  expect sixteenths("2-3-4") == 440
  expect sixteenths("02-03-4") == 440
  expect sixteenths("2-3-4+") == 441
  expect sixteenths("2-3-4-") == 439
  expect sixteenths("0-11-7+") == 191
  expect sixteenths("-0-6-0") == -96
  expect sixteenths("-0-6-0+") == -97
  expect sixteenths("4294967295-11-7+") == max_sixteenths
}

test "impossible figures can be read, but have no length" {
  text = each("2-12-0", "2-3-8", "0-0-0-", "-2-3-8", "-0-0-0-")
  reading = Reading.read(text) else panic("it has three figures")
  expect reading.length() is none
  expect "{reading}" == text
}

test "anything else isn't a reading" {
  text = each(
    "",
    "-",
    "0",
    "2-3",
    "2-3-",
    "2-3-4-5",
    "2--4",
    "2-3-4+-",
    "2-3-4--",
    "+2-3-4",
    "--2-3-4",
    "2-3-4.5",
    "2-l-4",
    "4294967296-0-0",
  )
  expect Reading.read(text) is none
}

test "millimeters are exact" {
  expect Length { sixteenths: 1 }.millimeters() == 1.5875
  expect Length { sixteenths: 192 }.millimeters() == 304.8
  expect Length { sixteenths: -441 }.millimeters() == -700.0875
}

test "a length reads back as it's printed" (length: Length) {
  expect Length.read("{length}") == length
}

test "a reading reads back as it's printed" (reading: Reading) {
  expect Reading.read("{reading}") == reading
}
