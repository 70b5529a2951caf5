expect cow_of("in/2027.01.07/0412.bin") == "0412"
expect cow_of("Daisy") == "Daisy"
expect cow_of("12.1.bin") == "12.1"
expect cow_of("in/.bin") == ".bin"

test "a number is the same whatever zeros lead it" {
  number = each("412", "7", "0", "100", "372214123456789012345678")
  expect key_of("0".repeat(each(0, 1, 2, 100)) + number) == number
}

test "names that differ in anything else are different cows" {
  (a, b) = each(
    ("5550", "0555"),
    ("4012", "412"),
    ("A7", "A07"),
    ("0A07", "A07"),
    ("07A", "7A"),
    ("+555", "555"),
    ("-0", "0"),
    ("04 12", "4 12"),
    ("012.1", "12.1"),
    ("0٧", "٧"),
    ("000", ""),
    ("372214123456789012345678", "372214123456789012345679"),
  )

  expect key_of(a) != key_of(b)
}
