import ./scenes/farm { british }

test "a time that occurs twice is taken as the earlier" {
  local = zone.parse_posix(british) else panic("it's a valid rule")
  expect "{moment_of("2027-10-31 01:30", local)}" == "2027-10-31T00:30:00.000Z"
  expect "{moment_of("2027-10-31 02:00", local)}" == "2027-10-31T02:00:00.000Z"
}
