import ./moments { moment }

fn is_midnight_before(zone_name: Str, at: Str, midnight: Str) -> Bool {
  local = tzdata.load(zone_name) else panic("no such zone")
  preceding(moment(at), local) == moment(midnight)
}

test "the day is the local one, and not UTC's" {
  expect is_midnight_before("Asia/Kolkata", "2027-03-04T19:00:00Z", "2027-03-05T00:00:00+05:30")
  expect is_midnight_before("America/Lima", "2027-03-05T04:00:00Z", "2027-03-04T00:00:00-05:00")
}

test "a day has its own midnight, and all of its last second" {
  midnight = "2027-03-05T00:00:00+05:30"
  expect is_midnight_before("Asia/Kolkata", midnight, midnight)
  expect is_midnight_before("Asia/Kolkata", "2027-03-05T23:59:59.999999+05:30", midnight)
}

test "midnight keeps its own offset on a day when the clocks change" {
  expect is_midnight_before(
    "Europe/Madrid",
    "2027-03-28T12:00:00+02:00",
    "2027-03-28T00:00:00+01:00",
  )
  expect is_midnight_before(
    "Europe/Madrid",
    "2027-10-31T23:30:00+01:00",
    "2027-10-31T00:00:00+02:00",
  )
}

test "a midnight that's skipped is the jump, and one that's repeated is the first" {
  expect is_midnight_before(
    "Africa/Cairo",
    "2027-04-30T06:00:00+03:00",
    "2027-04-30T01:00:00+03:00",
  )
  expect is_midnight_before(
    "America/Havana",
    "2027-11-07T06:00:00-05:00",
    "2027-11-07T00:00:00-04:00",
  )
}

test "the last time that can be written has a midnight before it in every zone" {
  last = moment("9999-12-31T23:59:59Z")
  for name in tzdata.names() {
    midnight = preceding(last, tzdata.load(name) else panic("it's listed"))
    expect last - 48h < midnight <= last
  }
}
