import json

test "a time is on the calendar just if a client can read it back" (offset: Duration) {
  near = time.parse(each("0000-01-01T00:00:00Z", "9999-12-31T23:59:59.999999Z"))
    else panic("both are RFC 3339")
  moment = near + each(offset, -1us, 0us, 1us)
  sent = json.decode<Text>(json.encode(moment))
  expect is_on_calendar(moment) == (time.parse(sent) == moment)
}
