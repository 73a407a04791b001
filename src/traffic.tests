fn cello_and_wasp() -> Secrets {
  [Secret { holder: :you, mishap: :cello }, Secret { holder: :nurse, mishap: :wasp }]
}

test "each secret changes the usual flow" {
  report = Report.new(cello_and_wasp(), 5000)
  expect (report.through, report.spare_room) == (600 - 118 + 66, 0)
}

test "no more get through than were waiting" {
  report = Report.new(cello_and_wasp(), 500)
  expect (report.through, report.spare_room) == (500, 48)
}
