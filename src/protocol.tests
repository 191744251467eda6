expect parse("  PREVIEW\tOPEN elm leak a b ")
  == :change(:preview, "elm", :act("leak", :open(["a", "b"])))

test "a malformed request is told what's wrong" {
  for (line, expected) in [
    ("", "unknown-command"),
    ("ping", "unknown-command"),
    ("PING elm", "syntax"),
    ("SUBSCRIBE elm", "syntax"),
    ("CLOSE elm leak", "syntax"),
    ("OPEN elm leak", "syntax"),
    ("FINISH elm leak tie", "syntax"),
    ("CLOSE elm leak until=2027-03-01T12:00:00Z", "syntax"),
    ("CLOSE elm leak until=2027-03-01T12:00:00Z tie", "bad-name"),
    ("CLOSE elm leak tie until=2027-03-01T12:00:00", "bad-time"),
    ("EXPECT elm leak noon", "bad-time"),
    ("EXPECT elm leak 9999-12-31T23:59:59-01:00", "bad-time"),
    ("BOOK elm x from=2040-05-01T09:00:00Z until=2040-05-01T12:00:00Z", "syntax"),
    ("BOOK elm x tie top-floor from=2040-05-01T09:00:00Z", "syntax"),
    ("BOOK elm x tie top-floor until=2040-05-01T12:00:00Z", "syntax"),
    ("BOOK elm x tie until=2040-05-01T12:00:00Z from=2040-05-01T09:00:00Z", "syntax"),
    ("BOOK elm x tie from=2040-05-01T09:00:00Z until=unknown", "bad-time"),
    ("BOOK elm x a,b from=2040-05-01T09:00:00Z until=2040-05-01T12:00:00Z", "bad-name"),
    ("BOOK", "syntax"),
    ("START elm", "syntax"),
    ("CANCEL elm x tie", "syntax"),
    ("BOOKINGS", "syntax"),
    ("PREVIEW BOOKINGS elm", "syntax"),
    ("PREVIEW", "syntax"),
    ("PREVIEW PING", "syntax"),
    ("PREVIEW PREVIEW FINISH elm leak", "syntax"),
    ("CLOSE elm leak a,b", "bad-name"),
    ("SUBSCRIBE elm 1/2", "bad-name"),
  ] {
    expect parse(line) fails reason and reason.words() == expected
  }
}
