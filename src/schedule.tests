test "each wording has one standard form" {
  (written, standard) = each(
    ("second Tuesdays", "second Tuesdays"),
    ("2ND Tues.", "second Tuesdays"),
    ("every second Tuesday of the month", "second Tuesdays"),
    ("3rd & 1st Mon", "first and third Mondays"),
    ("Thu/Mon", "Mondays and Thursdays"),
    ("Sat-Mon", "Mondays, Saturdays and Sundays"),
    ("weekdays", "Mondays, Tuesdays, Wednesdays, Thursdays and Fridays"),
    ("last Friday and every Monday", "Mondays and last Fridays"),
    ("Mondays and first Mondays", "Mondays"),
    ("Mondays 8-10am", "Mondays, 08:00-10:00"),
    ("Mondays, from 11:30 a.m. to noon", "Mondays, 11:30-12:00"),
    ("Mondays 12-2pm", "Mondays, 12:00-14:00"),
    ("Mondays 10pm–2am", "Mondays, 22:00-02:00"),
    ("Mondays midnight to 6am", "Mondays, 00:00-06:00"),
    ("Mondays, Apr through Nov", "Mondays, April to November"),
    ("Thu 1-3pm; Mon 8-10am, May", "Mondays, 08:00-10:00, May; Thursdays, 13:00-15:00"),
  )
  expect standard_form(written) == standard
  expect standard_form(standard) == standard
}

test "a schedule that could be read in two ways is refused" {
  written = each(
    "every second Tuesday",
    "first Mondays and Thursdays",
    "Mondays 1:00-3:00",
    "Mondays 8-10",
    "Mondays 11-1pm",
    "Mondays 8-midnight",
    "Mondays 8am-10:00",
  )
  expect standard_form(written) is none
}

test "nothing else passes for a schedule" {
  written = each(
    "",
    "second",
    "Tusedays",
    "Mondays and",
    "Mondays;",
    "except the bridge, Mondays",
    "and Third to Fourth, Mondays",
    "Mondays except the bridge",
    "Mondays 13-14pm",
    "Mondays 08:60-10:00",
    "Mondays 8am-8am",
  )
  expect standard_form(written) is none
}

const vocabulary: List<Text> =
  "Mon Fridays 1st last every and to , ; 8 11 09:30 am pm noon May Oct".words()
    .map(word => "{word}")

test "a standard form reads back as itself" (picks: List<u8>) {
  written =
    "Tuesdays " + picks.first_items(6).map(pick => vocabulary[pick % vocabulary.size]).join(" ")
  standard = standard_form(written) else return
  expect standard_form(standard) == standard
}
