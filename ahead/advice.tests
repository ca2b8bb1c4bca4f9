const day = 24 * 3600

fn steam_short_in(seconds: Size, asked_at: Size) -> Onset {
  Onset { supply: :steam, second: asked_at + seconds, metre: 3725 }
}

test "a shortage's time is exact under a minute, and then to the nearest, with a half going up" {
  (seconds, words) = each(
    (1, "1 second"),
    (45, "45 seconds"),
    (59, "59 seconds"),
    (60, "1 minute"),
    (89, "1 minute"),
    (90, "2 minutes"),
    (869, "14 minutes"),
    (870, "15 minutes"),
    (900, "15 minutes"),
  )

  asked_at = each(0, day + 31)
  onset = steam_short_in(seconds, asked_at)
  told = "steam runs short in {words}, at 3,725 m"
  expect describe(:too_late(outlook.TooLate { left_alone: onset, starting_now: onset, asked_at }))
    == "Left alone, {told}. Even starting now, {told}.\n"
  expect describe(:in_time(InTime { left_alone: onset, start_by: asked_at, asked_at }))
    == "Left alone, {told}. Start now.\n"
}

test "the time to start within is exact under a minute, and then rounded down" {
  (seconds, words) = each(
    (1, "1 second"),
    (30, "30 seconds"),
    (59, "59 seconds"),
    (60, "1 minute"),
    (90, "1 minute"),
    (119, "1 minute"),
    (120, "2 minutes"),
    (899, "14 minutes"),
  )

  asked_at = each(0, day + 31)
  left_alone = steam_short_in(900, asked_at)
  expect describe(:in_time(InTime { left_alone, start_by: asked_at + seconds, asked_at }))
    == "Left alone, steam runs short in 15 minutes, at 3,725 m. Start within {words}.\n"
}
