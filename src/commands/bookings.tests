// The bookings that `plan` keeps, and those that it refuses.
import server/scenarios
import ../main { expect_output, expect_refusal }

with scenarios

fn expect_unkept(arguments: Str, why: Str) {
  expect_refusal("-r testdata/{arguments}", "the bookings can't be kept: {why}")
}

test "a booked female gets her male, and the others are planned around her" {
  stdout = """
    Season plan. Females with a sire: 4 of 4.

    Well recorded: three full generations are known on both sides.
    Female      Sire          Inbreeding  Verdict              Her ancestry  His ancestry
    Luna (H16)  Zephyr (R15)       0.00%  unrelated on record      14 of 14      14 of 14  booked
    Fern (R16)  Orion (H17)        0.00%  unrelated on record      14 of 14      14 of 14

    Thin ancestry, his or hers: the true figure may be higher.
    Female        Sire         Inbreeding  Verdict     Her ancestry  His ancestry
    Hazel (H15)   Flint (H22)     unknown  CAN'T TELL       6 of 14      10 of 14
    Pepper (H18)  Rowan (R13)     unknown  CAN'T TELL      14 of 14       6 of 14

    Each male's share.
    Sire          Females  Limit
    Atlas (H13)         0      1
    Orion (H17)         1      1
    Comet (H19)         0      1
    Jasper (H20)        0      1
    Moss (H21)          0      1
    Flint (H22)         1      1
    Rowan (R13)         1      1
    Zephyr (R15)        1      1

    Not used, for an unknown parent: Ghost (H23), Rusty (H24)

    """
  expect_output(
    "-r testdata/farm plan Pepper Luna Hazel Fern --per-male 1 --book Luna=Zephyr",
    stdout,
  )
}

test "a booked female joins those who are named, though another male ranks higher for her" {
  stdout = """
    Season plan. Females with a sire: 2 of 2.

    Well recorded: three full generations are known on both sides.
    Female        Sire          Inbreeding  Verdict              Her ancestry  His ancestry
    Luna (H16)    Moss (H21)         3.12%  related                  14 of 14      14 of 14  booked
    Pepper (H18)  Zephyr (R15)       0.00%  unrelated on record      14 of 14      14 of 14

    Each male's share.
    Sire          Females  Limit
    Atlas (H13)         0     10
    Orion (H17)         0     10
    Comet (H19)         0     10
    Jasper (H20)        0     10
    Moss (H21)          1     10
    Flint (H22)         0     10
    Rowan (R13)         0     10
    Zephyr (R15)        1     10

    Not used, for an unknown parent: Ghost (H23), Rusty (H24)

    """
  expect_output("-r testdata/farm plan Pepper --book Luna=Moss", stdout)
}

test "a booked female who's marked no joins the usual females" {
  stdout = """
    Season plan. Females with a sire: 2 of 3.

    Well recorded: three full generations are known on both sides.
    Female      Sire        Inbreeding  Verdict  Her ancestry  His ancestry
    Luna (H16)  Moss (H21)       3.12%  related      14 of 14      14 of 14

    Thin ancestry, his or hers: the true figure may be higher.
    Female       Sire          Inbreeding  Verdict     Her ancestry  His ancestry
    Hazel (H15)  Zephyr (R15)     unknown  CAN'T TELL       6 of 14      14 of 14  booked

    Left without a sire.
    Female        Why
    Pepper (H18)  her allowed males are full

    Each male's share.
    Sire          Females  Limit
    Moss (H21)          1      1
    Zephyr (R15)        1      1

    """
  expect_output("-r testdata/two_sires plan --book Hazel=Zephyr --per-male 1", stdout)
}

test "a booking is kept though another female then goes without" {
  stdout = """
    Season plan. Females with a sire: 1 of 2.

    Thin ancestry, his or hers: the true figure may be higher.
    Female     Sire      Inbreeding  Verdict     Her ancestry  His ancestry
    Cleo (F1)  Ash (M1)     unknown  CAN'T TELL       2 of 14       2 of 14  booked

    Left without a sire.
    Female     Why
    Dora (F2)  her allowed males are full

    Each male's share.
    Sire        Females  Limit
    Ash (M1)          1      1
    Birch (M2)        0      1

    """
  expect_output("-r testdata/bookings plan --per-male 1 --book F1=M1", stdout)
}

test "the same pair twice counts once, and a male's other places are shared out" {
  stdout = """
    Season plan. Females with a sire: 3 of 3.

    Thin ancestry, his or hers: the true figure may be higher.
    Female     Sire      Inbreeding  Verdict     Her ancestry  His ancestry
    Cleo (F1)  Ash (M1)     unknown  CAN'T TELL       2 of 14       2 of 14  booked
    Dora (F2)  Ash (M1)     unknown  CAN'T TELL       2 of 14       2 of 14
    Eve (F3)   Ash (M1)     unknown  CAN'T TELL       2 of 14       2 of 14  booked

    Each male's share.
    Sire        Females  Limit
    Ash (M1)          3      3
    Birch (M2)        0      1

    """
  bookings = "--book Eve=Ash --book F1=M1 --book cleo=ash"
  expect_output("-r testdata/room_for_bookings plan {bookings} --per-male 1", stdout)
}

test "a booking needs a female, an = and a male, and is split at the first =" {
  plan = "-r testdata/bookings plan --book"
  expect_refusal("{plan} Cleo=Asher", "there's no male with the id or name 'Asher'")
  expect_refusal("{plan} Ash=Cleo", "there's no female with the id or name 'Ash'")
  expect_refusal("{plan} Cleo=Ash=Birch", "there's no male with the id or name 'Ash=Birch'")
  expect_refusal("{plan} Cleo=", "there's no male with the id or name ''")
  for booking in ["Cleo", "Cleo Ash", "=Ash"] {
    expect_refusal("{plan} {booking}", "--book takes NAME=VALUE (see --help)")
  }
}

test "a female who's booked to two males is refused, in the same words for any order" {
  why = "the bookings can't be kept: Cleo (F1) is booked to both Ash (M1) and Birch (M2)"
  expect_refusal("-r testdata/bookings plan --book Cleo=Ash --book F1=Birch", why)
  expect_refusal("-r testdata/bookings plan --book F1=Birch --book Cleo=Ash", why)
}

test "a booking can't use a male who's unavailable, unknown or close kin" {
  expect_unkept(
    "own_limits plan --book Luna=Sold",
    "Luna (F5) is booked to Sold (M6), but he's listed as not available",
  )
  expect_unkept(
    "own_limits plan --book Luna=Rusty",
    "Luna (F5) is booked to Rusty (M5), but he has an unknown parent",
  )
  expect_unkept(
    "only_a_cousin plan --book Luna=Jasper",
    "Luna (F1) is booked to Jasper (M1), but the match is CLOSE (at least 6.25%)",
  )
  expect_unkept(
    "farm plan --book Luna=Orion",
    "Luna (H16) is booked to Orion (H17), but the match is VERY CLOSE (25.00%)",
  )
}

test "bookings can't take a male over his limit" {
  expect_unkept(
    "bookings plan --book Cleo=Ash --book Eve=Ash --per-male 1",
    "Ash (M1) is booked for 2 females, but his limit is 1",
  )
  expect_unkept(
    "own_limits plan --book Luna=Cedar",
    "Cedar (M3) is booked for 1 female, but his limit is 0",
  )
}
