// What `plan` chooses and shows when nobody is booked.
import server/scenarios { CommandResult }
import ../fakes { FakeOldModule }
import ../main { alpaca, expect_output }
import ../old_module { OldModule }

with scenarios

test "a female gives way to one who has no other match" {
  stdout = """
    Season plan. Females with a sire: 2 of 2.

    Thin ancestry, his or hers: the true figure may be higher.
    Female      Sire        Inbreeding  Verdict     Her ancestry  His ancestry
    Bella (F1)  Birch (M2)     unknown  CAN'T TELL       2 of 14       2 of 14
    Luna (F2)   Alder (M1)     unknown  CAN'T TELL       2 of 14       2 of 14

    Each male's share.
    Sire        Females  Limit
    Alder (M1)        1      1
    Birch (M2)        1      1

    """
  expect_output("-r testdata/one_good_match plan --per-male 1", stdout)
}

test "a plan has as many well-recorded matches as it can" {
  stdout = """
    Season plan. Females with a sire: 4 of 4.

    Well recorded: three full generations are known on both sides.
    Female        Sire          Inbreeding  Verdict              Her ancestry  His ancestry
    Luna (H16)    Moss (H21)         3.12%  related                  14 of 14      14 of 14
    Pepper (H18)  Zephyr (R15)       0.00%  unrelated on record      14 of 14      14 of 14
    Fern (R16)    Orion (H17)        0.00%  unrelated on record      14 of 14      14 of 14

    Thin ancestry, his or hers: the true figure may be higher.
    Female       Sire         Inbreeding  Verdict     Her ancestry  His ancestry
    Hazel (H15)  Flint (H22)     unknown  CAN'T TELL       6 of 14      10 of 14

    Each male's share.
    Sire          Females  Limit
    Atlas (H13)         0      1
    Orion (H17)         1      1
    Comet (H19)         0      1
    Jasper (H20)        0      1
    Moss (H21)          1      1
    Flint (H22)         1      1
    Rowan (R13)         0      1
    Zephyr (R15)        1      1

    Not used, for an unknown parent: Ghost (H23), Rusty (H24)

    """
  expect_output("-r testdata/farm plan Pepper Luna Hazel Fern --per-male 1", stdout)
}

test "a plan has the lowest total inbreeding" {
  stdout = """
    Season plan. Females with a sire: 2 of 2.

    Thin ancestry, his or hers: the true figure may be higher.
    Female      Sire            Inbreeding  Verdict     Her ancestry  His ancestry
    Bella (F1)  Birch (M2)  at least 1.56%  related          4 of 14       4 of 14
    Luna (F2)   Alder (M1)         unknown  CAN'T TELL       3 of 14       2 of 14

    Each male's share.
    Sire        Females  Limit
    Alder (M1)        1      1
    Birch (M2)        1      1

    """
  expect_output("-r testdata/lowest_total plan --per-male 1", stdout)
}

test "named females are planned once each, and the first by id chooses first" {
  stdout = """
    Season plan. Females with a sire: 3 of 3.

    Thin ancestry, his or hers: the true figure may be higher.
    Female       Sire        Inbreeding  Verdict     Her ancestry  His ancestry
    Bella (F10)  Birch (M2)     unknown  CAN'T TELL       0 of 14       4 of 14
    Daisy (F2)   Alder (M1)     unknown  CAN'T TELL       0 of 14       2 of 14
    Luna (F9)    Alder (M1)     unknown  CAN'T TELL       0 of 14       2 of 14

    Each male's share.
    Sire        Females  Limit
    Alder (M1)        2     10
    Birch (M2)        1      1

    """
  expect_output("-r testdata/named_females plan luna Daisy Bella F9", stdout)
}

test "a plan says who goes without and why, and which males aren't used" {
  stdout = """
    Season plan. Females with a sire: 3 of 6.

    Thin ancestry, his or hers: the true figure may be higher.
    Female      Sire        Inbreeding  Verdict     Her ancestry  His ancestry
    Bella (F1)  Alder (M1)     unknown  CAN'T TELL       2 of 14       2 of 14
    Daisy (F2)  Alder (M1)     unknown  CAN'T TELL       0 of 14       2 of 14
    Hazel (F3)  Birch (M2)     unknown  CAN'T TELL       2 of 14       2 of 14

    Left without a sire.
    Female       Why
    Iris (F4)    no male is allowed
    Luna (F5)    her allowed males are full
    Willow (F7)  her allowed males are full

    Each male's share.
    Sire        Females  Limit
    Alder (M1)        2      2
    Birch (M2)        1      1
    Cedar (M3)        0      0

    Not used, for an unknown parent: Ghost (M4), Rusty (M5)

    """
  expect_output("-r testdata/own_limits plan --per-male 1", stdout)
}

test "a female whose only match is CLOSE goes without" {
  stdout = """
    Season plan. Females with a sire: 0 of 1.

    Left without a sire.
    Female     Why
    Luna (F1)  no male is allowed

    Each male's share.
    Sire         Females  Limit
    Jasper (M1)        0     10

    """
  expect_output("-r testdata/only_a_cousin plan", stdout)
}

test "a plan with no females and no males is only its count" {
  with OldModule = FakeOldModule {} {
    expect_output("-r herd plan", "Season plan. Females with a sire: 0 of 0.\n")
  }
}

test "--per-male is from 1 to 999" {
  for limit in ["0", "1000", "-1", "1.5", "1e2", "0x10", "1_0", "ten", ""] {
    expect alpaca("-r testdata/farm plan --per-male={limit}")
      is CommandResult { exit_code: 2, stdout: "", .. }
  }

  most = alpaca("-r testdata/only_a_cousin plan --per-male 999")
  expect most.stdout.ends_with("0    999\n")
}

// The folder also has a female in a hidden file, and one in a subfolder.
test "+5 and 007 are limits, and capitals come first in the order of id" {
  stdout = """
    Season plan. Females with a sire: 2 of 2.

    Thin ancestry, his or hers: the true figure may be higher.
    Female     Sire      Inbreeding  Verdict     Her ancestry  His ancestry
    Dora (B1)  Ash (M1)     unknown  CAN'T TELL       0 of 14       2 of 14
    Cleo (a1)  Ash (M1)     unknown  CAN'T TELL       0 of 14       2 of 14

    Each male's share.
    Sire        Females  Limit
    Ash (M1)          2      7
    Birch (M2)        0      5

    """
  expect_output("-r testdata/odd_numbers plan --per-male +5", stdout)
}
