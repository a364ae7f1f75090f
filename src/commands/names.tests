// Finding the animals that a command names.
import server/scenarios
import ../main { expect_output, expect_refusal }

with scenarios

test "a male can't be the dam" {
  expect_refusal("-r testdata/farm rank Orion", "there's no female with the id or name 'Orion'")
}

test "a female whom rank would refuse is refused, with no plan" {
  expect_refusal(
    "-r testdata/one_good_match plan Bella Alder",
    "there's no female with the id or name 'Alder'",
  )
}

test "a name that two females share is refused, whatever its capitals" {
  message = "that name is shared, so give an id: Star (F1), STAR (F2)"
  expect_refusal("-r testdata/namesakes rank star", message)
}

test "one female's id wins over another's name" {
  expect_output("-r testdata/namesakes rank Luna", "No male is available for Pearl (Luna).\n")
}
