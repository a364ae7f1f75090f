// Finding the animals that a command names.
import server/scenarios
import ../main { expect_refusal }

with scenarios

test "a male can't be the dam" {
  expect_refusal("-r testdata/farm rank Orion", "there's no female with the id or name 'Orion'")
}

test "a female whom rank would refuse is refused, with no plan" {
  expect_refusal(
    "-r testdata/one_good_match plan Bella Alder",
    "there's no female with the id or name 'Alder'",
  )
}
