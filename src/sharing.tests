import ./fixtures { april, group_of }

fn first_two_may_share(people: [Text], beds: Int = 3) -> Bool {
  parties = parties_on(group_of(people), april(1))
  result = may_share(parties[0], parties[1], beds)
  expect may_share(parties[1], parties[0], beds) == result
  result
}

test "children are in their own adult's party, on their own nights" {
  group = group_of([
    "kid M family=B1 own_adult=ma departs=2027-04-02",
    "pa M family=B1 arrives=2027-04-02",
    "ma F family=B1",
  ])

  expect parties_on(group, april(1)).map(p => p.guests().map(g => g.id).join("+")) == ["ma+kid"]
  expect parties_on(group, april(2)).map(p => p.guests().map(g => g.id).join("+")) == ["pa", "ma"]
}

test "strangers share only if both agreed" {
  expect first_two_may_share(["a F sharing=anyone", "b F sharing=anyone"])
  expect first_two_may_share(["a F roommate=b", "b M roommate=a"])
  expect not first_two_may_share(["a F", "b F"])
  expect not first_two_may_share(["a F sharing=anyone", "b F"])
  expect not first_two_may_share(["a F sharing=anyone", "b M sharing=anyone"])
  expect not first_two_may_share(["a F roommate=b", "b F"])
  expect not first_two_may_share(["a F family=B1", "b F family=B2"])
}

test "a family shares, unless one has a single room" {
  expect first_two_may_share(["a F family=B1", "b M family=B1"])
  expect not first_two_may_share(["a F family=B1 sharing=single", "b M family=B1"])
}

test "relatives share unless they're a man and a woman, and either names someone else" {
  (sex, sharing) = (each("M", "F"), each("known", "anyone"))
  (first, second) = (each("", "b", "c", "gone"), each("", "a", "c", "gone"))
  expect first_two_may_share([
    "a F family=B1 sharing={sharing} roommate={first}",
    "b {sex} family=B1 sharing={sharing} roommate={second}",
    "c M family=B1 arrives=2027-04-02",
  ]) == (sex == "F" or (first is "" | "b" and second is "" | "a"))
}

test "only family joins a child's room, and only if there's a bed" {
  kid = "kid M family=B1 own_adult=a"
  expect first_two_may_share(["a F family=B1", "b M family=B1", kid])
  expect not first_two_may_share(["a F family=B1", "b M family=B1", kid], beds: 2)
  expect not first_two_may_share(["a F family=B1 sharing=anyone", "b F sharing=anyone", kid])
  expect not first_two_may_share(["a F family=B1 roommate=b", "b F roommate=a", kid])
  expect not first_two_may_share(
    ["a F family=B1", "b M family=B1", kid, "tot F family=B1 own_adult=b"],
    beds: 4,
  )
}

test "naming someone who has named another isn't agreement" {
  expect not first_two_may_share(["a F roommate=b", "b F roommate=c", "c F roommate=b"])
}
