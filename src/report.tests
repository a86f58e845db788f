import ./fixtures { group_of, march, tour_of }

test "the cost of two stays at one hotel is shown under the dates of each" {
  tour = tour_of([
    "xian,Xian,G1,2027-04-01,2027-04-02,2,400,2027-03-20,50",
    "train,Night train,G2,2027-04-02,2027-04-03,2,0,2027-03-20,50",
    "xian,Xian,G1,2027-04-03,2027-04-04,2,500,2027-03-20,50",
  ])

  expect extra_costs(History().amended(tour, group_of(["a F"], tour), march(1))) == """
    Hotel  Room  From        Nights  Reason               Yuan
    xian      1  2027-04-01       1  a has no roommate  200.00
    xian      1  2027-04-03       1  a has no roommate  250.00
    Extra cost for the operator: 450.00 yuan

    """
}
