const stakes = Stakes { if_red_places: 6, if_blue_places: 18 }

test "a sale moves the need by the price, and keeps it within the coins there are" {
  expect stakes.need_if_sold(:red, 5) == 11 and stakes.need_if_sold(:blue, 5) == 13
  expect stakes.need_if_sold(:red, 24) == hopeless and stakes.need_if_sold(:blue, 24) == 0
}

test "a whole auction settles halfway between the stakes" {
  expect stakes.need_if_offered(:red, 24) == 12 and stakes.need_if_offered(:blue, 24) == 12
}

test "an auction that has fallen too far is a bargain for the side to act" {
  expect stakes.need_if_offered(:red, 2) == 8 and stakes.need_if_offered(:blue, 2) == 16
}

expect need_of(:red, 12) == 12 and need_of(:blue, 12) == 13
