const two_nodes = "node a router\nnode b router\n"

test "the last tick is the latest that a bundle could arrive" {
  expect parse(two_nodes).last_tick() == 0
  contacts = "contact a b from 0 to 1 delay 20\ncontact a b from 5 to 9 delay 1"
  expect parse(two_nodes + contacts).last_tick() == 21
}
