test "the nearest common piece is the lowest one above every end" {
  var equipment = Equipment.new()
  exchange = equipment.add("exchange", none)
  east = equipment.add("east cabinet", exchange)
  west = equipment.add("west cabinet", exchange)
  first_pole = equipment.add("first pole", east)
  second_pole = equipment.add("second pole", east)
  mast = equipment.add("mast", none)

  expect equipment.nearest_common([first_pole, first_pole]) == first_pole
  expect equipment.nearest_common([first_pole, second_pole]) == east
  expect equipment.nearest_common([second_pole, east]) == east
  expect equipment.nearest_common([first_pole, second_pole, west]) == exchange
  expect equipment.nearest_common([first_pole, mast, second_pole]) is none
}

test "a piece serves the ends on it and on everything downstream" {
  var equipment = Equipment.new()
  exchange = equipment.add("exchange", none)
  mast = equipment.add("mast", none)
  cabinet = equipment.add("cabinet", exchange)
  pole = equipment.add("pole", cabinet)
  _ = equipment.add("spare pole", cabinet)

  expect equipment.count_served([pole, exchange, mast, cabinet, pole]) == [4, 1, 3, 2, 0]
}

test "the lowest piece that serves enough of the ends" {
  var equipment = Equipment.new()
  exchange = equipment.add("exchange", none)
  cabinet = equipment.add("cabinet", exchange)
  pole = equipment.add("pole", cabinet)
  mast = equipment.add("mast", none)

  ends = [pole, mast, pole, exchange, pole, cabinet, pole]
  expect [4, 5, 6, 7].map(needed => equipment.lowest_serving(ends, needed))
    == [pole, cabinet, exchange, none]
}
