import ./builders { cook, stock }

test "the search goes through a fryer into what else is fried there" {
  var kitchen = Kitchen()
  (cod, potato) = (stock(edit kitchen, "Cod", :contains), stock(edit kitchen, "Potato", :absent))
  fryer = kitchen.add(:equipment, "Fryer")
  fried_cod = cook(edit kitchen, :prep, "Fried cod", [cod], using: [fryer])
  fries = cook(edit kitchen, :dish, "Fries", [potato], using: [fryer])

  reach = search(kitchen, fries, [])
  expect reach[Stop { id: potato, way: :plated }] == [fries, potato]
  expect reach[Stop { id: cod, way: :trace }] == [fries, fryer, fried_cod, cod]
  expect not reach.has(Stop { id: cod, way: :batched })
}

test "the search doesn't go from an ingredient to its other recipes" {
  var kitchen = Kitchen()
  (cod, salt) = (stock(edit kitchen, "Cod", :contains), stock(edit kitchen, "Salt", :absent))
  _ = cook(edit kitchen, :dish, "Salt cod", [cod, salt])
  pretzel = cook(edit kitchen, :dish, "Pretzel", [salt])
  expect search(kitchen, pretzel, []).keys().map(stop => stop.id) == [pretzel, salt]
}
