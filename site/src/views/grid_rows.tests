test "each allergen's mark goes in the field that its column names" {
  marked = each(Allergen.all)
  row = GridRow(1, "Bread", allergen => if allergen == marked { "Contains" } else { "Absent" })
  holders = fields.values(row).filter(field => field.text == "Contains")
  expect holders.map(field => field.name) == [marked.name]
}
