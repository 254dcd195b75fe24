test "ingredients are read by their columns' names" {
  known = parse("name,id\n\"Flour, white\", 7\n")
  expect known.ingredients.get(7)?.name == "Flour, white"
}

test "a mistake is reported with its line and column" {
  expect parse("id\n1\n") fails Mistake { line: 1, column: "name", problem: :missing_column }
  expect parse("id,name\n1,a\n1,b\n") fails Mistake { line: 3, column: "id", problem: :repeated_id }
  expect parse("id,name\n{each("", "-1", "x", "4294967296")},a\n") fails Mistake {
    line: 2,
    column: "id",
    problem: :bad_id,
  }

  expect parse("id,name\n1,{"a".repeat(each(0, 256))}\n") fails Mistake {
    line: 2,
    column: "name",
    problem: :bad_name,
  }
}
