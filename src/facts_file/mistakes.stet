// What the operator is told about a heading or a cell that's wrong.
part of facts_file

table Problem        | advice: Literal {
  missing_column     | "the file needs this column"
  bad_heading        | "a nutrient's heading is its name and its unit, as in: sodium (mg)"
  repeated_nutrient  | "an earlier column has this nutrient"
  too_many_nutrients | "a file has at most 1000 nutrients"
  bad_id             | "an id is a whole number from 0 to 4294967295"
  repeated_id        | "an earlier row has this id"
  bad_name           | "a name has 1 to 255 bytes"
  bad_basis          | "a basis is an amount of food, such as 100 g, 100 ml or 1 serving"
  bad_number         | "a number is from 0.000001 to 1000000000, with at most six decimal places"
  bad_value          | "write unknown, or a value such as: zero, trace, Tr, 12, 12 mg, or 12 mg per 1 serving"
  wrong_unit         | "the unit has to convert to the one in the column's heading"
  unverified_zero    | "write zero if this was verified, or unknown if it wasn't"
}

pub data Mistake { line: Int, column: Text, problem: Problem }

pub Mistake is Shown {
  fn text(self) -> LogLine { "line {@line}, column {@column}: {@problem.advice}" }
}
