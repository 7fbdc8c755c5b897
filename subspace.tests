// The inputs that find_groups refuses. What it finds is tested in tests/, a subject to a file.

test "a table that makes no sense is refused" {
  expect find_groups(["a", "b", "a"], []) fails :repeated_name("a")
  expect find_groups(["a", "b"], [[1.0, 2.0], [1.0]]) fails :wrong_size(1)
  expect find_groups(["a", "b"], [[1.0, 2.0, 3.0]]) fails :wrong_size(0)
  infinite = each(1.0, -1.0) * F64.infinity()
  expect find_groups(["a", "b"], [[1.0, infinite]]) fails :infinite_value(0, 1)
}

test "options that make no sense are refused" {
  expect find_groups([], [], Options { min_density: each(0.9, F64.nan()) }) fails :bad_min_density
  rate = each(0.0, 1.1, F64.nan())
  expect find_groups([], [], Options { false_alarm_rate: rate }) fails :bad_false_alarm_rate
  expect find_groups([], [], Options { resolution: 1 }) fails :bad_resolution
}

fn declaring(categories: [Category]) -> Options { Options { categories } }

test "categories that make no sense are refused" {
  plan = Category { name: "plan", labels: ["free", "paid"] }
  expect find_groups(["age"], [], declaring([plan])) fails :unknown_category("plan")
  expect find_groups(["plan"], [], declaring([plan, plan])) fails :repeated_category("plan")
  twice = Category { name: "plan", labels: ["free", "paid", "free"] }
  expect find_groups(["plan"], [], declaring([twice])) fails :repeated_label("plan", "free")
}

test "an entry in a column of categories is missing or the position of a label" {
  options = declaring([Category { name: "plan", labels: ["free", "Free", ""] }])
  good: List<List<F64?>> = [[9.5, 0.0], [9.5, -0.0], [9.5, 2.0], [9.5, none], [9.5, F64.nan()]]
  expect find_groups(["age", "plan"], good, options) == :complete([])
  bad: List<F64?> = [1.0, each(3.0, 1.5, -1.0, -0.5, 1e300)]
  expect find_groups(["age", "plan"], good + [bad], options) fails :not_a_label(5, "plan")

  unlabeled = declaring([Category { name: "plan", labels: [] }])
  expect find_groups(["plan"], [[none]], unlabeled) == :complete([])
  expect find_groups(["plan"], [[0.0]], unlabeled) fails :not_a_label(0, "plan")
}

test "a problem says what's wrong" {
  expect "{Problem.repeated_name("age")}" == "two columns are named age"
  expect "{Problem.too_many_records}" == "a table can have at most 3,000,000,000 records"
  expect "{Problem.wrong_size(3)}" == "record 3 doesn't have one entry for each column"
  expect "{Problem.infinite_value(3, 1)}" == "record 3 is infinite in column 1"
  expect "{Problem.bad_min_density}" == "min_density has to be at least 1"
  expect "{Problem.bad_false_alarm_rate}" == "false_alarm_rate has to be above 0 and at most 1"
  expect "{Problem.bad_resolution}" == "resolution has to be at least 2"
  expect "{Problem.unknown_category("plan")}" == "categories names plan, which isn't a column"
  expect "{Problem.repeated_category("plan")}" == "categories names plan twice"
  expect "{Problem.repeated_label("plan", "free")}" == `column plan lists the label "free" twice`
  expect "{Problem.not_a_label(5, "plan")}"
    == "record 5 has an entry in column plan that isn't the position of a label"
  expect "{Problem.unknown_related("bmi")}" == "related names bmi, which isn't a column"
  expect "{Problem.repeated_related("bmi")}" == "a list in related names bmi twice"
}
