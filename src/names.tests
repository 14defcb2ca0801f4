test "names that read differently are told apart, in any script" {
  expect find_unclear(["tin", "Tin", "tin 1", "tin1", "étain", "etain", "锡", "铜", "олово"])
    is none
}

test "the first name that's blank or looks like an earlier one is found" {
  expect find_unclear(["tin bar", "lead", " tin  bar", ""]) == :repeated(2)
  expect find_unclear(["tin", "\u{200b} ", "tin"]) == :blank(1)
}
