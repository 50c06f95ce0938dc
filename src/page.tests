test listed {
  ["a"], "and"           => "a"
  ["a", "b"], "or"       => "a or b"
  ["a", "b", "c"], "and" => "a, b and c"
}

test "wrapped text hangs beside its label" {
  var page = Page.new()
  page.labeled("Motes: ", "barley\n".repeat(11))
  expect page.lines == ["Motes:" + " barley".repeat(10), "       barley"]
}

test "a couplet has two lines" {
  var page = Page.new()
  page.labeled("> ", "O seed! / Indeed.")
  expect page.lines == ["> O seed!", "  Indeed."]
}
