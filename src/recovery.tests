test "Wren feels better, whoever does the mending" {
  mender = each(Family.all)
  var page = Page.new()
  tell(edit page, mender, if mender == :motes { 10 } else { 9 })
  story = page.lines.join(" ")
  expect story.contains("Wren feels better") and story.contains(mender.title)
}
