test "a repeat of a proposal that was accepted before there were revisions shows the first" {
  expect revision_in(http.empty(204).as_repeat()) == 1
}
