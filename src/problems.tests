test "only a file's own trouble is worked around" {
  expect unreadable("a", io.error("a", each(:denied, :invalid))).kind == :unreadable
  expect unreadable("a", io.error("a", each(:missing, :busy, :other))) fails io.Error { .. }
}

test "only copies and other files need no attention" {
  expect Kind.all.filter(kind => not kind.needs_attention) == [:other_files, :copies]
}
