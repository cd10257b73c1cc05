// The proof that a poem is listed once goes by `title_key`, so these say which titles are the same.

test "capitals, spacing and characters that can't be seen don't make another title" {
  pasted = each(
    " CAFÉ  at\tnight\n",
    "Café\u{a0}at\u{2009}Night",
    "Cafe\u{301} at Night",
    "Ca\u{ad}fé at Night",
    "Café \u{200b} at\u{2060} Night",
  )

  expect title_key(pasted) == title_key("Café at Night")
}

test "titles that read differently are different" {
  (a, b) = each(("Away", "A Way"), ("Sonnet 1", "Sonnet 11"), ("Rose", "Rosé"), ("潮", "月"))
  expect title_key(a) != title_key(b)
}
