test "a name from before the check for hidden characters can't garble its letter" {
  text = "Di\u{202e}"
  saved = Wording { title: text, collection: text, applicant: text, poet: text, decider: text }
  ShownWording { title, collection, applicant, poet, decider } = ShownWording(saved)
  expect [title, collection, applicant, poet, decider].all(shown => shown == "Di ")
}
