// These tests break each rule on purpose. The mutations never do, so nothing else would notice if a
// rule were weakened or removed.
import ./records { Payment }

// Pia's poem has 40 lines, of which 10 are free.
fn low_tide() -> Poem {
  Poem { title: "Low Tide", collection: "", poet_id: "pia", length: 40, free_percent: 25 }
}

// Ann holds lines 1 to 4. Either of her small requests is within the share, but not both. Cy has
// lines 1 to 11 on offer.
fn sample_state() -> State {
  var sample = State {}
  sample.names.insert("pia", "Pia")
  sample.poems.insert("tide", Poem { ..low_tide(), free_percent: 10 })
  revise(edit sample, low_tide())
  sample.poems.insert("closed", Poem { ..low_tide(), title: "Slack Water", is_open: false })
  sample.requests.insert("held", ask("ann", 1, 4))
  force(edit sample, "held", granted(:editor, "ed", 1, 4))

  sample.requests.insert("small", ask("ann", 3, 10))
  sample.requests.insert("another", ask("ann", 11, 12))
  sample.requests.insert("large", ask("ann", 4, 11))
  sample.requests.insert("referred", Request { ..ask("ann", 5, 5), status: :referred })
  sample.requests.insert("editor's", ask("ed", 1, 2))
  sample.requests.insert("offered", Request {
    ..ask("cy", 1, 12),
    status: :offered(offer_of(1, 11)),
  })

  sample.requests.insert("after offer", ask("cy", 12, 12))
  comment_on(edit sample, "large", 0, "pia")
  sample
}

fn span(first: Int, last: Int) -> Lines { Lines { passages: [lines.Passage { first, last }] } }

fn ask(applicant_id: Str, first: Int, last: Int) -> Request {
  Request {
    applicant_id,
    poem_id: "tide",
    lines: span(first, last),
    purpose: :anthology,
    publication: "Sea Poems",
    details: "",
    asked_at: Moment.epoch(),
  }
}

fn decided(decider: Decider, by_id: Str) -> Decision {
  Decision { decider, by_id, at: Moment.epoch(), note: "", free_lines: 10 }
}

fn granted(decider: Decider, by_id: Str, first: Int, last: Int) -> Status {
  :granted(Grant { lines: span(first, last), decision: decided(decider, by_id) })
}

fn offer_of(first: Int, last: Int) -> Offer {
  Offer { lines: span(first, last), fee: 150, decision: decided(:poet, "pia") }
}

fn comment_on(edit db: State, id: Str, position: Int, owner: Str) {
  comment = Comment { author_id: owner, text: "Hm.", at: Moment.epoch() }
  db.comments.put((id, position), Private(owner, comment))
}

fn force(edit db: State, id: Str, status: Status) {
  _ = db.requests.update(id, request => { request.status = status })
  if status is :granted(grant) and db.requests.get(id) is some(request) {
    db.letters.put(id, db.wording_today(request, low_tide(), grant))
  }
}

// Changes Pia's poem as the editor's form does, with a record.
fn revise(edit db: State, poem: Poem) {
  tx = saved_state.fake_tx("ed", Moment.epoch())
  _ = db.revise_poem(tx, "tide", poem) catch _ { panic("it's listed") }
}

table role_of(user_id: Str) -> Role {
  "ed"           => :editor
  "pia" or "raj" => :poet
  else           => :applicant
}

// Returns the name of the rule that stops `user_id` from making this edit, if any does.
fn broken_by(user_id: Str, make_edit: fn(edit State)) -> Text? {
  broken_as(user_id, role_of(user_id), make_edit)
}

fn broken_as(user_id: Str, role: Role, make_edit: fn(edit State)) -> Text? {
  broken_at(Moment.epoch(), user_id, role, make_edit)
}

fn broken_at(now: Moment, user_id: Str, role: Role, make_edit: fn(edit State)) -> Text? {
  before = sample_state()
  var after = copy before
  var tx = saved_state.fake_tx(user_id, now, role.rank())
  make_edit(edit after)
  saved_state.run_rules(before, after, edit tx)
  tx.broken_rule.map(rule => "{rule.text()}")
}

const wrong_person =
  "only the right person makes a request, or decides, passes on or withdraws an open one"

const wrong_ending =
  "only the right person ends an offer, and nobody cancels one before it's 30 days old"

// ## Names and titles

test "only an editor sets someone else's name" {
  rule = "only an editor sets someone else's name"
  expect broken_by(each("ann", "ed"), db => db.names.put("ann", "Ann")) is none
  expect broken_by("pia", db => db.names.put("ann", "Ann")) == rule
}

test "only an editor changes a name" {
  expect broken_by("ed", db => db.names.put("pia", "Raj")) is none
  expect broken_by("pia", db => db.names.put("pia", "Raj")) == "only an editor changes a name"
  expect broken_by("pia", db => db.names.remove("pia")) == "only an editor changes a name"
}

test "a name or a title can't garble the sentence that it's in" {
  rule = "a name or a title can't garble the sentence that it's in"
  text = each("Ebb", "Ebb\u{202e}")
  broken = each(
    broken_by("ed", db => db.names.put(each("pia", "new"), text)),
    broken_by("ed", db => revise(edit db, Poem { ..low_tide(), title: text })),
    broken_by("ed", db => db.poems.put("tide", Poem { ..low_tide(), collection: text })),
    broken_by("bo", db => db.requests.put("new", Request { ..ask("bo", 1, 2), publication: text })),
  )

  if text == "Ebb" { expect broken is none } else { expect broken == rule }
}

test "a name or a book's title has a letter or a digit that can be seen" {
  text = each("?", "\u{301}", ".\u{3164}")
  expect each(
    broken_by("ed", db => db.names.put(each("pia", "new"), text)),
    broken_by("bo", db => db.requests.put("new", Request { ..ask("bo", 1, 2), publication: text })),
  ) == "a name or a book's title has a letter or a digit that can be seen"
}

// ## Poems

test "only an editor changes a poem, and nobody removes one" {
  rule = "only an editor changes a poem, and nobody removes one"
  all_free = Poem { ..low_tide(), free_percent: 100 }
  expect broken_by("ed", db => revise(edit db, all_free)) is none
  expect broken_by(each("pia", "ann"), db => db.poems.put(each("tide", "new"), all_free)) == rule
  expect broken_by("ed", db => db.poems.remove("tide")) == rule
}

test "a poem's title, length or share never changes without a record" {
  rule = "a poem's title, length or share never changes without a record"
  changed = each(
    Poem { ..low_tide(), title: "Low tide" },
    Poem { ..low_tide(), length: 400 },
    Poem { ..low_tide(), free_percent: 100 },
  )

  expect broken_by("ed", db => db.poems.put("tide", changed)) == rule
  expect broken_by("ed", db => revise(edit db, changed)) is none

  closed = Poem { ..low_tide(), collection: "Salt Ledger", is_open: false }
  expect broken_by("ed", db => db.poems.put("tide", closed)) is none
}

test "a record says what was done to its poem, and is never changed or removed" {
  rule = "a record says what was done to its poem, and is never changed or removed"
  all_free = Poem { ..low_tide(), free_percent: 100 }
  (was, now) = (low_tide().essentials(), all_free.essentials())
  right = Revision { by_id: "ed", at: Moment.epoch(), was, now }
  revision = each(
    copy right,
    Revision { ..right, by_id: "al" },
    Revision { ..right, at: right.at + 24h },
    Revision { ..right, was: now },
    Revision { ..right, now: was },
  )

  broken = broken_by("ed", db => {
    db.poems.put("tide", all_free)
    db.revisions.put(("tide", 1), revision)
  })

  if revision == right { expect broken is none } else { expect broken == rule }
  expect broken_by("ed", db => db.revisions.put(("tide", 0), revision)) == rule
  expect broken_by("ed", db => db.revisions.remove(("tide", 0))) == rule
}

test "a poem that's been asked for keeps its poet" {
  rule = "a poem that's been asked for keeps its poet"
  expect broken_by("ed", db => db.poems.put("tide", Poem { ..low_tide(), poet_id: "raj" })) == rule
}

test "a poet's poem is listed only once" {
  rule = "a poet's poem is listed only once"
  twin = Poem { ..low_tide(), title: each("Low Tide", " low  TIDE"), collection: "Later Poems" }
  expect broken_by("ed", db => db.poems.put("new", twin)) == rule
  expect broken_by("ed", db => db.poems.put("new", Poem { ..twin, poet_id: "raj" })) is none
  expect broken_by("ed", db => revise(edit db, twin)) is none

  ebb = Poem { ..low_tide(), title: "Ebb" }
  expect broken_by("ed", db => db.poems.put("new", ebb)) is none
  expect broken_by("ed", db => {
    for id in ["new", "newer"] { db.poems.put(id, ebb) }
  }) == rule
}

test "a poem that an earlier release listed twice can be edited, but not renamed as its twin again" {
  twin = Poem { ..low_tide(), title: "LOW TIDE" }
  (title, free_percent) = each(("LOW TIDE", 5), ("Ebb", 25), ("Low Tide", 25), ("Slack water", 25))
  var before = sample_state()
  before.poems.put("twin", twin)
  var after = copy before, tx = saved_state.fake_tx("ed", Moment.epoch(), Role.editor.rank())
  _ = after.revise_poem(tx, "twin", Poem { ..twin, title, free_percent })
  saved_state.run_rules(before, after, edit tx)
  expect (tx.broken_rule is none) == (title is "LOW TIDE" | "Ebb")
}

// ## Requests and decisions

test "a request changes only in status, and only while it's open or on offer" {
  rule = "a request changes only in status, and only while it's open or on offer"
  user_id = each("ed", "pia", "ann")
  expect broken_by(user_id, db => force(edit db, "held", granted(:editor, "ed", 1, each(3, 5))))
    == rule
  expect broken_by(user_id, db => force(edit db, "held", :waiting)) == rule
  expect broken_by(user_id, db => db.requests.remove(each("held", "small"))) == rule
  expect broken_by(user_id, db => db.requests.put("small", ask("ann", 3, 11))) == rule
}

test "a request begins as a waiting one, in its applicant's own name" {
  expect broken_by("bo", db => db.requests.put("new", ask("bo", 1, 2))) is none
  expect broken_by(each("bo", "ed"), db => db.requests.put("new", ask("ann", 1, 2))) == wrong_person

  already_granted = Request { ..ask("bo", 1, 2), status: granted(:poet, "pia", 1, 2) }
  expect broken_by("bo", db => db.requests.put("new", already_granted)) == wrong_person
}

test "an open poem can be asked for by anyone but its poet and the editors" {
  (user_id, poem_id) = (each("ed", "pia", "raj", "bo"), each("tide", "closed"))
  request = Request { ..ask(user_id, 1, 2), poem_id }
  broken = broken_by(user_id, db => db.requests.put("new", request))
  if (user_id, poem_id) is ("raj" | "bo", "tide") {
    expect broken is none
  } else {
    expect broken == wrong_person
  }
}

test "each request has one decider, and one person who can withdraw it" {
  (user_id, decider) = (each("ed", "pia", "raj", "ann"), each(Decider.editor, Decider.poet))
  id = each("small", "large", "referred", "editor's")
  is_theirs =
    (id, user_id, decider) is ("small", "ed", :editor) | ("large" | "referred", "pia", :poet)
  declined = Status.declined(decided(decider, user_id))
  expect (broken_by(user_id, db => force(edit db, id, declined)) is none) == is_theirs

  may_refer = id == "small" and user_id == "ed"
  if id != "referred" {
    expect (broken_by(user_id, db => force(edit db, id, :referred)) is none) == may_refer
  }

  is_applicant = user_id == if id == "editor's" { "ed" } else { "ann" }
  withdrawn = Status.withdrawn(Moment.epoch())
  expect (broken_by(user_id, db => force(edit db, id, withdrawn)) is none) == is_applicant
}

test "an editor can't trim a large request, take one back from the poet or sign as another" {
  expect broken_by("ed", db => force(edit db, "large", granted(:editor, "ed", 4, 5)))
    == wrong_person
  expect broken_by("ed", db => force(edit db, "referred", :waiting)) == wrong_person
  expect broken_by("ed", db => force(edit db, "small", granted(:editor, "al", 3, 10)))
    == wrong_person
}

test "someone who is no longer a poet can't decide or comment" {
  (role, id) = (each(Role.all), each("large", "referred"))
  answer = each(granted(:poet, "pia", 5, 5), Status.declined(decided(:poet, "pia")))
  deciding = broken_as("pia", role, db => force(edit db, id, answer))
  commenting = broken_as("pia", role, db => comment_on(edit db, id, 1, "pia"))
  if role is :applicant {
    expect deciding == wrong_person
    expect commenting == "only the poet and the editors add comments, and nobody changes one"
  } else {
    expect deciding is none and commenting is none
  }
}

test "a request that's waiting or on offer isn't repeated" {
  rule = "a request that's waiting or on offer isn't repeated"
  first = each(ask("ann", 3, 10), ask("ann", 5, 5), ask("cy", 1, 12))
  again = Request { ..first, publication: each("Sea Poems", "sea  POEMS "), purpose: :teaching }
  expect broken_by(first.applicant_id, db => db.requests.put("new", again)) == rule

  another = each(
    Request { ..first, publication: "Shore Poems" },
    Request { ..first, lines: span(3, 9) },
    Request { ..first, applicant_id: "bo" },
    ask("ann", 1, 4),
  )

  expect broken_by(another.applicant_id, db => db.requests.put("new", another)) is none
  expect broken_by("bo", db => {
    for id in ["new", "newer"] { db.requests.put(id, ask("bo", 1, 2)) }
  }) == rule
}

type Standing = present | disabled | demoted

// Returns the rule that stops the editor from giving a request this status, if any does.
fn broken_with_poet(standing: Standing, now: Moment, id: Str, status: Status) -> Text? {
  var tx = saved_state.fake_tx("ed", now, Role.editor.rank())
  poet_id = members.add_account(edit tx, "pia@example.com", members.no_password(), database).id
  role = if standing is :demoted { Role.applicant } else { Role.poet }
  members.set_role(edit tx, poet_id, role.rank(), members.allowed_by_app(), database)
  if standing is :disabled {
    members.disable(edit tx, poet_id, members.allowed_by_app(), database)
  }

  var before = sample_state()
  before.poems.put("tide", Poem { ..low_tide(), poet_id })
  var after = copy before
  force(edit after, id, status)
  saved_state.run_rules(before, after, edit tx)
  tx.broken_rule.map(rule => "{rule.text()}")
}

test "a request isn't passed to a poet who has left" {
  expect broken_with_poet(:present, Moment.epoch(), "small", :referred) is none
  expect broken_with_poet(each(:disabled, :demoted), Moment.epoch(), "small", :referred)
    == "a request isn't passed to a poet who has left"
}

test "an editor declines for a poet who has left or after 60 days, and never grants for them" {
  (standing, id) = (each(Standing.all), each("large", "referred"))
  waited = each(0s, 1_440h - 1ms, 1_440h, 100_000h)
  decision = Decision { ..decided(:editor, "ed"), at: Moment.epoch() + waited }

  declining = broken_with_poet(standing, decision.at, id, :declined(decision))
  if standing is :present and waited < 1_440h {
    expect declining == wrong_person
  } else {
    expect declining is none
  }

  grant = Grant { lines: span(5, 5), decision }
  expect broken_with_poet(standing, decision.at, id, :granted(grant)) == wrong_person
}

test "a decision records its time, and the share that applied" {
  rule = "a decision records its time, and the share that applied"
  (id, decider, user_id) = each(("small", Decider.editor, "ed"), ("large", Decider.poet, "pia"))
  right = decided(decider, user_id)
  decision = each(
    copy right,
    Decision { ..right, free_lines: 9 },
    Decision { ..right, free_lines: 11 },
    Decision { ..right, at: right.at + 24h },
  )

  answer = each(Status.granted(Grant { lines: span(4, 5), decision }), Status.declined(decision))
  broken = broken_by(user_id, db => force(edit db, id, answer))
  if decision == right { expect broken is none } else { expect broken == rule }
}

// ## Offers and fees

test "only the poem's poet makes an offer, as the poet" {
  (user_id, role, decider) = (each("ed", "pia", "raj", "ann"), each(Role.all), each(Decider.all))
  offer = Offer { ..offer_of(4, 11), decision: decided(decider, user_id) }
  broken = broken_as(user_id, role, db => force(edit db, "large", :offered(offer)))
  if user_id == "pia" and role is not :applicant and decider is :poet {
    expect broken is none
  } else {
    expect broken == wrong_person
  }
}

test "an offer records its time, and the share that applied" {
  right = decided(:poet, "pia")
  decision = each(Decision { ..right, free_lines: 9 }, Decision { ..right, at: right.at - 720h })
  offer = Offer { ..offer_of(4, 11), decision }
  expect broken_by("pia", db => force(edit db, "large", :offered(offer)))
    == "a decision records its time, and the share that applied"
}

test "no fee is asked within the free share" {
  rule = "no fee is asked within the free share"
  expect broken_by("pia", db => force(edit db, "large", :offered(offer_of(4, 10)))) == rule
  expect broken_by("pia", db => force(edit db, "referred", :offered(offer_of(5, 5)))) == rule
  expect broken_by("pia", db => force(edit db, "after offer", :offered(offer_of(12, 12)))) is none
}

test "an offer never changes" {
  changed = each(offer_of(1, 12), Offer { ..offer_of(1, 11), fee: 149.99 })
  status = each(
    Status.offered(changed),
    Status.withdrawn_from(changed, Moment.epoch()),
    Status.cancelled(changed, decided(:poet, "pia")),
    Status.withdrawn(Moment.epoch()),
    Status.declined(decided(:poet, "pia")),
    granted(:poet, "pia", 1, 11),
    Status.waiting,
  )

  expect broken_by(each("pia", "cy", "ed"), db => force(edit db, "offered", status))
    == "an offer never changes"
}

fn payment_by(by_id: Str) -> Payment {
  Payment { offer: offer_of(1, 11), amount: 150, by_id, at: Moment.epoch() }
}

fn paid_grant(by_id: Str) -> Grant {
  Grant { lines: span(1, 11), decision: decided(:poet, "pia"), payment: payment_by(by_id) }
}

test "an offer becomes a grant only by a payment of its fee, and for exactly its lines" {
  rule = "an offer becomes a grant only by a payment of its fee, and for exactly its lines"
  right = paid_grant("ed")
  wrong = each(
    Grant { ..right, payment: Payment { ..payment_by("ed"), amount: each(149.99, 150.01) } },
    Grant { ..right, payment: Payment { ..payment_by("ed"), at: Moment.epoch() + 1h } },
    Grant { ..right, lines: span(1, each(10, 12)) },
    Grant { ..right, decision: decided(:poet, "ed") },
    Grant { ..right, decision: decided(:editor, "pia") },
    Grant { ..right, decision: Decision { ..right.decision, note: "Any number of copies." } },
  )

  expect broken_by("ed", db => force(edit db, "offered", :granted(right))) is none
  expect broken_by("ed", db => force(edit db, "offered", :granted(wrong))) == rule

  never_offered = Grant { ..paid_grant("pia"), lines: span(4, 11) }
  expect broken_by("pia", db => force(edit db, "large", :granted(never_offered))) == rule
}

test "only an editor who isn't the applicant records a payment, in their own name" {
  (user_id, role, by_id) = (each("ed", "pia", "cy"), each(Role.all), each("ed", "pia", "cy"))
  broken = broken_as(user_id, role, db => force(edit db, "offered", :granted(paid_grant(by_id))))
  if role is :editor and user_id != "cy" and by_id == user_id {
    expect broken is none
  } else {
    expect broken == wrong_ending
  }
}

test "only its applicant withdraws from an offer, and only from one that was made" {
  withdrawn = Status.withdrawn_from(offer_of(1, 11), Moment.epoch())
  expect broken_by("cy", db => force(edit db, "offered", withdrawn)) is none
  expect broken_by(each("pia", "ed"), db => force(edit db, "offered", withdrawn)) == wrong_ending
  expect broken_by("cy", db => force(edit db, "after offer", withdrawn)) == wrong_person
}

test "only the poet or an editor who isn't the applicant cancels an offer, once it's 30 days old" {
  (user_id, role, decider) = (each("ed", "pia", "cy"), each(Role.all), each(Decider.all))
  waited = each(0s, 720h - 1ms, 720h, 100_000h)
  decision = Decision { ..decided(decider, user_id), at: Moment.epoch() + waited }
  cancelled = Status.cancelled(offer_of(1, 11), decision)
  broken = broken_at(decision.at, user_id, role, db => force(edit db, "offered", cancelled))
  is_theirs =
    (user_id, role, decider) is ("ed" | "pia", :editor, :editor) | ("pia", :poet | :editor, :poet)
  if is_theirs and waited >= 720h { expect broken is none } else { expect broken == wrong_ending }
}

test "nobody cancels in another's name, or an offer that wasn't made" {
  (id, by_id, rule) = each(("offered", "al", wrong_ending), ("after offer", "ed", wrong_person))
  decision = Decision { ..decided(:editor, by_id), at: Moment.epoch() + 720h }
  cancelled = Status.cancelled(offer_of(1, 11), decision)
  expect broken_at(decision.at, "ed", :editor, db => force(edit db, id, cancelled)) == rule
}

test "only an editor changes how to pay" {
  expect broken_by("ed", db => { db.how_to_pay = "By check" }) is none
  expect broken_by(each("pia", "ann", ""), db => { db.how_to_pay = "To me" })
    == "only an editor changes how to pay"
}

// ## The free share

test "two grants in one change can't slip past the free share" {
  expect broken_by("ed", db => force(edit db, "small", granted(:editor, "ed", 3, 10))) is none
  expect broken_by("ed", db => force(edit db, "another", granted(:editor, "ed", 11, 12))) is none

  both = broken_by("ed", db => {
    force(edit db, "small", granted(:editor, "ed", 3, 10))
    force(edit db, "another", granted(:editor, "ed", 11, 12))
  })

  expect both == "an editor's grant stays within the free share"
}

test "lines on offer count against an editor's grant" {
  granting = granted(:editor, "ed", 12, 12)
  expect broken_by("ed", db => force(edit db, "after offer", granting)) == wrong_person
  expect sample_state().oversteps_share(Request { ..ask("cy", 12, 12), status: granting })
}

// ## Letters

fn first_wording() -> Wording {
  sample_state().letters.get("held") else panic("it's granted")
}

test "a letter's wording never changes" {
  rule = "a letter's wording never changes"
  expect broken_by(each("ed", "pia", "ann", ""), db => db.letters.remove("held")) == rule
  expect broken_by("ed", db => {
    db.names.put("pia", "Pia Lund")
    db.letters.put("held", Wording { ..first_wording(), poet: "Pia Lund" })
  }) == rule
}

test "a grant gets a letter, in the title and names of that moment" {
  rule = "a grant gets a letter, in the title and names of that moment"
  right = first_wording()
  wrong: Wording? = each(
    none,
    Wording { ..right, title: "Ebb" },
    Wording { ..right, collection: "Ebb" },
    Wording { ..right, applicant: "Bo" },
    Wording { ..right, poet: "Raj" },
    Wording { ..right, decider: "Al" },
  )

  expect broken_by("ed", db => {
    force(edit db, "small", granted(:editor, "ed", 3, 10))
    db.letters.remove("small")
    if wrong is some(wording) { db.letters.put("small", wording) }
  }) == rule

  expect broken_by("ed", db => db.letters.put("small", right)) == rule
}

// ## Comments

test "only the poet and the editors add comments, and nobody changes one" {
  rule = "only the poet and the editors add comments, and nobody changes one"
  expect broken_by(each("ed", "pia"), db => comment_on(edit db, "large", 1, "pia")) is none
  expect broken_by(each("ann", "raj"), db => comment_on(edit db, "large", 1, "pia")) == rule
  expect broken_by("ed", db => comment_on(edit db, "editor's", 0, "pia")) == rule
  expect broken_by("pia", db => comment_on(edit db, "large", 1, "ann")) == rule
  expect broken_by(each("ed", "pia"), db => db.comments.remove(("large", 0))) == rule
}

// ## The invariants

test "a poem has the lines that are granted, on offer or waited for" {
  rule = "a poem has the lines that are granted, on offer or waited for"
  expect broken_by("bo", db => db.requests.put("new", ask("bo", 1, 40))) is none
  expect broken_by("bo", db => db.requests.put("new", ask("bo", 39, 41))) == rule
  expect broken_by("bo", db => db.requests.put("new", ask("bo", 0, 1))) == rule
  expect broken_by("bo", db => db.requests.put("new", Request { ..ask("bo", 1, 1), poem_id: "x" }))
    == rule
  expect broken_by("ed", db => revise(edit db, Poem { ..low_tide(), length: 12 })) is none
  expect broken_by("ed", db => revise(edit db, Poem { ..low_tide(), length: 11 })) == rule
}

test "a decided request holds a length up only as far as it's granted or on offer" {
  (status, shortest) = each(
    (Status.waiting, 30),
    (Status.referred, 30),
    (granted(:poet, "pia", 15, 20), 20),
    (Status.declined(decided(:poet, "pia")), 12),
    (Status.withdrawn(Moment.epoch()), 12),
    (Status.offered(offer_of(15, 25)), 25),
    (Status.cancelled(offer_of(15, 25), decided(:poet, "pia")), 12),
    (Status.withdrawn_from(offer_of(15, 25), Moment.epoch()), 12),
  )

  var db = sample_state()
  db.requests.insert("late", Request { ..ask("bo", 15, 30), status })
  expect db.last_line_in_use("tide") == shortest
}

test "a grant or an offer has only lines that were asked for" {
  rule = "a grant or an offer has only lines that were asked for"
  expect broken_by("pia", db => force(edit db, "large", granted(:poet, "pia", 5, 11))) is none
  expect broken_by("pia", db => force(edit db, "large", granted(:poet, "pia", 5, 12))) == rule
  expect broken_by("pia", db => force(edit db, "large", :offered(offer_of(5, 11)))) is none
  expect broken_by("pia", db => force(edit db, "large", :offered(offer_of(5, 12)))) == rule
}
