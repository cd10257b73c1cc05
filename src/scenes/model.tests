// Compares the server with a plain model, which is written from NOTES.md, and keeps lines as lists
// of numbers. It calls none of the server's code.
import calls
import server/scenarios { TestClient, wait }
import ../../share/lines { Lines }
import ../account { signed_in }
import ../asking
import ../comments
import ../deciding
import ../desk
import ../fees
import ../helpers/steps {
  asked, grant_batch, is_with_poet, revise, seen_by, was_declined, would_complete,
}
import ../holdings
import ../main { play }
import ../offers
import ../people { invited }
import ../poems { Details }
import ../records { Decider }
import ../requests { Stage }
import ../revisions
import ../roles { Role }

// ## What's drawn

// The first editor stays one, so there's always someone to make the changes.
type Person = ann | bo | pia | raj | editor

type Which = Int where 0 <= it <= 1
type Start = Int where 1 <= it <= 12
type Extra = Int where 0 <= it <= 7
type Days = Int where 29 <= it <= 61
type Share = Int where 0 <= it <= 100
type Length = Int where 6 <= it <= 24
type Cents = Int where 1 <= it <= 10_000_000

data Span { first: Start, extra: Extra }

type Move =
  | grant_all
  | grant_part(Span)
  | offer_all(Cents)
  | offer_part(Span, Cents)
  | decline
  | withdraw
  | refer
  | comment
  | pay
  | cancel

type Change =
  | set_share(poem: Which, percent: Share)
  | set_length(poem: Which, length: Length)
  | set_open(poem: Which, is_open: Bool)
  | set_role(who: Person, role: Role)
  | set_disabled(who: Person, is_disabled: Bool)
  | let_days_pass(Days)

// The newest request is ticked, and so is each of the eight before it that has its bit.
data Batch { who: Person, earlier: u8 }

// Someone asks, the editor may change something, and then one of the requests is taken up. So is
// the oldest one that's on offer. Then several may be ticked.
data Turn {
  who: Person,
  poem: Which,
  span: Span,
  change: Change?,
  which: u8,
  move: Move,
  offer_move: Move,
  batch: Batch?,
}

fn Span.numbers(self) -> List<Int> { List.filled_by(@extra + 1, i => @first + i) }

// ## The model

data Poem {
  id: Text,
  poet: Person,
  length: Int = 20,
  percent: Int = 40,
  is_open: Bool = true,
  changes: List<Text> = [],
}

data Answer { decider: Decider, name: Text, free_lines: Int }

// `order` says how many offers were made before it.
data Offer {
  lines: List<Int>,
  cents: Int,
  order: Int,
  days_old: Int = 0,
  recorded_by: Text? = none,
}

data Request {
  id: Text,
  who: Person,
  poem: Which,
  asked: List<Int>,
  granted: List<Int> = [],
  is_referred: Bool = false,
  is_withdrawn: Bool = false,
  offer: Offer? = none,
  answer: Answer? = none,
  comments: Int = 0,
  days_old: Int = 0,
}

data Model {
  poems: List<Poem>,
  roles: List<Role>,
  disabled: Set<Person> = Set(),
  requests: List<Request> = [],
}

fn Poem.set_share(edit self, percent: Int) {
  if percent != @percent { @changes.push("Free share: {@percent}% to {percent}%") }
  @percent = percent
}

fn Poem.set_length(edit self, length: Int) {
  if length != @length { @changes.push("Length: {@length} to {length} lines") }
  @length = length
}

fn Request.is_closed(self) -> Bool { @answer is not none or @is_withdrawn }

fn Request.is_open(self) -> Bool { not @is_closed() and @offer is none }

fn Request.on_offer(self) -> List<Int> {
  if @offer is some(offer) and not @is_closed() { offer.lines } else { [] }
}

// Those who can sign in.
fn Model.present(self) -> List<Person> { Person.all.filter(who => not @disabled.has(who)) }

fn Model.is_editor(self, who: Person) -> Bool { @roles[Int(who)] is :editor }

fn Model.is_poet(self, who: Person, request: Request) -> Bool {
  @poems[request.poem].poet == who and @roles[Int(who)] is not :applicant
}

fn Model.has_poet_left(self, request: Request) -> Bool {
  poet = @poems[request.poem].poet
  @disabled.has(poet) or @roles[Int(poet)] is :applicant
}

fn Model.is_stalled(self, request: Request) -> Bool {
  @has_poet_left(request) or request.days_old >= 60
}

fn Model.sees(self, who: Person, request: Request) -> Bool {
  who == request.who or @is_editor(who) or @is_poet(who, request)
}

fn Model.free_lines(self, request: Request) -> Int {
  @poems[request.poem].length * @poems[request.poem].percent / 100
}

fn Model.held(self, request: Request) -> List<Int> {
  theirs = @requests.filter(other => other.who == request.who and other.poem == request.poem)
  List.filled_by(24, i => i + 1).filter(line => theirs.any(other => other.granted.has(line)))
}

fn Model.on_offer(self, request: Request) -> List<Int> {
  theirs = @requests.filter(other => other.who == request.who and other.poem == request.poem)
  List.filled_by(24, i => i + 1).filter(line => theirs.any(other => other.on_offer().has(line)))
}

fn Model.is_within_share(self, request: Request, numbers: List<Int>) -> Bool {
  Set.of(@held(request) + @on_offer(request) + numbers).size <= @free_lines(request)
}

fn Model.all_would_hold(self, who: Person, request: Request) -> Int? {
  if not request.is_open() or not (@is_editor(who) or @is_poet(who, request)) { return none }
  for_poem = @requests.filter(other => other.poem == request.poem)
  Set.of(for_poem.flat_map(other => other.granted + other.on_offer()) + request.asked).size
}

fn Model.would_complete(self, request: Request) -> Bool {
  taken = @requests.filter(it => it.poem == request.poem).flat_map(it => it.granted + it.on_offer())
  spare =
    List.filled_by(@poems[request.poem].length, i => i + 1).filter(line => not taken.has(line))
  not spare.is_empty() and spare.all(line => request.asked.has(line))
}

fn Request.is_refused_by_poet(self) -> Bool {
  @answer?.decider == :poet and @granted.is_empty() and @offer is none
}

// The newest request that this one is marked for.
fn Model.cause_of_mark(self, request: Request) -> Request? {
  if @stage(request) is not :with_editor { return none }
  copy @requests.last_where(other => {
    (other.who, other.poem) == (request.who, request.poem)
      and other.asked.any(line => request.asked.has(line))
      and (other.is_refused_by_poet() or (other.is_referred and other.is_open()))
  })
}

// Why a batch leaves a request that's the editor's to decide, if it does.
fn Model.reason_to_leave(self, request: Request) -> Text? {
  if @cause_of_mark(request) is some(cause) {
    return if cause.is_open() { is_with_poet } else { was_declined }
  }

  if @would_complete(request) { would_complete } else { none }
}

fn Model.stage(self, request: Request) -> Stage {
  if request.is_withdrawn { return :withdrawn }
  if request.granted == request.asked { return :granted }
  if not request.granted.is_empty() { return :granted_in_part }
  if request.is_closed() { return :declined }
  if request.offer is not none { return :on_offer }
  if request.is_referred or not @is_within_share(request, request.asked) {
    :with_poet
  } else {
    :with_editor
  }
}

fn Model.allows(self, who: Person, move: Move, request: Request) -> Bool {
  if who == request.who { return move is :withdraw and not request.is_closed() }
  match (move, @stage(request)) {
    (:withdraw, _) => false
    (:comment, _) => @sees(who, request)
    (:pay, :on_offer) => @is_editor(who)
    (:cancel, :on_offer) =>
      @sees(who, request) and request.offer is some(offer) and offer.days_old >= 30
    (:pay | :cancel, _) => false
    (:offer_all(_) | :offer_part(_, _), stage) => stage is :with_poet
      and @is_poet(who, request)
      and not @is_within_share(request, request.asked)
    (:refer, :with_editor) => @is_editor(who) and not @has_poet_left(request)
    (_, :with_editor) => @is_editor(who)
    (:refer, _) => false
    (:decline, :with_poet) => @is_poet(who, request) or (@is_editor(who) and @is_stalled(request))
    (_, :with_poet) => @is_poet(who, request)
    else => false
  }
}

// ## Taking each step in both

data Run { model: Model, clients: List<TestClient>, user_ids: List<Text> }

fn Run.new() -> Run {
  roles: List<Role> = [:applicant, :applicant, :poet, :poet, :editor]
  guests = Person.all[..4].map(who => invited(who.name, roles[Int(who)]))
  editor = signed_in("editor")
  poems = [Person.pia, :raj].map(poet => {
    poet_id = guests[Int(poet)].1
    details = Details { title: "Low Tide", poet_id, length: 20, free_percent: 40 }
    Poem { id: editor.send(Server.poems.add(details)), poet }
  })

  Run {
    model: Model { poems, roles },
    clients: guests.map(guest => guest.0) + [editor],
    user_ids: guests.map(guest => guest.1),
  }
}

fn Run.client(self, who: Person) -> TestClient { @clients[Int(who)] }

fn Run.ask(edit self, who: Person, which: Which, numbers: List<Int>, publication: Str) {
  if @model.disabled.has(who) { return }
  poem = copy @model.poems[which]
  if @model.is_editor(who) or poem.poet == who or not poem.is_open {
    expect asked(@client(who), poem.id, typed(numbers), publication) fails e
      and e.kind is :forbidden
  } else if numbers.any(line => line > poem.length) {
    expect asked(@client(who), poem.id, typed(numbers), publication) fails e and e.field == "lines"
  } else {
    id = asked(@client(who), poem.id, typed(numbers), publication)
    @model.requests.push(Request { id, who, poem: which, asked: numbers })
  }
}

fn Run.change(edit self, change: Change) {
  editor = @client(:editor)
  match change {
    :set_share(which, percent) => {
      revise(editor, @model.poems[which].id, poem => { poem.free_percent = percent })
      @model.poems[which].set_share(percent)
    }
    :set_length(which, length) => {
      is_refused = revise(editor, @model.poems[which].id, poem => { poem.length = length }) fails _
      expect is_refused == @model.requests.any(request => {
        needed = if request.is_open() {
          request.asked
        } else {
          request.granted + request.on_offer()
        }

        request.poem == which and needed.any(line => line > length)
      })

      if not is_refused { @model.poems[which].set_length(length) }
    }
    :set_open(which, is_open) => {
      revise(editor, @model.poems[which].id, poem => { poem.is_open = is_open })
      @model.poems[which].is_open = is_open
    }
    :let_days_pass(days) => {
      wait(24h * days)
      for edit request in @model.requests {
        request.days_old += days
        if edit request.offer is some(offer) { offer.days_old += days }
      }

      for who in @model.present() { @clients[Int(who)] = signed_in(who.name) }
    }
    :set_role(:editor, _) | :set_disabled(:editor, _) => {}
    :set_disabled(who, is_disabled) => {
      editor.send(Server.people.set_disabled(@user_ids[Int(who)], is_disabled))
      if is_disabled {
        _ = @model.disabled.add(who)
      } else {
        _ = @model.disabled.swap_remove(who)
        @clients[Int(who)] = signed_in(who.name)
      }
    }
    :set_role(who, role) => {
      editor.send(Server.people.set_role(@user_ids[Int(who)], role))
      @model.roles[Int(who)] = role
    }
  }
}

// Everyone who may not make the move tries it, and then the first who may does.
fn Run.take_up(edit self, position: Int, move: Move) {
  request = copy @model.requests[position]
  for who in @model.present() {
    if @model.allows(who, move, request) { continue }

    // Passing a request on and recording a payment are refused to all but editors, before the
    // request is looked for.
    is_hidden = not @model.sees(who, request) and move is not :refer | :pay
    expect @send(who, move, request) fails e
      and e.kind == if is_hidden { :not_found } else { :forbidden }
  }

  who = @model.present().first_where(it => @model.allows(it, move, request)) else return
  (chosen, is_offering) = (chosen_by(move, request), move is :offer_all(_) | :offer_part(_, _))
  if chosen.any(line => not request.asked.has(line))
      or (is_offering and @model.is_within_share(request, chosen)) {
    expect @send(who, move, request) fails e
      and e.field == if is_offering { "offered" } else { "granted" }
    return
  }

  if move is :pay and request.offer is some(offer) {
    for wrong in [offer.cents - 1, offer.cents + 1] {
      expect @client(who).send(Server.offers.record_payment(request.id, dollars(wrong))) fails e
        and e.field == "amount"
    }
  }

  @send(who, move, request)
  is_poets_own = @model.stage(request) is not :with_editor and @model.is_poet(who, request)
  order = @model.requests.count(other => other.offer is not none)
  poet = @model.poems[request.poem].poet
  answer = Answer {
    decider: if is_poets_own { :poet } else { :editor },
    name: name_of(who),
    free_lines: @model.free_lines(request),
  }

  edit saved = @model.requests[position]
  match move {
    :withdraw => saved.is_withdrawn = true
    :refer => saved.is_referred = true
    :comment => saved.comments += 1
    :offer_all(cents) | :offer_part(_, cents) => saved.offer = Offer { lines: chosen, cents, order }
    :pay => {
      (saved.answer, saved.granted) =
        (Answer { ..answer, decider: :poet, name: poet.name }, request.on_offer())
      if edit saved.offer is some(offer) { offer.recorded_by = answer.name }
    }
    else => (saved.answer, saved.granted) = (answer, chosen)
  }
}

fn Run.send(self, who: Person, move: Move, request: Request) {
  (client, seen) = (@client(who), seen_by(@client(:editor), request.id))
  match move {
    :decline => client.send(Server.deciding.decline(seen, "No."))
    :withdraw => client.send(Server.asking.withdraw(request.id))
    :refer => client.send(Server.deciding.refer(seen))
    :comment => client.send(Server.comments.add(request.id, "Hm."))
    :offer_all(cents) | :offer_part(_, cents) =>
      client.send(Server.deciding.offer(seen, typed(chosen_by(move, request)), dollars(cents), ""))
    :pay =>
      client.send(Server.offers.record_payment(request.id, dollars(request.offer?.cents else 100)))
    :cancel => client.send(Server.offers.cancel(request.id, "Unpaid."))
    else => _ = client.send(Server.deciding.grant(seen, typed(chosen_by(move, request)), ""))
  }
}

// If whoever ticked isn't an editor, they're refused, and the first editor sends the same.
fn Run.grant_several(edit self, batch: Batch) {
  newest = @model.requests.size - 1
  steps_back = [8, 7, 6, 5, 4, 3, 2, 1].filter(back => (batch.earlier >> (back - 1)) & 1 == 1) + [0]
  positions = steps_back.map(back => newest - back).filter(position => position >= 0)
  ids = positions.reversed().map(position => @model.requests[position].id)

  var who = if @model.disabled.has(batch.who) { Person.editor } else { batch.who }
  if not @model.is_editor(who) {
    expect grant_batch(@client(who), ids) fails e and e.kind is :forbidden
    who = :editor
  }

  var granted = List<Text>(), left = List<(Text, Text, Text)>(), reasons = Map<Text, Text>()
  for position in positions {
    request = copy @model.requests[position]
    is_theirs = request.who != who and @model.stage(request) is :with_editor
    if is_theirs and @model.reason_to_leave(request) is some(reason) {
      reasons[request.id] = reason
    }

    if not is_theirs or reasons.has(request.id) {
      left.push((request.id, request.who.name, "Low Tide"))
      continue
    }

    granted.push(request.id)
    @model.requests[position].granted = request.asked
    @model.requests[position].answer = Answer {
      decider: :editor,
      name: name_of(who),
      free_lines: @model.free_lines(request),
    }
  }

  report = grant_batch(@client(who), ids)
  expect report.granted == granted
  expect report.left.map(it => (it.id, it.applicant, it.title)) == left
  expect Map.of(report.left.filter(it => reasons.has(it.id)), it => (it.id, it.reason)) == reasons
}

fn name_of(who: Person) -> Text {
  if who is :editor { "The editor" } else { who.name }
}

// A part is what the span and the request have in common. If that's nothing, it's the whole span,
// which has to be refused.
fn chosen_by(move: Move, request: Request) -> List<Int> {
  span = match move {
    :grant_all | :offer_all(_) => return request.asked
    :grant_part(part) | :offer_part(part, _) => part
    else => return []
  }

  common = span.numbers().filter(line => request.asked.has(line))
  if common.is_empty() { span.numbers() } else { common }
}

fn typed(numbers: [Int]) -> Text { numbers.map(line => "{line}").join(", ") }

fn dollars(cents: Int) -> Text { "{cents / 100}.{(cents % 100).zero_pad(2)}" }

fn numbers_in(lines: Lines) -> List<Int> {
  lines.passages.flat_map(it => List.filled_by(it.last - it.first + 1, i => it.first + i))
}

// ## Comparing them

fn Run.compare_requests(self, who: Person) {
  shown = @client(who).send(Server.requests.list()).reversed()
  visible = @model.requests.filter(request => @model.sees(who, request))
  expect shown.map(row => row.id) == visible.map(request => request.id)
  for i, request in visible {
    row = shown[i]
    expect (numbers_in(row.asked), numbers_in(row.granted)) == (request.asked, request.granted)
    expect numbers_in(row.coverage.held) == @model.held(request)
    expect numbers_in(row.coverage.on_offer) == @model.on_offer(request)
    expect row.offer.map(it => (numbers_in(it.lines), it.fee.units))
      == request.offer.map(it => (it.lines, it.cents))
    expect row.coverage.free_lines == @model.free_lines(request)
    expect row.stage == @model.stage(request)
    cause = if @model.is_editor(who) { @model.cause_of_mark(request) } else { none }
    expect row.mark.map(it => (it.request_id, it.cause is :with_poet))
      == cause.map(it => (it.id, it.is_open()))
    expect row.may_decide == @model.allows(who, :grant_all, request)
    expect row.comment_count == if who == request.who { 0 } else { request.comments }
  }
}

fn Run.compare_desk(self, who: Person) {
  shown = @client(who).send(Server.desk.overview())
  listed = @model.requests.filter(it => @model.sees(who, it) and not @model.disabled.has(it.who))
  waiting = listed.filter(request => request.is_open())
  expect shown.on_offer.map(it => it.id)
    == listed.filter(it => @model.stage(it) is :on_offer).map(it => it.id)
  expect shown.to_decide.map(it => it.id)
    == waiting.filter(it => @model.allows(who, :decline, it)).map(it => it.id)
  expect shown.with_others.map(it => it.id)
    == waiting.filter(it => not @model.allows(who, :decline, it)).map(it => it.id)
}

fn Run.compare_fees(self, who: Person) {
  if @model.roles[Int(who)] is :applicant {
    expect @client(who).send(Server.fees.statement()) fails e and e.kind is :forbidden
    return
  }

  var rows = List<(Int, Text, Int, Bool)>(), totals = Map<Text, (Int, Int)>()
  for request in @model.requests {
    offer = request.offer else continue
    (poet, is_paid) = (@model.poems[request.poem].poet, offer.recorded_by is not none)
    if (request.is_closed() and not is_paid) or not (@model.is_editor(who) or poet == who) {
      continue
    }

    rows.push((-offer.order, request.id, offer.cents, is_paid))
    edit total = totals.get_or_insert(poet.name, (0, 0))
    if is_paid { total.0 += offer.cents } else { total.1 += offer.cents }
  }

  shown = @client(who).send(Server.fees.statement())
  expect shown.charges.map(it => (it.id, it.fee.units, it.paid_at is not none))
    == rows.sorted().map(row => (row.1, row.2, row.3))
  expect shown.totals.paid.units == totals.values().sum(total => total.0)
  expect shown.totals.unpaid.units == totals.values().sum(total => total.1)
  if not @model.is_editor(who) { totals = Map() }
  expect Map.of(shown.by_poet, it => (it.poet, (it.totals.paid.units, it.totals.unpaid.units)))
    == totals
}

fn Run.compare_the_rest(self, who: Person) {
  client = @client(who)
  visible = @model.requests.filter(request => @model.sees(who, request))
  grants = visible.filter(request => not request.granted.is_empty())
  held = Set.of(grants.map(it => (@model.poems[it.poem].id, Text(it.who.name), @model.held(it))))
  shown = client.send(Server.holdings.list(none))
  expect shown.map(it => (it.poem_id, it.applicant, numbers_in(it.coverage.held))).sorted()
    == held.keys().sorted()

  for poem in @model.poems {
    history = client.send(Server.revisions.of_poem(poem.id))
    if @model.is_editor(who) or (poem.poet == who and @model.roles[Int(who)] is :poet) {
      expect history?.flat_map(it => it.differences) == poem.changes.reversed()
    } else {
      expect history is none
    }
  }

  for request in visible {
    detail = client.send(Server.requests.one(request.id))
    options = client.send(Server.requests.options(request.id))
    expect options.may_refer == @model.allows(who, :refer, request)
    expect (options.stall is not none)
      == (@model.allows(who, :decline, request) and not @model.allows(who, :grant_all, request))
    expect options.may_cancel == @model.allows(who, :cancel, request)
    expect detail.may_offer == @model.allows(who, :offer_all(1), request)
    expect detail.may_record_payment == @model.allows(who, :pay, request)
    expect detail.may_withdraw == @model.allows(who, :withdraw, request)
    expect detail.receipt?.recorded_by == request.offer?.recorded_by
    expect detail.all_would_hold == @model.all_would_hold(who, request)
    expect detail.answer.map(it => Answer {
      decider: it.decider,
      name: it.name,
      free_lines: it.free_lines,
    }) == request.answer
  }
}

test "any run of requests, answers and changes goes as the model says" (turns: [Turn; 20])
    with scenarios {
  set_time_limit(3m)
  play(() => {
    var run = Run()
    for number, turn in turns {
      run.ask(turn.who, turn.poem, turn.span.numbers(), "Book {number}")
      if turn.change is some(change) { run.change(change) }

      if run.model.requests.find_where(it => not it.on_offer().is_empty()) is some(position) {
        run.take_up(position, turn.offer_move)
      }

      // The newest requests are the likeliest to be open still.
      count = run.model.requests.size
      if count > 0 {
        run.take_up(count - 1 - Int(turn.which) % min(count, 4), turn.move)
        if turn.batch is some(batch) { run.grant_several(batch) }
      }

      for who in run.model.present() {
        run.compare_requests(who)
        run.compare_desk(who)
      }
    }

    for who in run.model.present() {
      run.compare_fees(who)
      run.compare_the_rest(who)
    }
  })
}

// ## A crowded poem

// In the runs above, requests seldom use up a poem. Here three people ask for one of six lines, of
// which three are free.
type Rival = Int where 0 <= it <= 2
type Line = Int where 1 <= it <= 6

type Fate = waits | granted | passed_on | declined | declined_if_passed_on | offered | withdrawn

table moves_for(fate: Fate) -> List<Move> {
  :waits                 => []
  :granted               => [:grant_all]
  :passed_on             => [:refer]
  :declined              => [:decline]
  :declined_if_passed_on => [:refer, :decline]
  :offered               => [:offer_all(100)]
  :withdrawn             => [:withdraw]
}

// Someone asks for the lines from one end to the other. Then either of the two newest requests may
// be taken up, and all that can be may be ticked.
data Bid { who: Rival, ends: (Line, Line), fate: Fate, is_newest: Bool, ticks_all: Bool }

test "ticks on a crowded poem go as the model says" (bids: [Bid; 16]) with scenarios {
  set_time_limit(3m)
  play(() => {
    var run = Run()
    run.change(:set_length(0, 6))
    run.change(:set_share(0, 50))
    for number, bid in bids {
      (first, last) = (min(bid.ends.0, bid.ends.1), max(bid.ends.0, bid.ends.1))
      numbers = List.filled_by(last - first + 1, i => first + i)
      run.ask([Person.ann, :bo, :raj][bid.who], 0, numbers, "Book {number}")
      for move in moves_for(bid.fate) {
        run.take_up(if bid.is_newest { number } else { max(0, number - 1) }, move)
      }

      if bid.ticks_all { run.grant_several(Batch { who: :editor, earlier: 255 }) }
      run.compare_requests(:editor)
    }
  })
}
