// A slow and plain version of SPEC.md for tests to compare with. It shares no code with the broker.

pub data PlainReport {
  verb: Text = "SALE",
  receipt: Text,
  zone: Text,
  item: Text,
  quantity: Int,
  time: Int,
}

pub data Question { verb: Text = "SUB", zone: Text, window: Int, first: Int, last: Int }

// Returns the items in the question's places, each as "place item".
pub fn fresh_count(reports: [PlainReport], question: Question, now: Int) -> List<Text> {
  ranking = if question.verb == "LOW" {
    running_out(reports, question, now)
  } else {
    best_sellers(reports, question, now)
  }

  var places = List<Text>()
  for index, item in ranking {
    if question.first <= index + 1 <= question.last { places.push("{index + 1} {item}") }
  }

  places
}

fn best_sellers(reports: [PlainReport], question: Question, now: Int) -> List<Text> {
  var units = Map<Text, Int>()
  for sale in reports.filter(report => report.verb == "SALE") {
    age = now - sale.time
    if 0 <= age < question.window and (question.zone == "*" or question.zone == sale.zone) {
      units.get_or_insert(sale.item, 0) += sale.quantity
    }
  }

  units.map((item, total) => (-total, item)).sorted().map(((_, item)) => item)
}

data Candidate { item: Text, left: Int, sold: Int }

fn running_out(reports: [PlainReport], question: Question, now: Int) -> List<Text> {
  var candidates = List<Candidate>()
  for item in Set.of(reports.map(report => report.item)) {
    units = left(reports, question.zone, item, now) else continue
    pace = sold(reports, question.zone, item, question.window, now)
    if units <= pace { candidates.push(Candidate { item, left: units, sold: pace }) }
  }

  candidates.sort_with((a, b) => {
    (a_over, a_under) = if a.left <= 0 { (0, 1) } else { (a.left, a.sold) }
    (b_over, b_under) = if b.left <= 0 { (0, 1) } else { (b.left, b.sold) }
    if a_over * b_under != b_over * a_under { return a_over * b_under < b_over * a_under }
    if a.sold != b.sold { a.sold > b.sold } else { a.item < b.item }
  })

  candidates.map(candidate => candidate.item)
}

// What's left of an item in a zone, or none if it's unknown.
pub fn left(reports: [PlainReport], zone: Str, item: Str, now: Int) -> Int? {
  here =
    reports.filter(report => report.zone == zone and report.item == item and report.time <= now)
  counts = here.filter(report => report.verb == "COUNT")
  counted_at = try counts.map(count => count.time).max()
  var units =
    try counts.filter(count => count.time == counted_at).map(count => count.quantity).min()
  for report in here.filter(report => report.time >= counted_at) {
    if report.verb == "DELIVER" { units += report.quantity }
    if report.verb == "SALE" { units -= report.quantity }
  }

  units
}

pub fn sold(reports: [PlainReport], zone: Str, item: Str, window: Int, now: Int) -> Int {
  reports
    .filter(report => report.verb == "SALE" and report.zone == zone and report.item == item)
    .filter(sale => 0 <= now - sale.time < window)
    .sum(sale => sale.quantity)
}

// Knows only what one subscription's notices have told it.
pub type Runner { places: Map<Text, Int> = Map(), pub readonly notice_count: Int = 0 }

pub fn Runner.new() -> Runner { Runner {} }

pub fn Runner.ranking(self) -> List<Text> {
  @places.map((item, place) => (place, item)).sorted().map(((place, item)) => "{place} {item}")
}

// Applies one notice, each of whose changes has to make sense.
pub fn Runner.hear(edit self, line: Str) {
  before = @ranking()
  words = line.words().list()
  expect words[0] == "NOTICE"
  for word in words[2..] {
    match word.split(':').list() {
      ["arrive", item, to] => expect @places.put(item, number(to)) is none
      ["depart", item, from] => expect @places.swap_remove(item) == number(from)
      ["move", item, from, to] => {
        expect from != to
        expect @places.put(item, number(to)) == number(from)
      }
      else => panic("{word} isn't a change")
    }
  }

  expect @ranking() != before
  @notice_count += 1
}

fn number(text: Str) -> Int { text.to_int() else panic("{text} isn't a number") }
