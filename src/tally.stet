// Counts what became of the input, and words the reports of it.
import json
import ./assembler { Reason }

// What can happen on a stream. A name is a key in the summary, and the words are for the log.
pub table Counter | words: Str {
  accepted        | "accepted"
  repeated        | "dropped as repeats"
  conflicting     | "dropped as conflicting duplicates"
  late            | "dropped as late"
  damaged         | "dropped as damaged"
  oversized       | "dropped as oversized"
  stray           | "dropped as too far ahead"
  beyond          | "dropped as beyond the last trigger"
  cut_off         | "dropped as unfinished"
  bad_headers     | "dropped for a bad header"
  fell_behind     | "time(s) too far behind to wait for"
  disconnects     | "disconnected"
  left_unread     | "left unread at the stop"
}

// Why a stream wasn't being read. A backlog is input that came faster than it was handled, so its
// time includes the waits that happened meanwhile.
pub table Delay | words: Str {
  held          | "held for slower parts for"
  output        | "slowed by the output for"
  backlog       | "had a backlog for"
}

type PartTally { name: Text, counts: List<Int>, delays: List<Duration> }

// `events` has the number that closed for each Reason.
pub type Tally { parts: List<PartTally>, events: List<Int> }

pub spec fn Tally.count_of(self, part: Int, counter: Counter) -> Int {
  counted = @parts.get(part) else return 0
  counted.counts.get(Int(counter)) else 0
}

// Whether one part's counter is `amount` higher than it was, and every other is the same.
pub spec fn Tally.has_risen(
  self,
  earlier: Tally,
  part: Int,
  counter: Counter,
  amount: Int,
) -> Bool {
  every other_part: Int, other: Counter {
    @count_of(other_part, other)
      == earlier.count_of(other_part, other)
        + if other_part == part and other == counter { amount } else { 0 }
  }
}

pub fn Tally.new(part_names: [Text]) -> Tally {
  claim every part: Int, counter: Counter { result.count_of(part, counter) == 0 }

  parts = part_names.map(name => PartTally {
    name,
    counts: List.filled(Counter.all.size, 0),
    delays: List.filled(Delay.all.size, 0s),
  })

  Tally { parts, events: List.filled(Reason.all.size, 0) }
}

pub fn Tally.count(edit self, part: Size, counter: Counter) {
  claim @has_risen(old self, part, counter, 1)

  @parts[part].counts[Int(counter)] += 1
}

pub fn Tally.add_delay(edit self, part: Size, delay: Delay, time: Duration) {
  claim every other: Int, counter: Counter {
    @count_of(other, counter) == (old self).count_of(other, counter)
  }

  @parts[part].delays[Int(delay)] += time
}

pub fn Tally.count_event(edit self, reason: Reason) { @events[Int(reason)] += 1 }

pub fn Tally.event_count(self) -> Int { @events.sum() }

fn count_news(count: Int, counter: Counter) -> Text { "{count} {counter.words}" }

// Accepted fragments are no news, and a reader logs how each connection ended itself.
fn PartTally.news_since(self, earlier: PartTally) -> List<Text> {
  claim every counter: Counter {
    count = @counts[Int(counter)] - earlier.counts[Int(counter)]
    count <= 0
      or counter is :accepted | :disconnects | :left_unread
      or result.has(count_news(count, counter))
  }

  var news = List<Text>()
  for counter in Counter.all {
    count = @counts[Int(counter)] - earlier.counts[Int(counter)]
    if count > 0 and counter is not :accepted | :disconnects | :left_unread {
      news.push(count_news(count, counter))
    }
  }

  for delay in Delay.all {
    ms = @delays[Int(delay)].ms() - earlier.delays[Int(delay)].ms()
    if ms > 0 { news.push("{delay.words} {ms}ms") }
  }

  news
}

table closing_news(reason: Reason) -> Str? {
  :complete => none
  :deadline => "on the deadline"
  :memory   => "to stay within the memory limit"
  :stop     => "at the stop"
}

fn PartTally.line_since(self, earlier: PartTally) -> Text? {
  news = @news_since(earlier)
  if news.is_empty() { none } else { "{@name}: {news.join(", ")}" }
}

// Returns lines for the log, about what was dropped, slowed or left incomplete since `earlier`.
pub fn Tally.news_since(self, earlier: Tally) -> List<Text> {
  require earlier.parts.size == @parts.size
  claim every index, part in @parts {
    if part.line_since(earlier.parts[index]) is some(line) { result.has(line) }
  }

  var lines = List<Text>()
  for index, part in @parts {
    if part.line_since(earlier.parts[index]) is some(line) { lines.push(line) }
  }

  for reason in Reason.all {
    count = @events[Int(reason)] - earlier.events[Int(reason)]
    if count > 0 and closing_news(reason) is some(why) {
      lines.push("{count.with_noun("incomplete event", "incomplete events")} closed {why}")
    }
  }

  lines
}

data Summary is json.Json { events: Map<Text, Int>, parts: Map<Text, Map<Text, Int>> }

fn PartTally.summary(self) -> Map<Text, Int> {
  var totals = Map<Text, Int>()
  for counter in Counter.all { totals[counter.name] = @counts[Int(counter)] }
  for delay in Delay.all { totals["{delay.name}_ms"] = @delays[Int(delay)].ms() }
  totals
}

// Returns the totals as one line of JSON.
pub fn Tally.summary(self) -> Text {
  json.encode(Summary {
    events: Map.of(Reason.all, reason => ("{reason.name}", @events[Int(reason)])),
    parts: Map.of(@parts, part => (part.name, part.summary())),
  })
}

test "the news has what went wrong since the last report, and nothing else" {
  var tally = Tally.new(["calo", "muon"])
  tally.count(1, :late)
  earlier = tally
  tally.count(0, :accepted)
  tally.count_event(:complete)
  expect tally.news_since(earlier).is_empty()

  tally.count(1, :late)
  tally.add_delay(1, :output, 30ms)
  tally.count_event(:memory)
  expect tally.news_since(earlier) == [
    "muon: 1 dropped as late, slowed by the output for 30ms",
    "1 incomplete event closed to stay within the memory limit",
  ]
}
