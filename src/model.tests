// A slow and obvious replay on the sample board, written from SPEC.md and NOTES.md. It calls none
// of the program's code, and takes its distances from a table.
import ./written { RerouteLine }

pub type Peg = a | b | c | d | m
pub type Few = Int where 1 <= it <= 6

// A message's id is its place in the archive, from 1.
pub data Mail { day: Few, parent: Few?, w1: Run?, w2: Run?, stray: Stray? }
pub data Run { from: Peg, via: Peg?, to: Peg }

// A line that looks like a reroute, in a place where it can't be applied.
pub data Stray { place: Place, drawn: RerouteLine }

pub table Place | before: Str {
  quoted        | "> "
  quoted_below  | "________________________________\n> "
  after_mark    | "*"
  below_ruled   | "________________________________\n"
  below_divider | "-----Original Message-----\nSome prose\n\n"
  below_heading | "From: Ann\nDate: Monday\n\n"
}

// `rejected` has a message's id, and a wire and its length if there's one at fault.
pub data Expected { w1: Text = "A B C", w2: Text = "A B", rejected: List<Text> = [] }

table span(from: Peg, to: Peg) -> Int {
  :a or :b | :a or :b => 400
  :c or :d | :c or :d => 400
  :a or :d | :a or :d => 300
  :b or :c | :b or :c => 300
  :m       | _        => 250
  _        | :m       => 250
  _        | _        => 500
}

fn Run.pegs(self) -> List<Peg> {
  if @via is some(via) { [@from, via, @to] } else { [@from, @to] }
}

fn Run.names(self) -> Text { @pegs().map(peg => peg.name.upper_ascii()).join(" ") }

fn Run.length(self) -> Int {
  pegs = @pegs()
  var length = 0
  for at in 1..pegs.size {
    if pegs[at - 1] != pegs[at] { length += span(pegs[at - 1], pegs[at]) }
  }

  length
}

pub fn Mail.body(self) -> Text {
  var body = "Hello,\n\n"
  if @w1 is some(path) { body.add("Reroute W1: {path.names()}\n") }
  if @w2 is some(path) { body.add("Reroute W2: {path.names()}\n") }
  body.add("\n> Reroute W2: D C")
  if @stray is some(stray) { body.add("\n{stray.place.before}{stray.drawn.line()}") }
  body
}

fn Mail.is_unreadable(self) -> Bool {
  stray = @stray else return false
  match stray.place {
    :quoted | :quoted_below => false
    :after_mark => true
    :below_ruled | :below_divider | :below_heading => @parent is none
  }
}

fn Expected.judge(edit self, id: Int, mail: Mail) {
  if mail.is_unreadable() {
    @rejected.push("{id}||")
    return
  }

  before = @rejected.size
  if mail.w1 is some(path) and not (650 <= path.length() <= 750) {
    @rejected.push("{id}|W1|{path.length()}.000")
  }

  if mail.w2 is some(path) and not (300 <= path.length() <= 500) {
    @rejected.push("{id}|W2|{path.length()}.000")
  }

  if @rejected.size > before { return }
  if mail.w1 is some(path) { @w1 = path.names() }
  if mail.w2 is some(path) { @w2 = path.names() }
}

pub fn expected(mails: [Mail]) -> Expected {
  var result = Expected {}, done = List<Int>()
  loop {
    var next: Int? = none
    for index, mail in mails {
      if done.has(index + 1) or (mail.parent is some(id) and not done.has(id)) { continue }
      if not (next is some(other) and mails[other].day <= mail.day) { next = index }
    }

    index = next else break
    done.push(index + 1)
    result.judge(index + 1, mails[index])
  }

  for index, mail in mails {
    has_reroutes = mail.w1 is not none or mail.w2 is not none or mail.is_unreadable()
    if has_reroutes and not done.has(index + 1) { result.rejected.push("{index + 1}||") }
  }

  result
}
