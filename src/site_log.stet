// A log of what the site really sent: a notice on each line, as `notices` prints them.
import ./line_format { Malformed, parse_price }
import ./notices { Kind, Notice }
import ./timeline { Step }

// Returns the notices that were logged at each of the steps.
pub fn parse(log: [u8], steps: [Step]) -> List<List<Notice>> {
  claim if succeeds { result.size == steps.size }

  var positions = Map<Int, Size>()
  for at, step in steps { positions[step.line.number] = at }

  var logged = List.filled(steps.size, List<Notice>())
  line_format.each_line(:log, log, (_, text) => {
    (event, notice) = parse_line(text)
    at = positions.get(event)
      else fail Malformed { problem: "the history has no event on line {event}" }
    logged[at].push(notice)
  })

  logged
}

// Returns the number of the history's line, and the notice.
fn parse_line(text: Str) -> (Int, Notice) {
  words = text.words().list()
  if words is ["line", event, name, _, .., "at", price]
      and event.strip_suffix(":")?.parse_digits(10) is some(number)
      and name.strip_suffix(",") is some(person)
      and not person.is_empty() {
    kind = parse_kind(words[3..words.size - 2].join(" "))
    return (number, Notice { person, kind, price: parse_price(price) })
  }

  fail Malformed { problem: "expected line NUMBER: PERSON, KIND at PRICE" }
}

fn parse_kind(label: Str) -> Kind {
  Kind.all.first_where(kind => kind.label == label)
    else fail Malformed { problem: "{label} isn't new home, price cut, relisting or price rise" }
}
