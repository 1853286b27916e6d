// Compares the library with a plain model, on generated templates that have two groups. The model
// knows only Zorvan, and calls none of the library.

import /internal/argument { Argument, Group, Person }
import /internal/fixtures { zorvan }
import /internal/parameter { Parameter }
import ./helpers { Sample }

table Name | max_names: Int {
  likers   | 3
  hosts    | 1
}

type Field = names | count | others
type Subject { group: Name, field: Field }

// A choice has `own` for the labels that it sets apart, and `rest` for all of the forms that are
// left.
type Piece = shown(Subject) | choice(Choice)
type Choice { by: Subject, apart: Apart, own: List<Piece>, rest: List<Piece> }

table Apart    | labels: Str {
  zero         | "=0"
  one          | "=1"
  zero_and_two | "=0, =2"
  form         | "lone"
  zero_or_form | "=0, lone"
}

fn Subject.written(self) -> Text {
  if @field == :names { @group.name } else { "{@group.name}.{@field.name}" }
}

fn Choice.own_labels(self) -> List<Text> {
  if @by.field == :names {
    ["female"]
  } else {
    @apart.labels.split_text(", ").map(label => label + "")
  }
}

fn written(pieces: [Piece]) -> Text {
  each_piece = pieces.map(piece => match piece {
    :shown(subject) => "<\{{subject.written()}}>"
    :choice(choice) => {
      forms = if choice.by.field == :names {
        "female male elder neutral"
      } else {
        "part lone few other"
      }

      own = choice.own_labels()
      rest = forms.words().filter(form => not own.has(form))
      "\{{choice.by.written()}: {own.join(", ")} \{own({written(choice.own)})} "
        + "{rest.join(", ")} \{rest({written(choice.rest)})}}"
    }
  })

  each_piece.join("")
}

// What one way through a template tells a reader about a group.
type Way { has_names: Bool = false, has_number: Bool = false }

fn ways(group: Name, pieces: [Piece]) -> List<Way> {
  var so_far: List<Way> = [Way {}]
  for piece in pieces {
    next: List<Way> = match piece {
      :shown(subject) if subject.group != group => [Way {}]
      :shown(subject) => [
        Way { has_names: subject.field == :names, has_number: subject.field != :names },
      ]
      :choice(choice) => {
        // A size says how many are left out only if it's at most 1, since one person is always
        // named.
        is_exact = choice.by.group == group and choice.own_labels().all(label => {
          if choice.by.field == :count { label is "=0" | "=1" } else { label.starts_with("=") }
        })

        ways(group, choice.own).map(way => Way { ..way, has_number: way.has_number or is_exact })
          + ways(group, choice.rest)
      }
    }

    var joined = List<Way>()
    for a in so_far {
      for b in next {
        joined.push_unique(Way {
          has_names: a.has_names or b.has_names,
          has_number: a.has_number or b.has_number,
        })
      }
    }

    so_far = joined
  }

  so_far
}

// `safe` has the numbers that the enclosing choices keep from being 0.
fn risks_zero(pieces: [Piece], safe: [Subject] = []) -> Bool {
  pieces.any(piece => match piece {
    :shown(subject) => subject.field == :others and not safe.has(subject)
    :choice(choice) => risks_zero(choice.own, safe)
      or risks_zero(
        choice.rest,
        safe + if choice.own_labels().has("=0") { [choice.by] } else { [] },
      )
  })
}

type Gender = female | male | unknown
type Crowd { first: Gender, more: List<Gender>, not_given: u8? }

fn Crowd.size(self) -> Int { 1 + @more.size + Int(@not_given else 0) }

fn Crowd.argument(self, group: Name) -> Argument {
  genders: List<Gender> = [@first] + @more
  people = List.filled_by(genders.size, at => Person { name: "p{at}", gender: genders[at].name })
  size = @not_given.map(_ => @size())
  Argument { name: group.name, value: :group(Group { people, size }) }
}

fn expected(pieces: [Piece], likers: Crowd, hosts: Crowd) -> Text {
  each_piece = pieces.map(piece => {
    subject = match piece {
      :shown(shown) => shown
      :choice(choice) => choice.by
    }

    crowd = if subject.group == :likers { likers } else { hosts }
    named = min(1 + crowd.more.size, subject.group.max_names)
    n = if subject.field == :count { crowd.size() } else { crowd.size() - named }

    :choice(choice) = piece else {
      if subject.field != :names { return "<{n}>" }
      lists = if n == 0 { ["p0", "p0+p1", "p0;p1&p2"] } else { ["p0", "p0;p1", "p0;p1;p2"] }
      return "<{lists[named - 1]}>"
    }

    labels = choice.own_labels()
    is_own = if subject.field == :names {
      (crowd.not_given else 0) == 0
        and crowd.first == :female
        and crowd.more.all(gender => gender == :female)
    } else {
      labels.has("={n}") or (labels.has("lone") and n % 10 == 1 and n % 100 != 11)
    }

    if is_own {
      "own({expected(choice.own, likers, hosts)})"
    } else {
      "rest({expected(choice.rest, likers, hosts)})"
    }
  })

  each_piece.join("")
}

fn compare(pieces: [Piece], likers: Crowd, hosts: Crowd) {
  // With these empty choices, no number is ever shown without one.
  choices = Name.all.map(group => "\{{group.name}.count: part, lone, few, other \{}}")
  template = ">{choices.join("")}{written(pieces)}"
  parameters = Name.all.map(group => Parameter { name: group.name, kind: :group(group.max_names) })
  catalog = Sample { original: "fallback", parameters }.translated(zorvan, template)

  is_refused =
    risks_zero(pieces) or Name.all.any(group => ways(group, pieces).has(Way { has_names: true }))
  expect catalog.problems().any(problem => not problem.is_warning) == is_refused

  sent = catalog.format("m", "zv", [hosts.argument(:hosts), likers.argument(:likers)])
  expect sent.text == if is_refused { "fallback" } else { ">{expected(pieces, likers, hosts)}" }

  // No size is 0, so this could only be "0 others".
  expect not sent.text.contains("<0>")
}

// Most long templates are refused, so each piece is also tried alone.
test "a translation with groups is refused or sent as the model says" (
  pieces: List<Piece>,
  likers: Crowd,
  hosts: Crowd,
) {
  compare(pieces, likers, hosts)
  for piece in pieces { compare([piece], likers, hosts) }
}

test "the model agrees on every choice with one value beside it, and one in each wording" {
  likers = Field.all.map(field => Subject { group: :likers, field })
  options: List<List<Piece>> =
    [List<Piece>()] + likers.map(subject => List.filled(1, Piece.shown(subject)))
  by = each(likers + [Subject { group: :hosts, field: :others }])
  choice = Choice { by, apart: each(Apart.all), own: each(options), rest: each(options) }
  for beside in options {
    for more in 0..5 {
      crowd = Crowd { first: :female, more: List.filled(more, Gender.female), not_given: none }
      compare(beside + [Piece.choice(choice)], crowd, crowd)
    }
  }
}
