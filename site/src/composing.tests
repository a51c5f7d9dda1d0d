import ../../share/setup { small_setup }
import ./founding
import ./samples { Sample }

test "each word is judged by what it would do to the line" {
  offered = choices(small_setup(), type_case.full(small_setup()), ["quoin", "ink"])
  expect offered.map(choice => (choice.word, choice.effect)) == [
    ("a", Effect.leaves_room),
    ("ink", :leaves_room),
    ("mat", :finishes_evenly),
    ("type", :finishes_evenly),
    ("quad", :finishes_evenly),
    ("quoin", :finishes),
    ("press", :finishes_evenly),
    ("galley", :finishes_evenly),
    ("letterpressmen", :too_wide),
  ]

  // The line has the only q already.
  expect offered.filter(choice => choice.is_finisher()).map(choice => choice.word)
    == ["mat", "type", "press", "galley"]
}

test "each sample can set all of its words, and a whole line" {
  setup = founding.sample_plan(each(Sample.all)).to_setup()
  expect choices(setup, type_case.full(setup), []).all(choice => choice.missing.is_empty())
  expect example_line(setup) is some(line) and spacing.justify(setup, line) is :fits(_)
}

test "there's no example if the case can't fill a line" {
  expect example_line(Setup { ..small_setup(), words: ["quad"] }) is none
}
