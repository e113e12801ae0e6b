// The numbered charts. Each is drawn from its number, by the first attempt that passed vetting.
import unicode
import ./charts { Chart }
import ./drafting { Number, draft }
import ./laying
import ./plan { Lumps }
import ./railway { Railway }
import ./routing { surveyors_sketch }
import ./verdict { bill, judge, with_targets }

// With these, a chart opens with no search, and has its targets with no survey.
data Choice { attempt: Size, his_bill: Lumps }

const drafts_file: Str = embed "drafts.txt"
const choices: List<Choice> = drafts_file.lines().map(read_choice)

fn read_choice(line: Str) -> Choice {
  [_, attempt, his_bill] = line.split(' ').list().filter_map(it => it.to_int()) else {
    panic("a line has a number, an attempt and a bill")
  }

  Choice { attempt, his_bill }
}

pub const bad_number = "Give a number from 1 to 999."

pub fn parse(text: Str) -> Number? { Number.of(try unicode.trim(text).parse_digits(10)) }

pub fn chart(number: Number) -> Chart {
  choice = choices[number - 1]
  with_targets(draft(number, choice.attempt) else panic("this draft was vetted"), choice.his_bill)
}

pub fn surveyors_railway(on_chart: Chart) -> Railway {
  claim result.is_on(on_chart)

  laying.build(on_chart, surveyors_sketch(on_chart) else panic("this chart was vetted"))
}
