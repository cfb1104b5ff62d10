// Turns a line into a request. Every number's range is checked here.
import ./books { Bay, BayKg }

pub type Request = books(bay: Bay, weight: BayKg) | weights

pub type BadLine = unknown_command | bad_arguments(usage: Text)

pub fn parse(line: [u8]) -> Request fails BadLine {
  words = (line.utf8() else fail BadLine.unknown_command).words().list()
  name = words.first() else fail BadLine.unknown_command
  verb =
    Verb.all.first_where(verb => verb.name.upper_ascii() == name) else fail BadLine.unknown_command
  parse_arguments(verb, words[1..])
    else fail BadLine.bad_arguments("{name} {verb.arguments}".trim_end())
}

table Verb | arguments: Str {
  books    | "FL|FR|ML|MR|RL|RR 0..500"
  weights  | ""
}

fn parse_arguments(verb: Verb, arguments: [Str]) -> Request? {
  match (verb, arguments) {
    (:books, [bay, weight]) => :books(try parse_bay(bay), try BayKg.of(try weight.to_int()))
    (:weights, []) => :weights
    else => none
  }
}

fn parse_bay(word: Str) -> Bay? { Bay.all.first_where(bay => bay.code == word) }
