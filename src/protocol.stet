// Turns a line into a request. Every number's range is checked here.
must not panic

import ./books { Bay, BayKg }
import ./chassis { Extension }
import ./corners { Corner }
import ./ground { Blocks, HeightMm, Patch, Rainfall, Softness, Support }
import ./pump { Speed }
import ./vehicle { Seconds }

pub type Request =
  | ground(corner: Corner, support: Support, patch: Patch)
  | books(bay: Bay, weight: BayKg)
  | rain(Rainfall)
  | wait(Seconds)
  | reset
  | blocks(corner: Corner, support: Support, count: Blocks)
  | jack(corner: Corner, target: Extension)
  | level
  | retract
  | pump(Speed)
  | stop
  | lower_lift
  | stow_lift
  | halt_lift
  | drive
  | park
  | status
  | supports(Support)

pub type BadLine = unknown_command | bad_arguments(usage: Text)

pub fn parse(line: [u8]) -> Request fails BadLine {
  words = (line.utf8() else fail BadLine.unknown_command).words().list()
  name = words.first() else fail BadLine.unknown_command
  verb =
    Verb.all.first_where(verb => verb.name.upper_ascii() == name) else fail BadLine.unknown_command
  parse_arguments(verb, words[1..])
    else fail BadLine.bad_arguments("{name} {verb.arguments}".trim_end())
}

table Verb | arguments: Str {
  ground   | "FL|FR|RL|RR wheel|jack -500..500 0..100"
  books    | "FL|FR|ML|MR|RL|RR 0..500"
  rain     | "0..100"
  wait     | "0..86400"
  reset    | ""
  blocks   | "FL|FR|RL|RR wheel|jack 0..4"
  jack     | "FL|FR|RL|RR 0..550"
  level    | ""
  retract  | ""
  pump     | "0..100"
  stop     | ""
  lift     | "lower|stow|halt"
  drive    | ""
  park     | ""
  status   | ""
  supports | "wheel|jack"
}

fn parse_arguments(verb: Verb, arguments: [Str]) -> Request? {
  match (verb, arguments) {
    (:ground, [corner, support, height, softness]) => {
      patch =
        Patch.new(try HeightMm.of(try height.to_int()), try Softness.of(try softness.to_int()))
      :ground(try parse_corner(corner), try Support.from_name(support), patch)
    }
    (:books, [bay, weight]) => :books(try parse_bay(bay), try BayKg.of(try weight.to_int()))
    (:rain, [rainfall]) => :rain(try Rainfall.of(try rainfall.to_int()))
    (:wait, [seconds]) => :wait(try Seconds.of(try seconds.to_int()))
    (:reset, []) => :reset
    (:blocks, [corner, support, count]) => {
      blocks = try Blocks.of(try count.to_int())
      :blocks(try parse_corner(corner), try Support.from_name(support), blocks)
    }
    (:jack, [corner, target]) => {
      :jack(try parse_corner(corner), try Extension.of(try target.to_int()))
    }
    (:level, []) => :level
    (:retract, []) => :retract
    (:pump, [speed]) => :pump(try Speed.of(try speed.to_int()))
    (:stop, []) => :stop
    (:lift, ["lower"]) => :lower_lift
    (:lift, ["stow"]) => :stow_lift
    (:lift, ["halt"]) => :halt_lift
    (:drive, []) => :drive
    (:park, []) => :park
    (:status, []) => :status
    (:supports, [support]) => :supports(try Support.from_name(support))
    else => none
  }
}

fn parse_corner(word: Str) -> Corner? { Corner.all.first_where(corner => corner.code == word) }

fn parse_bay(word: Str) -> Bay? { Bay.all.first_where(bay => bay.code == word) }
