// Compares timed moves with a plain model of their rules, on ground that changes under them.
import ../books { Bay, BayKg }
import ../chassis { Chassis, Extension, stroke_mm }
import ../commands
import ../corners { Corner, mm, per_corner }
import ../ground { HeightMm, Patch, Rainfall, Softness, Support }
import ../leveling
import ../protocol { Request }
import ../pump { Ending, Speed }
import ../statics { Stance }
import ../vehicle { Vehicle }

data Model {
  chassis: Chassis,
  targets: [Extension; 4],
  is_leveling: Bool,
  began_level: Bool,
  is_lift_out: Bool,
  ending: Ending? = none,
}

fn Model.to_go(self, corner: Corner) -> Int { @targets[Int(corner)] - @chassis.jacks[Int(corner)] }

fn Model.stance_after_step(self, moved: Corner) -> Stance {
  footings = per_corner(corner => {
    step = if corner == moved { @to_go(corner).sign() } else { 0 }
    @chassis.footing_at(corner, @chassis.jacks[Int(corner)] + step)
  })

  statics.solve(footings, @chassis.books.corner_weights())
}

fn gets_worse(was: Int, now: Int, limit: Int) -> Bool {
  now.abs() > limit and now.abs() > was.abs()
}

fn Model.frame_allows(self, corner: Corner) -> Bool {
  not gets_worse(@chassis.stance().twist, @stance_after_step(corner).twist, 25 * mm)
}

fn Model.lift_allows(self, corner: Corner) -> Bool {
  if not @is_lift_out or (@is_leveling and not @began_level) { return true }
  was = @chassis.stance()
  now = @stance_after_step(corner)
  if was.is_level() and not now.is_level() { return false }
  if @is_leveling or (@to_go(corner) < 0 and not leveling.has_reserve(@chassis)) { return true }
  not gets_worse(was.pitch(), now.pitch(), 10_000)
    and not gets_worse(was.roll(), now.roll(), 10_000)
}

// Returns how the move ended, if it did in this second.
fn Model.work_jacks(edit self, speed: Speed) -> Ending? {
  if @is_leveling {
    @targets = leveling.plan(@chassis) else {
      will_stack = Corner.all.all(corner => (leveling.blocks_needed(@chassis, corner) else 0) <= 4)
      return if will_stack { :needs_blocks } else { :repark }
    }
  }

  for _ in 0..speed {
    if @chassis.jacks == @targets { break }
    free = Corner.all.filter(corner => @to_go(corner) != 0 and @frame_allows(corner))
    if free.is_empty() { return :twist }
    allowed = free.filter(corner => @lift_allows(corner))
    var first = allowed.first() else return if @is_leveling { :done } else { :lift_out }
    for corner in allowed {
      if @to_go(corner).abs() > @to_go(first).abs() { first = corner }
    }

    expect @chassis.nudge(first, @targets[Int(first)])
  }

  if @chassis.jacks == @targets { :done } else { none }
}

fn short_jacks(chassis: Chassis) -> List<Corner> {
  Corner.all.filter(corner => leveling.blocks_needed(chassis, corner) is not none)
}

// Of the requests that the model knows, only a shower that could strand the lift is refused.
fn Model.refuses(self, request: Request) -> Bool {
  :rain(rainfall) = request else return false
  var soaked = copy @chassis
  soaked.rain(rainfall)
  @is_lift_out and short_jacks(soaked).any(corner => not short_jacks(@chassis).has(corner))
}

fn Model.apply(edit self, request: Request, speed: Speed) {
  match request {
    :ground(corner, support, patch) => @chassis.set_ground(corner, support, patch)
    :books(bay, weight) => @chassis.load_books(bay, weight)
    :rain(rainfall) => @chassis.rain(rainfall)
    :stop => @ending = @ending else :stopped
    :wait(seconds) => {
      for _ in 0..seconds {
        @chassis.settle()
        if @ending is none { @ending = @work_jacks(speed) }
      }
    }
    else => panic("the model doesn't know this request")
  }
}

type RunningSpeed = Speed where it > 0
type ShiftMm = Int where -100 <= it <= 100
type Pause = Int where 0 <= it <= 10
type Command = jack(Corner, ShiftMm) | retract | level

type Event =
  | shift(Corner, Support, ShiftMm, Softness)
  | wash_out(Corner, HeightMm)
  | books(Bay, BayKg)
  | rain(Rainfall)
  | wait(Pause)

type Events = List<Event> where it.size <= 6

fn Command.request(self, jacks: [Extension; 4]) -> Request {
  match self {
    :jack(corner, shift) => :jack(corner, (jacks[Int(corner)] + shift).clamp(0, stroke_mm))
    :retract => :retract
    :level => :level
  }
}

// The softest ground would nearly always take away a jack's reserve.
fn Event.request(self) -> Request {
  match self {
    :shift(corner, support, height, softness) =>
      :ground(corner, support, Patch.new(height, softness / 3))
    :wash_out(corner, height) => :ground(corner, :jack, Patch.new(height, 100))
    :books(bay, weight) => :books(bay, weight)
    :rain(rainfall) => :rain(rainfall)
    :wait(seconds) => :wait(seconds)
  }
}

// Gives a timed command, and returns its model, or none if it's refused. The same command at speed
// 0 says whether it should be, and where the jacks are going.
fn start(edit vehicle: Vehicle, command: Command, speed: RunningSpeed) -> Model? {
  chassis = copy vehicle.chassis
  request = command.request(chassis.jacks)
  var at_once = copy vehicle
  expected = commands.run(edit at_once, request)

  vehicle.set_speed(speed)
  reply = commands.run(edit vehicle, request)
  if expected.starts_with("ERR ") {
    expect reply == expected
    return none
  }

  is_leveling = command is :level
  targets = if is_leveling {
    leveling.plan(chassis) else panic("LEVEL had a plan")
  } else {
    at_once.chassis.jacks
  }

  Model {
    chassis,
    targets,
    is_leveling,
    began_level: chassis.is_level(),
    is_lift_out: not vehicle.lift.is_stowed(),
    ending: if targets == chassis.jacks { :done } else { none },
  }
}

fn expect_same(vehicle: Vehicle, model: Model) {
  expect vehicle.chassis == model.chassis
  if model.ending is some(ending) {
    expect vehicle.move == :ended(ending)
  } else {
    expect vehicle.move is :running(_, targets) and targets == model.targets
  }
}

test "a timed move does what the model does, whatever happens meanwhile" (
  earlier: [Event; 3],
  command: Command,
  speed: RunningSpeed,
  meanwhile: Events,
) {
  var vehicle = Vehicle.new()
  if each(false, true) { vehicle.level() }
  if each(false, true) { vehicle.lower_lift() }
  vehicle.wait(20)
  for event in earlier { _ = commands.run(edit vehicle, event.request()) }

  var model = start(edit vehicle, command, speed) else return
  expect_same(vehicle, model)
  for request in meanwhile.map(event => event.request()) + [:wait(30), :stop, :wait(2)] {
    reply = commands.run(edit vehicle, request)
    if model.refuses(request) {
      expect reply == "ERR lift_out"
    } else {
      expect reply.starts_with("OK ")
      model.apply(request, speed)
    }

    expect_same(vehicle, model)
  }
}
