# Bookmobile Leveling Jacks

This TCP server simulates a bookmobile's four leveling jacks, so that its control tablet can be tested without the vehicle. You describe the ground and the books, and work the jacks and the wheelchair lift. The server works out contact, load sharing, tilt and twist as the ground settles, and says whether the lift can be used or which corner needs a block.

## Running it
Build the server, and start it:

    stet build
    tmp/main --listen 127.0.0.1:9000

Then run this from bash in another terminal. It parks on a slope where the right side is 100 mm lower, and asks for the lift, which is refused. It then levels the vehicle and lowers the lift, which takes 20 simulated seconds.

    exec 3<>/dev/tcp/127.0.0.1/9000
    send() { echo "$*" >&3; head -n 1 <&3; }
    send RESET
    send GROUND FR wheel -100 0
    send GROUND FR jack -100 0
    send GROUND RR wheel -100 0
    send GROUND RR jack -100 0
    send LIFT lower
    send LEVEL
    send LIFT lower
    send WAIT 20

It prints one reply for each request:

    OK level=yes pitch=2.4 roll=0.0 twist=0.0 jacks=0,0,0,0 lift=stowed travel=0 lift_use=ok block=none driving=no
    OK level=no pitch=-7.6 roll=25.0 twist=13.5 jacks=0,0,0,0 lift=stowed travel=0 lift_use=not_level block=none driving=no
    OK level=no pitch=-7.6 roll=25.0 twist=13.5 jacks=0,0,0,0 lift=stowed travel=0 lift_use=not_level block=none driving=no
    OK level=no pitch=2.4 roll=50.0 twist=0.0 jacks=0,0,0,0 lift=stowed travel=0 lift_use=not_level block=none driving=no
    OK level=no pitch=2.4 roll=50.0 twist=0.0 jacks=0,0,0,0 lift=stowed travel=0 lift_use=not_level block=none driving=no
    ERR not_level
    OK level=yes pitch=0.0 roll=-0.2 twist=-0.7 jacks=307,410,308,410 lift=stowed travel=0 lift_use=ok block=none driving=no
    OK level=yes pitch=0.0 roll=-0.2 twist=-0.7 jacks=307,410,308,410 lift=lowering travel=0 lift_use=ok block=none driving=no
    OK level=yes pitch=0.0 roll=-0.2 twist=-0.7 jacks=307,410,308,410 lift=down travel=20 lift_use=ok block=none driving=no

All connections share one vehicle, which is kept in memory, so tests that run side by side need a server each. There's no sign-in, so listen only where you trust the callers.

## Level, flat and reserve
The *pitch* is the floor's slope from front to rear, and the *roll* is its slope from side to side. The *twist* is how far one diagonal's corners stand above the other's.

- The floor is **level** when the pitch and the roll are within 10 mm per metre, and the twist is within the frame's limit of 25 mm. The lift runs only on a level floor.
- The floor is **flat** when all three are within a quarter of those limits. `LEVEL` aims for that, which leaves the ground some room to sink.
- A jack has its **reserve** if it's long enough to hold the floor flat after its ground has finished sinking, with any load of books. One that isn't is **short**, and needs blocks under it. The lift isn't lowered while any jack is short. "The reserve" gives the exact sum.

## A whole stop
Here the right side is in a dip, with mud under the rear jack. Each request is shown beside its reply, which is cut down to the fields that matter.

    GROUND FR wheel -120 10    OK level=no
    GROUND RR wheel -120 10    OK roll=60.0
    GROUND FR jack -130 10     OK lift_use=not_level
    GROUND RR jack -180 60     OK lift_use=needs_blocks block=RR:1
    BOOKS RR 400               OK roll=63.2
    LIFT lower                 ERR needs_blocks block=RR:1
    BLOCKS RR jack 1           OK block=none
    LEVEL                      OK level=yes jacks=307,440,308,441 lift_use=ok
    LIFT lower                 OK lift=lowering
    WAIT 3600                  OK level=no roll=11.8 lift=down
    LIFT stow                  ERR not_level
    RETRACT                    ERR lift_out
    LEVEL                      OK level=yes jacks=307,459,308,470
    LIFT stow                  OK lift=stowing
    WAIT 20                    OK lift=stowed
    DRIVE                      ERR jacks_down
    RETRACT                    OK jacks=0,0,0,0
    DRIVE                      OK driving=yes

The lift can be lowered while the vehicle stands on wheels that will sink. They may sink faster than slow jacks can catch them, so the floor can tilt far out of level before the lift comes back.

## The protocol
Each request is a line of up to 256 bytes, and gets one line in reply. Case matters, and numbers in requests are whole. The corners are `FL`, `FR`, `RL` and `RR`, and a list of four values is in that order.

| Request | What it does |
|-|-|
| `GROUND corner wheel\|jack height softness` | Describes the ground there: -500 to 500 mm high, and sinking 0 to 100 mm for each tonne on it |
| `BOOKS bay kg` | Sets a bay's books, from 0 to 500 kg. The bays are `FL`, `FR`, `ML`, `MR`, `RL` and `RR` |
| `RAIN n` | Adds 0 to 100 to the softness under every wheel and jack. See "Rain" |
| `WAIT seconds` | Lets 0 to 86400 seconds pass, and replies at once. Nothing else takes any time |
| `JACK corner mm` | Moves one jack to an extension of 0 to 550 mm |
| `LEVEL` | Moves all the jacks to make the floor flat |
| `RETRACT` | Brings all the jacks back to zero |
| `PUMP n` | Sets how many 1 mm steps the jacks take between them each second, from 0 to 100. It starts at 0, which means at once, and driving keeps it |
| `STOP` | Ends a running move, and leaves the jacks where they are. It's never refused |
| `BLOCKS corner wheel\|jack count` | Sets how many blocks are stacked there, from 0 to 4 |
| `LIFT lower\|stow\|halt` | Starts or halts the lift, which takes 20 seconds each way |
| `DRIVE`, `PARK` | Leaves a stop, and arrives at the next. Describe its ground between the two |
| `RESET` | Starts again with an empty vehicle, parked on flat, hard ground, at `PUMP 0` |
| `STATUS` | Changes nothing |
| `SUPPORTS wheel\|jack` | Lists each one's `contact`, `load` in kg, `gap` below it and `sunk` in mm, and `blocks` |

Every request but `SUPPORTS` is answered with the status, unless it's refused:

    OK level=yes pitch=2.4 roll=0.0 twist=0.0 jacks=0,0,0,0 lift=stowed travel=0 lift_use=ok block=none driving=no

- `pitch` and `roll` are in mm per metre, and are positive when the front or the left is higher. `twist` is the corners' heights FL + RR - FR - RL, in mm.
- `lift` is `stowed`, `lowering`, `down`, `stowing` or `halted`, and `travel` goes from 0 to 20 on the way down.
- `lift_use` is `ok`, or the word that `LIFT lower` would be refused with.
- `block` names each jack that needs more blocks, and how many it needs in all, as in `FR:3,RR:1`.

| Refusal | Why |
|-|-|
| `ERR twist reach=436,0,0,0 low=FR,RL` | The frame would twist too far. The jacks could have got as far as `reach`. Raising the `low` corners eases it, with their jacks or with blocks under their wheels |
| `ERR needs_blocks block=…` | A jack is too short, or could be once its ground has sunk or the books have changed |
| `ERR repark block=…` | The same, and four blocks wouldn't be enough |
| `ERR not_level` | The lift needs a level floor |
| `ERR lift_out` | The lift isn't stowed, and this would drive off with it, could strand it on a floor that can't be leveled, or would tip the floor out of level or further from it |
| `ERR lift_running` | Jacks and blocks wait until the lift has stopped |
| `ERR jacks_moving` | A move is running, so wait for it or `STOP` it |
| `ERR jacks_down` | A jack isn't at zero |
| `ERR driving` | `PARK` first |
| `ERR no_room` | The blocks don't fit in the gap |
| `ERR under_load` | There's weight on the blocks, or taking them out would move a corner by 0.01 mm or more, even if their load reads 0.0. This comes before `lift_out` |
| `ERR usage …` | The arguments are wrong, and the rest of the line says what they should be |
| `ERR unknown_command`, `ERR too_long`, `ERR full` | The line isn't a command, it's too long, or the server has too many clients. The connection is then closed, as it is after 60 idle seconds |

## When `RETRACT` is refused
`RETRACT` tries only its own order of steps: the longest jack that may move comes up a millimetre, and no step is taken back. So it can get `lift_out` or `twist` where another order would bring every jack safely to zero. Nothing has moved then, and the driver has these choices:

- For `lift_out`, stow the lift, after `LEVEL` if the floor needs it, and send `RETRACT` again.
- For `twist`, put blocks under the `low` wheels while the jacks hold them up. With the lift stowed, `RETRACT` gets `twist` only if the wheels alone would leave the frame past its limit.
- For either, find another order with `JACK`. Draw the jacks up in turn, a little at a time, pass over any that's refused, and try `RETRACT` again. Each `JACK` is held to the same rules, so this works only where there is a safe order.

## Moves that take time
Above `PUMP 0`, `JACK`, `LEVEL` and `RETRACT` are accepted or refused just as at 0, but the jacks then move only during `WAIT`. The status ends with three more fields:

    PUMP 10       OK jacks=0,0,0,0 pump=10 move=none target=none
    JACK FL 25    OK jacks=0,0,0,0 pump=10 move=running target=25,0,0,0
    DRIVE         ERR jacks_moving
    WAIT 2        OK jacks=20,0,0,0 pump=10 move=running target=25,0,0,0
    WAIT 1        OK jacks=25,0,0,0 pump=10 move=done target=none

In each second the ground settles, a `LEVEL` works out its targets afresh, and the jacks take their steps. The one with furthest to go steps first, ties go in the corners' order, and one that may not step waits for the others. Each step is judged by the ground and the books as they are then, and keeps three rules:

- It doesn't twist the frame past its limit, or any further if the ground has already done that.
- With the lift out, it doesn't take a level floor out of level, unless the move is a `LEVEL` that began on a floor that wasn't level.
- With the lift out, a step of a `JACK` or `RETRACT` doesn't leave the pitch or the roll outside its limit and further from zero, unless it draws a jack up while some jack needs blocks.

When a `JACK` or `RETRACT` is accepted, only the place where it would end is held to the third rule. So it can end as `lift_out` though nothing has changed, even before its first step. A `LEVEL` isn't held to that rule at all, so on its way to flat it can tip a floor that isn't level much further, even with the lift out.

| `move` | Meaning |
|-|-|
| `none` | There has been no move since `PUMP` |
| `running` | The jacks are on their way to `target` |
| `done` | Every jack reached its target, or a `LEVEL` stopped short of flat to keep the floor level under the lift |
| `stopped` | `STOP` ended it |
| `lift_out` | No jack could step, and the lift alone held one back |
| `twist` | No jack could step without twisting the frame too far |
| `needs_blocks`, `repark` | A `LEVEL` could no longer reach a flat floor |

While a move is running, `JACK`, `LEVEL`, `RETRACT`, `BLOCKS`, `PUMP`, `DRIVE`, `LIFT lower`, and `LIFT stow` with the lift out, get `ERR jacks_moving`. Only `ERR usage` comes before that. Every other request works as usual.

## Rain
`RAIN n` softens the ground that's already there, with or without blocks on it. Softness stops at 100, and ground of softness 0 is paving, which stays at 0. Heights, blocks and ruts stay as they are, so nothing moves until the next `WAIT`, but `block` and `lift_use` change at once.

Showers add up, and the ground never dries. A later `GROUND` has just the softness that it gives, and `DRIVE` leaves the rain behind with the stop. On the road, it rains on the next stop's ground as that has been described so far. A running move or lift carries on.

While the lift is out, a shower that would take the reserve from any jack that has it could strand the lift, so it gets `ERR lift_out` and changes nothing. Send it before `LIFT lower` or once the lift is stowed, or put more blocks down first. A shower may still make a short jack shorter. To test a stranded lift, use `GROUND`.

## The vehicle
- Its corners are 5 m by 2 m apart, each with a wheel and a jack side by side. Empty, it has 1,600 kg on each front corner and 1,900 kg on each rear one.
- For each tonne, a wheel gives 40 mm and a jack 2 mm. A retracted jack is 350 mm above the bottom of an unloaded wheel.
- The frame twists 25 mm when each corner of one diagonal gains a tonne, and **25 mm is its limit**.
- Each second, soft ground sinks a 300th of what it has left to sink, and it never rises again. A block is 50 mm high, and ground under blocks sinks a quarter as far.

The bays are 0.2 m in from each side. While the frame isn't twisted, the corners bear these shares of a bay's books. A twist adds the same load to both corners of one diagonal, and takes it off the other two.

| Bay | Behind the front axle | FL | FR | RL | RR |
|-|-|-|-|-|-|
| `FL` | 1 m | 72% | 8% | 18% | 2% |
| `FR` | 1 m | 8% | 72% | 2% | 18% |
| `ML` | 2.5 m | 45% | 5% | 45% | 5% |
| `MR` | 2.5 m | 5% | 45% | 5% | 45% |
| `RL` | 4.5 m | 9% | 1% | 81% | 9% |
| `RR` | 4.5 m | 1% | 9% | 9% | 81% |

Angles are taken to be small, so the vehicle never slides or topples, and tilt doesn't shift its weight downhill.

## The reserve
A jack has its reserve if its *reach* is at least the *floor*. Both are heights in mm, and neither is rounded. The books on board and the jacks' extensions play no part. `block` gives the fewest blocks that would bring a short jack's reach up to the floor.

| At a corner in the | Front | Rear |
|-|-|-|
| Most that it can ever bear, in tonnes | 4.6 | 5.0 |
| Jack's give with every bay full | 4.6 | 5.4 |
| Jack's give with no books | 3.2 | 3.8 |
| Wheel's give with no books, once the jack bears 500 kg | 44 | 56 |

The **reach** is how high the jack holds its corner at full stroke, with every bay full:

    reach = the ground's height + 50 for each block - sinkage + 200 - the jack's give with every bay full

The sinkage is the softness times the most that the corner can bear, or a quarter of that under blocks. If the ground has already sunk further, it's that instead.

The **floor** is the lowest flat floor of the empty vehicle. It's the highest of these three, over all four corners. A surface is the ground's height, less what it has sunk so far, plus its blocks.

    the wheel's surface - the wheel's give
    J, which is the jack's surface - 350 - the jack's give with no books
    (the wheel's surface + 20 * J) / 21

The last two count only where the ground is so close under a retracted jack that it holds the floor up.

With every wheel on hard ground at 0, the floor is -44. On four blocks, `GROUND RR jack -438 0` gives a reach of -438 + 200 + 200 - 5.4 = -43.4, so the advice is `needs_blocks block=RR:4`. At -439 the reach is -44.4, and the advice is `repark block=RR:5`.

This sets a full vehicle's reach against an empty one's floor, though it can't be both at once. So even on hard ground, it can ask for a few millimetres more than the books can call for. That margin is meant.

## What's proved
`stet prove --thorough` proves these of the simulated vehicle, whatever commands it's given, apart from `RESET`. That swaps in the new vehicle that the table of requests describes, with its jacks at zero and its lift stowed, so a caller can see them jump home.

**The spec's three rules**
- Jacks move a millimetre at a time, and no step twists the frame past its limit. If the ground has already done that, no step makes it worse. Each step is checked before it's taken.
- The lift runs only while the floor is level and no move is running, and then it can always be told to stow.
- The vehicle can drive exactly when every jack is at zero, the lift is stowed and no move is running, and they stay that way until it parks.

**The lift can be brought back, unless `GROUND` strands it**
- While the lift is out, a jack command at `PUMP 0` leaves a level floor level. Nor does it end with the pitch or the roll outside its limit and further from zero, unless it only draws jacks up while some jack is short. That rule refuses no other move.
- `LIFT lower` is accepted only where every jack has its reserve. While the lift is out, only `GROUND` can take a jack's reserve, or putting blocks in once another jack is short.
- While the lift is out and every jack has its reserve, nothing in this try is refused, at any speed: `STOP`, `LIFT halt`, `LEVEL`, `WAIT 1` until no move is running, `LIFT stow` and `WAIT 20`. It stows the lift unless the ground sinks meanwhile, which it can't do for ever.

**Moves**
- While every jack has its reserve, `LEVEL` is accepted if the vehicle is parked and neither the lift nor a move is running. Left to run, it ends as `done`, and the floor is level in that second. It's flat too, unless the lift is out and the floor began level.
- On a parked vehicle with the lift stowed and no move running, `JACK` and `RETRACT` are never refused if the frame would end within its limit.
- When they succeed at `PUMP 0`, `JACK` has moved just its own jack to the target, `RETRACT` has brought every jack to zero, and `LEVEL` has left the floor level. Above 0 they only start a move, whose steps come during `WAIT`. Nothing else moves a jack or starts a move.
- Each of those steps keeps the three rules under "Moves that take time". When one is due, some jack takes it unless those rules hold back every jack that isn't at its target.
- A move that's left to run comes to an end, though the proof gives no useful limit on when. `STOP` ends it as `stopped`, and changes nothing else. `PUMP` is refused exactly when a move is running.

**Rain**
- `RAIN` adds its number to the softness under every wheel and jack, up to 100 and leaving paving at 0, and changes nothing else. Besides it, only `GROUND` and `DRIVE` change the softness.
- It's refused exactly when the lift is out and the shower would take the reserve from a jack that has it.

**Loads and blocks**
- The wheels and jacks carry exactly the weight of the vehicle and its books, and none pulls on the ground.
- The heights, twist and loads are the ones that the springs and the bays above give, to within a micrometre, on any ground.
- Blocks come out only when they bear nothing, and go in only where they fit. `BLOCKS` never moves a corner by as much as 0.01 mm, however twisted the frame is. That's checked each time blocks come out, and only on a frame past its limit can it hold in blocks that bear nothing.
- Blocks are advised for a jack exactly when it's short. A count of up to four is the fewest that give that jack its reserve. `LEVEL` and `LIFT lower` say `repark` only if no stack would do for some jack, and `needs_blocks` only if each short jack has a stack that would.

**Commands**
- Only `LIFT` starts the lift, `LIFT halt` always stops it, and only `DRIVE` and `PARK` start and end a drive.
- A command that isn't answered with `OK` changes nothing.
- Every command ends. Parsing it, carrying it out and writing its reply never overflow or panic.

## What's only tested
The proofs stop at the vehicle, and leave out some things about it too. `stet test --thorough --scripts` tests these:

- A line is parsed into the right request and sent to the right part of the vehicle, and the reply describes the result. A connection keeps to its limits, and callers can act at the same time.
- A `JACK` or `RETRACT` whose own order of steps is safe is accepted on a level floor with the lift out, or where it would leave the frame past its limit but no worse. There, the proofs show only that unsafe moves are refused.
- The reserve is judged by just the sum under "The reserve". The proofs show only that it's enough.
- The pitch and the roll are the slopes that the corners' heights give. Whether those heights count as level is proved.
- Four tries bring the lift back on soft ground, at any speed. That's tested with the lift lowered on the wheels, on jacks set by hand and after `LEVEL`, and with `JACK`, `RETRACT`, `BLOCKS`, `BOOKS` and `RAIN` used while it's out.
- With the lift stowed, `LEVEL` brings the corners within 2 mm of each other.
- Following the advice for several jacks at once is enough, but for a rare exception that NOTES.md gives.
- A timed `JACK` or `RETRACT` takes the jacks where they were sent. That's compared with a plain model, as are which jack steps next, how many steps a second has, and the word that a move ends with, apart from a `LEVEL` that has its reserve.
- `GROUND` and `BOOKS` change only the place that they name, and `DRIVE` keeps the books and leaves the stop's ground and its rain behind.
- The ground sinks as far and as fast as this page says, before or after rain, and the other refusals give the right reason.
