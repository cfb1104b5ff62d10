# Notes

## Rules that must always hold
1. No jack moves in a way that twists the frame past its limit. Once the ground has twisted it further than that, a jack may move as long as the twist gets no worse.
2. The wheelchair lift runs only while the floor is level.
3. Driving is permitted only when every jack reads exactly zero and the lift is stowed.
4. Only `GROUND` can strand the lift, which means leave it out on a floor that `LEVEL` can't bring back, at whatever speed. While the lift is out, a jack that has its reserve keeps it, however the ground settles, the rain falls, the books change or blocks are taken out.
5. While the lift is out, the jacks don't tip it:
   - A level floor stays level, except during a `LEVEL` that began on a floor that wasn't.
   - Neither the pitch nor the roll ends outside its limit and further from zero than it began. The steps of a timed `LEVEL` are let off. So are `RETRACT` and a `JACK` that draws up any jack, but only while some jack lacks its reserve.
6. The wheels and jacks carry exactly the weight of the vehicle and its books, and none of them pulls on the ground.
7. A command that is refused changes nothing.
8. While a move is running, the lift doesn't run and the vehicle doesn't drive. While none is, waiting moves no jack.
9. At any speed, a move that's left to run comes to an end, and one that has ended never resumes. If every jack has its reserve, a `LEVEL` ends as `done`, on a level floor.
10. Rain takes no time, and never makes ground harder, or softer than 100. The floor, the jacks, the lift and the loads are just as they were until time passes.
11. `BLOCKS` never moves a corner by as much as 0.01 mm, however twisted the frame is.

At `PUMP 0`, rule 5 is about a whole command. In a timed move, rules 1 and 5 are about each step, which is judged by the ground and the books as they are then.

`RESET` is allowed at any time. It replaces the vehicle and doesn't move it, so rules 1, 2, 4 and 5 don't apply across it.

## Other rules

### The ground and the books
- `GROUND` and `BOOKS` describe the world, so they're never refused, even if they twist the frame or tip the floor. If `GROUND` strands the lift, `LEVEL` may say `repark` though the vehicle can't drive.
- `GROUND` lays fresh ground, with no blocks on it and nothing sunk.
- After `DRIVE`, the next stop is flat and hard, with no blocks, until it's described, and it doesn't sink until `PARK`. Meanwhile the status shows how the vehicle would stand there.

### `JACK` and `RETRACT`
- With the lift out, they're refused with `lift_out` if, made at once, they'd leave a level floor at any step, even one that they only reach on the way, or would end with a worse tilt by rule 5. Pitch and roll are judged each on its own. A move that the frame stops is still refused for `twist`.
- Once a corner hangs in the air the twist can't grow, so even the high corner's jack may run to its full stroke.
- `RETRACT` is refused if standing on the wheels would twist the frame past its limit, even if the vehicle arrived that way. `LEVEL` is accepted there all the same, so where four blocks under the low wheels aren't enough, the vehicle can't drive until `GROUND` or `RESET`.

### `LEVEL`
- It picks the lowest flat floor at which every jack bears about 500 kg or more, so wheels may stay on the ground.
- It's refused whenever it can't make the floor flat, even if `JACK` could still make it level.
- Whether it began on a level floor is settled when it's accepted, and not in its first second.
- It stops short of flat only if rule 5 holds back every further step. That's rare, but the floor is then on the edge of level, and the lift may halt once more.

### Blocks
- The advice goes by the reserve, and not by the books on board. So `LEVEL` can succeed while the lift still waits for a block, and a floor that's level on its wheels can need one too.
- The advice is about jacks only, and doesn't allow for the room under the jack. The jack may have to be drawn up first, and where the wheels have sunk in mud, `BLOCKS` may say `no_room` even so.
- Each jack's advice takes the other corners as they are. A block close under a retracted jack can keep the floor a few millimetres higher, and another jack may then ask for one.
- While the lift is out, putting blocks in is refused with `lift_out` if every jack has its reserve and one would lose it. Once any jack is short, they may go in even where that leaves another short.

### The lift
- It doesn't need the jacks to be down.
- It halts where it is if the floor goes out of level, and stays halted until it's told to run again, even once the floor is level. There is no hand crank.

### Replies
- Readings are rounded to a tenth, but the rules go by finer values. So `roll=10.0` can come with `level=no`, and rule 5 can refuse a move that wouldn't have changed a reading.
- `move` says how the last move ended until the next move, `PUMP` or `RESET`, even across a drive. The rest of a `WAIT` passes after the move ends, so `move=done` can come with `level=no`.
- A move is `done` at once only if every jack is at its target. A `LEVEL` whose every step the lift holds back is `running` until its first second.
- A running `LEVEL` shows its old `target` after `GROUND` or `BOOKS`, until the next second passes.
- `LIFT stow` on a stowed lift, `LIFT halt` on one that isn't running, `DRIVE` while driving and `PARK` while parked succeed and do nothing.
- An empty line isn't a command, so it closes the connection.
