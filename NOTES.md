# Notes

## Open questions about the spec
None.

## Rules that must always hold
1. No jack moves in a way that twists the frame past its limit. Once the ground has twisted it further than that, a jack may move as long as the twist gets no worse.
2. The wheelchair lift runs only while the floor is level.
3. Driving is permitted only when every jack reads exactly zero and the lift is stowed.
4. The lift isn't stranded, which means left out on a floor that isn't level. No jack command at `PUMP 0` tips a level floor while it's out, and however the ground then settles, the rain falls or the books change, automatic leveling can bring the floor back at any speed. Only `GROUND` is let off.
5. The wheels and jacks carry exactly the weight of the vehicle and its books, and none of them pulls on the ground.
6. A command that is refused changes nothing.
7. While the lift is out, no jack command at `PUMP 0` ends with the pitch or the roll outside its limit and further from zero than it began. Only `RETRACT` and a `JACK` that draws up are let off, and only while some jack lacks its reserve.
8. Each step of a timed move is judged by the ground and the books as they are then. It keeps rule 1, and these too while the lift is out:
   - It doesn't take a level floor out of level, unless the move is a `LEVEL` that began on a floor that wasn't level.
   - If the move is a `JACK` or `RETRACT`, it doesn't leave the pitch or the roll outside its limit and further from zero than before that step. Only a step that draws a jack up is let off, and only while some jack lacks its reserve.
9. While a move is running, the lift doesn't run and the vehicle doesn't drive. While none is, waiting moves no jack. A move that has ended never resumes.
10. At any speed, a move that's left to run comes to an end. If every jack has its reserve, a `LEVEL` ends as `done`, on a level floor.
11. Rain takes no time and moves nothing. The floor, the jacks, the lift and the loads are just as they were until time passes.
12. Rain never makes ground harder, or softer than 100.
13. While the lift is out, a jack that has its reserve keeps it, however the ground settles, the rain falls, the books change or blocks are taken out.
14. `BLOCKS` never moves a corner by as much as 0.01 mm, however twisted the frame is.

`RESET` is allowed at any time. It replaces the vehicle and doesn't move it, so rules 1, 2, 4, 7 and 8 don't apply across it.

## Other rules
- The spec gives no numbers. The vehicle's size, weight and stiffness, the twist limit and what counts as level are the ones in README.md.
- All callers share one vehicle, so a test can change the ground on one connection while the tablet works on another. Tests that run side by side need a server each.
- If the floor sinks out of level while the lift is out, the lift halts, and can't even be stowed until the jacks have leveled the floor again. There is no hand crank.
- `JACK` and `RETRACT` are refused with `lift_out` where they'd break rule 7 if they were made at once, whatever the speed. Pitch and roll are judged each on its own, and only at the start and the end of the move. A move that the frame stops is still refused for `twist`.
- While `block=` isn't `none`, any jack may be drawn up though that tips the floor further, even one that needs no blocks.
- With the lift out, `JACK` and `RETRACT` may not leave a level floor at any step, even one that they only reach on the way.
- The lift isn't lowered where sinking or any change of books could use up a jack's stroke. That turns away some steep or soft sites that would do if the books stayed put.
- While the lift is out, none of a refused shower falls, even under the wheels. The refusal goes by the reserve, so it turns away some showers that would do no harm if the books stayed put.
- While the lift is out, putting blocks in is refused with `lift_out` if every jack has its reserve and one would lose it. Once any jack is short, they may go in even where that leaves another short.
- `GROUND` may strand a lowered lift, and `LEVEL` may then say `repark` though the vehicle can't drive.
- `LEVEL` is refused whenever it can't make the floor flat, even if `JACK` could still make it level.
- `LEVEL` may be used where the jacks couldn't come back up. After `GROUND FR wheel -300 0`, `GROUND RL wheel -300 0` and `LEVEL`, `RETRACT` is refused even with four blocks under both wheels, so the vehicle can't drive until `GROUND` or `RESET`.
- Once a corner hangs in the air the twist can't grow, so even the high corner's jack may run to its full stroke.
- `LEVEL` picks the lowest flat floor at which every jack bears about 500 kg or more, so wheels may stay on the ground.
- With the lift out on a floor that's level already, `LEVEL` stops short of flat if every further step would take it out of level. That's rare, but the floor is then on the edge, and the lift may halt once more. From a floor that isn't level, `LEVEL` goes all the way to flat, even if it passes in and out of level on the way.
- Block advice assumes the worst load that a corner could ever bear, whatever books are on board now. So `LEVEL` can succeed while the lift still waits for a block, and a floor that's level on its wheels can need one too.
- Block advice is about jacks only, and doesn't allow for the room under the jack. The jack may have to be drawn up first, and where the wheels have sunk in mud, `BLOCKS` may say `no_room` even so.
- Each jack's advice takes the other corners as they are. A block close under a retracted jack can keep the floor a few millimetres higher, and another jack may then ask for one.
- The lift doesn't need the jacks to be down.
- A lift that has halted stays halted until it's told to run again, even once the floor is level.
- `LIFT stow` on a stowed lift, `LIFT halt` on one that isn't running, `DRIVE` while driving and `PARK` while parked succeed and do nothing.
- `GROUND` and `BOOKS` describe the world, so they're never refused, even if they twist the frame or tip the floor. `GROUND` lays fresh ground, with no blocks on it and nothing sunk.
- `DRIVE` keeps the books, and leaves the ground and blocks behind. The next stop is flat and hard until it's described, and doesn't sink until `PARK`. Meanwhile the status shows how the vehicle would stand there.
- `RETRACT` is refused if standing on the wheels would twist the frame past its limit, even if the vehicle arrived that way. Blocks under the low wheels are the way out, where four are enough.
- Readings are rounded to a tenth, but the rules go by finer values. So `roll=10.0` can come with `level=no`, and rule 7 can refuse a move that wouldn't have changed a reading.
- A timed `JACK` or `RETRACT` is accepted by where it would end, and then held to rule 8 at each step. So it can end as `lift_out` though nothing has changed, even before its first step.
- `move` says how the last move ended until the next move, `PUMP` or `RESET`, even across a drive. The rest of a `WAIT` passes after the move ends, so `move=done` can come with `level=no`.
- A move is `done` at once only if every jack is at its target. A `LEVEL` whose every step the lift holds back is `running` until its first second.
- A running `LEVEL` shows its old `target` after `GROUND` or `BOOKS`, until the next second passes.
- Whether a `LEVEL` began on a level floor is settled when it's accepted, and not in its first second.
- An empty line isn't a command, so it closes the connection.
