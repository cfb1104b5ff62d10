# Notes

## Open questions about the spec
- **What if the ground has already twisted the frame past its limit?** Locking the jacks would leave no way out, so a jack may then move as long as the twist gets no worse. Once a corner hangs in the air the twist can't grow, so even the high corner's jack may run to its full stroke.
- **Should `LEVEL` be refused where the jacks couldn't come back up?** We allow it. But after `GROUND FR wheel -300 0`, `GROUND RL wheel -300 0` and `LEVEL`, `RETRACT` is refused for twist even with four blocks under both wheels, so the vehicle can't drive until `GROUND` or `RESET`. The alternatives are to refuse `LEVEL` there, or to let `RETRACT` go back to the twist that the vehicle arrived with, which breaks rule 1.
- **What if the floor sinks out of level while the lift is out?** The spec says that the lift runs only on a level floor, so it halts, and can't even be stowed. The jacks may then move to level the floor again. There is no hand crank.
- **May the jacks then tip the floor further?** We allow it, since a jack may have to be drawn up for a block. So in README.md's stop, `RETRACT` after the hour's wait takes the roll from 11.8 to 63.2 with the lift down. The alternative is to refuse any move that makes the tilt worse.
- **What counts as stranding the lift?** We take it to mean leaving it out on a floor that isn't level. So no jack command may tip a level floor while the lift is out, and the lift isn't lowered where sinking or a change of books could use up a jack's stroke. Allowing for any load of books turns away some steep or soft sites that would do if the books stayed put. The alternative is to refuse `BOOKS` while the lift is out.
- **What if `GROUND` takes away a jack's footing while the lift is out?** Then the lift can be stranded, and `LEVEL` may say `repark` though the vehicle can't drive. `LEVEL` is also refused whenever it can't make the floor flat, even if `JACK` could still make it level. The alternative is for it to get as near as it can.
- **Should block advice allow for the room under the jack?** It doesn't. Where the wheels have sunk in mud, the status can say `block=RR:2` and `BLOCKS RR jack 2` be refused with `no_room`. The alternative is to say `repark` there, though raising the other jacks can sometimes make room.
- **May `RESET` be used with the lift out or the jacks down?** We say yes, since a test has to be able to start again from any state. It replaces the vehicle and doesn't move it, so rules 1, 2 and 4 don't apply across it.
- **The spec gives no numbers.** The vehicle's size, weight and stiffness, the twist limit and what counts as level are our choices, and README.md lists them.
- **Do callers share a vehicle?** We say yes, so that a test can change the ground on one connection while the tablet works on another. Tests that run side by side need a server each.

## Rules that must always hold
1. No jack moves in a way that twists the frame past its limit.
2. The wheelchair lift runs only while the floor is level.
3. Driving is permitted only when every jack reads exactly zero and the lift is stowed.
4. The lift isn't stranded: no jack command tips a level floor while it's out, and however the ground then settles or the books change, automatic leveling can bring the floor back. Only `GROUND` is let off.
5. The wheels and jacks carry exactly the weight of the vehicle and its books, and none of them pulls on the ground.
6. A command that is refused changes nothing.

## Other rules
- `LEVEL` picks the lowest flat floor at which every jack bears about 500 kg or more, so wheels may stay on the ground.
- With the lift out on a floor that's level already, `LEVEL` stops short of flat if every further step would take it out of level. That's rare, but the floor is then on the edge, and the lift may halt once more. From a floor that isn't level, `LEVEL` goes all the way to flat, even if it passes in and out of level on the way.
- Block advice assumes the worst load that a corner could ever bear, whatever books are on board now. So `LEVEL` can succeed while the lift still waits for a block, and a floor that's level on its wheels can need one too.
- Block advice is about jacks only, and doesn't check that the blocks fit. The jack may have to be drawn up first, and now and then there's no room even so.
- Each jack's advice takes the other corners as they are. A block close under a retracted jack can keep the floor a few millimetres higher, and another jack may then ask for one.
- The lift doesn't need the jacks to be down.
- A lift that has halted stays halted until it's told to run again, even once the floor is level.
- `LIFT stow` on a stowed lift, `LIFT halt` on one that isn't running, `DRIVE` while driving and `PARK` while parked succeed and do nothing.
- `GROUND` and `BOOKS` describe the world, so they're never refused, even if they twist the frame or tip the floor. `GROUND` lays fresh ground, with no blocks on it and nothing sunk.
- `DRIVE` keeps the books, and leaves the ground and blocks behind. The next stop is flat and hard until it's described, and doesn't sink until `PARK`. Meanwhile the status shows how the vehicle would stand there.
- `RETRACT` is refused if standing on the wheels would twist the frame past its limit, even if the vehicle arrived that way. Blocks under the low wheels are the way out, where four are enough.
- Readings are rounded to a tenth, but the rules go by finer values. So `roll=10.0` can come with `level=no`.
- An empty line isn't a command, so it closes the connection.
