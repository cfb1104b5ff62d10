# Reviews

## 2027-01-07, at 07caa75
**No bug found.**

### What was tried
All of it was on the built server.
- About 770,000 random commands in 11,000 stops, with rain and timed moves. The replies were checked for the spec's three rules, for the floor and the reserve under the lift, and that rain moves nothing and a refusal changes nothing. In 430,000 of them, tilt, twist, loads and sinking were compared with a separate model written from README.md, and agreed.
- Bringing the lift back in 76,000 stops, most of them on very soft ground under heavy books, at speeds from 0 to 100. One try was always enough.
- Following the block advice on 35,000 sites. Wherever the blocks would stack and fit, they were enough.
- Lines cut short, CRLF, 256 and 257 bytes, bytes that aren't text, odd and huge numbers, and an HTTP request.
- 100,000 requests sent at once, a caller that never reads, 500 callers waiting on one move, 1,500 races of `DRIVE`, `JACK` and `LIFT lower`, an idle caller and a restart. `WAIT 86400`, fully loaded on the softest ground, took 3 ms.

### Known gaps, for the owner to decide
README.md or NOTES.md allows each of these, but each could hurt a user. The worst come first, and each begins with `RESET`.

1. **Should there be a way to stow a lift that `GROUND` has stranded?** After `LIFT lower`, `WAIT 20`, `GROUND FR jack -500 0` and `GROUND FR wheel -100 0`, `LIFT stow` gets `not_level`, `LEVEL` gets `repark`, and `DRIVE` gets `lift_out`.
2. **Should one short jack free all four to tip the lift?** From there, `JACK RL 400` is accepted with the lift down, and takes the roll from 25.0 to 57.0. The exception is meant for drawing a jack up to fit blocks, but this extends a jack that needs none.
3. **Should a jack be able to lift a frame that's already past its limit?** After `GROUND FL wheel 300 0` and `GROUND FL jack 300 0`, the twist is 40.0 and FR hangs in the air. `JACK FL 550` is accepted, since the twist can't grow, and takes the pitch from 32.8 to 97.1.
4. **Should `LEVEL` be accepted where the jacks can't come back up?** After `GROUND FR wheel -300 0`, `GROUND RL wheel -300 0` and `LEVEL`, `RETRACT` gets `twist` even with four blocks under both wheels, so the vehicle can't leave.
5. **Should rain ever be refused?** After `GROUND RR jack 0 10`, `LIFT lower` and `WAIT 20`, `RAIN 50` gets `lift_out`, though the vehicle stands on its wheels on paving, with its jacks up. The ticket has no such refusal, and the tablet can't be tested on that shower. This is the open question in NOTES.md.
6. **Should the lift be lowered on wheels that will sink?** After `GROUND FR wheel 0 100` and `GROUND RR wheel 0 100`, `LIFT lower` is accepted. Even with a prompt `WAIT 20`, `PUMP 1` and `LEVEL`, `WAIT 600` gives `roll=64.9 lift=down`, as the jacks haven't caught the floor yet. The lift does come back once they have.
7. **Should blocks come out when the vehicle is balanced against them?** After `BOOKS FR 400`, `BOOKS MR 50`, `BLOCKS RL jack 4`, `GROUND FR wheel -400 0` and `GROUND RL wheel -400 0`, `BLOCKS RL jack 0` is accepted, and swings the roll from 15.0 to -85.0. It takes a frame past its limit, and two opposite corners of exactly the same weight.
8. **Should the advice ask for a block that doesn't fit?** After `GROUND RR wheel 280 100`, `GROUND RR jack 280 100` and `WAIT 3600`, the status has `lift_use=needs_blocks block=RR:1`, but `BLOCKS RR jack 1` gets `no_room` with that jack at zero.

## 2027-01-07, a second look, at abc52da
**One small bug, which errs on the safe side.** Each case below begins with `RESET`.

### The bug: the lift is refused where a jack has its reserve
- **Input:** `GROUND RR jack -440 0`, `BLOCKS RR jack 4`, `LEVEL` and `LIFT lower`.
- **Right answer:** `OK lift=lowering block=none`, and before the blocks go in, `lift_use=needs_blocks block=RR:4`. README.md says that a jack has its reserve if it could hold the lowest flat floor with any load of books once its ground had sunk, and that the reserve is "no larger than described". This ground doesn't sink, and `LEVEL` needs at most 549 of the jack's 550 mm, over all 729 loads with 0, 250 or 500 kg in each bay.
- **What it did:** `LEVEL` gave `level=yes jacks=307,307,308,548`, and `LIFT lower` got `ERR repark block=RR:5`.

That jack is wrongly sent to repark from -439 to -441, and asked for a needless block from -239 to -241. The test "the advice changes at the very millimetre where a jack could fall short" expects `repark` for `FR jack -440 0`, where four blocks also do for all 729 loads. So the margin may be meant, though README.md rules it out.

### What was tried
All of it was on the built server, and found nothing else but the gaps below.
- 8,800 random stops, each run twice: as drawn, and with all the ground raised or lowered alike and each wait and accepted shower split in two. Every reply agreed, as did `SUPPORTS`, whose contacts also matched its loads and gaps.
- Refusals without need: the edge of the reserve, and 58,000 `RETRACT`s under the lift or past the twist limit, with a search for a safe order of steps wherever one was refused.
- Watching the floor during 42,000 timed `LEVEL`s under the lift, half after sinking and half after `GROUND`. All those after sinking ended as `done`.
- Up to 20,000 costly commands in one write, with the sending side then closed. All were answered, though another caller waited up to 5 seconds meanwhile.
- A shutdown in the middle of such a batch, bad options and a port in use.

### More known gaps, for the owner to decide
These go on from the first review's list. Of that list, the owner's ticket in e495937 already allows 1 to 4 and 8.

9. **Should one short jack let rain use up the others' reserve?** After `GROUND RR wheel -180 0`, `GROUND RR jack -180 10`, `LEVEL`, `LIFT lower`, `WAIT 20` and `GROUND FR jack 0 60`, the lift can still be stowed after `WAIT 3600`. But `RAIN 90` is accepted before that wait, which then ends with `roll=37.3 lift=down`, and with `LIFT stow` and `LEVEL` both refused. `RETRACT` makes room for a block, and tips the floor to 45.0. This belongs with the open question in NOTES.md.
10. **Should a timed `LEVEL` tip the lift this much further on its way?** Lay hard ground under the wheels at 10, -90, -140 and -140. `LEVEL`, `LIFT lower`, `WAIT 20`, `GROUND FR wheel 200 0` and `GROUND FL wheel 50 0` leave `roll=-11.4 block=none`. `PUMP 5`, `LEVEL` and `WAIT 26` take the roll to -29.2. The ticket lets `LEVEL` off, and sets no bound.
11. **Should `RETRACT` be refused where another order of steps is safe?** After `GROUND FR wheel -65 0`, `GROUND RL wheel -30 0`, `GROUND RR wheel 75 0`, `BOOKS RL 500`, `BOOKS MR 500`, `LIFT lower`, `WAIT 20` and `LEVEL`, `RETRACT` gets `lift_out`, though a run of `JACK`s brings every jack to zero and keeps the floor level. That happened in 42 of 39,000 such stops, where stowing the lift first gets round it. On a frame already past its limit, 4 of 19,500 got `twist` in the same way.
