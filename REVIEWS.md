# Reviews

## 2027-01-07, at 07caa75
**No bug found.**

### What was tried
All of it was on the built server.
- About 770,000 random commands in 11,000 stops, with rain and timed moves. The replies were checked for the spec's three rules, for the floor and the reserve under the lift, and that rain moves nothing and a refusal changes nothing. In 430,000 of them, tilt, twist, loads and sinking were compared with a separate model written from README.md, and agreed.
- Bringing the lift back in 76,000 stops, most of them on very soft ground under heavy books, at speeds from 0 to 100. One try was always enough.
- Following the block advice on 35,000 sites. Wherever the blocks would stack and fit, they were enough.
- Lines cut short, CRLF, 256 and 257 bytes, bytes that aren't text, odd and huge numbers, and an HTTP request.
- 100,000 requests sent at once, a caller that never reads, 500 callers waiting on one move, 1,500 races of `DRIVE`, `JACK` and `LIFT lower`, an idle caller and a restart. `WAIT 86400`, fully loaded on the softest ground, took 3 ms.

### Known gaps, for the owner to decide
README.md or NOTES.md allows each of these, but each could hurt a user. The worst come first, and each begins with `RESET`.

1. **Should there be a way to stow a lift that `GROUND` has stranded?** After `LIFT lower`, `WAIT 20`, `GROUND FR jack -500 0` and `GROUND FR wheel -100 0`, `LIFT stow` gets `not_level`, `LEVEL` gets `repark`, and `DRIVE` gets `lift_out`.
2. **Should one short jack free all four to tip the lift?** From there, `JACK RL 400` is accepted with the lift down, and takes the roll from 25.0 to 57.0. The exception is meant for drawing a jack up to fit blocks, but this extends a jack that needs none.
3. **Should a jack be able to lift a frame that's already past its limit?** After `GROUND FL wheel 300 0` and `GROUND FL jack 300 0`, the twist is 40.0 and FR hangs in the air. `JACK FL 550` is accepted, since the twist can't grow, and takes the pitch from 32.8 to 97.1.
4. **Should `LEVEL` be accepted where the jacks can't come back up?** After `GROUND FR wheel -300 0`, `GROUND RL wheel -300 0` and `LEVEL`, `RETRACT` gets `twist` even with four blocks under both wheels, so the vehicle can't leave.
5. **Should rain ever be refused?** After `GROUND RR jack 0 10`, `LIFT lower` and `WAIT 20`, `RAIN 50` gets `lift_out`, though the vehicle stands on its wheels on paving, with its jacks up. The ticket has no such refusal, and the tablet can't be tested on that shower. This is the open question in NOTES.md.
6. **Should the lift be lowered on wheels that will sink?** After `GROUND FR wheel 0 100` and `GROUND RR wheel 0 100`, `LIFT lower` is accepted. Even with a prompt `WAIT 20`, `PUMP 1` and `LEVEL`, `WAIT 600` gives `roll=64.9 lift=down`, as the jacks haven't caught the floor yet. The lift does come back once they have.
7. **Should blocks come out when the vehicle is balanced against them?** After `BOOKS FR 400`, `BOOKS MR 50`, `BLOCKS RL jack 4`, `GROUND FR wheel -400 0` and `GROUND RL wheel -400 0`, `BLOCKS RL jack 0` is accepted, and swings the roll from 15.0 to -85.0. It takes a frame past its limit, and two opposite corners of exactly the same weight.
8. **Should the advice ask for a block that doesn't fit?** After `GROUND RR wheel 280 100`, `GROUND RR jack 280 100` and `WAIT 3600`, the status has `lift_use=needs_blocks block=RR:1`, but `BLOCKS RR jack 1` gets `no_room` with that jack at zero.
