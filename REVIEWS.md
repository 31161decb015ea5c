# Reviews

## 2027-01-09, of commit dcc05f0

One bug was found, and there are four things for the owner to decide.

### What was tried
- 3,000 generated scenes through the built program, half with ordinary sizes and half from across the allowed ranges, with `lashing`, `secure`, `mast` and `crest` cues. Crates' places were read back from film.svg. None panicked or wrote a bad number, no secured crate moved, and the log always agreed on whether a cue was in time. Four showed the bug below.
- The report's strongest arms and capsizing heels for about 500 ships, against a separately written calculation. All agreed.
- Cues in the first and last frames, in one frame, a frame apart, and on a crate at the deck's edge. A kilogram to each side of too heavy. Odd names, seeds and path spellings.
- Scenes that are cut short, doubled or piped in, a scene that a picture would overwrite, links, and two runs into one folder.
- Hour-long films: the sample takes 6 s, in a 2 s swell 17 s and 1.1 GB, and with 90 loose crates 54 s and 1.4 GB. An outline of 200,000 points takes under a second. Chromium opens the sample's hour, and a still at 3,000 s looked right.

### Bug: after she capsizes and comes up again, a sliding crate goes straight through a lashed one
**Input.** Take scenes/radio-ship.json, add `"rail_holds": 20` to `hull`, and set `swell.height` to 15 and `swell.seed` to 1. Then add:

```json
"cues": [{ "at": 1, "secure": "tea" }, { "at": 38, "lashing": "generator" }]
```

She's knocked down to 91° at 29.5 s, loses the two loose crates between the generator and the tea, and comes up again. After its cue, the generator slides to the right.

**Right answer.** The generator stops against the tea, at x = 1.2. The ticket says of a secured crate that "sliding crates stop against it", and NOTES.md says that "a lashed one stops them dead".

**What it did.** The generator passes through the tea, which is at x = 2.4. At 40.42 s the film draws one inside the other. It goes on to break the rail, with exit code 0 and no warning:

    40.63 s     The right rail gives way
    40.71 s     Overboard: generator

The same happens if the tea is stowed lashed, with no `secure` cue.

### For the owner to decide
README.md or NOTES.md allows each of these, but each could hurt a user.

1. **A hatch that's drawn into the outline becomes the whole deck, and water over the real side isn't flagged.** Take a hull of `M0 0H10V6H0Z`, with beam 10, length 20 and 560 t, a 300 t weight at y = 1, and a swell of height 4 and period 8. It logs water over the side four times. Add a 20 cm hatch, as `M3 -.2H7V0H10V6H0V0H3Z`, and it logs none, though the film has her side under for 103 frames, by as much as 1.7 m. A camber is refused, but this is accepted in silence. Should it be refused too?
2. **A `secure` cue can come too late,** which is the open question in NOTES.md. `{ "at": 27, "secure": "records" }` in scenes/directed-storm.json is too late for 16 of seeds 1 to 100, though the ticket says "whatever the seed". The exit code is 0, the timeline marks the cue as usual, and only the log says that it failed.
3. **A `lashing` cue can make a nearly full ship jump.** Take that same box at 900 t with no weights, in a flat calm, with a lashed crate of 300 t and size 3 at x = 2, whose lashing parts at 30 s. She has capsized by then, and rises 1.2 m in the next frame. NOTES.md allows a jolt when such a ship loses a very heavy crate, but its rule 11 says that she never jumps as a cue begins. Which should give way?
4. **If only the chart can't be saved, the earlier film is still replaced.** With a folder named chart.svg in the way, the run exits with 3, and the old film.svg is gone.
