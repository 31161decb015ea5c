# Reviews

## 2027-01-09, of commit dcc05f0

One bug was found, and there are four things for the owner to decide.

### What was tried
- 3,000 generated scenes through the built program, half with ordinary sizes and half from across the allowed ranges, with `lashing`, `secure`, `mast` and `crest` cues. Crates' places were read back from film.svg. None panicked or wrote a bad number, no secured crate moved, and the log always agreed on whether a cue was in time. Four showed the bug below.
- The report's strongest arms and capsizing heels for about 500 ships, against a separately written calculation. All agreed.
- Cues in the first and last frames, in one frame, a frame apart, and on a crate at the deck's edge. A kilogram to each side of too heavy. Odd names, seeds and path spellings.
- Scenes that are cut short, doubled or piped in, a scene that a picture would overwrite, links, and two runs into one folder.
- Hour-long films: the sample takes 6 s, in a 2 s swell 17 s and 1.1 GB, and with 90 loose crates 54 s and 1.4 GB. An outline of 200,000 points takes under a second. Chromium opens the sample's hour, and a still at 3,000 s looked right.

### Bug: after she capsizes and comes up again, a sliding crate goes straight through a lashed one
**Input.** Take scenes/radio-ship.json, add `"rail_holds": 20` to `hull`, and set `swell.height` to 15 and `swell.seed` to 1. Then add:

```json
"cues": [{ "at": 1, "secure": "tea" }, { "at": 38, "lashing": "generator" }]
```

She's knocked down to 91° at 29.5 s, loses the two loose crates between the generator and the tea, and comes up again. After its cue, the generator slides to the right.

**Right answer.** The generator stops against the tea, at x = 1.2. The ticket says of a secured crate that "sliding crates stop against it", and NOTES.md says that "a lashed one stops them dead".

**What it did.** The generator passes through the tea, which is at x = 2.4. At 40.42 s the film draws one inside the other. It goes on to break the rail, with exit code 0 and no warning:

    40.63 s     The right rail gives way
    40.71 s     Overboard: generator

The same happens if the tea is stowed lashed, with no `secure` cue.

### For the owner to decide
README.md or NOTES.md allows each of these, but each could hurt a user.

1. **A hatch that's drawn into the outline becomes the whole deck, and water over the real side isn't flagged.** Take a hull of `M0 0H10V6H0Z`, with beam 10, length 20 and 560 t, a 300 t weight at y = 1, and a swell of height 4 and period 8. It logs water over the side four times. Add a 20 cm hatch, as `M3 -.2H7V0H10V6H0V0H3Z`, and it logs none, though the film has her side under for 103 frames, by as much as 1.7 m. A camber is refused, but this is accepted in silence. Should it be refused too?
2. **A `secure` cue can come too late,** which is the open question in NOTES.md. `{ "at": 27, "secure": "records" }` in scenes/directed-storm.json is too late for 16 of seeds 1 to 100, though the ticket says "whatever the seed". The exit code is 0, the timeline marks the cue as usual, and only the log says that it failed.
3. **A `lashing` cue can make a nearly full ship jump.** Take that same box at 900 t with no weights, in a flat calm, with a lashed crate of 300 t and size 3 at x = 2, whose lashing parts at 30 s. She has capsized by then, and rises 1.2 m in the next frame. NOTES.md allows a jolt when such a ship loses a very heavy crate, but its rule 11 says that she never jumps as a cue begins. Which should give way?
4. **If only the chart can't be saved, the earlier film is still replaced.** With a folder named chart.svg in the way, the run exits with 3, and the old film.svg is gone.

## 2027-01-09, a second review, of commit 525ecf5

This looked where the first didn't: at how a drawing becomes a hull, at her motion, and at the film as it's drawn. Three bugs were found, of which the last is slight, and there are three more things for the owner to decide. The first review's bug hasn't been fixed yet.

### What was tried
- 600 generated paths with lines, curves and tilted arcs, in many spellings. The 524 that were accepted all had the area that Chromium measures, to within 0.3%. Also overhanging decks and a catamaran.
- 1,000 generated scenes, for ships with beams of up to 40 m, with the hull and the sea read back from film.svg. I looked for drift, jolts, a hull in the air or under the sea, and flags that disagree with the water on screen.
- 1,500 generated rows of crates on the sample ship, in swells of 3 to 9 m. None overlapped, passed through a whole rail, broke one with too soft a blow, or stuck when it was free to slide.
- 120 falls of the sample's mast, ships that capsize twice, and ships that can only rest capsized.
- Names with markup, emoji and characters that XML forbids, a byte order mark, and a field that's given twice. An hour's film of 260 MB opens in Chromium in 7 s, and a still near its end looked right.

### Bug 1: a thin, overhanging deck reshapes the whole hull, and a ship that's too heavy floats
**Input.** A box that's 10 m wide and 6 m deep, under a 10 cm deck that overhangs each side by 2 m:

```json
{ "hull": { "outline": "M0 0 H14 V0.1 H12 V6 H2 V0.1 H0 Z", "beam": 14, "length": 20, "tonnes": 1300 },
  "swell": { "height": 0, "period": 8 }, "seconds": 2 }
```

**Right answer.** She's too heavy, with exit code 1. The drawing encloses 60.4 m², so her whole hull displaces 1,238 t. README.md only lets the top 2% be leveled, which is 12 cm here, so her sides should stay upright. Refusing the drawing would be fair too.

**What it did.** It exits with 0, and reports that she floats upright at a draft of 5.38 m. The film shows a hull that was never drawn, whose sides slope from the deck's ends right down to the bottom corners. That's 72 m², or 19% too much. Nothing warns of it.

With a deck of 13 cm in place of 10, she's drawn properly, and refused. At 800 t both float, and those 3 cm change all of her figures:

| Deck | Draft | Roll period | Strongest arm |
|-|-|-|-|
| 13 cm | 3.90 m | 9.5 s | 0.78 m at 43° |
| 10 cm | 3.50 m | 6.5 s | 1.52 m at 38° |

### Bug 2: in a heavy sea, the anchored ship is carried far away, and a cued crest misses her
**Input.** Take scenes/radio-ship.json, and set `swell.height` to 15 and `swell.seed` to 31. The limit at that period is 18 m.

**Right answer.** She stays near her starting place. NOTES.md says that she's anchored, "so she sways with the waves but doesn't drift away".

**What it did.** She ends the 45 s film 124 m down the waves, which is twelve times her beam. The wide shot pulls back until her hull is 34 pixels wide, where it's over 100 in the sample's own swell. The anchor does hold her in the end: in a 10-minute film she gets no further than 127 m, but spends the second half at least 25 m off. Over seeds 1 to 40, the median of her furthest drift is 49 m, or 21 m in a 10 m swell.

That spoils a `crest` cue, which is aimed at her starting place. Use seed 37, and add `"cues": [{ "at": 30, "crest": 8 }]`. At 30 s, as the log announces the big wave, she's 69 m away, in a trough that's 5.9 m below still water. She's below still water at that cue for 4 of seeds 1 to 40.

### Bug 3: a small boat's flags can be a few pixels out from the water in the close-up
**Input.**

```json
{ "hull": { "outline": "M0 0H2V1.2H0Z", "beam": 2, "length": 6, "tonnes": 4 },
  "weights": [{ "name": "ballast", "tonnes": 4, "y": 0.2 }],
  "swell": { "height": 10, "period": 7, "chop": 0.8, "seed": 27 }, "seconds": 120 }
```

**Right answer.** README.md says that the flags agree with the water on screen to within a pixel, and that for beams of 1 to 20 m the close-up's sea is within a pixel of the real one.

**What it did.** At 93.46 s, "Water over the right side" is up while that edge is 3.8 pixels clear of the drawn sea. A flag is more than a pixel out five times in that film. It showed in 6 of 500 generated scenes, and in each of them she had drifted about 200 m or more, as in bug 2.

### For the owner to decide
README.md or NOTES.md allows each of these, or doesn't say, but each could hurt a user.

1. **In a flat calm, a ship that can only rest capsized may stand upright for the whole film.** Take README.md's barge with no ballast or crate, a mast of 150 t, and a swell height of 0. The report says `Floats capsized` and `nothing rights her`, but she rolls 0.0° in a 300 s film. With a mast of 200 t she stands just as still, and then capsizes at 82.63 s with nothing to cause it. Should she go over at the start?
2. **Only her first capsize is logged.** In scenes/top-heavy.json with `--seed 16`, she passes 90° at 24.8 s, 31.5 s and 47.8 s, and ends the film capsized. The log has just the first, and never says that she came up again. So the report can't tell a knockdown from a ship that stays over.
3. **A laden ship in a short sea is buried without capsizing,** as NOTES.md allows for one that isn't ordinary. Give the sample ship a hull of 1,800 t, and a swell of height 4.3, period 4.4 and seed 8. Her whole hull is under for 228 frames, by as much as 2.8 m, and the log calls it only water over the side. Should the report say so?
