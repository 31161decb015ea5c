# Notes

## Rules that must always hold
1. At rest, the hull displaces its own weight, with all that it carries, to within 0.01%.
2. A ship that's too heavy to float is reported, and no film is made of it.
3. A lashed crate never moves on deck, and is never lost, even if she capsizes. One that's stowed lashed stays so until its own cue parts its lashing. One that's aboard in the frame of its `secure` cue stays so to the end of the film, whatever the seed.
4. Every crate is counted as aboard or overboard, in every frame. A lost crate never comes back, even for a `secure` cue, and nor does a fallen mast.
5. Once she has lost a crate or a mast, cued or not, she moves like a ship that never had it. So that she doesn't jump, the least height that she's held up to takes 2 s to become the lighter ship's. All else changes at once.
6. Crates on deck never overlap or pass each other, whichever others have been lost.
7. Water over the side is flagged in just those frames where an edge of the deck is under the sea.
8. The same scene and seed always give the same film.
9. An ordinary ship is never wholly under the sea unless she has capsized, in any swell or cued wave. She's ordinary if she's 4 to 25 m in beam, 0.35 to 0.9 times as deep as she's wide, no wider than a tenth of the swell's wavelength, and no heavier than three quarters of what her whole hull can displace.
10. If her beam and depth are within a tenth of the swell's wavelength, her hull's center stays within a quarter of a wavelength of where it starts, in any swell or cued wave.
11. A cue changes nothing before it begins, though the cameras may frame the film differently. Neither the sea nor the ship jumps as a cue begins or ends.
12. Neither end of a mast jumps, from its cue until it has sunk. From half a second after the cue, a toppling mast never hangs or swings back against the horizon, however she rolls.
13. Leveling the deck moves no part of the outline by more than 2% of her depth, and an overhang's underside stays where it is.

## Other rules that a user would notice

### The outline
- An outline is refused if it has no level top or several, crosses or touches itself, or has a depth outside a hundredth to ten times its beam. A second move in the path is refused as a second shape, except that a last `M` or `m` with one point is ignored, even for the hull's size.
- Neighboring corners are first taken as one if they're within a thousandth of the beam and 2% of the depth, unless just one of them is in the top 2%. So a thinner overhang than that tapers to its tip, or is refused as touching itself. Leveling then raises the top's outermost corner on each side to the deck. If the line below that corner faces more down than sideways, it's an underside, and an upright edge joins it to the deck.
- Beyond an end of the deck, a line that faces up at less than 15° from level, as it was drawn, could be more deck. If it's the line that leaves the top 2%, the outline is refused. Lower down, but above half her depth, it's a ledge, and the outline is refused if the ledges on one side span more than 5% of the beam. The span is measured level, and a stretch that two ledges share counts once. Water on a ledge isn't flagged.
- Ledges are reported after any other fault in the outline, but ahead of a fault in her masts, crates or cues, or her being too heavy.

### The ship and the sea
- Left and right are the camera's, and stay with the same edge of the deck when the ship turns over.
- The sea is salt water, at 1,025 kg/m³. Only the hull floats: masts, deckhouses and crates aboard add no buoyancy, and meet no water or wind. Water that comes aboard weighs nothing.
- A number that's out of range is refused with its range. The ranges are wider than any ship needs, and keep the fixed time step sound.
- The film starts from rest, and the sea rises from calm over one period. So there's a cut where the film loops.
- A ship that could only rest capsized starts the film upright. If she's balanced, she may stand upright for the whole film in a flat calm. One that's balanced but unstable is reported as falling to the right.
- A ship whose beam and depth are within a sixth of the swell's wavelength rises and falls with the mean height of the sea about her. She's raised if less than half of her reserve buoyancy is out of the water, and always keeps a corner dry, even when she has capsized. In the steepest seas that can show as a jolt.
- A larger ship follows the surface less and is held up less, so a wave can bury her. From a third of the wavelength, only the water's flow and her buoyancy move her.
- Her anchor eases every ship back toward where she'd lie at rest. After losing a crate or a mast, that's where she'd have lain without it. Her anchor and the damping of her roll go by where the crates were put, even once one has slid or been secured elsewhere.
- Only a ship within rule 10 has a cable. It's slack until she strays a seventh of a wavelength from where she really started, and then brings her up smoothly, still swaying and rolling. It pulls sideways on the center of her cross section's area, and doesn't heel her.
- A crest's "starting place" is where the middle of her keel is in the first frame. The big wave has the swell's length and speed. Its neighbors are about half as high, and the troughs beside it are nearly as deep as it's high. The seed's waves give way to it, so a crest that's lower than the swell makes a lull.

### Crates
- Masts and crates have to stand on the deck, and crates can't overlap. Crates pass in front of masts and weights.
- A deck's tilt is measured against the horizon. Its acceleration doesn't move a crate.
- A sliding crate can knock a row of loose ones along, whatever their slip angles, and the blow goes through them to the rail. One that only leans on a row moves it once the tilt overcomes their friction together. A lashed one stops them dead.
- A rail also gives way if a crate presses on it past 45° of tilt, and it stays broken.
- A crate is overboard once its middle passes the deck's edge. Past 90°, all loose crates are. A lost crate floats or sinks by its density, and never hits the ship.
- A crate can be secured for as long as it's aboard, even while it hangs over the edge, and then weighs on her where it stands. If it's first overboard in the cue's own frame, the cue is too late. The timeline marks that cue all the same.

### A falling mast
- Its lean is measured against the horizon, toward its cue's side. It leaves with the angle and swing that she gave it. After half a second at most, its lean grows in every frame, and never more slowly than before. So it goes over the top if she's heeled the other way.
- Its foot stays on her deck until it lies level, or is wholly under water while leaning to its cue's side. Then it sinks, still turning to level, and hits nothing.
- On an upright ship in a calm, a 36 m mast is level after 3.8 s, and one that's four times as tall takes twice as long. In any sea it takes at most twice its time in a calm, plus a second.
- If she's heeled past 90° in its cue's frame, it just leaves her and sinks. If she has come up again by then, it topples as usual, and so it does if she capsizes afterward.
- It passes behind her. The wide shot takes it in whenever an end of it is out of the water.

### The report and the pictures
- "Capsized" means heeled past 90°, and the film goes on. Only her first capsize is logged, and coming up again never is.
- "Capsizes past" is the heel beyond which nothing stops her short of 90°, so falling into a loll doesn't count. It's given even for a ship that would roll on round and come up again. It's read from whole degrees, so a range of stability that's narrower than one can be missed.
- Her weight, the refusal if she's too heavy, the figures at rest and for righting, and the chart's solid curve are those of the ship as stowed, whatever the cues.
- The report lists crates from left to right.
- Flags, counts, straps, fallen masts and lost crates switch halfway between two frames, so a film that's paused at a frame's time shows that frame's. A crate keeps the color that it was stowed with.
- The film places the hull to a ten-thousandth of her beam, and the points of the sea to a thousandth.
- A run replaces film.svg and chart.svg. One that's refused leaves any earlier pictures as they were. The film is saved first, so if only the chart can't be saved, the new film is left beside the old chart.
