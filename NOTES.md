# Notes

## Rules that must always hold
1. At rest, the hull displaces its own weight, with all that it carries, to within 0.01%.
2. A ship that's too heavy to float is reported, and no film is made of it.
3. A crate that's stowed lashed never moves on deck, and is never lost, until its own cue parts its lashing.
4. Every crate is counted as aboard or overboard, in every frame, and a lost crate never comes back.
5. A lost crate no longer weighs on the ship: she goes on to move like one that never had it. So that she doesn't jump, the least height that she's held up to takes 2 s to become the lighter ship's, whether or not a cue caused the loss. All else changes at once.
6. Water over the side is flagged in just those frames where an edge of the deck is under the sea.
7. The same scene and seed always give the same film.
8. An ordinary ship, as README.md defines her, is never wholly under the sea unless she has capsized. That goes for cued waves too.
9. A cue changes nothing before it begins. Until then the sea, the ship and the crates move exactly as they would without it, though the cameras may frame them differently.
10. Once a mast has fallen, it never comes back, and she moves like a ship that never had it. So that she doesn't jump, the least height that she's held up to takes 2 s to become the lighter ship's. All else changes at once.
11. Neither the sea nor the ship jumps as a cue begins or ends.
12. From half a second after its cue, a mast that's toppling never hangs or swings back against the horizon, however she rolls.
13. Neither end of a mast jumps, from its cue until it has sunk.
14. A crate that's aboard in the frame of its `secure` cue stays on that spot of the deck to the end of the film, whatever the seed, and even if she capsizes. No cue can part those straps. If the crate is already overboard, it stays lost, the film is still made, and the log says `Too late to lash down`.
15. Leveling the deck moves no part of the outline by more than 2% of her depth, and an overhang's underside stays where it is.
16. Crates on deck never overlap or pass each other, whichever others have been lost.
17. If her beam and depth are within a tenth of the swell's wavelength, her hull's center stays within a quarter of a wavelength of where it starts, in any swell or cued wave. Nothing is done about that until she first strays a seventh.

## Other rules that a user would notice
- Left and right are the camera's, and stay with the same edge of the deck when the ship turns over.
- A deck's tilt is measured against the horizon. Its acceleration doesn't move a crate.
- Water that comes aboard is only flagged, and weighs nothing.
- There's no sound.
- The sea is salt water, at 1,025 kg/m³. Only the hull floats: masts, deckhouses and crates aboard add no buoyancy, and meet no water or wind.
- A shoulder's slope is that of the drawn line which leaves the hull's top 2%, before leveling, and it only counts if that line reaches out past the deck's end.
- Leveling raises the top's outermost corner on each side to the deck. If the line below that corner faces more down than sideways, it's an underside, so it stays, and an upright edge joins it to the deck.
- Before leveling, neighboring corners are taken as one if they're within a thousandth of the beam, and within 2% of the depth, unless just one of them is in the top 2%. So an overhang that's thinner than that tapers to its tip, or is refused as touching itself.
- A ledge's span is measured level, and where one ledge is above another, the stretch that they share counts once. A ledge exactly halfway down her depth isn't in the upper half.
- Any other fault in an outline is reported ahead of its ledges. Like those faults, ledges are reported ahead of a fault in her masts, crates or cues, or her being too heavy.
- An outline is refused if it has no level top or several, crosses or touches itself, or has a depth outside a hundredth to ten times its beam.
- A path's last move, `M` or `m` with one point and nothing after it, is ignored, whether or not a `Z` comes before it. It counts for nothing in the hull's size. Any other second move is refused as a second shape.
- Masts and crates have to stand on the deck, and crates can't overlap. Crates pass in front of masts and weights.
- A swell is refused if its height is over a seventh of its wavelength, or over 40 m.
- The ranges on a scene's numbers are wider than any ship needs, and keep the fixed time step sound. One that's out of range is refused with its range.
- The film starts from rest, and the sea rises from calm over one period. So there's a cut where the film loops.
- Flags, counts, straps, fallen masts and lost crates switch halfway between two frames, so a film that's paused at a frame's time shows that frame's.
- The rest position holds every crate where it was put. A ship that could only rest capsized starts the film upright, and one that's balanced but unstable is reported as falling to the right.
- "Capsized" means heeled past 90°. It's reported, and the film goes on.
- "Capsizes past" is the heel beyond which nothing stops her short of 90°, so falling into a loll doesn't count. It's given even for a ship that would roll on round and come up again. It's read from whole degrees, so a range of stability that's narrower than one can be missed.
- A ship whose beam and depth are within a sixth of the swell's wavelength rises and falls with the mean height of the sea about her. A larger one follows it less, and from a third of the wavelength only the water's flow and her buoyancy move her.
- A ship within that sixth is raised if less than half of her reserve buoyancy is out of the water, and always keeps a corner dry, even when she has capsized. In the steepest seas that can show as a jolt. A larger ship is held up less, or not at all, so a wave can bury her.
- The hull's center is that of its cross section's area. Her cable only pulls her sideways, and doesn't heel her.
- After losing a crate or a mast, she eases over to where she'd have lain without it. Her cable's limits are still measured from where she really started.
- A sliding crate can knock a row of loose ones along, whatever their slip angles, and the blow goes through them to the rail. One that only leans on a row moves it once the tilt overcomes their friction together. A lashed one stops them dead.
- A rail also gives way if a crate presses on it past 45° of tilt, and it stays broken.
- A crate is overboard once its middle passes the deck's edge. Past 90°, all loose crates are. A lost crate floats or sinks by its density, and never hits the ship.
- A bad cue is named by its place in the scene's list, as other fields are, so the first is `cues[0]`.
- A crest's "starting place" is where the middle of her keel is in the first frame. The seed's waves give way to the big one, so a crest that's lower than the swell makes a lull.
- A crate keeps the color that it was stowed with, whether its lashing parts or it's secured.
- A crate can be secured for as long as it's aboard, even while it hangs over the edge. If it's first overboard in the cue's own frame, the cue is too late. The timeline marks that cue all the same.
- A secured crate weighs on her where it stands. As with any crate that has slid, her anchor and the damping of her roll still go by where it was put.
- A falling mast passes behind her. The wide shot takes it in whenever an end of it is out of the water.
- A mast that's wholly under water while it still leans the wrong way keeps its foot on deck, and goes over the top. One that's wholly under on its own side leaves the deck, and goes on turning to level as it sinks.
- For a mast, she "has capsized" if she's heeled past 90° in its cue's frame. If she has come up again by then, it topples as usual, and so it does if she capsizes afterward.
- The report lists crates from left to right.
- The chart holds the masts and crates where they were put. If a mast falls or the crates end up elsewhere, a dashed curve shows the ship as the film ends.
- A run replaces film.svg and chart.svg. One that's refused leaves any earlier pictures as they were. The film is saved first, so if only the chart can't be saved, the new film is left beside the old chart.
