# Notes

## Open questions
- **Is "the deck tilts enough" measured against the horizon?** It's taken that way, so that an animator can set the angle at which a crate goes. On a real ship the deck's acceleration counts too.
- **Should water that comes aboard weigh on the ship?** The spec only asks to flag it, so the hull is watertight and the water runs off.
- **Is any sound wanted?** The spec names WAV as a format but describes no sound, so there is none.

## Rules that must always hold
1. At rest, the hull displaces its own weight, with all that it carries, to within 0.01%.
2. A ship that's too heavy to float is reported, and no film is made of it.
3. Lashed cargo never moves on deck, and is never lost.
4. Every crate is counted as aboard or overboard, in every frame, and a lost crate never comes back.
5. A lost crate no longer weighs on the ship.
6. Water over the side is flagged in just those frames where an edge of the deck is under the sea.
7. The same scene and seed always give the same film.
