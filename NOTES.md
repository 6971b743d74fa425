# Notes

## Open questions
- **What does the real printout look like?** SPEC.md has no sample. The command assumes one line
  of fixed-width columns for each animal, with its notes and holds on the lines below.
- **How is a hold printed, and what makes an animal available?** An animal is taken to be available
  if its status says so and nothing in its entry mentions a hold.
- **Should a flagged room get any cards?** For now its sound entries do, since SPEC.md only says
  that the room is flagged.
- **Is the table only for available animals?** For now it lists every animal and says which are
  available, so that staff can see why a card is missing.

## Rules that must always hold
1. A page break never separates an animal from its notes or its hold.
2. Each room's extracted count equals its printed subtotal, or the room is flagged.
3. An entry that contains an unclassified line never gets an available card.
4. An animal with a hold never gets an available card.
5. No animal is lost or invented: each animal line makes one entry, in the room it's printed under.
6. A line that fits no marked sample is reported, and never guessed at or dropped.
