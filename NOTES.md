# Notes

## Open questions about the spec
- **Does a press stand if the member steps out before voting closes?** It does here, since the spec
  counts "the last button pressed before voting closed". That member also counts as present.
- **Does a correction change a result?** Not here. The console's roll call is printed as it was
  recorded. The corrections follow it, with the count and the result that they would give.
- **How far does a conflict of interest reach?** Here it covers the question that it names and every
  amendment below it, from when it's declared. It doesn't undo a vote that has already closed.
- **What stands if a vote is opened again, but never closed?** Here the earlier vote does.
- **Does the chair have a casting vote?** Not here, since each member counts at most once.
- **Should `correct --salvage` exit with 4 on a damaged file, as `report` does?** Here it warns of the
  damage, and exits with 0 once the correction is saved, so that a script won't take it for a failure.

## Rules that must always hold
1. Each member counts at most once on a question, by the last button that they pressed before voting
   closed, wherever they sat.
2. A press from a seat with no identified member is never credited to anyone.
3. A member who has declared a conflict of interest isn't counted on that question or its amendments.
4. When a vote is taken again, only the last one that closed decides, and no press carries over.
5. Majorities are exact. Nothing carries by rounding, without a quorum, or with nobody in favor.
6. A correction is a separate record that says who made it, when and why. It never changes the
   console's file or an earlier correction.
7. A damaged or unfinished file is never passed off as the whole meeting.

## Other rules
- The order of the records says what came first. Their times are only printed.
- A member is in one seat at a time. Once they insert a card elsewhere, a card left in their old seat
  identifies nobody until it's inserted again.
- A card that's inserted in an occupied seat replaces the occupant, even if nobody holds that card.
- Records that contradict each other, such as a vote that closes without opening, are refused. So is
  a question whose kind isn't in the rules.
- No two members have the same name, whatever its case, or the same card.
- A correction that would change nothing is refused, unless it repeats that member's latest one on
  the question, with the same clerk and reason. Then it succeeds, and adds nothing.
- A correction may lift a recusal, since a conflict can be entered for the wrong card.
- A correction to a salvaged file doesn't carry over if the whole file turns up, since another vote
  may then decide the question.
- A file of corrections may have a byte order mark, CR LF line endings or no final line ending.
- An option that's given twice is refused. `correct` takes one member, and `report` one file of
  corrections.
- A name or a reason is one line, with at least one character that can be seen. A correction that's
  already saved is still read if its clerk or reason is invisible.
