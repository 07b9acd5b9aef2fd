# Notes

## Open questions about the spec
There are none.

## Rules that must always hold
1. Each member counts at most once on a question, by the last button that they pressed before voting
   closed, wherever they sat.
2. A press from a seat with no identified member is never credited to anyone, and a question's minute
   never passes over one in its deciding vote.
3. A member who has declared a conflict of interest isn't counted on that question or its amendments.
4. When a vote is taken again, only one closed vote decides, and no press carries over. A vote in
   which nobody pressed a button never overturns one in which somebody did.
5. Majorities are exact. Nothing carries by rounding, without a quorum, or with nobody in favor.
6. A correction is a separate record that says who made it, when and why. It never changes the
   console's file, or any byte that was already in the file of corrections. Blank lines never change
   what that file means.
7. A damaged or unfinished file is never passed off as the whole meeting, in a report, in minutes or
   in one question's minute.
8. No two members have the same card or the same name. Names are compared without case or spaces at
   either end, and any run of white space inside is the same as one ordinary space. Invisible
   characters count, and Turkish ı and İ don't match I and i. Names print as the rules write them.
9. The minutes never disagree with the report. Each question appears exactly once, with the same
   result, and each member is in exactly one group of its roll call, the one for their position in
   the deciding vote.
10. Corrections only add to the minutes: their own lines, the roll call as corrected, and the line for
    an amendment whose result would differ. Every other line, "Amended by" included, is the same as with
    an empty file of corrections.
11. A question's block is the same, line for line, on its own as in the full minutes from the same
    files. On its own, it has no blank line in front. Only the INCOMPLETE warning can come before it,
    and only the line that no file of corrections was given after it, each set off by a blank line.
12. A question's minute is "Amended by" exactly the direct amendments that stood as carried when its
    deciding vote closed, judged only by the votes that had closed by then. With no completed vote, it
    lists those that carried in the end. It also says what else became of its amendments. All of these
    lines go in the order of the amendments' blocks.
    - Under an "Amended by" line, there's a "was itself amended" line for each "Amended by" line in that
      amendment's own block. So they follow its final vote, even one that came after the question's.
      They go no deeper.
    - If that amendment's deciding vote closed after the question's, a "taken again later" line follows,
      with its final result. An empty retake decides nothing, so it gives no such line.
    - The block ends with a line for each direct amendment whose result as corrected is DIFFERENT, even
      if it isn't under "Amended by", or the question has no completed vote.

## Other rules

### Seats, conflicts and votes
- The order of the records says what came first. Their times are only printed.
- A card that's inserted in an occupied seat replaces the occupant, even if nobody holds that card.
- A conflict of interest counts from when it's declared. It doesn't undo a vote that has already closed,
  even if an empty retake follows. It's then printed under the deciding vote, as one that was declared
  only after that vote closed.
- The lines that name counted members who were in no seat at the close come after those late conflicts,
  in the rules' order. Corrections don't add or remove them.
- A conflict is noted as "Not applied" if its card belongs to no member, or else if its question is moved
  nowhere in the records that were read. That includes a question that's only moved after the damage in
  a salvaged file. The full minutes have those notes as the report does, but with no indent.
- The chair has no casting vote.

### Corrections
- A correction that would change nothing is refused, unless it repeats that member's latest one on
  the question, with the same clerk and reason. Then it succeeds, and adds nothing. Both have to match
  exactly, but for how wide the spaces inside the clerk's name are.
- A name or a reason is one line, with at least one character that can be seen.
- A correction that's already saved is read and printed even if it changes nothing, or its clerk or
  reason is invisible.
- A correction may lift a recusal, since a conflict can be entered for the wrong card.
- A file of corrections may have a byte order mark, CR LF line endings or no final line ending. A
  line that's empty, or holds only spaces and tabs, is passed over, and corrections are numbered without
  it. A file with any other broken line is refused whole, even with `--salvage`.

### Minutes
- A member attended if they were ever identified in a seat, even if that was for no vote.
- A group is one line, in the rules' order, and is left out if it's empty. Semicolons separate its
  names, and one that's inside a name is printed as it is.
- Questions with no completed vote come last, in the order moved. Votes are numbered and counted as in
  the report, with the abandoned and unclosed ones.
- A question's block has one "Not counted" line for each seat that pressed during the deciding vote while
  it had no identified member, even if a member pressed there too. They go by rising seat number, just
  before the question's corrections.
- Between two decided questions, the minutes name each member who was in a seat when one deciding vote
  closed, but not the other. The time is that of the last record before the later close that left them
  with no seat, or gave them one when they had none. Being displaced by another card is leaving, and
  moving straight to another seat is neither leaving nor joining. The lines follow the records' order,
  and if one record gives two, the leaving comes first.
- A correction is printed under its question, with the number that it has in the report. The corrected
  result is DIFFERENT whenever its words are, so LOST differs from having no quorum.

### The command line
- An option that's given twice is refused.
- A question's number is written the same way for `minutes --question` as for `correct`.
- If there's no such question, `minutes --question` prints nothing. With a salvaged file, it still exits
  with 1, and standard error also says where the damage is.
- `correct --salvage` exits with 0 once the correction is saved, though the console's file is damaged.
