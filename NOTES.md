# Notes

## Open questions about the spec
- Should "was itself amended" go by how the amendment stood when the motion was decided? It follows the
  amendment's own block, as the owner asked, and so its final vote. Say that 3 amends 2, 2 amends 1, and
  all carry. If 3 is then taken again and lost, and 2 is taken again, the motion's minute says that 2 was
  taken again later, but not that 3 had amended it when the motion carried.

## Rules that must always hold
1. Each member counts at most once on a question, by the last button that they pressed before voting
   closed, wherever they sat.
2. A press from a seat with no identified member is never credited to anyone.
3. A member who has declared a conflict of interest isn't counted on that question or its amendments.
4. When a vote is taken again, only one closed vote decides, and no press carries over. A vote in
   which nobody pressed a button never overturns one in which somebody did.
5. Majorities are exact. Nothing carries by rounding, without a quorum, or with nobody in favor.
6. A correction is a separate record that says who made it, when and why. It never changes the
   console's file or an earlier correction.
7. A damaged or unfinished file is never passed off as the whole meeting, in a report, in minutes or
   in one question's minute.
8. Two names that differ only in how wide their spaces are never stand for two members.
9. Blank lines never change what a file of corrections means, and adding a correction keeps every
   byte that was there.
10. The minutes never disagree with the report. Each question appears exactly once, with the same
    result, and each member is in exactly one group of its roll call, the one for their position in
    the deciding vote.
11. Corrections only add to the minutes: their own lines, the roll call as corrected, and the line for
    an amendment whose result would differ. Every other line, "Amended by" included, is the same as with
    an empty file of corrections.
12. A question's block is the same, line for line, on its own as in the full minutes from the same
    files.
13. A question's minute never passes over a press in its deciding vote that came from a seat with no
    identified member, and never credits it to anyone.
14. A question's minute lists exactly the direct amendments that stood as carried when it was decided,
    and says so if one was itself amended, was decided again later, or would have a different result as
    corrected.

## Other rules
- The order of the records says what came first. Their times are only printed.
- A member is in one seat at a time. Once they insert a card elsewhere, a card left in their old seat
  identifies nobody until it's inserted again.
- A card that's inserted in an occupied seat replaces the occupant, even if nobody holds that card.
- A member who presses and then leaves still counts, toward the quorum too. Under the deciding vote,
  after any conflicts that were declared later, the report names each counted member who was in no seat
  at the close, in the rules' order. Corrections don't add or remove those lines.
- A conflict of interest covers the question that it names and every amendment below it, from when
  it's declared. It doesn't undo a vote that has already closed.
- A conflict is noted as "Not applied" if its card belongs to no member, or else if its question is moved
  nowhere in the records that were read. So that includes a question that's only moved after the damage
  in a salvaged file. The full minutes have those notes as the report does, but with no indent.
- If a vote is opened again, but never closed, the earlier vote stands.
- A conflict that's declared before an empty retake doesn't undo the vote that stands. It's printed
  under that vote, as one that was declared only after it closed.
- The chair has no casting vote.
- Records that contradict each other, such as a vote that closes without opening, are refused. So is
  a question whose kind isn't in the rules.
- No two members have the same name or the same card. Their names are compared without case, or
  spaces at either end, and any run of white space inside is the same as one ordinary space. Invisible
  characters count, and Turkish ı and İ don't match I and i. Names print as the rules write them.
- A correction doesn't change a result. The console's roll call is printed as it was recorded. The
  corrections follow it, with the count and the result that they would give.
- A correction that would change nothing is refused, unless it repeats that member's latest one on
  the question, with the same clerk and reason. Then it succeeds, and adds nothing. Both have to match
  exactly, but for how wide the spaces inside the clerk's name are.
- A correction that's already saved is read and printed even if it changes nothing, as one that was
  made to an empty retake may now do.
- A correction may lift a recusal, since a conflict can be entered for the wrong card.
- A recusal that's entered as a correction covers only its own question, so each amendment needs a
  correction too.
- A report doesn't notice that the rules have changed since a correction. If a member's card is
  replaced in the rules, an old correction from "yes" is printed as from "absent".
- A report doesn't notice that whole lines have been deleted from a file of corrections.
- `correct --salvage` exits with 0 once the correction is saved, though the console's file is damaged.
- A correction to a salvaged file doesn't carry over if the whole file turns up, since another vote
  may then decide the question.
- A file of corrections may have a byte order mark, CR LF line endings or no final line ending. A
  line that's empty, or holds only spaces and tabs, is passed over, and corrections are numbered without
  it. A file with any other broken line is refused whole, even with `--salvage`.
- An option that's given twice is refused. `correct` takes one member, and `report` and `minutes` one
  file of corrections.
- A name or a reason is one line, with at least one character that can be seen. A correction that's
  already saved is still read if its clerk or reason is invisible.
- In the minutes, a member attended if they were ever identified in a seat, even if that was for no
  vote. A group is one line, in the rules' order, and is left out if it's empty. Semicolons separate its
  names, and one that's inside a name is printed as it is.
- The minutes put questions in the order in which their deciding votes closed, and then those with no
  completed vote, in the order moved. Votes are numbered and counted as in the report, with the
  abandoned and unclosed ones.
- A question's block has one "Not counted" line for each seat that pressed during the deciding vote while
  it had no identified member, even if a member pressed there too. They go by rising seat number, just
  before the question's corrections, which don't remove them.
- "Amended by" lists a question's direct amendments that stood as carried when its deciding vote closed,
  judged only by the votes that had closed by then, in the order of their blocks. One that first carries
  after that isn't listed. A question with no completed vote lists those that carried in the end.
- Under an "Amended by" line, there's a "was itself amended" line for each "Amended by" line in that
  amendment's own block, in the same order. They go no deeper. If the amendment's deciding vote closed
  after the question's, a "taken again later" line follows, with its final result. An empty retake
  decides nothing, so it gives no such line.
- Between two decided questions, the minutes name each member who was in a seat when one deciding vote
  closed, but not the other. The time is that of the last record before the later close that left them
  with no seat, or gave them one when they had none. Being displaced by another card is leaving, and
  moving straight to another seat is neither leaving nor joining. The lines follow the records' order,
  and if one record gives two, the leaving comes first.
- The minutes print a correction under its question, with the number that it has in the report. The
  corrected result is DIFFERENT whenever its words are, so LOST differs from having no quorum.
- A question's block, even with no completed vote, ends with a line for each direct amendment whose result
  as corrected is DIFFERENT, whether or not it's under "Amended by", in the order of their blocks.
- `minutes --question` prints one question's block, with its "Amended by" lines and its corrections, and
  no blank line in front. The heading, the attendance, the "Not applied" notes, the comings and goings
  and all other blocks are left out. Without `--corrections`, a blank line and the line that says so
  still follow.
- `--question` takes any motion or amendment that was moved, by a number that's written as for `correct`.
  If there's no such question, nothing is printed, and the exit code is 1.
- A question's minute from a salvaged file begins with the INCOMPLETE warning and a blank line, and the
  exit code is 4. If the question isn't in the records before the damage, it's refused with 1, and
  standard error also says where the damage is.
