# Reviews

## 2027-01-08, at df4145f
**No bug was found.**

### What was tried, on the built program
- 4,000 random meetings of up to 9 members, with seat changes, conflicts, retakes, corrections and cut
  files, against a model written for this review. The minutes, each question's own minute and the
  report's results all matched.
- `minutes --question` on the example cut at every byte, changed at every byte, and joined to itself.
  Odd question numbers, repeated options and a full disk for the output.
- Titles, names and reasons with line breaks, escapes, wide spaces, Persian text and the report's own
  words. Malformed rules. Corrections with blank lines, byte order marks, repeats and a cut line.
- `correct` through links, onto a pipe or its own inputs, 40 at once, and killed at random 400 times.
  No confirmed correction was lost.
- Size: 750 members on 2,000 questions with 5,000 corrections, 500,000 stray presses, and 50,000
  retakes each take under a second. A chain of 65,536 amendments takes 20 s.

### For the owner to decide
Each of these was seen. None breaks a written rule, but each could mislead a reader. Worst first:

1. **Should the minutes warn of a card that belongs to no member?** In the example's rules, change Dev
   Patel's card from 104 to 304, as when a lost card is replaced. Question 1 goes from CARRIED to LOST,
   with him Absent, and the exit code is 0. Only the report's notes show why, and the minutes leave
   those out, as they do a conflict that was declared for an unknown card. After such a change, an old
   correction from "yes" also prints as from "absent".
2. **Should a motion's own minute say that its amendment was corrected?** Amendment 2 carries 4 to 3,
   and a correction would make it LOST. `--question 1 --corrections …` still says "Amended by question
   2", and no more. The full minutes show the correction in the amendment's block, but a letter won't.
3. **Should one stray press let a retake overturn a vote?** A motion carries 7 to 0. Voting is opened
   again, and the only press is from an empty seat. The minute says LOST, with all seven "Not voting".
   You've accepted this for the report, but in a minute the only trace of the first vote is "vote 2 of 2".
4. **Should an amendment that's confirmed later still be listed?** It carries, the motion carries, and
   then the amendment is taken again and carries again. The motion's block loses its "Amended by" line,
   so its own minute reads as if it had passed unamended.
5. **Should a minute say that a retake never closed?** A motion carries 7 to 0, all seven press no in a
   retake, and the meeting adjourns with that vote open. The minute says "CARRIED (vote 1 of 2, …)".
6. **Should corrections be harder to lose?** A line that's deleted from their file goes unnoticed, and
   the rest are renumbered, so a letter's "Correction 2" may become "Correction 1". Those made to a
   salvaged file are refused with the whole file, even if it only lacked the adjournment. And `correct`
   replaces the file, so a second hard link to it keeps the old contents.
7. **Should a recusal that's entered as a correction reach amendments?** Correct Ada Okafor to
   `recused` on the example's question 1, and she's still For on its amendment, with no remark.
8. **Should invisible characters tell two members apart?** Rules that list "Dev Patel" twice are
   accepted if one copy has a zero-width space, and the roll call then shows that name twice.
9. **Should right-to-left marks be kept?** A Hebrew title's U+200E or U+200F prints as `�` in the
   minutes, and a reason that has U+200F is refused as not "one line of text".
10. **Should the meeting's date come from its first record?** If the clock still said 1970 for that one
    record, the heading says "meeting of 1970-01-01".

## 2027-01-08, at b81b84f
**No bug was found.** This review looked where the one above didn't.

### What was tried, on the built program
- 1,500 random meetings of up to 20 members, with 10,404 runs of `correct`, against a new model. Every
  line of `report` and `records` matched, and so did each correction's number, repeat or refusal. The
  corrections' times weren't compared, nor the order of several notes on one record.
- Every Unicode character in a title, and all but NUL in a name, a clerk and a reason. Each name or reason
  that was accepted read back and printed unchanged. 507 dates from 1970 to 2106, and other time zones.
- Shares and cards that are oddly written or too large, repeated keys, UTF-16 rules, odd times in saved
  corrections, and files of corrections that were joined or reformatted.
- Options with a missing value, odd paths, input from pipes, closed output, and a write that's cut short.
  A file of corrections keeps its owner and permissions.
- 900 corrections by six clerks at once, through two names for one file, while the minutes were read
  1,353 times. None was lost or misnumbered. A console file that was being rewritten during 1,000 reads
  was never passed off as whole.
- Size, with Greek names and everyone changing seats for each question: 300 members with 2,000 corrections
  take 0.4 s, and 3,000 members with 5,000 corrections take 10 s.

Not tried: `correct` as an ordinary user. As root, it adds to a read-only file of corrections.

### For the owner to decide
Each of these was seen, and none breaks a written rule. The ten above are still open. Worst first:

11. **Should "Amended by" say that the amendment was itself amended?** Amendment 2 is "Limit the lease
    to five years", and amendment 3 to it is "Replace five with fifty". Both carry, and then the motion.
    `--question 1` says "Amended by question 2: Limit the lease to five years", and nothing of question 3.
    So a letter gives wording that the council didn't adopt.
12. **Should a conflict on an amendment that carries reach the motion?** Ben Hartley declares a conflict
    on the amendment "Lease it to Hartley Boats", which carries. The amended motion then carries 4 to 3
    with him For, and its minute has no remark.
13. **Should a conflict on a question that's never moved be flagged?** Enter Ben Hartley's conflict for
    question 11 in place of 1. His yes carries question 1 by 4 to 3. The report notes the conflict like any
    other, without the "Not applied" that an unknown card gets. The minutes leave notes out.
14. **Should trying a spare card unseat a member?** Ada Okafor's card 101 stays in seat 1, while her spare,
    201, is put in seat 9 and taken out. Her yes from seat 1 isn't counted, so 4 to 3 becomes LOST. The
    minutes list her as Absent, and don't say why.
15. **Should `correct` say when it starts a new file?** Mistype the name after `--corrections`, and it
    says "Correction 1 is recorded" and exits with 0. The meeting's real file lacks that correction, and
    the number is the only hint.
16. **Should a correction that's sent again undo a later one?** Jo corrects Dev Patel to no, and Sam
    corrects him back to yes. If Jo runs the same command again, as after a crash, it's saved as
    correction 3, and the corrected result is LOST. All three are printed.
17. **Should a vote on a later day show its date?** In a meeting that began on 2027-01-05, a vote closes
    the next evening. The minutes say only "meeting of 2027-01-05" and "closed at 19:11:20".
