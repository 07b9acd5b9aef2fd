    1  19:00:00  seat 1: card 101 inserted
    2  19:00:10  seat 2: card 102 inserted
    3  19:00:20  seat 3: card 103 inserted
    4  19:00:30  seat 4: card 104 inserted
    5  19:00:40  seat 5: card 105 inserted
    6  19:00:50  seat 6: card 106 inserted
    7  19:01:00  seat 7: card 107 inserted
    8  19:01:10  question 1: moved (land): Lease the old depot to Hartley Boats
    9  19:01:20  question 1: conflict declared for card 102
   10  19:01:30  question 2: moved to amend question 1 (ordinary): Limit the lease to five years
   11  19:01:40  question 2: voting opened
   12  19:01:50  seat 1: yes pressed
   13  19:02:00  seat 2: no pressed
   14  19:02:10  seat 3: yes pressed
   15  19:02:20  seat 4: no pressed
   16  19:02:30  seat 5: no pressed
   17  19:02:40  seat 5: yes pressed
   18  19:02:50  seat 6: abstain pressed
   19  19:03:00  question 2: voting closed
   20  19:03:10  seat 4: card removed
   21  19:03:20  question 1: voting opened
   22  19:03:30  seat 1: yes pressed
   23  19:03:40  seat 3: yes pressed
   24  19:03:50  seat 8: yes pressed
   25  19:04:00  seat 5: yes pressed
   26  19:04:10  seat 6: no pressed
   27  19:04:20  seat 7: no pressed
   28  19:04:30  question 1: voting closed
   29  19:04:40  seat 8: card 104 inserted
   30  19:04:50  question 1: voting opened
   31  19:05:00  seat 1: yes pressed
   32  19:05:10  seat 3: yes pressed
   33  19:05:20  seat 8: yes pressed
   34  19:05:30  seat 5: yes pressed
   35  19:05:40  seat 6: no pressed
   36  19:05:50  seat 7: no pressed
   37  19:06:00  question 1: voting closed
   38  19:06:10  meeting adjourned
