Eastmere Town Council, meeting of 2027-01-05

Question 1: Lease the old depot to Hartley Boats
  Motion (land), needing at least 2/3 of the members present and not recused

  Vote 1, closed at 19:04:30, REPLACED by a later vote
    Ada Okafor    yes
    Ben Hartley   recused
    Carmen Ruiz   yes
    Dev Patel     absent
    Elin Sjöberg  yes
    Farid Haddad  no
    Grace Lin     no
    Count: 3 yes, 2 no, 0 abstain, 1 recused, 1 absent
    Quorum: 5 of 7, with 4 needed
    Majority: 3 of 5, with 4 needed

  Vote 2, closed at 19:06:00
    Ada Okafor    yes
    Ben Hartley   recused
    Carmen Ruiz   yes
    Dev Patel     yes
    Elin Sjöberg  yes
    Farid Haddad  no
    Grace Lin     no
    Count: 4 yes, 2 no, 0 abstain, 1 recused
    Quorum: 6 of 7, with 4 needed
    Majority: 4 of 6, with 4 needed

  Result: CARRIED

Question 2: Limit the lease to five years
  Amendment to question 1 (ordinary), needing more than 1/2 of the votes cast

  Vote 1, closed at 19:03:00
    Ada Okafor    yes
    Ben Hartley   recused
    Carmen Ruiz   yes
    Dev Patel     no
    Elin Sjöberg  yes
    Farid Haddad  abstain
    Grace Lin     not voting
    Count: 3 yes, 1 no, 1 abstain, 1 not voting, 1 recused
    Quorum: 6 of 7, with 4 needed
    Majority: 3 of 4, with 3 needed

  Result: CARRIED

Notes
  19:01:20  Ben Hartley declared a conflict on question 1 (record 9)
  19:03:00  Not counted: a press on question 2 by Ben Hartley, who is recused (record 19)
  19:03:50  Not counted: yes on question 1 from seat 8, with no identified member (record 24)

No file of corrections was given.
