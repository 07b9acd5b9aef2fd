Question 1: Lease the old depot to Hartley Boats
  Motion (land), needing at least 2/3 of the members present and not recused
  Amended by question 2: Limit the lease to five years
  Result: CARRIED (vote 2 of 2, closed at 19:06:00)
  For (4): Ada Okafor; Carmen Ruiz; Dev Patel; Elin Sjöberg
  Against (2): Farid Haddad; Grace Lin
  Recused (1): Ben Hartley
  Quorum: 6 of 7, with 4 needed
  Majority: 4 of 6, with 4 needed

No file of corrections was given.
