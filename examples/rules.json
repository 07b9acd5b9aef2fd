{
  "council": "Eastmere Town Council",
  "members": [
    { "name": "Ada Okafor", "cards": [101, 201] },
    { "name": "Ben Hartley", "cards": [102] },
    { "name": "Carmen Ruiz", "cards": [103] },
    { "name": "Dev Patel", "cards": [104] },
    { "name": "Elin Sjöberg", "cards": [105] },
    { "name": "Farid Haddad", "cards": [106] },
    { "name": "Grace Lin", "cards": [107] }
  ],
  "quorum": { "needs": "more than 1/2", "counts_recused": false },
  "majorities": {
    "ordinary": { "needs": "more than 1/2", "of": "votes_cast" },
    "land": { "needs": "at least 2/3", "of": "present" },
    "charter": { "needs": "at least 3/4", "of": "all_members" }
  }
}
