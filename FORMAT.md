# The console's file

A file is the four bytes `CVF1`, and then one record for each thing that happened, in order. Its last
record is the adjournment. Numbers are unsigned and big-endian.

| Bytes | A record's field |
|-|-|
| 2 | The size of the body |
| 1 | The type, from the table below |
| 4 | The time on the chamber's clock, in seconds since that clock's 1970-01-01 00:00:00 |
| size | The body |
| 4 | The CRC-32, as in zip, of the file up to here, leaving out `CVF1` and the earlier checksums |

Each checksum carries on from the one before, so it also shows a record that was lost, repeated or
moved. It's a check for damage, and doesn't stop forgery.

| Type | What happened | The body, with each field's bytes |
|-|-|-|
| 1 | A card was inserted | seat (2), card (4) |
| 2 | A card was removed | seat (2) |
| 3 | A button was pressed | seat (2), button (1): 1 for yes, 2 for no, 3 for abstain |
| 4 | A motion was moved | question (2), wording |
| 5 | An amendment was moved | question (2), the question that it amends (2), wording |
| 6 | A conflict of interest was declared | card (4), question (2) |
| 7 | Voting opened | question (2) |
| 8 | Voting closed | question (2) |
| 9 | The vote was abandoned | question (2) |
| 10 | The meeting was adjourned | nothing |

A wording is the size of the kind (1), the kind, and then the title, which fills the rest of the body.
Both are UTF-8. The kind, such as `ordinary`, names one of the majorities in the council's rules.

Each question is moved once, before it's amended or voted on. Only one vote is open at a time. To
take a vote again, the console opens voting on the same question. A conflict may be declared before
its question is moved.
