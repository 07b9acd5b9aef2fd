// The listing of the console's records.
import server/scenarios { run_command }
import ../console { Event }
import ../fixtures { abandon, close, declare, leave, open, press, sit }
import ../main { with_tool }
import ./helpers { depot, five_years, printed, with_five }

const example_records: [u8] = embed "../../examples/records.txt"

test "records lists the example" with scenarios {
  with_tool(() => {
    expect run_command("records meeting") == printed(example_records)
  })
}

test "records lists each type of record as it is, even if they contradict each other"
    with scenarios {
  events: List<Event> = [sit(1, 1), depot, five_years, declare(2, 1)]
    + [open(2), press(1, :abstain), abandon(2), leave(1), close(1)]
  with_five(events, () => {
    expect run_command("records meeting") == printed("""
          1  19:00:00  seat 1: card 1 inserted
          2  19:00:10  question 1: moved (ordinary): Lease the depot
          3  19:00:20  question 2: moved to amend question 1 (ordinary): Limit it to five years
          4  19:00:30  question 1: conflict declared for card 2
          5  19:00:40  question 2: voting opened
          6  19:00:50  seat 1: abstain pressed
          7  19:01:00  question 2: vote abandoned
          8  19:01:10  seat 1: card removed
          9  19:01:20  question 1: voting closed
         10  19:01:30  meeting adjourned

      """)
  })
}
