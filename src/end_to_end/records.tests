// The listing of the console's records.
import server/scenarios { run_command }
import ../main { with_tool }
import ./helpers { printed }

const example_records: [u8] = embed "../../examples/records.txt"

test "records lists the example" with scenarios {
  with_tool(() => {
    expect run_command("records meeting") == printed(example_records)
  })
}
