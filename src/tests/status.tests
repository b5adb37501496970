// What `status` prints.
import server/scenarios { run_command }
import ../main { printed, with_inputs }

const expected_status: [u8] = embed "../../test/status.out"

test "status shows each skill and machine" with scenarios {
  with_inputs(() => {
    expect run_command("status plan journal --as-of 2026-09-28") == printed(expected_status)
    expect run_command("status plan journal --as-of 2026-09-06") == printed("Nobody is enrolled.\n")
    expect run_command("status plan journal --as-of 2027-03-07").stdout
      .contains("lapsed on 2027-03-07")
  })
}
