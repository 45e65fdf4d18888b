// Some of the ways that a run can pass though a joint came too close. README.md warns of each.
import server/scenarios { CommandResult }
import ../main { with_arm }
import ./helpers { columns, example_arm, run_stays, stays_header }

// Joints 1, 4 and 6 all come within 2000, but only joint 1's warning reaches that far.
test "a filter can't see more room than the arm's warning covers" with scenarios {
  arm = example_arm
    .replace(`"max": 185000, "margin": 10000`, `"max": 185000, "margin": 0`)
    .replace(`"max": 350000, "margin": 10000`, `"max": 350000, "margin": 1000`)
  log = columns
    + "0,160000,0,0,170000,50000,340000,weld,1\n"
    + "1000,168500,0,0,184999,50000,348500,weld,2\n"
    + "2000,160000,0,0,170000,50000,340000,weld,3\n"
  with_arm(arm, () => {
    expect run_stays("margin < 2000\n", log) == CommandResult {
      stdout: stays_header
        + "log.csv,1000,1,warning,upper,1500,weld,2,588+4/17,1411+13/17,824,1,none,168500,0,0,184999,50000,348500\n",
    }
  })
}

// Line 12's visit merges with a closer one at line 13, so the first filter picks nothing.
test "--merge can hide a visit from a filter on line" with scenarios {
  filters = "kind = \"warning\" and line = 12\nkind = \"limit\"\n"
  log = columns
    + "0,0,0,0,165000,50000,0,weld,11\n"
    + "10000,0,0,0,190000,50000,0,weld,12\n"
    + "20000,0,0,0,165000,50000,0,weld,12\n"
    + "30000,0,0,0,165000,50000,0,weld,13\n"
    + "40000,0,0,0,195000,50000,0,weld,13\n"
    + "50000,0,0,0,165000,50000,0,weld,13\n"
  with_arm(example_arm, () => {
    expect run_stays(filters, log, "--merge 100000 log.csv") == CommandResult {
      stdout: stays_header
        + "log.csv,40000,4,limit,upper,-10000,weld,13,8000,43333+1/3,35334,2,none,0,0,0,195000,50000,0\n",
    }
  })
}
