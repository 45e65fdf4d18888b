// The rows that are printed with --stays, while one program runs.
import server/scenarios { CommandResult, write_file }
import ../main { with_arm }
import ./helpers { columns, example_arm, example_log, example_stays, run_stays, stays_header }

test "a stay says how close a joint came, where, and for how long" with scenarios {
  merge = each("", "--merge 0 ", "--merge 3600000000 ")
  with_arm(example_arm, () => {
    expect run_stays("true", example_log, "{merge}log.csv")
      == CommandResult { stdout: stays_header + example_stays.join("") }
  })
}

test "a stay can be open at a log's start or end, and never merges with another log's"
    with scenarios {
  log = columns
    + "0,-171000,0,0,0,-1000,0,weld,1\n"
    + "1000,-172000,0,0,0,-2000,0,weld,2\n"
    + "2000,-172000,0,0,0,-5000,0,weld,3\n"
  with_arm(example_arm, () => {
    write_file("b.csv", columns + "2500,-170000,0,0,0,0,0,,\n")
    expect run_stays("true", log, "--merge 1000 log.csv b.csv") == CommandResult {
      stdout: stays_header
        + "log.csv,0,5,flip,lower,1000,weld,1,0,1333+1/3,1334,1,start,-171000,0,0,0,-1000,0\n"
        + "log.csv,1000,1,limit,lower,-2000,weld,2,0,2000,2000,1,both,-172000,0,0,0,-2000,0\n"
        + "log.csv,1000,1,warning,lower,-2000,weld,2,0,2000,2000,1,both,-172000,0,0,0,-2000,0\n"
        + "b.csv,2500,1,limit,lower,0,,,2500,2500,0,1,both,-170000,0,0,0,0,0\n"
        + "b.csv,2500,1,warning,lower,0,,,2500,2500,0,1,both,-170000,0,0,0,0,0\n"
        + "b.csv,2500,5,flip,upper,0,,,2500,2500,0,1,both,-170000,0,0,0,0,0\n",
    }
  })
}

test "noise at a warning merges into one stay, up to the exact gap" with scenarios {
  log = columns
    + "0,0,0,0,174000,50000,0,weld,1\n"
    + "1000,0,0,0,176000,50000,0,weld,2\n"
    + "2000,0,0,0,174000,50000,0,weld,3\n"
    + "3000,0,0,0,176000,50000,0,weld,4\n"
    + "4000,0,0,0,178000,50000,0,weld,5\n"
    + "5000,0,0,0,175000,50000,0,weld,6\n"
    + "5500,0,0,0,174999,50000,0,weld,7\n"
    + "6001,0,0,0,175002,50000,0,weld,8\n"
    + "7001,0,0,0,175000,50000,0,weld,9\n"
    + "7501,0,0,0,174000,50000,0,weld,10\n"
    + "8001,0,0,0,174999,50000,0,weld,11\n"
    + "8002,0,0,0,175002,50000,0,weld,12\n"
    + "8003,0,0,0,174999,50000,0,weld,13\n"
    + "9000,0,0,0,170000,50000,0,weld,14\n"
  with_arm(example_arm, () => {
    expect run_stays("true", log, "--merge 1000 log.csv") == CommandResult {
      stdout: stays_header
        + "log.csv,4000,4,warning,upper,7000,weld,5,500,7001,6501,3,none,0,0,0,178000,50000,0\n"
        + "log.csv,8002,4,warning,upper,9998,weld,12,8001+1/3,8002+2/3,2,1,none,0,0,0,175002,50000,0\n",
    }
  })
}
