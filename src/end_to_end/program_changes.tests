// What a change of program does to stays, and how one program is signed off.
import server/scenarios { CommandResult }
import ../main { with_arm }
import ./helpers { columns, events_header, example_arm, refusal, run_stays, run_tool, stays_header }

const weld_then_closer_park_log = columns
  + "0,0,0,0,166500,50000,0,weld,1\n"
  + "10000,0,0,0,183500,50000,0,weld,2\n"
  + "20000,0,0,0,166500,50000,0,weld,3\n"
  + "30000,0,0,0,165500,50000,0,park,1\n"
  + "40000,0,0,0,184500,50000,0,park,2\n"
  + "50000,0,0,0,165500,50000,0,park,3\n"

const weld_stay =
  "log.csv,10000,4,warning,upper,1500,weld,2,5000,15000,10000,1,none,0,0,0,183500,50000,0\n"

const park_stay =
  "log.csv,40000,4,warning,upper,500,park,2,35000,45000,10000,1,none,0,0,0,184500,50000,0\n"

test "a change of program does nothing to events" with scenarios {
  with_arm(example_arm, () => {
    expect run_tool("true", weld_then_closer_park_log) == CommandResult {
      stdout: events_header
        + "log.csv,5000,4,warning,upper,enter,10000,weld,1,0,0,0,175000,50000,0\n"
        + "log.csv,15000,4,warning,upper,leave,10000,weld,2,0,0,0,175000,50000,0\n"
        + "log.csv,35000,4,warning,upper,enter,10000,park,1,0,0,0,175000,50000,0\n"
        + "log.csv,45000,4,warning,upper,leave,10000,park,2,0,0,0,175000,50000,0\n",
    }
  })
}

test "a closer call in the next program doesn't hide this one's" with scenarios {
  with_arm(example_arm, () => {
    expect run_stays("true", weld_then_closer_park_log, "--merge 100000 log.csv")
      == CommandResult { stdout: stays_header + weld_stay + park_stay }
    expect run_stays(
      `program = "weld" and margin < 2000`,
      weld_then_closer_park_log,
      "--merge 100000 log.csv",
    ) == CommandResult { stdout: stays_header + weld_stay }
  })
}

test "a stay that a change has ended is printed, though the log is refused later" with scenarios {
  log = weld_then_closer_park_log + "60000,0,0,0,oops,50000,0,park,4\n"
  with_arm(example_arm, () => {
    expect run_stays("true", log, "--merge 100000 log.csv")
      == refusal("log.csv:8: j4: must be a whole number", stays_header + weld_stay)
  })
}

test "two runs of one program don't share a stay" with scenarios {
  log = columns
    + "0,0,0,0,174000,50000,0,weld,1\n"
    + "1000,0,0,0,176000,50000,0,weld,2\n"
    + "2000,0,0,0,174000,50000,0,weld,3\n"
    + "3000,0,0,0,178000,50000,0,weld,4\n"
    + "4000,0,0,0,174000,50000,0,weld,5\n"
    + "5000,0,0,0,170000,50000,0,park,1\n"
    + "6000,0,0,0,174000,50000,0,weld,1\n"
    + "7000,0,0,0,177000,50000,0,weld,2\n"
    + "8000,0,0,0,174000,50000,0,weld,3\n"
    + "9000,0,0,0,175000,50000,0,weld,4\n"
  with_arm(example_arm, () => {
    expect run_stays("true", log, "--merge 3600000000 log.csv") == CommandResult {
      stdout: stays_header
        + "log.csv,3000,4,warning,upper,7000,weld,4,500,3750,3250,2,none,0,0,0,178000,50000,0\n"
        + "log.csv,7000,4,warning,upper,8000,weld,2,6333+1/3,9000,2667,2,end,0,0,0,177000,50000,0\n",
    }
  })
}

test "a blank is a program of its own, and case matters in a name" with scenarios {
  blank = each("", `""`)
  log = columns
    + "0,0,0,0,0,5000,0,,\n"
    + "1000,0,0,0,0,1000,0,,\n"
    + "2000,0,0,0,0,5000,0,{blank},\n"
    + "3000,0,0,0,0,3000,0,,\n"
    + "4000,0,0,0,0,5000,0,,\n"
    + "5000,0,0,0,0,5000,0,weld,1\n"
    + "6000,0,0,0,0,-5000,0,weld,2\n"
    + "7000,0,0,0,0,-5000,0,Weld,1\n"
    + "8000,0,0,0,0,-1000,0,Weld,2\n"
    + "9000,0,0,0,0,-5000,0,Weld,3\n"
  with_arm(example_arm, () => {
    expect run_stays("true", log, "--merge 100000 log.csv") == CommandResult {
      stdout: stays_header
        + "log.csv,1000,5,flip,upper,1000,,,500,3000,2500,2,none,0,0,0,0,1000,0\n"
        + "log.csv,5500,5,flip,upper,0,weld,1,5200,5800,600,1,none,0,0,0,0,0,0\n"
        + "log.csv,8000,5,flip,lower,1000,Weld,2,7500,8500,1000,1,none,0,0,0,0,-1000,0\n",
    }
  })
}

test "a visit that starts just at a change belongs to the new program" with scenarios {
  log = columns
    + "0,-160000,0,0,0,50000,330000,weld,1\n"
    + "1000,-160000,0,0,0,50000,350000,weld,2\n"
    + "2000,-166000,0,0,0,50000,330000,weld,3\n"
    + "3000,-164000,0,0,0,50000,330000,weld,4\n"
    + "4000,-165000,0,0,0,50000,330000,park,1\n"
    + "5000,-168000,0,0,0,50000,330000,park,2\n"
    + "6000,-162000,0,0,0,50000,330000,park,3\n"
  with_arm(example_arm, () => {
    expect run_stays("true", log, "--merge 100000 log.csv") == CommandResult {
      stdout: stays_header
        + "log.csv,1000,6,limit,upper,0,weld,2,1000,1000,0,1,none,-160000,0,0,0,50000,350000\n"
        + "log.csv,1000,6,warning,upper,0,weld,2,500,1500,1000,1,none,-160000,0,0,0,50000,350000\n"
        + "log.csv,2000,1,warning,lower,4000,weld,3,1833+1/3,2500,667,1,none,-166000,0,0,0,50000,330000\n"
        + "log.csv,5000,1,warning,lower,2000,park,2,4000,5500,1500,1,none,-168000,0,0,0,50000,330000\n",
    }
  })
}

test "a joint that's in a zone across a change has one stay, which is printed once it's out"
    with scenarios {
  log = columns
    + "0,0,0,0,166500,50000,0,weld,1\n"
    + "10000,0,0,0,183500,50000,0,weld,2\n"
    + "20000,0,0,0,184500,50000,0,park,1\n"
    + "30000,0,0,0,165500,50000,0,park,2\n"
  printed = stays_header
    + "log.csv,20000,4,warning,upper,500,park,1,5000,25000,20000,1,none,0,0,0,184500,50000,0\n"
  options = each("log.csv", "--merge 100000 log.csv")
  with_arm(example_arm, () => {
    expect run_stays("true", log, options) == CommandResult { stdout: printed }
    expect run_stays("true", log + "40000,0,0,0,oops,50000,0,park,3\n", options)
      == refusal("log.csv:6: j4: must be a whole number", printed)
  })
}

// Only `park`'s first sample shows the second visit, though the straight line gets there sooner.
test "a visit on the way to the next program doesn't take over this one's" with scenarios {
  log = columns
    + "0,0,0,0,166500,50000,0,weld,1\n"
    + "10000,0,0,0,190000,50000,0,weld,2\n"
    + "20000,0,0,0,166500,50000,0,weld,3\n"
    + "40000,0,0,0,191000,50000,0,park,4\n"
    + "50000,0,0,0,165500,50000,0,park,5\n"
  with_arm(example_arm, () => {
    expect run_stays(`program = "weld" and margin < 2000`, log, "--merge 100000 log.csv")
      == CommandResult {
        stdout: stays_header
          + "log.csv,10000,4,limit,upper,-5000,weld,2,7872+16/47,12127+31/47,4256,1,none,0,0,0,190000,50000,0\n"
          + "log.csv,10000,4,warning,upper,-5000,weld,2,3617+1/47,16382+46/47,12766,1,none,0,0,0,190000,50000,0\n",
      }
  })
}

// After `weld`'s last sample, joint 1 comes in and joint 5 goes right through. Joint 4 is in by
// then.
test "a visit only merges if it starts by its run's last sample" with scenarios {
  log = columns
    + "0,160000,0,0,174000,5000,0,weld,1\n"
    + "1000,168000,0,0,178000,1000,0,weld,2\n"
    + "2000,160000,0,0,174000,5000,0,weld,3\n"
    + "3000,164000,0,0,175000,5000,0,weld,4\n"
    + "4000,166000,0,0,179000,-5000,0,park,1\n"
    + "5000,164000,0,0,171000,-5000,0,park,2\n"
    + "6000,164000,0,0,176000,-5000,0,park,3\n"
    + "7000,164000,0,0,171000,-5000,0,park,4\n"
  with_arm(example_arm, () => {
    expect run_stays("true", log, "--merge 100000 log.csv") == CommandResult {
      stdout: stays_header
        + "log.csv,1000,1,warning,upper,2000,weld,2,625,1375,750,1,none,168000,0,0,178000,1000,0\n"
        + "log.csv,1000,5,flip,upper,1000,weld,2,500,1500,1000,1,none,168000,0,0,178000,1000,0\n"
        + "log.csv,3500,5,flip,upper,0,weld,4,3200,3800,600,1,none,165000,0,0,177000,0,0\n"
        + "log.csv,4000,1,warning,upper,4000,park,1,3500,4500,1000,1,none,166000,0,0,179000,-5000,0\n"
        + "log.csv,4000,4,warning,upper,6000,park,1,250,4500,4250,2,none,166000,0,0,179000,-5000,0\n"
        + "log.csv,6000,4,warning,upper,9000,park,3,5800,6200,400,1,none,164000,0,0,176000,-5000,0\n",
    }
  })
}

test "a stay's changes include one at its end, but not one at its start" with scenarios {
  filters = "joint = 1 and changes = 1\njoint = 4 and changes = 3\njoint = 6 and changes = 0\n"
  log = columns
    + "0,164000,0,0,180000,50000,330000,weld,1\n"
    + "1000,166000,0,0,181000,50000,330000,weld,2\n"
    + "2000,165000,0,0,180000,50000,340000,park,1\n"
    + "3000,160000,0,0,180000,50000,345000,park,2\n"
    + "4000,160000,0,0,180000,50000,335000,park,3\n"
    + "5000,160000,0,0,180000,50000,330000,,\n"
    + "6000,160000,0,0,180000,50000,330000,weld,1\n"
  with_arm(example_arm, () => {
    expect run_stays(filters, log) == CommandResult {
      stdout: stays_header
        + "log.csv,1000,1,warning,upper,4000,weld,2,500,2000,1500,1,none,166000,0,0,181000,50000,330000\n"
        + "log.csv,3000,6,warning,upper,5000,park,2,2000,3500,1500,1,none,160000,0,0,180000,50000,345000\n"
        + "log.csv,1000,4,warning,upper,4000,weld,2,0,6000,6000,1,both,166000,0,0,181000,50000,330000\n",
    }
  })
}

// `weld` comes within 1500, and the joint is still in the zone when `park` comes closer.
test "one filter signs off a program whose stay runs on into the next" with scenarios {
  log = columns
    + "0,0,0,0,166500,50000,0,weld,1\n"
    + "10000,0,0,0,183500,50000,0,weld,2\n"
    + "20000,0,0,0,180000,50000,0,weld,3\n"
    + "30000,0,0,0,180000,50000,0,park,4\n"
    + "40000,0,0,0,184500,50000,0,park,5\n"
    + "50000,0,0,0,165500,50000,0,park,6\n"
    + "60000,0,0,0,184500,50000,0,park,7\n"
    + "70000,0,0,0,165500,50000,0,park,8\n"
  with_arm(example_arm, () => {
    expect run_stays(`(program = "weld" or changes > 0) and margin < 2000`, log) == CommandResult {
      stdout: stays_header
        + "log.csv,40000,4,warning,upper,500,park,5,5000,45000,40000,1,none,0,0,0,184500,50000,0\n",
    }
  })
}
