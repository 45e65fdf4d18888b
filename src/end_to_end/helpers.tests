// The arms, logs and ways to run the tool that this folder's tests share.
import server/scenarios { CommandResult, run_command, write_file }

// Joint 4 has its upper warning at 175000, and its upper limit at 185000.
pub const example_arm: Str = embed "../../example/arm.json"

// Each joint has its upper warning at 165000, and its upper limit at 170000.
pub const uniform_arm = """
  \{
    "j1": \{"min": -170000, "max": 170000, "margin": 5000},
    "j2": \{"min": -170000, "max": 170000, "margin": 5000},
    "j3": \{"min": -170000, "max": 170000, "margin": 5000},
    "j4": \{"min": -170000, "max": 170000, "margin": 5000},
    "j5": \{"min": -170000, "max": 170000, "margin": 5000},
    "j6": \{"min": -170000, "max": 170000, "margin": 5000},
    "flip_band": 3000
  }
  """

pub const columns = "time,j1,j2,j3,j4,j5,j6,program,line\n"

pub const columns_with_note = "time,j1,j2,j3,j4,j5,j6,program,line,note\n"

pub const events_header =
  "log,time,joint,kind,side,direction,margin,program,line,j1,j2,j3,j4,j5,j6\n"

pub const stays_header =
  "log,time,joint,kind,side,margin,program,line,start,end,duration,visits,open,j1,j2,j3,j4,j5,j6\n"

// With `uniform_arm`, this makes the three rows below.
pub const limit_then_flip_log = columns
  + "0,0,0,0,160000,10000,0,weld_door,10\n"
  + "4000,3000,0,0,175000,10000,0,weld_door,11\n"
  + "8000,3000,0,0,175000,-10000,0,park,1\n"

pub const warning_row =
  "log.csv,1333+1/3,4,warning,upper,enter,5000,weld_door,10,1000,0,0,165000,10000,0\n"

pub const limit_row =
  "log.csv,2666+2/3,4,limit,upper,enter,0,weld_door,10,2000,0,0,170000,10000,0\n"

pub const flip_row = "log.csv,5400,5,flip,upper,enter,3000,weld_door,11,3000,0,0,175000,3000,0\n"

pub const example_log: Str = embed "../../example/log.csv"

pub const example_stays: List<Text> = [
  "log.csv,200000,4,limit,upper,-3000,weld_door,12,166666+2/3,300000,133334,1,none,26000,-31000,46000,188000,8000,90000\n",
  "log.csv,200000,4,warning,upper,-3000,weld_door,12,55555+5/9,376923+1/13,321368,1,none,26000,-31000,46000,188000,8000,90000\n",
  "log.csv,450000,5,flip,upper,0,park,1,412500,487500,75000,1,none,33500,-33500,48500,166000,0,90000\n",
]

// Writes the files `saved` and log.csv afresh, and ends the command line with `args`.
pub fn run_tool(
  filters: [u8],
  log: [u8],
  args: Str = "log.csv",
  input: [u8] = [],
) -> CommandResult {
  write_file("saved", filters)
  write_file("log.csv", log)
  run_command("--arm arm.json --filters saved {args}", input: input)
}

pub fn run_stays(filters: Str, log: Str, args: Str = "log.csv") -> CommandResult {
  run_tool(filters, log, "--stays {args}")
}

// Gives the log as standard input.
pub fn run_piped(filters: Str, log: [u8]) -> CommandResult {
  run_tool(filters, "", "-", input: log)
}

// For a test that writes its own command line. The file `all` has a filter that picks everything.
pub fn write_valid_files() {
  write_file("all", "true")
  write_file("log.csv", limit_then_flip_log)
}

pub fn refusal(message: Str, stdout: Str = "") -> CommandResult {
  CommandResult { exit_code: 2, stdout, stderr: "limit-events: {message}\n" }
}
