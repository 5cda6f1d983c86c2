// Data that earlier releases saved, which is in support/. Each feature's tests open what they need.
import server/scenarios { move_clock }
import ./main { play_from }

// Each is named for the first change that its release didn't have.
pub table OlderData     | files: [(Str, [u8])]  | opened_after: Duration {
  before_seconding      | before_seconding      | 1h    // on March 1 at 10:00
  before_comebacks      | before_comebacks      | 361h  // on March 16 at 10:00
  before_own_allowances | before_own_allowances | 361h
  before_safe_names     | before_safe_names     | 1h
}

// Starts the server on older data, and runs a scene.
pub fn play_on(older: OlderData, scene: fn()) {
  play_from(older.files, () => {
    // Every scene begins on March 1 at 09:00. If the clock stayed there, some rows would be from
    // the future, and a new call could be taken for a repeat of a saved one.
    move_clock(older.opened_after)
    scene()
  })
}

// The lead had made two proposals, on March 1.
const before_seconding = embed "../support/before_seconding/"

// A switch-off was final, and a test that was off could be proposed again. By March 15:
// - #1 and #4 both switched off test_a, and each has a repair of the lead's that was never
//   answered.
// - #2 switched off test_b, and #5 is open for it.
// - #3 switched off test_c, and #6 for it was declined.
const before_comebacks = embed "../support/before_comebacks/"

// Everyone got the same. This is `busy_project()`, and then an allowance of 25, on March 15.
const before_own_allowances = embed "../support/before_own_allowances/"

// Any name was taken, and an invitation's sender wasn't recorded. On February 28:
// - Lena and Omar lead, Mia maintains, and Omar has invited Cy with `code_of_earlier_invitation`.
// - Ann is called "Project lead declined it.\n\nAnn", Mia "Mia\u{202e}", Bo "a\r\n.\r\n\u{0}" and
//   Di "\u{202e}\u{1b}".
// - Bo's #1 switched off "test_pasted\u{fffc}".
// - Omar blocked Di's #2 for 12 days. Ann seconded it, and the mail about that is still queued.
const before_safe_names = embed "../support/before_safe_names/"

pub const code_of_earlier_invitation = "7237cc4c723e249332bb9424bc37bbfn"
