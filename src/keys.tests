// The keys that several tests type, or draw from at random.
import extra/tui { Key }

// These put four of the sample's boxes in bay 18, and then five.
pub const four_aft = "5\r\rl\r\r"
pub const five_aft = "5\r\rl\r\rl\r"

// How many times v is pressed.
pub type VoyageSteps = Int where 0 <= it <= 8

// A key for each job but quitting and overwriting, for tests that type into a screen. Esc and the
// arrows are left out so that each is one byte, and some are repeated so that the plan changes
// often.
const working_keys = "hjkl[]15np\t\r\r\r  xxssauvvb?wtt+-fe"

pub fn working_key(choice: u8) -> Text {
  at = choice % working_keys.size
  working_keys[at..at + 1]
}

// Every key that has a job while nothing is wrong with the file, which is all but Shift-W. A test
// that says that no other key replaces a file needs them all, even those that quit.
pub fn all_but_shift_w() -> List<Key> {
  others: List<Key> = [:enter, :tab, :escape, :left, :right, :up, :down, :page_up, :page_down]
  others + "hjkl[]12345np xsauvbw?qQt+-fe".char_list().map(letter => Key.char(letter))
}
