// What the coach has to tell of the latest move, and whether that shows.
import ./play
import ./pointing

// The latest cut took other slices with it, or the latest slice that was sent across stayed put.
pub type Message = cut_away(count: Int) | nothing_across

// A message, and how many looks the player had taken at readings when it came.
data Told { message: Message, looks: Int }

// It lasts until the game changes. One Undo brings back the slices that were cut away.
var latest: Told? = none
tested claim @latest?.message is not some(:cut_away(_)) or play.can_undo

// A win hides the message. So does a reading that's been turned to since, for as long as it shows.
pub live shown: Message? = match @latest {
  some(told) if not play.is_won and not pointing.is_look_after(told.looks) => told.message
  else => none
}

pub fn tell(message: Message) { @latest = Told { message, looks: pointing.looks_taken } }

pub fn clear() { @latest = none }
