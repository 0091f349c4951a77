// The people who may go through the squeeze. They don't need accounts.

// A form shows the message that follows each `where`.
pub type Name = Text
  where not it.is_blank() and it.char_count() <= 60, "Enter a name of up to 60 characters."

// The minutes that one person needs to get through.
pub type Pace = Int where 1 <= it <= 120, "Enter from 1 to 120 minutes."

// Someone with no pace of their own goes at the usual one.
pub data Caver { name: Name, own_pace: Pace? = none }
