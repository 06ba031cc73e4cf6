// The small values that requests and rows are made of. Each one's limits are part of its type, so
// they're checked where it's read from a request or from the disk.

pub const max_name_size = 40
pub const max_test_size = 200
pub const max_group_size = 100

// The teacher chooses the name of each student, topic, passage and question.
pub type Name = Text where is_name(it)

fn is_name(text: Str) -> Bool {
  1 <= text.size <= max_name_size
    and text[0] is 'a'..='z' | '0'..='9'
    and text.bytes.all(c => c is 'a'..='z' | '0'..='9' | '-' | '_' | '.')
}

// Text for people to read. It has no line breaks, so it can't pass for another line of a reply.
pub type Line = Text where not it.is_blank() and it.chars.all(c => not c.is_unsafe_to_print())

pub type Difficulty = easy | medium | hard

// A number of questions for each difficulty, from easy to hard.
pub type Spread = [Int; 3]
