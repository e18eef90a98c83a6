// The names of hosts, owners and applications, and the labels that tie hosts to applications.
import sha256

// Names have one spelling, and are safe in a path or a log.
pub type Name = Text
  where is_name(it), "must be 1 to 253 of a-z 0-9 . _ -, starting with a letter or a digit"

fn is_name(text: Str) -> Bool {
  1 <= text.size <= 253
    and text[0] is 'a'..='z' | '0'..='9'
    and text.bytes.all(byte => byte is 'a'..='z' | '0'..='9' | '.' | '_' | '-')
}

// A word such as "web" or "env=prod". An equals sign has no special meaning.
pub type Label = Text where is_label(it), "must be 1 to 100 of a-z 0-9 . _ - ="

fn is_label(text: Str) -> Bool {
  1 <= text.size <= 100
    and text.bytes.all(byte => byte is 'a'..='z' | '0'..='9' | '.' | '_' | '-' | '=')
}

pub type Labels = List<Label> where it.size <= 32, "must have at most 32 labels"

// Returns the labels in order and without repeats, which is how they're stored.
pub fn normalized(labels: Labels) -> Labels {
  var sorted = labels.sorted()
  sorted.dedup()
  sorted
}

// Stored labels and names are in order, and none has a comma.
pub fn digest(words: [Text]) -> [u8; 32] { sha256.sha256(words.join(",")) }

expect is_name("web-1.example") and not is_name("") and not is_name("..") and not is_name("Web")
expect is_label("env=prod") and not is_label("a,b")
expect normalized(["web", "env=prod", "web"]) == ["env=prod", "web"]
