// The text that names a member, or is the id of a home or a household.

// This is a type of its own so that a blank name gets its own message. That speaks of one line
// because it was once the message for every bad name, and a blank one kept it. Of the names with a
// line break, only a blank one gets it now, and the others fail `is_printable`.
type FilledText = Text where not it.is_blank(), "must be one line of text that isn't blank"

pub type Name = FilledText where is_printable(it), "has an invisible or control character"

fn is_printable(text: Str) -> Bool { not text.chars.any(char => char.is_unsafe_to_print()) }

// What two ids have in common if one is the other typed again: their words, in lower case.
internal type IdKey = List<Text>

internal fn key_of(id: Name) -> IdKey {
  claim result == id.lower_ascii().word_list()

  id.lower_ascii().words().map(word => copy word)
}
