// Splits a request into words. A shell would take a quote or a backslash anywhere, and so join
// `Ann's Bo's` into one word and drop the apostrophes. Here each word has to be bare or wholly
// quoted. A curly quote can't be bare, or `“7 m²”` would pass for two words.
import shlex

// Returns none if a quote or a backslash is out of place.
pub fn split(line: Str) -> List<Text>? {
  var place = Place.between_words
  for c in line.chars { place = try place_after(place, c) }

  shlex.split(line)  // This refuses a quote that's left open.
}

type Place = between_words | bare_word | single_quoted | double_quoted | escaped | after_quotes

// The spaces are those at which shlex splits.
table place_after(place: Place, c: Char) -> Place? {
  :single_quoted             | '\''                        => :after_quotes
  :single_quoted             | _                           => :single_quoted
  :double_quoted             | '"'                         => :after_quotes
  :double_quoted             | '\\'                        => :escaped
  :double_quoted or :escaped | _                           => :double_quoted
  _                          | ' ' or '\t' or '\r' or '\n' => :between_words
  :between_words             | '\''                        => :single_quoted
  :between_words             | '"'                         => :double_quoted
  _                          | '\'' or '"' or '\\'         => none
  _                          | '“' or '”' or '‘' or '’'    => none
  :after_quotes              | _                           => none
  _                          | _                           => :bare_word
}
