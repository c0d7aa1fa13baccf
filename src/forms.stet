// The table that links inflected forms to their base words, with lines such as "bóka<TAB>bók".
import unicode
import ./rows { BadRow }
import ./words { Part }

// A form may belong to several base words, as "á" does to "ær" and "eiga".
pub type Forms { bases_by_key: Map<Text, List<Text>> }

// Capitals don't matter, since a name loses its capital inside a compound. Accents do.
pub fn key(text: Str) -> Text { unicode.name_key(text) }

// A whole language's table has millions of lines, so only those for `parts` are kept.
pub fn parse(contents: [u8], parts: [Part]) -> Forms {
  var bases_by_key = Map<Text, List<Text>>()
  for part in parts { bases_by_key[key(part)] = [] }
  rows.each_row(contents, (_, cells) => {
    [form, base] = cells else fail BadRow { reason: "expected a form, a tab, and its base word" }
    if form.is_empty() { fail BadRow { reason: "the form is missing" } }
    if edit bases_by_key.get(key(form)) is some(bases) { bases.push_unique(base) }
  })

  Forms { bases_by_key }
}

// The base words that the table gives for a part.
pub fn Forms.bases(self, part: Str) -> List<Text> { @bases_by_key.get(key(part)) else [] }

// Two parts match if they have one of these in common. A part is always its own base word too.
pub fn Forms.base_keys(self, part: Str) -> Set<Text> {
  Set.of(@bases(part).map(base => key(base)) + [key(part)])
}
