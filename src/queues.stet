// The lists of words that the editor works through.
import ./dictionary { Dictionary, Standing }
import ./forms

pub table Queue | title: Str  | when_empty: Str {
  to_do         | "To do"     | "Every word is approved."
  ties          | "Ties"      | "The evidence isn't evenly divided on any word."
  conflicts     | "Conflicts" | "No approved entries contradict one another."
  approved      | "Approved"  | "Nothing is approved yet."
  all_words     | "All"       | "The word list is empty."
}

pub table holds(queue: Queue, standing: Standing) -> Bool {
  :to_do     | :open or :tied or :proposed         => true
  :ties      | :tied                               => true
  :conflicts | :disputed                           => true
  :approved  | :approved or :disputed or :intended => true
  :all_words | _                                   => true
  _          | _                                   => false
}

// No word is left out of both the work that's done and the work that remains.
claim every standing: Standing { holds(:to_do, standing) != holds(:approved, standing) }

// `key` is what a search looks in.
data Item { at: Size, key: Text }

// A word that has left the list is shown only while it's approved. Its entry stays, for undo.
fn Item.is_in(self, queue: Queue, dictionary: Dictionary) -> Bool {
  standing = dictionary.standings[@at]
  holds(queue, standing) and (dictionary.is_listed[@at] or holds(:approved, standing))
}

// Every entry, with the fewest parts first, since short words are evidence for the long ones.
pub type Queues { items: List<Item> }
  claim @items.all_distinct(item => item.at)

pub fn Queues.new(dictionary: Dictionary) -> Queues {
  entries = dictionary.lexicon.entries
  var order = Set.of(dictionary.lexicon.listed)
  for at in 0..entries.size { order.add(at) }
  var items = order.keys().map(at => Item { at, key: forms.key(entries[at].word.spelling) })

  items.sort_by_int(item => entries[item.at].word.parts.size)
  Queues { items }
}

// The entries of a queue whose words contain the search text.
pub fn Queues.rows(self, dictionary: Dictionary, queue: Queue, search: Str) -> List<Size> {
  claim result.all_distinct(at => at)

  wanted = forms.key(search.replace("+", ""))
  @items.filter_map(item => {
    if item.is_in(queue, dictionary) and item.key.contains(wanted) { item.at } else { none }
  })
}

// How many entries each queue has, in the order of `Queue.all`.
pub fn Queues.sizes(self, dictionary: Dictionary) -> List<Int> {
  Queue.all.map(queue => @items.count(item => item.is_in(queue, dictionary)))
}
