// Finds the goods that a note's free text names.
import unicode
import ./orders { Line }

// With one of these, the text may be naming what didn't come back, as in "kept the mug".
const hedges: List<Text> = [
  "no", "not", "never", "keep", "keeps", "keeping", "kept", "except", "but", "instead", "without",
  "cannot",
]

// With a "t", each of these is a negation, whatever was typed for its apostrophe.
const negation_stems: List<Text> = [
  "aren", "can", "couldn", "didn", "doesn", "don", "hadn", "hasn", "haven", "isn", "shouldn",
  "wasn", "weren", "won", "wouldn",
]

// A shorter SKU could be an ordinary word or a quantity.
const shortest_sku = 3

// The words from `start` up to `end` name this line.
data Mention { line: Text, start: Int, end: Int }

// Returns the ids of the lines whose whole name or SKU is in the text.
pub fn named_lines(text: Str, lines: [Line]) -> List<Text> {
  words = words_of(text)
  if words.is_empty() or is_hedged(text, words) { return [] }

  var mentions = List<Mention>()
  for line in lines {
    mentions.append(mentions_of(line.id, line.name, words))
    if line.sku.size >= shortest_sku { mentions.append(mentions_of(line.id, line.sku, words)) }
  }

  // "mug lid" doesn't also name the mug.
  longest = mentions.filter(inner => not mentions.any(outer => is_inside(inner, outer)))
  Set.of(longest.map(mention => mention.line)).keys()
}

fn words_of(text: Str) -> List<Text> {
  key = unicode.name_key(text)
  parts = unicode.split_where(key, c => not (unicode.is_letter(c) or unicode.is_digit(c)))
  parts.filter(part => not part.is_empty()).map(part => "{part}")
}

fn is_hedged(text: Str, words: [Text]) -> Bool {
  lower = text.lower_ascii()
  if lower.contains("n't") or lower.contains("n’t") or lower.contains("nʼt") { return true }
  for at, word in words {
    if hedges.has(word) { return true }
    stem = if word == "t" {
      words.get(at - 1) else continue
    } else {
      word.strip_suffix("t") else continue
    }

    if negation_stems.has(stem) { return true }
  }

  false
}

fn mentions_of(line: Str, name: Str, words: [Text]) -> List<Mention> {
  phrase = words_of(name)
  var mentions = List<Mention>()
  if phrase.is_empty() { return mentions }
  for end in phrase.size..=words.size {
    start = end - phrase.size
    if is_phrase(words[start..end], phrase) { mentions.push(Mention { line, start, end }) }
  }

  mentions
}

// The last word may be a plural.
fn is_phrase(words: [Text], phrase: [Text]) -> Bool {
  last = phrase.size - 1
  words[..last] == phrase[..last]
    and words[last].strip_prefix(phrase[last]) is some("" | "s" | "es")
}

fn is_inside(inner: Mention, outer: Mention) -> Bool {
  outer.start <= inner.start
    and inner.end <= outer.end
    and inner.end - inner.start < outer.end - outer.start
}
