// Gives the spellings of a word one form, in which tokens and keywords are compared.
//
// That drops case and accents. It also merges many scripts' digits, kinds of dash and quote, and
// some letters, such as ґ with г.

must not panic

import text_search
import unicode

// Folds each word, and then drops any repeats.
pub fn fold_words(words: [Str]) -> List<Text> {
  claim every word in words { result.has(fold(word)) }
  claim every folded in result {
    any word in words { folded == fold(word) }
  }

  claim result.all_distinct(folded => folded)

  Set.of(words.map(word => fold(word))).keys()
}

// Tokens and keywords both go through this. `text_search.fold` needs its letters composed, and
// doesn't know every alphabet's capitals.
pub fn fold(word: Str) -> Text { text_search.fold(unicode.fold_simple(unicode.nfc(word))) }
