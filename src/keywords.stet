// What a search looks for, and which records have it.

must not panic

import ./folding { fold }
import ./graphs { Graph, Record, RecordId }

// A word to look for. If it's tied to a `kind`, only a record of exactly that type can have it.
pub data Keyword { word: Text, kind: Text? = none }

Keyword is Shown {
  fn text(self) -> Text {
    if @kind is some(kind) { "\"{@word}\" tied to \"{kind}\"" } else { "\"{@word}\"" }
  }
}

pub fn untied(words: [Str]) -> List<Keyword> {
  claim result.size == words.size
  claim every i, keyword in result { keyword.word == words[i] and keyword.kind is none }

  words.map(word => Keyword { word })
}

// Folds the words, and then drops any repeats. The ties are kept as they are.
pub fn fold_keywords(keywords: [Keyword]) -> List<Keyword> {
  claim every keyword in keywords {
    result.has(Keyword { word: fold(keyword.word), kind: keyword.kind })
  }

  claim every folded in result {
    any keyword in keywords {
      folded.word == fold(keyword.word) and folded.kind == keyword.kind
    }
  }

  claim result.all_distinct(folded => folded)

  Set.of(keywords.map(keyword => Keyword { word: fold(keyword.word), kind: keyword.kind })).keys()
}

// The word must be folded already.
internal fn Keyword.is_in(self, record: Record) -> Bool {
  record.tokens.has(@word) and @suits(record)
}

// Whether the record is of a type that can have this keyword.
internal fn Keyword.suits(self, record: Record) -> Bool {
  if @kind is some(kind) { kind == record.kind } else { true }
}

// What it is for a record to have a keyword, in the words of the spec.
pub spec fn holds(graph: Graph, record: RecordId, keyword: Keyword) -> Bool {
  record < graph.records().size
    and graph.records()[record].tokens.has(keyword.word)
    and if keyword.kind is some(kind) { graph.records()[record].kind == kind } else { true }
}
