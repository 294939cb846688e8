// Looks for words in the pieces' texts. The page's table searches their titles, writers and stages.
import text_search
import server/backend { User }
import ./access
import ./excerpt { Excerpt }
import ./roles { Role }
import ./state { State }

// A piece whose text has any of the words that were typed, and which those are.
pub data Hit { key id: Text, words: List<Text>, excerpt: Excerpt }

spec fn has_word(text: Str, word: Str) -> Bool { text_search.fold(text).contains(word) }

// This looks only in the texts that `user` may read, since even a bare match gives a word away.
export query texts(user: User, db: State, words: Text) -> List<Hit> {
  spec typed = split(words)
  claim if succeeds {
    every hit in result {
      db.texts.row(hit.id)?.owner == user.id or user.role >= Role.editor.rank()
    }
  }

  claim if succeeds {
    every hit in result {
      access.content(db, user, hit.id) is some(content)
        and excerpt.is_quote(hit.excerpt, content.text)
        and hit.words == typed.filter(word => has_word(content.text, word))
        and not hit.words.is_empty()
    }
  }

  claim if succeeds {
    every id: Text {
      if access.content(db, user, id) is some(content)
          and (any word in typed { has_word(content.text, word) }) {
        any hit in result { hit.id == id }
      }
    }
  }

  wanted = split(words)
  if wanted.is_empty() { return [] }
  db.pieces.all().keys().filter_map(id => hit_in(db, user, id, wanted))
}

// Returns each word once, in lower case and without accents, just as the page's table does.
pub fn split(typed: Str) -> List<Text> {
  folded = text_search.fold(typed)
  var words = List<Text>(), seen = Set<Text>()
  for word in folded.words() {
    if seen.add(word) { words.push(word) }
  }

  words
}

pub fn hit_in(db: State, user: User, id: Str, wanted: [Text]) -> Hit? {
  text = try access.content(db, user, id)?.text
  folded = text_search.fold(text)
  words = wanted.filter(word => folded.contains(word))
  earliest = try words.min_by(word => folded.find_bytes(word) else panic("it was just found"))

  // Folding changes the sizes of characters, so a place in `folded` isn't one in `text`.
  first = text_search.find_all(text, earliest).first() else panic("it's in the folded text")
  Hit { id, excerpt: excerpt.around(text, first, words), words }
}
