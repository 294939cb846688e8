import extra/data_table { Query }
import server/scenarios { TestClient }
import ./excerpt { bracketed }
import ./helpers { approved, draft, editor, rewrite, seen, submitted, writer }
import ./main { play }
import ./review

fn quotes(reader: TestClient, words: Str) -> List<Text> {
  reader.send(Server.search.texts(words)).map(hit => bracketed(hit.excerpt))
}

test "a hit has the words that its text has, and quotes from the first of them" with scenarios {
  play(() => {
    ann = writer()
    id = draft(ann, "Bees", 1, 20)
    rewrite(ann, id, "The Café is{" far".repeat(60)} from the FERRY.")
    hits = ann.send(Server.search.texts(" ferry\u{a0}bees CAFE Ferry"))
    expect hits.map(hit => (hit.id, hit.words)) == [(id, ["ferry", "cafe"])]
    expect bracketed(hits[0].excerpt) == "The [Café] is{" far".repeat(37)}…"
    for words in ["", " ", "\u{301}", "bees", ".*", "f?r"] { expect quotes(ann, words).is_empty() }
  })
}

test "a writer's search looks in their own texts, and an editor's in all" with scenarios {
  play(() => {
    (ann, bo, eve) = (writer(), writer("bo"), editor())
    approved(ann, eve, "Frogs", 1, 20)
    draft(bo, "Toads", 1, 20)
    expect quotes(ann, "about") == ["All [about] Frogs."]
    expect quotes(bo, "about") == ["All [about] Toads."]
    expect quotes(eve, "about") == ["All [about] Frogs.", "All [about] Toads."]
  })
}

test "neither a note nor the wording that was reviewed is searched" with scenarios {
  play(() => {
    (ann, eve) = (writer(), editor())
    id = submitted(ann, "Frogs", 1, 20)
    eve.send(Server.review.send_back(seen(eve, id), "Shorter."))
    rewrite(ann, id, "Croak.")
    expect quotes(eve, "about shorter").is_empty() and quotes(eve, "croak") == ["[Croak]."]
  })
}

test "a search is split into the same words as the page's table asks for" {
  for code in 0..0x20000 {
    typed = "a{Char.of(code) else continue}b A b"
    expect split(typed) == Query { search: typed }.search_words()
  }
}

// A folded word is folded again, both by the page's table and to find where it is in the text.
test "whatever a character folds to is found in it, and folds no further" {
  for code in 0..0x20000 {
    letter = "{Char.of(code) else continue}"
    for word in Query { search: letter }.search_words() {
      expect text_search.fold(word) == word and not text_search.find_all(letter, word).is_empty()
    }
  }
}

table Letter | text: Str {
  plain      | "s"
  sharp      | "ẞ"
  cyrillic   | "И"
  short      | "й"
  breve      | "\u{306}"
  acute      | "\u{301}"
  soft       | "\u{ad}"
  dotted     | "İ"
  ligature   | "ﬁ"
  space      | " "
}

test "a text is hit by just the words that it contains, however its accents are written" (
  texts: [List<Letter>; 4],
  searches: [List<Letter>; 8],
) with scenarios {
  play(() => {
    ann = writer()
    id = draft(ann, "Frogs", 1, 20)
    for letters in texts {
      text = letters.map(it => it.text).join("")
      rewrite(ann, id, text)
      for typed in searches.map(it => it.map(letter => letter.text).join("")) + [copy text] {
        words = Query { search: typed }.search_words()
        expect ann.send(Server.search.texts(typed)).flat_map(hit => hit.words)
          == words.filter(word => text_search.contains(text, word))
      }
    }
  })
}
