// What the server has found in the pieces' texts, as someone types a search.
import calls
import extra/data_table { Query }
import ../../src/excerpt { Excerpt }
import ../../src/search { Hit }

// The hits for these words, by id.
data Found { words: List<Text> = [], hits: Map<Text, Hit> = Map() }

pub helper text_hits(typed: Str) {
  live words = Query { search: typed }.search_words()
  live reply = Server.search.texts(typed)
  live answer = @reply.map(hits => Found { words: @words, hits: Map.of(hits, it => (it.id, it)) })
  live latest = calls.keep_previous(@answer)

  pub live has_words = not @words.is_empty()
  pub live has_failed = @reply is none and @reply.failure is not none
  pub live is_waiting = @has_words and @reply is none and not @has_failed

  live found = if @has_words and not @has_failed { @latest.value else Found {} } else { Found {} }
  live typed_since = @words.filter(word => not @found.words.has(word))

  // Until the server answers, a text that had the last word is taken to have those that have been
  // typed since. Otherwise its row would blink out at each key.
  pub fn words_in(id: Str) -> Text {
    had = @found.hits.get(id)?.words else return ""
    (if had.last() == @found.words.last() { had + @typed_since } else { had }).join(" ")
  }

  pub fn excerpt_of(id: Str) -> Excerpt? { @found.hits.get(id)?.excerpt }
}
