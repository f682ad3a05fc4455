// Keeps the book in circle.json, in the working folder.
import io
import json
import ./book { Book }
import ./refusal { Refusal }

pub fn load() -> Book {
  saved = io.read("circle.json") catch io.Error { reason: :missing, .. } { fail Refusal.no_book }
  json.decode_saved<Book>(saved)
}

// Never replaces a book that's already there.
pub fn create(book: Book) {
  io.save_new("circle.json", encode(book)) catch io.Error { reason: :exists, .. } {
    fail Refusal.has_book
  }
}

// Every change to the book goes through here. Other runs wait their turn, and a change that fails
// partway saves nothing. Returns what was saved.
pub fn update<E>(change: fn(edit Book) fails E) -> ignorable Book {
  _lock = io.lock("./")
  var book = load()
  change(edit book)
  save(book)
  book
}

fn save(book: Book) {
  claim if succeeds { io.save returned _ }

  io.save("circle.json", encode(book))
}

fn encode(book: Book) -> Text { json.pretty(json.encode(book)) + "\n" }
