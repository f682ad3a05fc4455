// Keeps the book in circle.json, in the working folder.
import file_details
import io
import json
import ./book { Book }
import ./refusal { Refusal }

// A save replaces the file, so the book's other names would be left with the old one.
pub data HasHardLink {}

pub fn load() -> Book {
  saved = io.read("circle.json") catch io.Error { reason: :missing, .. } { fail Refusal.no_book }
  json.decode_saved<Book>(saved)
}

// Never replaces a book that's already there.
pub fn create(book: Book) {
  io.save_new("circle.json", encode(book)) catch io.Error { reason: :exists, .. } {
    fail Refusal.has_book
  }
}

// Every change to the book goes through here. Other runs wait their turn, and a change that fails
// partway saves nothing. Returns what was saved.
pub fn update<E>(change: fn(edit Book) fails E) -> ignorable Book {
  _lock = io.lock(home_folder())
  var book = load()
  if file_details.metadata("circle.json", follow: true) is some(file) and file.links > 1 {
    fail HasHardLink {}
  }

  change(edit book)
  save(book)
  book
}

// The folder that really holds the book. It's the same for every run, whatever links lead there.
fn home_folder() -> Path {
  here: Path = "."
  if file_details.metadata("circle.json", follow: false)?.kind != :link { return here }

  real = io.real_path("circle.json") catch io.Error { reason: :missing, .. } {
    fail Refusal.no_book
  }

  here.resolve_inside(real.cut_last('/').0) catch _ { fail io.error("circle.json", :denied) }
}

fn save(book: Book) {
  claim if succeeds { io.save returned _ }

  io.save("circle.json", encode(book))
}

fn encode(book: Book) -> Text { json.pretty(json.encode(book)) + "\n" }
