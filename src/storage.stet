// Keeps the book in circle.json, in the working folder.
import file_details
import io
import json
import ./book { Book }
import ./refusal { Refusal }

pub data HasHardLink {}

pub fn load() -> Book {
  saved = io.read("circle.json") catch io.Error { reason: :missing, .. } { fail Refusal.no_book }
  json.decode_saved<Book>(saved)
}

// Never replaces a book that's already there.
pub fn create(book: Book) {
  io.save_new("circle.json", encode(book)) catch io.Error { reason: :exists, .. } {
    fail Refusal.has_book
  }
}

// Every change to the book goes through here. Other runs wait their turn, and a change that fails
// partway saves nothing. Returns what was saved.
pub fn update<E>(change: fn(edit Book) fails E) -> ignorable Book {
  _lock = io.lock(home_folder())
  var book = load()
  refuse_hard_link()
  change(edit book)
  save(book)
  book
}

// A save replaces the file, so the book's other names would be left with the old one.
fn refuse_hard_link() {
  if file_details.metadata("circle.json", follow: true) is some(file) and file.links > 1 {
    fail HasHardLink {}
  }
}

// The folder that really holds the book. It's the same for every run, whatever links lead there.
fn home_folder() -> Path {
  here: Path = "."
  if file_details.metadata("circle.json", follow: false)?.kind != :link { return here }

  real = io.real_path("circle.json") catch io.Error { reason: :missing, .. } {
    fail Refusal.no_book
  }

  // `real` is only text, and `resolve_inside` makes a path of it that stays within the working
  // folder, which is all that package.stet lets us edit. Each of its errors means that the folder
  // isn't known to be inside. Reading a book that's outside is denied, so this says the same.
  folder = real.cut_last('/').0
  here.resolve_inside(folder) catch _ { fail io.error("circle.json", :denied) }
}

fn save(book: Book) {
  claim if succeeds { io.save returned _ }

  io.save("circle.json", encode(book))
}

fn encode(book: Book) -> Text { json.pretty(json.encode(book)) + "\n" }
