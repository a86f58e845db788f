// The files in a tour's folder. history.json is the record, and the letters are written from it.
import io
import json
import ./history { History }
import ./letters
import ./refusal { Refusal }

pub fn load(folder: Path) -> History {
  saved = io.read("{folder}/history.json") catch io.Error { reason: :missing, .. } {
    return History()
  }

  json.decode_saved<History>(saved) catch e { fail Refusal("history.json is damaged: {e}") }
}

pub fn save(folder: Path, history: History) {
  io.save("{folder}/history.json", json.encode(history))
}

// A file with a new letter's name means that the history was lost, or put back from an old copy.
// Going on would give a hotel two different letters with one number.
pub fn check_numbers_unused(folder: Path, before: History, after: History) {
  for hotel, account in after.accounts {
    for number in before.letter_count(hotel)..account.letters.size {
      name = letters.file_name(hotel, number)
      if io.exists("{folder}/letters/{name}") {
        fail Refusal("letters/{name} exists, but history.json doesn't have it. Restore the history")
      }
    }
  }
}

// Writes each letter that has no file, including any that a crash kept from being written, and
// returns their names.
pub fn write_letters(folder: Path, history: History) -> List<Text> {
  io.make_folders("{folder}/letters")
  var written = List<Text>()
  for hotel, account in history.accounts {
    for number in 0..account.letters.size {
      name = letters.file_name(hotel, number)
      if io.exists("{folder}/letters/{name}") { continue }
      io.save_new("{folder}/letters/{name}", letters.text(account.letters, number))
      written.push(name)
    }
  }

  written
}
