// The files in a tour's folder. history.json is the record, and the letters are written from it.
import codec
import io
import json { Json, RawJson }
import sha256
import ./history { History }
import ./letters
import ./refusal { Refusal }

// A history that was altered may still be valid JSON, and amendments that were worked out from it
// wouldn't fit the lists that the hotels have. The checksum finds that.
data Sealed { checksum: Text, history: RawJson }
Sealed is Json { is_saved = true }

fn checksum_of(history: RawJson) -> Text { codec.hex(sha256.sha256(history.text())) }

pub fn load(folder: Path) -> History {
  history = read_history(folder)
  check_letters_known(folder, history)
  check_letters_match(folder, history)
  history
}

fn read_history(folder: Path) -> History {
  saved = io.read("{folder}/history.json") catch io.Error { reason: :missing, .. } {
    return History()
  }

  sealed = json.decode_saved<Sealed>(saved) catch e { fail damaged("{e}") }
  if sealed.checksum != checksum_of(sealed.history) { fail damaged("its checksum is wrong") }
  json.decode_saved<History>(sealed.history.text()) catch e { fail damaged("{e}") }
}

fn damaged(reason: Str) -> Refusal { Refusal("history.json is damaged: {reason}") }

pub fn save(folder: Path, history: History) {
  raw = json.encode_raw(history)
  io.save("{folder}/history.json", json.encode(Sealed { checksum: checksum_of(raw), history: raw }))
}

// A letter that the history doesn't have means that the history was lost, or put back from an old
// copy. Its lists then aren't the ones that the hotels have, even if no new letter is due.
fn check_letters_known(folder: Path, history: History) {
  names = io.list_names("{folder}/letters") catch io.Error { reason: :missing, .. } { return }
  for name in names {
    if letters.parse_file_name(name) is some((hotel, number))
        and number >= history.letter_count(hotel) {
      fail Refusal("letters/{name} exists, but history.json doesn't have it. Restore the history")
    }
  }
}

// A history from another copy of the tour may have as many letters as ours, but other ones. The
// operator may add a greeting around a letter, and an editor may change its line endings.
fn check_letters_match(folder: Path, history: History) {
  for hotel, account in history.accounts {
    for number in 0..account.letters.size {
      name = letters.file_name(hotel, number)
      file = io.read("{folder}/letters/{name}") catch io.Error { reason: :missing, .. } { continue }
      if not file.replace("\r\n", "\n").contains(letters.text(account.letters, number).trim()) {
        fail Refusal(
          "letters/{name} isn't the letter that history.json has. "
            + "Restore the history that wrote it, or if you edited the letter, rename your copy"
        )
      }
    }
  }
}

// Writes each letter that has no file, including any that a crash kept from being written, and
// returns their names.
pub fn write_letters(folder: Path, history: History) -> List<Text> {
  // A file that's there is never replaced or removed.
  claim never uses files except [files.read, io.make_folders, io.save_new]

  io.make_folders("{folder}/letters")
  var written = List<Text>()
  for hotel, account in history.accounts {
    for number in 0..account.letters.size {
      name = letters.file_name(hotel, number)
      if io.exists("{folder}/letters/{name}") { continue }
      io.save_new("{folder}/letters/{name}", letters.text(account.letters, number))
      written.push(name)
    }
  }

  written
}
