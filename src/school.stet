// The school's folder, which holds catalog.json, and a file for each trainee in trainees/.
import io
import json
import system
import time { Date }
import zone
import ./catalog { Catalog }
import ./names { Id }
import ./record { Record, SavedRecord }

pub data UnreadableFile { message: Text }
pub type EnrollmentError = not_enrolled(Id) | already_enrolled(Id)

// A day is the school's own, so an evening session isn't dated tomorrow.
pub fn local_date() -> Date { zone.local(system.time_zone()).to_local(Clock.now()).date }

pub fn read_catalog(folder: Path) -> Catalog {
  catalog.parse(io.read_text(catalog_path(folder))) catch catalog.InvalidCatalog(invalid) {
    fail UnreadableFile { message: "catalog.json: {invalid.message}" }
  }
}

pub fn enroll(folder: Path, trainee: Id) {
  io.make_folders("{folder}/trainees")
  io.save_new(
    record_path(folder, trainee),
    encode(Record.new()),
  ) catch io.Error { reason: :exists, .. } {
    fail EnrollmentError.already_enrolled(trainee)
  }
}

pub fn read_record(folder: Path, trainee: Id) -> Record {
  decode(trainee, io.read(existing_record_path(folder, trainee)))
}

// Makes the change while other runs wait, and returns its report once it's saved. If the change
// fails, nothing is saved.
pub fn change_record<E>(
  folder: Path,
  trainee: Id,
  change: pure fn(edit Record) -> Text fails E,
) -> Text {
  path = existing_record_path(folder, trainee)
  var report = ""
  io.update(path, saved => {
    var record = decode(trainee, saved else fail EnrollmentError.not_enrolled(trainee))
    report = change(edit record)
    encode(record).into_bytes()
  })

  report
}

fn catalog_path(folder: Path) -> Path { "{folder}/catalog.json" }

fn record_path(folder: Path, trainee: Id) -> Path { "{folder}/trainees/{trainee}.json" }

// If the catalog is missing too, the fault is with the folder and not with the trainee's name.
fn existing_record_path(folder: Path, trainee: Id) -> Path {
  path = record_path(folder, trainee)
  if io.exists(path) { return path }
  if not io.exists(catalog_path(folder)) { fail io.error(catalog_path(folder), :missing) }
  fail EnrollmentError.not_enrolled(trainee)
}

fn encode(take record: Record) -> Text { json.pretty(json.encode(record.into_saved())) + "\n" }

fn decode(trainee: Id, saved: [u8]) -> Record {
  decoded = json.decode_saved<SavedRecord>(saved) catch e { fail damaged(trainee, "{e}") }
  Record.from_saved(decoded) catch repeated {
    fail damaged(trainee, "two sessions have the number {repeated.number}")
  }
}

fn damaged(trainee: Id, reason: Str) -> UnreadableFile {
  UnreadableFile { message: "trainees/{trainee}.json is damaged: {reason}" }
}
