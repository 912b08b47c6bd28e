// The school's folder, which holds catalog.json.
import io
import ./catalog { Catalog }

pub data UnreadableFile { message: Text }

pub fn read_catalog(folder: Path) -> Catalog {
  catalog.parse(io.read_text("{folder}/catalog.json")) catch catalog.InvalidCatalog(invalid) {
    fail UnreadableFile { message: "catalog.json: {invalid.message}" }
  }
}
