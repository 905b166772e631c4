// Saves the report in a file of its own, which is neither the original nor the copy.
import ./destination { Destination }
import ./lookup { are_one_file }
import ./safety { ReportPlace }

// Replaces the file with the whole report, or else leaves it as it was. Call it once the copy is
// saved. Ctrl-C doesn't stop it, since that would leave the new copy with the earlier report.
pub fn save(place: ReportPlace, text: Str) {
  claim never uses files except [files.read, Destination.save]
  claim if succeeds { place.destination is none or Destination.save returned _ }

  // It's only ever saved where it was checked.
  claim before Destination.save(target, data) {
    place.destination is some(checked) and identical(target, checked) and data == text.bytes
  }

  // My original is never changed.
  claim before Destination.save(_, _) {
    last Destination.metadata returned existing and not are_one_file(existing, place.original)
  }

  destination = place.destination else return
  as_cleanup(() => {
    safety.recheck_report(place)
    destination.save(text)
  })
}
