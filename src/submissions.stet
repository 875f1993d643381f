// Enters the files that the students handed in.
import unicode
import ./courses { Course, Entry, Names }
import ./drawings { BadDrawing }

pub data Submission { file_name: Text, source: List<u8> }
pub data Refusal { file_name: Text, reason: Text }
pub data Refused { files: List<Refusal> }

pub fn is_drawing(file_name: Str) -> Bool {
  file_name.ends_with(".svg") and not file_name.starts_with(".")
}

// The course with an entry for each drawing, after its own. It fails with every refusal at once, so
// that the teacher can mend them together.
pub fn entered(course: Course, handed_in: [Submission]) -> Course {
  // Nobody is left out of a race that's held.
  claim if succeeds { result.entries.size == course.entries.size + handed_in.size }

  var names = Names.new()
  for entry in course.entries { _ = names.add(entry.name) }

  var entries = copy course.entries, refusals = List<Refusal>()
  for file in handed_in.sorted_by(file => file.file_name) {
    entries.push(to_entry(file, course, edit names)) catch BadDrawing(bad) {
      refusals.push(Refusal { file_name: file.file_name, reason: bad.reason })
    }
  }

  if not refusals.is_empty() { fail Refused { files: refusals } }
  Course { ..course, entries }
}

fn to_entry(file: Submission, course: Course, edit names: Names) -> Entry {
  name = unicode.trim(file.file_name.trim_suffix(".svg"))
  match names.add(name) {
    :blank => fail BadDrawing { reason: "its name is blank" }
    :taken => fail BadDrawing { reason: "the name \"{name}\" is taken" }
    :added => Entry { name, track: drawings.track(file.source, course.start, course.finish) }
  }
}
