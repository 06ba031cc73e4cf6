// Reads and writes the record of who has seen each question.
part of history

// Returns how many of these students have seen each question, leaving out those that none has.
pub fn History.count_sightings(self, students: [Name]) -> Map<Name, Size> {
  var counts = Map<Name, Size>()
  for student in students {
    for row in @seen.all().under(student) { counts.get_or_insert(row.key().1, 0) += 1 }
  }

  counts
}

fn mark_seen(edit seen: Sightings, student: Name, questions: [Name], sighting: Sighting) {
  claim promises.marks_just(old seen, seen, [student], questions, sighting)

  for question in questions { seen.put((student, question), sighting) }
}
