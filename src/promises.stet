// What each command may do to the stored data, in the words of NOTES.md. commands.stet is proved to
// keep these. They call none of the code that they judge, apart from `wording`, which says what a
// copy is and has tests of its own.
part promises/bank, promises/drafts, promises/commits, promises/rolls

import ./arrangement
import ./bank { Bank }
import ./drafts { Draft, Number }
import ./history { Attendance, History, Sighting, Sightings }
import ./invariants
import ./layout
import ./protocol { Command }
import ./state { State }
import ./values { Name }
