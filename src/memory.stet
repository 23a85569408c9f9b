// Estimates from above the memory that an open search can come to hold.
//
// Each part below stands for the types that it names, so a new field in one of those may need more
// here. The numbers allow for rounding and for spare room in lists. They decide how many searches a
// connection holds, and test/load.py checks that they're enough.
import ./goals { Scorer }
import ./problem { Problem }
import ./ranking
import ./scouts

pub fn max_bytes(problem: Problem, scorer: Frozen<Scorer>?) -> Size {
  unranked = call_bytes(problem) + pairings_bytes(problem) + branches_bytes(problem)
  unranked + if scorer is some(each) { ranking_bytes(each.value) } else { 0 }
}

// ## Problem, and the records around a search, from Paused down to Search and Explanation

const bytes_per_search = 2048                // those records, and its id
const bytes_per_course_or_restriction = 640  // even with the longest name and seven days
const bytes_per_full = 128                   // a Full, besides its id

// Its classes are shared with the catalog.
fn call_bytes(problem: Problem) -> Size {
  bytes_per_search
    + bytes_per_course_or_restriction * (problem.courses.size + problem.restrictions.size)
    + problem.full.sum(each => bytes_per_full + each.id.size)
}

// ## Pairings

const bytes_per_pairing = 96  // an entry in its map, besides the set of lectures
const lectures_per_byte = 4   // in that set, which has a bit for each and may be half empty

// Each full section gives at most one slot an entry.
fn pairings_bytes(problem: Problem) -> Size {
  problem.full.sum(full => {
    lectures = problem.courses[full.course].classes[0].slots.sum(slot => slot.sections.size)
    bytes_per_pairing + lectures / lectures_per_byte
  })
}

// ## Branch

const bytes_per_choice = 64  // besides its options
const bytes_per_option = 8

// A search has its root, its current branch, and one more for each class that it has settled. A
// settled class has no options, so there are the most if it settles the smallest classes first.
fn branches_bytes(problem: Problem) -> Size {
  sizes = problem.classes.map(required => required.class.slots.size).sorted()
  choices = (sizes.size + 2) * sizes.size

  // The root has every option, and each class's list may have spare room in one other branch.
  var options = 2 * problem.slot_count()
  for settled_before, size in sizes { options += (settled_before + 1) * size }
  bytes_per_choice * choices + bytes_per_option * options
}

// ## Ranking, with its Scorer and Scouts

const bytes_per_ranking = 1024       // the records of a Ranking, its Scorer and `unstarted`
const bytes_per_scouts = 1024        // the records of Scouts and their two searches
const bytes_per_candidate = 160      // a Candidate, with its score
const bytes_per_pick = 10            // in a Candidate
const bytes_per_item = 16            // in `Search.items`
const bytes_per_dead_end_count = 16  // in `Search.dead_ends`
const bytes_per_avoided_class = 48   // a list in `Scorer.avoided`
const bytes_per_avoided_slot = 8     // a number in that list

fn ranking_bytes(scorer: Scorer) -> Size {
  wanted = scorer.problem.value
  classes = wanted.classes.size
  slots = wanted.slot_count()
  items = wanted.courses.size + wanted.restrictions.size + wanted.full.size
  unstarted_search = bytes_per_item * items
    + (bytes_per_choice + bytes_per_dead_end_count) * classes
    + bytes_per_option * slots
  avoided = bytes_per_avoided_class * classes + bytes_per_avoided_slot * slots
  candidate = bytes_per_candidate + bytes_per_pick * classes

  // Besides a full shortlist, there are the one that's being considered and the last one given.
  shortlist = (ranking.usual_shortlist_size + 2) * candidate

  // While one scout is under way, the run and the other scout wait, and that has a root of its own.
  scouting = if scouts.are_needed(scorer) { bytes_per_scouts + 3 * unstarted_search } else { 0 }

  // The one candidate is `best`. The shortlist is empty until the scouts have gone.
  bytes_per_ranking + unstarted_search + avoided + candidate + max(shortlist, scouting)
}
