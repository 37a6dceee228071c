// Where a school's ranked lessons stand: what each one lacks, and the order that they're served in.
import ./library { File, Library }
import ./names { Name }
import ./pieces
import ./plan { Gap, Need }
import ./state { Ranking, State }

// The library's Map of files can't hold more.
type FileCount = Int where 0 <= it < 1 << 32

// `place` is the lesson's best position in any grade's ranking.
pub data Standing { name: Name, place: Size, need: Need, extra_count: FileCount }
  where need.extras.size <= extra_count

// `standings` has each lesson once, even if several grades want it. It leaves out any that has
// been taken out of the library. `retry_cost` is what retries have cost for those lessons.
pub data Survey { rankings: List<(Text, Ranking)>, standings: List<Standing>, retry_cost: Size }

pub fn of(state: State, library: Library, school: Str) -> Survey {
  claim result.rankings == state.rankings_of(school)

  rankings = state.rankings_of(school)
  var standings = List<Standing>(), retry_cost = 0
  for name, place in best_places(rankings) {
    lesson = library.lessons.get(name) else continue
    need = Need {
      essentials: gaps(state, school, lesson.essentials),
      extras: gaps(state, school, lesson.extras),
    }

    standings.push(Standing { name, place, need, extra_count: lesson.extras.size })
    for file in lesson.essentials + lesson.extras {
      retry_cost += state.progress_of(school, file.id).retry_cost
    }
  }

  // Every grade's first choice comes before any grade's second. Among equals the cheapest to finish
  // leads, so one that has been started keeps its lead.
  standings.sort_by(standing => (standing.place, standing.need.cost(), standing.name[..]))
  Survey { rankings, standings, retry_cost }
}

pub fn Survey.needs(self) -> List<Need> { @standings.map(standing => standing.need) }

fn best_places(rankings: [(Text, Ranking)]) -> Map<Name, Size> {
  var places = Map<Name, Size>()
  for (_, ranking) in rankings {
    for place, name in ranking.lessons { places[name] = min(place, places.get(name) else place) }
  }

  places
}

fn gaps(state: State, school: Str, files: [Frozen<File>]) -> List<Gap> {
  // **Usable.** Nothing is missing exactly when the laptop has confirmed every piece of every file.
  claim result.is_empty() == every file in files {
    state.progress_of(school, file.id).held >= file.checksums.size
  }

  var found = List<Gap>()
  for file in files {
    held = state.progress_of(school, file.id).held
    if held < file.piece_count() {
      found.push(Gap { file: file.id, cost: pieces.cost_of_rest(file, held) })
    }
  }

  found
}
