// Where a school's ranked lessons stand: what each one lacks, and the order that they're served in.
import ./findings { Findings, Piece }
import ./library { File, Lesson, Library }
import ./names { Name }
import ./pieces
import ./plan { Budget, Gap, Need }
import ./promises
import ./state { Ranking, State }

// The library's Map of files can't hold more.
type FileCount = Int where 0 <= it < 1 << 32

// `place` is the lesson's best position in any grade's ranking. An extra that has been passed over
// is left out of `need`, but not out of the counts.
pub data Standing {
  name: Name,
  place: Size,
  need: Need,
  extras_held: FileCount,
  extra_count: FileCount,
} where extras_held + need.extras.size <= extra_count

// `standings` has each lesson once, even if several grades want it. It leaves out any that has
// been taken out of the library, and those that are `unavailable`, so they get none of the data.
// `retry_cost` is what retries have cost for the ranked lessons that are in the library.
pub data Survey {
  rankings: List<(Text, Ranking)>,
  standings: List<Standing>,
  unavailable: List<Name>,
  retry_cost: Size,
}

// Whether that's what the laptop lacks of the lesson, and can be sent.
spec fn is_need_of(
  need: Need,
  lesson: Lesson,
  findings: Findings,
  state: State,
  school: Str,
) -> Bool {
  not promises.is_unavailable(state, school, lesson, findings)
    and are_gaps_of(need.essentials, lesson.essentials, state, school)
    and are_gaps_of(
      need.extras,
      lesson.extras.filter(file => not findings.passed_over.has(file.id)),
      state,
      school,
    )
}

spec fn are_gaps_of(found: [Gap], files: [Frozen<File>], state: State, school: Str) -> Bool {
  found.is_empty() == promises.has_all(state, school, files)
    and found.sum(gap => gap.cost) == promises.cost_to_finish(state, school, files)
    and (every file in files {
      state.held(school, file.id) >= file.checksums.size or any gap in found {
        gap.file == file.id and gap.index == state.held(school, file.id)
      }
    })
    and every gap in found {
      any file in files {
        file.id == gap.file and gap.cost == pieces.total_after(file, state.held(school, file.id))
      }
    }
}

// Whether it has just the library's lessons that are ranked and available, with what each one
// lacks and the school's date for it.
pub spec fn Survey.describes(
  self,
  state: State,
  library: Library,
  findings: Findings,
  school: Str,
) -> Bool {
  (every standing in @standings {
    promises.is_ranked(state, school, standing.name)
      and standing.need.due == state.due(school, standing.name)
      and library.lessons.get(standing.name) is some(lesson)
      and is_need_of(standing.need, lesson, findings, state, school)
  })
    and every name, lesson in library.lessons {
      if promises.is_ranked(state, school, name)
          and not promises.is_unavailable(state, school, lesson, findings) {
        any standing in @standings { standing.name == name }
      }
    }
}

pub fn of(state: State, library: Library, findings: Findings, school: Str) -> Survey {
  claim result.rankings == state.rankings_of(school)
  claim result.describes(state, library, findings, school)

  rankings = state.rankings_of(school)
  var standings = List<Standing>(), unavailable = List<Name>(), retry_cost = 0
  places = best_places(rankings)
  prove every name, _ in library.lessons {
    not promises.is_ranked(state, school, name) or places.has(name)
  }

  for name, place in places {
    invariant every standing in standings {
      promises.is_ranked(state, school, standing.name)
        and standing.need.due == state.due(school, standing.name)
        and library.lessons.get(standing.name) is some(lesson)
        and is_need_of(standing.need, lesson, findings, state, school)
    }

    invariant every seen, _ in places {
      _rest.has(seen)
        or if library.lessons.get(seen) is some(lesson) {
          promises.is_unavailable(state, school, lesson, findings)
            or any standing in standings { standing.name == seen }
        }
    }

    lesson = library.lessons.get(name) else continue
    for file in lesson.essentials { retry_cost += state.progress_of(school, file.id).retry_cost }
    var extras_held = 0
    for file in lesson.extras {
      progress = state.progress_of(school, file.id)
      retry_cost += progress.retry_cost
      if progress.held >= file.piece_count() { extras_held += 1 }
    }

    if is_unavailable(state, school, lesson, findings) {
      unavailable.push(name)
      continue
    }

    need = Need {
      essentials: gaps(state, school, lesson.essentials),
      extras: gaps(
        state,
        school,
        lesson.extras.filter(file => not findings.passed_over.has(file.id)),
      ),
      due: state.date_of(school, name),
    }

    standings.push(Standing { name, place, need, extras_held, extra_count: lesson.extras.size })
  }

  // Every grade's first choice comes before any grade's second. Among equals the cheapest to finish
  // leads, so one that has been started keeps its lead.
  standings.sort_by(standing => (standing.place, standing.need.cost(), standing.name[..]))
  Survey { rankings, standings, unavailable, retry_cost }
}

pub fn Survey.needs(self) -> List<Need> { @standings.map(standing => standing.need) }

// The next piece of each essential that the lessons lack, unless the call has cleared it.
pub fn Survey.uncleared(self, library: Library, findings: Findings) -> List<Piece> {
  claim result.is_empty() == every standing in @standings {
    every gap in standing.need.essentials { findings.is_cleared(gap.file, gap.index) }
  }

  var found = List<Piece>()
  for standing in @standings {
    for gap in standing.need.essentials {
      if findings.is_cleared(gap.file, gap.index) { continue }
      file = library.files.get(gap.file) else panic("a survey names only the library's files")
      found.push(Piece { file, index: gap.index })
    }
  }

  found
}

// Every choice of the planner's keeps the promises, given a survey that's true.
pub proof fn choice_is_worth_sending(
  survey: Survey,
  state: State,
  library: Library,
  findings: Findings,
  school: Str,
  budget: Budget,
) {
  require survey.describes(state, library, findings, school)

  claim if plan.choose(survey.needs(), budget) returns planned {
    if planned.next is some(chosen) {
      promises.is_worth_sending(state, library, findings, school, budget.in_all, chosen.file())
    } else {
      not planned.waiting.is_empty()
        or promises.is_out_of_lessons(state, library, findings, school, budget.in_all)
    }
  }

  if survey.needs() returns needs {
    prove every at, standing in survey.standings { needs[at] == standing.need }
    if plan.choose(needs, budget) returns planned and planned.next is some(choice) {
      match choice {
        :essential(at, gap) | :extra(at, gap) => {
          prove choice.file() == gap.file
          prove at < needs.size
          spec standing = survey.standings[at]
          prove library.lessons.has(standing.name)
          spec lesson = library.lessons[standing.name]
          prove is_need_of(needs[at], lesson, findings, state, school)
          prove if choice is :essential(_, _) {
            promises.is_missing(state, school, lesson.essentials, gap.file, budget.in_all)
              and not findings.passed_over.has(gap.file)
          }

          prove if choice is :extra(_, _) {
            promises.is_missing(state, school, lesson.extras, gap.file, budget.in_all)
              and not findings.passed_over.has(gap.file)
          }

          prove if choice is :extra(_, _) {
            promises.is_out_of_lessons(state, library, findings, school, budget.in_all)
          }
        }
      }
    }
  }
}

fn best_places(rankings: [(Text, Ranking)]) -> Map<Name, Size> {
  claim every name: Name {
    result.has(name) == any (_, ranking) in rankings { ranking.lessons.has(name) }
  }

  var places = Map<Name, Size>()
  for (_, ranking) in rankings {
    for place, name in ranking.lessons { places[name] = min(place, places.get(name) else place) }
  }

  places
}

// A file that the laptop already has needn't be sent, so it doesn't hold its lesson back.
fn is_unavailable(state: State, school: Str, lesson: Lesson, findings: Findings) -> Bool {
  claim result == promises.is_unavailable(state, school, lesson, findings)

  lesson.essentials.any(file => {
    findings.passed_over.has(file.id)
      and state.progress_of(school, file.id).held < file.piece_count()
  })
}

fn gaps(state: State, school: Str, files: [Frozen<File>]) -> List<Gap> {
  // **Usable.** Nothing is missing exactly when the laptop has confirmed every piece of every file.
  claim are_gaps_of(result, files, state, school)

  var found = List<Gap>()
  for file in files {
    held = state.progress_of(school, file.id).held
    if held < file.piece_count() {
      found.push(Gap { file: file.id, index: held, cost: pieces.cost_of_rest(file, held) })
    }
  }

  found
}
