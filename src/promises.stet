// What the teacher can rely on, in terms of the library and what's saved. None of it mentions the
// survey or the planner, so a slip in those can't change what's promised.
import ./findings { Findings }
import ./library { File, Lesson, Library }
import ./names { Name }
import ./pieces
import ./state { State }

pub spec fn is_ranked(state: State, school: Str, lesson: Name) -> Bool {
  any grade: Text { state.has_ranked(school, grade, lesson) }
}

// Whether the laptop has confirmed every piece of these files.
pub spec fn has_all(state: State, school: Str, files: [Frozen<File>]) -> Bool {
  every file in files { state.held(school, file.id) >= file.checksums.size }
}

pub spec fn cost_to_finish(state: State, school: Str, files: [Frozen<File>]) -> Int {
  files.sum(file => pieces.total_after(file, state.held(school, file.id)))
}

// Whether the laptop lacks an essential of this lesson that the call has passed over.
pub spec fn is_unavailable(state: State, school: Str, lesson: Lesson, findings: Findings) -> Bool {
  any file in lesson.essentials {
    findings.passed_over.has(file.id) and state.held(school, file.id) < file.checksums.size
  }
}

// Whether every ranked lesson is unavailable, or has the next piece of each missing essential
// cleared.
pub spec fn is_all_cleared(
  state: State,
  library: Library,
  findings: Findings,
  school: Str,
) -> Bool {
  every name, lesson in library.lessons {
    not is_ranked(state, school, name)
      or is_unavailable(state, school, lesson, findings)
      or every file in lesson.essentials {
        state.held(school, file.id) >= file.checksums.size
          or (findings.pieces.get((file.id, state.held(school, file.id))) is some(finding)
            and finding is not :unreadable)
      }
  }
}

// Whether no more of the school's lessons can be made usable, not even with the whole budget.
pub spec fn is_out_of_lessons(
  state: State,
  library: Library,
  findings: Findings,
  school: Str,
  budget: Int,
) -> Bool {
  every name, lesson in library.lessons {
    not is_ranked(state, school, name)
      or has_all(state, school, lesson.essentials)
      or is_unavailable(state, school, lesson, findings)
      or cost_to_finish(state, school, lesson.essentials) > budget
  }
}

// Whether the school's data may go to the file with this id.
pub spec fn is_worth_sending(
  state: State,
  library: Library,
  findings: Findings,
  school: Str,
  budget: Int,
  id: Str,
) -> Bool {
  not findings.passed_over.has(id) and any name, lesson in library.lessons {
    is_ranked(state, school, name)
      and not is_unavailable(state, school, lesson, findings)
      and ((is_missing(state, school, lesson.essentials, id, budget)
          and cost_to_finish(state, school, lesson.essentials) <= budget)
        or (is_missing(state, school, lesson.extras, id, budget)
          and has_all(state, school, lesson.essentials)
          and is_out_of_lessons(state, library, findings, school, budget)))
  }
}

// Whether one of these files has that id, isn't complete, and can be completed within the budget.
pub spec fn is_missing(
  state: State,
  school: Str,
  files: [Frozen<File>],
  id: Str,
  budget: Int,
) -> Bool {
  any file in files {
    file.id == id and 0 < pieces.total_after(file, state.held(school, id)) <= budget
  }
}
