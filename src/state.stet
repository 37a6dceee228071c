// What's saved about each school, under the name that goes with its token.
import server/saved_state
import server/store
import ./bundles { Wallet }
import ./library { File }
import ./names { Name }
import ./rejection { Rejection }

pub const max_grades = 20

// A grade's coming lessons, with the most wanted first.
pub data Ranking { lessons: List<Name> }

// When a school needs a lesson.
pub data Due { date: Moment }

// How far a school has got with one file. Pieces arrive in order.
pub data Progress {
  held: Size = 0,        // the number of pieces that the laptop says it has
  sent: Size = 0,        // the number of pieces that have been sent at least once
  retry_cost: Size = 0,  // what it has cost to send pieces again
}

pub type State {
  wallets: store.Table<Text, Wallet> = store.Table(),
  rankings: store.Table<(Text, Text), Ranking> = store.Table(),   // by school and grade
  progress: store.Table<(Text, Text), Progress> = store.Table(),  // by school and file id
  dates: store.Table<(Text, Text), Due> = store.Table(),          // by school and lesson
}

pub State is store.Tables

pub State is saved_state.Stored {
  fn rules(_before: State, _after: State, edit _tx: saved_state.Tx) {}
}

pub const database = saved_state.Database<State>.new()

pub fn State.new() -> State { State {} }

pub fn State.wallet(self, school: Str) -> Wallet { @wallets.get(school) else Wallet() }

// This saves a copy, since a proof can't follow a row that's edited in place.
pub inline fn State.edit_wallet<T, E>(
  edit self,
  school: Str,
  change: fn(edit Wallet) -> T fails E,
) -> T fails E {
  var wallet = @wallet(school)
  outcome = change(edit wallet)
  @wallets.put(school, wallet)
  outcome
}

// Whether every school but this one has the bundles, rankings, progress and dates that it had
// `before`.
pub spec fn State.differs_only_for(self, before: State, school: Str) -> Bool {
  every other: Text {
    other == school
      or (identical(@wallets.row(other), before.wallets.row(other)) and every name: Text {
        @rankings.row((other, name)) == before.rankings.row((other, name))
          and @progress.row((other, name)) == before.progress.row((other, name))
          and @dates.row((other, name)) == before.dates.row((other, name))
      })
  }
}

// Returns each grade and its ranking, in the order of their names.
pub fn State.rankings_of(self, school: Str) -> List<(Text, Ranking)> {
  claim every (grade, ranking) in result { @rankings.row((school, grade)) == ranking }
  claim every grade: Text {
    if @rankings.row((school, grade)) is some(ranking) { result.has((grade, ranking)) }
  }

  @rankings.all().under(school).to_list().map(((key, ranking)) => (key.1, ranking))
}

// Replaces a grade's ranking. With no lessons, it removes the grade.
pub fn State.rank(edit self, school: Str, grade: Name, lessons: [Name]) {
  if lessons.is_empty() { return @rankings.remove((school, grade)) }
  is_new = not @rankings.has((school, grade))
  if is_new and @rankings.count_under(school) >= max_grades { fail Rejection.full }
  @rankings.put((school, grade), Ranking { lessons })
}

pub spec fn State.has_ranked(self, school: Str, grade: Str, lesson: Name) -> Bool {
  @rankings.row((school, grade)) is some(ranking) and ranking.lessons.has(lesson)
}

pub spec fn State.due(self, school: Str, lesson: Str) -> Moment? {
  @dates.row((school, lesson))?.date
}

pub fn State.date_of(self, school: Str, lesson: Str) -> Moment? {
  claim result == @due(school, lesson)

  @dates.get((school, lesson))?.date
}

// With no date, it clears theirs.
pub fn State.set_dates(edit self, school: Str, lessons: [Name], date: Moment?) {
  claim identical(self, State { ..old self, dates: @dates })
  claim @differs_only_for(old self, school)

  for lesson in lessons {
    match date {
      some(moment) => @dates.put((school, lesson), Due { date: moment })
      none => @dates.remove((school, lesson))
    }
  }
}

// How many pieces of that file the school's laptop has confirmed.
pub spec fn State.held(self, school: Str, file: Str) -> Int {
  @progress.row((school, file))?.held else 0
}

pub fn State.progress_of(self, school: Str, file: Str) -> Progress {
  claim result == (@progress.row((school, file)) else Progress {})

  @progress.get((school, file)) else Progress {}
}

// The laptop's word is final. It may have lost a file, or been given one by hand.
pub fn State.confirm(edit self, school: Str, file: File, held: Size) {
  if held > file.piece_count() { fail Rejection.bad }
  @progress.put((school, file.id), Progress { ..@progress_of(school, file.id), held })
}

// This never adds a row, so it's safe for an id that isn't in the library.
pub fn State.lower_held(edit self, school: Str, file: Str, held: Size) {
  progress = @progress_of(school, file)
  if held < progress.held { @progress.put((school, file), Progress { ..progress, held }) }
}

pub fn State.record_sent(edit self, school: Str, file: Str, index: Size, cost: Size) {
  var progress = @progress_of(school, file)
  if index < progress.sent { progress.retry_cost += cost } else { progress.sent = index + 1 }
  @progress.put((school, file), progress)
}

test "a ranking replaces the grade's last one, and a school has room for so many grades" {
  var state = State {}
  for grade in 0..max_grades { state.rank("pampa", "g{grade}", ["sums"]) }
  expect state.rank("pampa", "more", ["sums"]) fails :full
  state.rank("lago", "more", ["sums"])
  state.rank("pampa", "g0", [])
  state.rank("pampa", "g1", ["maps"])
  state.rank("pampa", "more", ["sums"])
  expect state.rankings_of("pampa")[0] == ("g1", Ranking { lessons: ["maps"] })
}
