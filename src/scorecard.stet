// How a volunteer did at one exercise. It outlasts the attempt, whose machines may still be in use.
import json { Json }
import unicode
import ./workshop { Tally }

// `name` is the volunteer's, which no route changes.
pub data Scorecard { name: Text, is_open: Bool = true, tally: Tally = Tally {} }

pub type Progress = open | waiting | done

fn Scorecard.status(self) -> Progress {
  if @is_open { return :open }
  if @tally.came_back + @tally.held_up < @tally.shipped { :waiting } else { :done }
}

fn Scorecard.score(self) -> Int { @tally.held_up - @tally.came_back }

// Results are listed in the order of this key, which begins with their exercise.
pub type Rank = (Text, Int, Int, Int, Text)

pub fn Scorecard.rank(self, exercise: Str) -> Rank {
  (exercise, -@score(), -@tally.held_up, @tally.bench_hours, unicode.name_key(@name))
}

pub data ResultView is Json { id: Text, name: Text, tally: Tally, score: Int, status: Progress }

pub fn Scorecard.view(self, id: Str) -> ResultView {
  ResultView { id, name: @name, tally: @tally, score: @score(), status: @status() }
}

// Goes by the results as they're shown, whatever their statuses and names.
pub proof fn better_results_come_first(one: Scorecard, other: Scorecard, exercise: Str, id: Str) {
  spec first = one.view(id)
  spec second = other.view(id)
  spec is_ahead = one.rank(exercise) < other.rank(exercise)

  // A higher score is never listed below a lower one.
  claim if first.score > second.score { is_ahead }

  claim if first.score == second.score and first.tally.held_up > second.tally.held_up { is_ahead }
  claim if first.score == second.score and first.tally.held_up == second.tally.held_up {
    if first.tally.bench_hours < second.tally.bench_hours { is_ahead }
  }
}
