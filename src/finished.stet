// Opens the present tables' finished join, for the commands that print from it. Each function fails
// unless there's one at the distance that it's given.
import ./plane { Distance }
import ./results { Question }
import ./store { Refusal, Store }
import ./tables { Table }

// A result, with the tables that it's a join of. Their files are open, so a load or a drop that
// comes later doesn't change what's read from them.
pub type Finished {
  pub readonly roads: Table,
  pub readonly buildings: Table,
  pub readonly pairs: results.Result,
}
  claim @pairs.summary.question.roads == @roads.stamp
  claim @pairs.summary.question.buildings == @buildings.stamp

pub fn Finished.distance(self) -> Distance { @pairs.summary.question.distance }

pub fn open_with_tables(db: Store, distance: Distance) -> Finished {
  claim if succeeds { result.distance() == distance }

  both = db.checked_tables()
  pairs = result_for(db, both.question_at(distance))
  Finished { roads: take both.roads, buildings: take both.buildings, pairs }
}

// This is for a caller that needs no rows, so it reads only the tables' stamps if it can.
pub fn open_result(db: Store, distance: Distance) -> results.Result {
  (roads, buildings) = (db.open_table(:roads), db.open_table(:buildings))
  done = result_for(db, Question.new(distance, roads.stamp, buildings.stamp))

  // A join that didn't check may have used a mixed table, which shows while that's still here.
  if not done.summary.had_checked_tables() {
    roads.check_rows()
    buildings.check_rows()
  }

  done
}

fn result_for(db: Store, question: Question) -> results.Result {
  db.current_result(question) else fail Refusal.not_joined(question.distance)
}
