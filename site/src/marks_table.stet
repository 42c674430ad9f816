// A row for each member of a class, and a column for each of its closed exercises.
import fields
import extra/data_table { Column, column }
import ../../src/marks { Marks, MarksColumn }

// `place` is the row's position in the marks, and so in each column's scores.
data Pupil { place: Size, member_id: Text, name: Text, email: Text? }

Pupil is fields.Fields

pub view MarksTable(marks: Marks) {
  live pupils = List.filled_by(marks.rows.size, place => {
    row = marks.rows[place]
    Pupil { place, member_id: row.member_id, name: row.name, email: row.email }
  })

  live table = data_table.table(
    @pupils,
    it => it.member_id,
    columns_for(marks),
    default_sort: "name",
    is_paged: false,
  )

  <data_table.Table table={@table} label="Marks" cards={false} class="marks pin-first">
    view header(index, shown) {
      if marks.columns.first_where(it => it.id == shown.field) is some(exercise) {
        <ExerciseHeader exercise={exercise}/>
      } else {
        <data_table.Header table={@table} index={index} column={shown}/>
      }
    }
    view cell(pupil, field) {
      match field {
        "name" => {
          <div class="member">{pupil.name}</div>
          if pupil.email is some(email) { <div class="email muted">{email}</div> }
        }
        "total" => {
          if marks.rows.get(pupil.place)?.total is some(total) {
            <strong>"{total.score} of {total.benchmark}"</strong>
          } else {
            "–"
          }
        }
        else => <Score exercise={marks.columns.first_where(it => it.id == field)} pupil={pupil}/>
      }
    }
  </data_table.Table>
}

// An exercise's column has the exercise's id as its field.
fn columns_for(marks: Marks) -> List<Column> {
  var columns: List<Column> = [column("name", "Member", width: 150, cell_class: "wrap")]
  for it in marks.columns {
    columns.push(column(it.id, it.headline, width: 150, numeric: true, has_data: false))
  }

  columns + [column("total", "Total", width: 150, numeric: true, has_data: false)]
}

view ExerciseHeader(exercise: MarksColumn) {
  <th scope="col" class="exercise">
    <a href="/exercises/{exercise.id}">{exercise.headline}</a>
    <div class="muted">"Benchmark {exercise.benchmark}"</div>
  </th>
}

view Score(exercise: MarksColumn?, pupil: Pupil) {
  if exercise is some(it) and it.scores.get(pupil.place) is some(some(points)) {
    <a class="score" href="/exercises/{it.id}/versions/{pupil.member_id}">"{points}"</a>
  } else {
    "–"
  }
}
