// A row for each member of a class, and a column for each of its closed exercises.
import fields
import icons { Icon }
import extra/data_table { Column, column }
import ../../src/marks { Marks, MarksColumn }
import ./person_name { PersonName }

// `place` is the row's position in the marks, and so in each column's scores.
pub data Member { place: Size, member_id: Text, name: Text, email: Text? }

pub Member is fields.Fields

// This is for a screen reader, and isn't drawn.
fn Member.label(self) -> Text {
  if @email is some(email) { "{@name} ({email})" } else { @name }
}

pub view MarksTable(marks: Marks, may_remove: Bool, on.remove: Member) {
  live members = List.filled_by(marks.rows.size, place => {
    row = marks.rows[place]
    Member { place, member_id: row.member_id, name: row.name, email: row.email }
  })

  live table = data_table.table(
    @members,
    it => it.member_id,
    columns_for(marks, may_remove),
    default_sort: "name",
    is_paged: false,
  )

  <data_table.Table table={@table} label="Marks" cards={false} class="marks pin-first">
    view header(index, shown) {
      if marks.columns.first_where(it => it.id == shown.field) is some(exercise) {
        <ExerciseHeader exercise={exercise}/>
      } else {
        <data_table.Header table={@table} index={index} column={shown}/>
      }
    }
    view cell(member, field) {
      match field {
        "name" => {
          <div class="member"><PersonName name={member.name}/></div>
          if member.email is some(email) { <div class="email muted">{email}</div> }
        }
        "actions" => <button
          class="ghost icon small"
          title="Remove"
          aria-label="Remove {member.label()}"
          on.click={await on.remove(member)}
        >
          <Icon name={icons.user_minus}/>
        </button>
        "total" => {
          if marks.rows.get(member.place)?.total is some(total) {
            <strong>"{total.score} of {total.benchmark}"</strong>
          } else {
            "–"
          }
        }
        else => <Score exercise={marks.columns.first_where(it => it.id == field)} member={member}/>
      }
    }
  </data_table.Table>
}

// An exercise's column has the exercise's id as its field.
fn columns_for(marks: Marks, may_remove: Bool) -> List<Column> {
  var columns: List<Column> = [column("name", "Member", width: 150, cell_class: "wrap")]
  if may_remove { columns.push(data_table.actions_column("Remove")) }
  for it in marks.columns {
    columns.push(column(it.id, it.headline, width: 150, numeric: true, has_data: false))
  }

  columns + [column("total", "Total", width: 150, numeric: true, has_data: false)]
}

view ExerciseHeader(exercise: MarksColumn) {
  <th scope="col" class="exercise">
    <a href="/exercises/{exercise.id}" title={exercise.headline}>{exercise.headline}</a>
    <div class="muted">"Benchmark {exercise.benchmark}"</div>
  </th>
}

view Score(exercise: read MarksColumn?, member: Member) {
  if exercise is some(it) and it.scores.get(member.place) is some(some(points)) {
    <a class="score" href="/exercises/{it.id}/versions/{member.member_id}">"{points}"</a>
  } else {
    "–"
  }
}
