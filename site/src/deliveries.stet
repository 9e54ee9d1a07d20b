// A table of the day's urgent mail, and how close each message came to being late.
import fields
import extra/data_table
import ./clock { in_seconds, time_of_day }
import ./office { Office }
import ./urgent { urgent_mail }

pub data Delivery { id: Int, subject: Text, route: Text, due: Int, spare: Int }
pub Delivery is fields.Fields

fn deliveries_of(office: Office) -> List<Delivery> {
  urgent_mail(office).map(urgent => {
    errand = urgent.errand
    Delivery {
      id: urgent.id,
      subject: errand.subject,
      route: "{errand.from.title} to {errand.to.title}",
      due: errand.due(),
      spare: urgent.spare,
    }
  })
}

pub view Deliveries(office: Office) {
  live columns = [
    data_table.column("subject", "Subject"),
    data_table.column("route", "From and to"),
    data_table.column("due", "Due"),
    data_table.column("spare", "Arrived"),
  ]
  live table = data_table.table(deliveries_of(office), delivery => "{delivery.id}", @columns)

  <data_table.Table table={@table} label="Urgent mail">
    view cell(delivery, field) {
      match field {
        "due" => "{time_of_day(delivery.due)}"
        "spare" => <Margin spare={delivery.spare}/>
        else => "{@table.cell_text(delivery, field)}"
      }
    }
  </data_table.Table>
}

view Margin(spare: Int) {
  if spare < 0 {
    <span class="badge danger">"{in_seconds(-spare)} late"</span>
  } else {
    <span class="badge success">"{in_seconds(spare)} to spare"</span>
  }
}
